import ./helpers { facts_by_mood }

test "her gesture suits her mood" {
  (facts, gesture) = each(
    (facts_by_mood(charmed: 1), "She smiles at her chopsticks."),
    (facts_by_mood(impressed: 1), "She sits up a bit."),
    (facts_by_mood(puzzled: 1), "She nods for slightly too long."),
    (facts_by_mood(alarmed: 1), "She moves her bag to her other side."),
  )

  expect answer(facts[0], false, facts).contains(gesture)
}
