import ./helpers { heard }

test "her gesture suits her mood" {
  (facts, gesture) = each(
    (heard(charmed: 1), "She smiles at her chopsticks."),
    (heard(impressed: 1), "She sits up a bit."),
    (heard(puzzled: 1), "She nods for slightly too long."),
    (heard(alarmed: 1), "She moves her bag to her other side."),
  )

  expect answer(facts[0], false, facts).contains(gesture)
}
