import ./helpers { facts_by_mood }

test "her gesture suits her mood" {
  (facts, gesture) = each(
    (facts_by_mood(charmed: 1), "She smiles at her chopsticks."),
    (facts_by_mood(impressed: 1), "She sits up a bit."),
    (facts_by_mood(puzzled: 1), "She nods for slightly too long."),
    (facts_by_mood(alarmed: 1), "She moves her bag to her other side."),
  )

  expect answer(facts[0], false, facts).contains(gesture)
}

test "her gestures come in the order that they're listed, and then begin again" {
  for at, gesture in charmed_gestures + charmed_gestures {
    facts = facts_by_mood(charmed: at + 1)
    expect answer(facts[0], false, facts).contains(gesture)
  }
}

test "silences and changes of subject come in the order that they're listed" {
  var evening = Evening(7)
  for at in 0..12 {
    story = turn(evening.play(:wait), evening)
    expect story.contains(silences[at % 7]) and story.contains(changes_of_subject[at % 7])
  }
}
