import ./evening { Evening, Move, turns_per_evening }
import ./questions { Question }

test "her whole message" {
  prison = Fact { question: Question { topic: :prison }, answer: :only_twice }
  karaoke = Fact { question: Question { topic: :karaoke }, answer: :forty_times }
  theft = Fact { question: prison.follow_up() else panic("there's more"), answer: :crowbar }
  expect exchange([prison, karaoke, theft], [:mother]) == """
    == Later, on the bus =========================================================

    Bea   well?? what are they like

    Nora  They have been to prison only twice. They were put away for stealing a
          crowbar. Don't tell Mum.

          They have done karaoke forty or fifty times. And here's me with my
          library card.

          They said, in answer to nothing: "My mother." I keep turning it over.

          I'm taking two buses home, and the first goes the wrong way. Can I stay
          at yours?

    Bea   nora. go back to the part where they were put away for stealing a
          crowbar.

    == No second date ============================================================
    charmed 0, impressed 1, puzzled 1, alarmed 1, answered nothing 1

    """
}

test "if you said nothing, she has nothing to tell" {
  expect message([], [], verdict([], 0))
    == ["I wish I had more to tell you. I still feel as if I haven't met them."]
}

test "take away what you conveyed, and only her feelings are left" (
  seed: u64,
  moves: [Move; turns_per_evening],
) {
  var evening = Evening(seed), conveyed = List<Text>()
  for move in moves {
    match evening.play(move).action {
      :answered(fact, _) => conveyed.push(fact.told_to_sister())
      :blurted(remark) => conveyed.push("\"{remark.said}.\"")
      :ate(_) | :waited => {}
    }
  }

  talk = evening.talk
  var rest = message(talk.facts, talk.strays, verdict(talk.facts, talk.strays.size)).join(" ")
  for sentence in conveyed {
    expect rest.count(sentence) == 1
    rest = rest.replace(sentence, "")
  }

  for decision in Verdict.all { rest = rest.replace(closing(decision), "") }
  for mood in Mood.all {
    for feeling in feelings(mood) { rest = rest.replace(feeling, "") }
  }

  rest = rest.replace("They said, in answer to nothing:", "").replace("I keep turning it over.", "")
  expect rest.is_blank()
}
