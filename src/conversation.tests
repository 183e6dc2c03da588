// Returns a conversation in which she has raised these topics, and you've said nothing.
fn after_asking(agenda: [Topic]) -> Conversation {
  var talk = Conversation(agenda)
  for _ in agenda { _ = talk.change_subject() }
  talk
}

fn Conversation.understands(edit self, remark: Remark) -> Text? { @hear(remark)?.told_to_you() }

test "only twice answers whichever question came last" {
  topic = each(Topic.marriage, Topic.prison, Topic.karaoke)
  others = [Topic.marriage, Topic.prison, Topic.karaoke].filter(other => other != topic)
  var talk = after_asking(others + [topic])
  expect talk.hear(:only_twice)?.question.topic == topic
  expect talk.open.map(question => question.topic) == others
}

test "a remark passes over the questions that it can't answer" {
  var talk = after_asking([:prison, :karaoke])
  karaoke = talk.hear(:just_once) else panic("it fits")
  expect talk.pursue(karaoke)?.text() == "Who did you sing your last duet with?"

  expect talk.understands(:only_twice) == "You have been to prison only twice."
  expect talk.understands(:mother) == "You sang a duet with your mother."
  expect talk.open == []
}

test "a remark of two kinds goes to the later of the questions that it fits" {
  var talk = after_asking([:prison, :karaoke])
  for remark in [Remark.just_once, Remark.only_twice] {
    _ = talk.pursue(talk.hear(remark) else panic("it fits"))
  }

  expect talk.understands(:goose) == "You were put away for stealing an extremely angry goose."
  expect talk.understands(:tortoise) == "You sang a duet with the family tortoise."
}

test "a remark that fits nothing tells her nothing" {
  var talk = after_asking([:marriage])
  expect talk.hear(:crowbar) is none
  expect talk.statements == [] and talk.strays == [:crowbar] and talk.open.size == 1
}

test "she runs out of topics" {
  var talk = after_asking([:marriage])
  expect talk.change_subject() is none
  expect talk.open.size == 1
}
