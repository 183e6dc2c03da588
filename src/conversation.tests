// Returns a conversation in which she has raised these topics, and you've said nothing.
fn after_asking(agenda: [Topic]) -> Conversation {
  var talk = Conversation(agenda)
  for _ in agenda { _ = talk.change_subject() }
  talk
}

fn Conversation.hear_against_all(edit self, remark: Remark) -> Fact? { @hear(remark, @open.size) }

fn Conversation.understands(edit self, remark: Remark) -> Text? {
  @hear_against_all(remark)?.told_to_you()
}

test "only twice answers whichever question came last" {
  topic = each(Topic.marriage, Topic.prison, Topic.karaoke)
  others = [Topic.marriage, Topic.prison, Topic.karaoke].filter(other => other != topic)
  var talk = after_asking(others + [topic])
  expect talk.hear_against_all(:only_twice)?.question.topic == topic
  expect talk.open.map(question => question.topic) == others
}

test "a remark passes over the questions that it can't answer" {
  var talk = after_asking([:prison, :karaoke])
  karaoke = talk.hear_against_all(:just_once) else panic("it fits")
  expect talk.pursue(karaoke)?.text() == "Who did you sing your last duet with?"

  expect talk.understands(:only_twice) == "You have been to prison only twice."
  expect talk.understands(:mother) == "You sang a duet with your mother."
  expect talk.open == []
}

test "a remark of two kinds goes to the later of the questions that it fits" {
  var talk = after_asking([:prison, :karaoke])
  for remark in [Remark.just_once, Remark.only_twice] {
    _ = talk.pursue(talk.hear_against_all(remark) else panic("it fits"))
  }

  expect talk.understands(:goose) == "You were put away for stealing an extremely angry goose."
  expect talk.understands(:tortoise) == "You sang a duet with the family tortoise."
}

test "a remark that fits nothing tells her nothing" {
  var talk = after_asking([:marriage])
  expect talk.hear_against_all(:crowbar) is none
  expect talk.statements == [] and talk.strays == [:crowbar] and talk.open.size == 1
}

test "she runs out of topics" {
  var talk = after_asking([:marriage])
  expect talk.change_subject() is none
  expect talk.open.size == 1
}

// You give the answer, and she follows it up or changes the subject.
fn Conversation.is_told(edit self, remark: Remark) {
  fact = @hear_against_all(remark) else panic("it fits")
  _ = @pursue(fact) else @change_subject()
}

test "taking an answer back reopens its question in its old place, and drops the follow-up" {
  before = after_asking([:karaoke, :home, :work])
  var talk = copy before
  remark = each(Remark.only_twice, Remark.mother, Remark.love)
  talk.is_told(remark)

  (fact, at) = talk.take_back()
  expect fact.answer == remark and fact.question == talk.open[at]
  expect talk.open == before.open
  expect talk.statements == [Statement { fact, is_taken_back: true }] and talk.facts() == []
}

test "a topic that she raised after the answer stays open" {
  var talk = Conversation([:karaoke, :home])
  _ = talk.change_subject()
  for remark in [Remark.only_twice, :mother, :kettle, :love] { talk.is_told(remark) }

  expect talk.take_back().0.told_to_you() == "You gave up singing for love."
  expect talk.open.map(question => question.text())
    == ["Why did you give up singing?", "Who do you live with?"]
  expect talk.facts().map(fact => fact.answer) == [:only_twice, :mother, :kettle]
}

test "a remark can be tried against only the earlier questions" {
  topics = [Topic.marriage, :prison, :karaoke]
  among = each(0..=3)
  var talk = after_asking(topics)
  expect talk.hear(:only_twice, among)?.question.topic == topics[..among].last()
}
