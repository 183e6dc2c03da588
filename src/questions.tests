import ./wording { fill }

fn opening_fact(topic: Topic, answer: Remark) -> Fact {
  Fact { question: Question { topic }, answer }
}

test "the same remark makes a different fact after each question" {
  expect opening_fact(:marriage, :only_twice).told_to_sister()
    == "They have been married only twice."
  expect opening_fact(:prison, :only_twice).told_to_sister()
    == "They have been to prison only twice."
  expect opening_fact(:karaoke, :only_twice).told_to_you() == "You have done karaoke only twice."
}

test "the same remark can alarm or impress her" {
  expect opening_fact(:prison, :forty_times).mood() == :alarmed
  expect opening_fact(:karaoke, :forty_times).mood() == :impressed
  expect opening_fact(:karaoke, :forty_times).reply()
    == "Forty or fifty times! And you seemed so quiet."
}

test "a follow-up uses what you said" {
  duet = Fact { question: Question { topic: :karaoke, earlier: [:only_twice] }, answer: :mother }
  expect duet.follow_up()?.text() == "How long did you and your mother hold the last note?"
}

// Returns each of the topic's questions, as she'd reach it if you always gave the first answer.
fn all_questions(topic: Topic) -> List<Question> {
  var questions = List<Question>(), next: Question? = Question { topic }
  while next is some(question) {
    questions.push(question)
    answer = Remark.all.first_where(remark => remark.answers(question.wants())) else panic("none")
    next = Fact { question, answer }.follow_up()
  }

  questions
}

test "a topic runs to four questions" { expect all_questions(each(Topic.all)).size == 4 }

test "each question asks in so many words for the kind that it wants, and for no other" {
  for question in all_questions(each(Topic.all)) {
    text = " {question.text().lower_ascii()}"
    expect Kind.all.filter(kind => text.contains(" {kind.words} ")) == [question.wants()]
    expect text.ends_with("?")
  }
}

test "every answer to every question makes whole sentences, and the fact has the answer in it" {
  for question in all_questions(each(Topic.all)) {
    for answer in Remark.all.filter(remark => remark.answers(question.wants())) {
      fact = Fact { question, answer }
      for text in [fact.reply(), fact.told_to_you(), fact.told_to_sister()] {
        expect text[0] is 'A'..='Z' and text[text.size - 1] is '.' | '?' | '!'
      }

      expect fact.told_to_sister()
        .lower_ascii()
        .contains(fill("$1", [], answer, :sister).lower_ascii())
      words = fact.told_to_you().lower_ascii().split_in(ascii_set(" ,.'"))
      expect not words.any(word => word is "they" | "them" | "their" | "i" | "me" | "my")
    }
  }
}
