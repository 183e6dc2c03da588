// What she has asked, and what she has understood you to say.
import ./questions { Fact, Question, Statement, standing }
import ./remarks { Remark }
import ./topics { Topic }

// Each list but `agenda` runs from the earliest to the latest.
pub type Conversation {
  pub readonly open: List<Question> = [],
  pub readonly statements: List<Statement> = [],
  pub readonly strays: List<Remark> = [],  // the remarks that answered nothing
  pub readonly agenda: List<Topic>,        // the topics that she has yet to raise, next first
}
  // She never takes a remark as the answer to a question that it can't answer.
  claim every said in @statements { said.fact.answer.answers(said.fact.question.wants()) }

pub fn Conversation.new(take agenda: List<Topic>) -> Conversation {
  claim result.open == [] and result.statements == [] and result.strays == []

  Conversation { agenda }
}

// Returns what she believes about you.
pub fn Conversation.facts(self) -> List<Fact> { standing(@statements) }

// Whether the question at this position is the latest one that the remark can answer.
pub spec fn is_latest_fit(open: [Question], at: Int, remark: Remark) -> Bool {
  0 <= at < open.size
    and remark.answers(open[at].wants())
    and every later in at + 1..open.size { not remark.answers(open[later].wants()) }
}

// Returns the fact that she takes from the remark, or none if it answers no open question.
pub fn Conversation.hear(edit self, remark: Remark) -> Fact? {
  claim (result is none) == every question in old @open { not remark.answers(question.wants()) }
  claim if result is some(fact) {
    fact.answer == remark
      and @statements == old @statements + [Statement { fact }]
      and @strays == old @strays
  } else {
    @open == old @open and @statements == old @statements and @strays == old @strays + [remark]
  }

  // The remark closes the latest question that it fits, and leaves all the others open.
  claim every at in 0..(old @open).size {
    if is_latest_fit(old @open, at, remark) {
      result is some(fact)
        and fact.question == (old @open)[at]
        and @open == (old @open)[..at] + (old @open)[at + 1..]
    }
  }

  at = @open.find_last_where(question => remark.answers(question.wants())) else {
    @strays.push(remark)
    return none
  }

  fact = Fact { question: @open.remove(at), answer: remark }
  @statements.push(Statement { fact })
  fact
}

// Asks about the fact, and returns the question, unless its topic has run out.
pub fn Conversation.pursue(edit self, fact: Fact) -> Question? {
  claim result == fact.follow_up()
  claim @open == if result is some(question) { old @open + [question] } else { old @open }

  question = try fact.follow_up()
  @open.push(question)
  question
}

// Raises the next topic, and returns its first question, unless she has raised them all.
pub fn Conversation.change_subject(edit self) -> Question? {
  claim (result is none) == (old @agenda).is_empty()
  claim @open == if result is some(question) { old @open + [question] } else { old @open }
  claim if result is some(question) {
    question.earlier == [] and old @agenda == [question.topic] + @agenda
  } else {
    @agenda == []
  }

  if @agenda.is_empty() { return none }
  question = Question { topic: @agenda.remove(0) }
  @open.push(question)
  question
}
