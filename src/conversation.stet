// What she has asked, and what she has understood you to say.
import ./questions { Fact, Question, Statement, standing }
import ./remarks { Remark }
import ./topics { Topic }

// Each list but `agenda` runs from the earliest to the latest.
pub type Conversation {
  pub readonly open: List<Question> = [],
  pub readonly statements: List<Statement> = [],
  pub readonly strays: List<Remark> = [],  // the remarks that answered nothing
  pub readonly agenda: List<Topic>,        // the topics that she has yet to raise, next first
  // If you have just answered a question, this is where it was in `open`. Otherwise it's none.
  pub readonly answered_at: Size? = none,
}
  // She never takes a remark as the answer to a question that it can't answer.
  claim every said in @statements { said.fact.answer.answers(said.fact.question.wants()) }

  // Nothing that she asks or believes rests on an answer that you took back, or never gave.
  claim every question in @open { is_founded(question, @statements) }
  claim every at in 0..@statements.size {
    is_founded(@statements[at].fact.question, @statements[..at])
  }

// Whether the question opens its topic, or follows up one of these statements that stands.
pub spec fn is_founded(question: Question, statements: [Statement]) -> Bool {
  question.earlier == [] or any said in statements {
    not said.is_taken_back
      and question.topic == said.fact.question.topic
      and question.earlier == said.fact.question.earlier + [said.fact.answer]
  }
}

pub fn Conversation.new(take agenda: List<Topic>) -> Conversation {
  claim result.open == [] and result.statements == [] and result.strays == []
  claim result.answered_at is none

  Conversation { agenda }
}

// Returns what she believes about you.
pub fn Conversation.facts(self) -> List<Fact> { standing(@statements) }

// Whether the question at this position is the latest one that the remark can answer.
pub spec fn is_latest_fit(open: [Question], at: Int, remark: Remark) -> Bool {
  0 <= at < open.size
    and remark.answers(open[at].wants())
    and every later in at + 1..open.size { not remark.answers(open[later].wants()) }
}

// Tries the remark against the earliest `among` of the open questions. Returns the fact that she
// takes from it, or none if it answers none of them.
pub fn Conversation.hear(edit self, remark: Remark, among: Size) -> Fact? {
  require among <= @open.size
  claim (result is none)
    == every question in (old @open)[..among] { not remark.answers(question.wants()) }
  claim if result is some(fact) {
    fact.answer == remark
      and @statements == old @statements + [Statement { fact }]
      and @strays == old @strays
  } else {
    @open == old @open and @statements == old @statements and @strays == old @strays + [remark]
  }

  claim (@answered_at is none) == (result is none)

  // The remark closes the latest question that it fits, and leaves all the others open.
  claim every at in 0..among {
    if is_latest_fit((old @open)[..among], at, remark) {
      result is some(fact)
        and fact.question == (old @open)[at]
        and @open == (old @open)[..at] + (old @open)[at + 1..]
        and @answered_at == at
    }
  }

  at = @open[..among].find_last_where(question => remark.answers(question.wants())) else {
    @strays.push(remark)
    @answered_at = none
    return none
  }

  fact = Fact { question: @open.remove(at), answer: remark }
  @statements.push(Statement { fact })
  @answered_at = at
  fact
}

// You let a turn go by without a remark, so any answer before it is now too old to take back.
pub fn Conversation.hear_nothing(edit self) { @answered_at = none }

// Returns how many of the open questions would be left if she dropped your last answer's follow-up.
spec fn kept_size(talk: Conversation) -> Int {
  if talk.statements.last()?.fact.follow_up() is none { talk.open.size } else { talk.open.size - 1 }
}

// Whether she has responded to your last answer, and nothing has been said since. Its follow-up, if
// it has one, is then her latest question, and no other rests on it.
pub spec fn can_take_back(talk: Conversation) -> Bool {
  talk.statements.last() is some(said)
    and not said.is_taken_back
    and (said.fact.follow_up() is none or talk.open.last() == said.fact.follow_up())
    and talk.answered_at is some(at)
    and at <= kept_size(talk)
    and every question in talk.open[..kept_size(talk)] {
      is_founded(question, talk.statements[..talk.statements.size - 1])
    }
}

// Returns the open questions as they'd be if you took back your last answer.
pub spec fn reopened(talk: Conversation) -> [Question] {
  require can_take_back(talk)

  fact = talk.statements[talk.statements.size - 1].fact
  at = talk.answered_at else return talk.open  // The `require` rules this out.
  talk.open[..at] + [fact.question] + talk.open[at..kept_size(talk)]
}

// Returns the statements with the last one taken back.
pub spec fn withdrawn(statements: [Statement]) -> [Statement] {
  said = statements.last() else return []
  statements[..statements.size - 1] + [Statement { fact: said.fact, is_taken_back: true }]
}

// Takes back the answer that you just gave. She drops its follow-up, and its question is open again
// in its old place. Returns the fact that it gave, and that place.
pub fn Conversation.take_back(edit self) -> (Fact, Size) {
  proved require can_take_back(self)
  claim result.0 == (old @statements).last()?.fact and @statements == withdrawn(old @statements)
  claim result.1 == old @answered_at and @answered_at is none
  claim @open == reopened(old self)

  at = @answered_at.take() else panic("you have just answered")
  edit said = @statements.last() else panic("you have just answered")
  said.is_taken_back = true
  if said.fact.follow_up() is not none { _ = @open.pop() }
  @open.insert(at, said.fact.question)
  (said.fact, at)
}

// Asks about the fact, and returns the question, unless its topic has run out.
pub fn Conversation.pursue(edit self, fact: Fact) -> Question? {
  proved require @statements.has(Statement { fact })
  claim result == fact.follow_up()
  claim @open == if result is some(question) { old @open + [question] } else { old @open }

  question = try fact.follow_up()
  @open.push(question)
  question
}

// Raises the next topic, and returns its first question, unless she has raised them all.
pub fn Conversation.change_subject(edit self) -> Question? {
  claim (result is none) == (old @agenda).is_empty()
  claim @open == if result is some(question) { old @open + [question] } else { old @open }
  claim if result is some(question) {
    question.earlier == [] and old @agenda == [question.topic] + @agenda
  } else {
    @agenda == []
  }

  if @agenda.is_empty() { return none }
  question = Question { topic: @agenda.remove(0) }
  @open.push(question)
  question
}
