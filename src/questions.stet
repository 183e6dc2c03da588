// A question that she has asked, and the fact that an answer to it makes.
import ./remarks { Kind, Remark }
import ./topics { Mood, Prompt, Reaction, Topic, questions_per_topic }
import ./wording { fill, readdress, turn_around }

// `earlier` has your answers to the questions that led up to this one.
pub data Question { topic: Topic, earlier: List<Remark> = [] }
  where earlier.size < questions_per_topic

fn Question.prompt(self) -> Prompt { @topic.script[@earlier.size] }

pub fn Question.wants(self) -> Kind { @prompt().wants }

pub fn Question.text(self) -> Text { fill(@prompt().ask, @earlier, none, :you) }

pub data Fact { question: Question, answer: Remark }

// Returns the question with which she pursues this fact, unless its topic has run out.
pub fn Fact.follow_up(self) -> Question? {
  claim (result is none) == (@question.earlier.size == 3)
  claim if result is some(next) {
    next.topic == @question.topic and next.earlier == @question.earlier + [@answer]
  }

  if @question.earlier.size + 1 == questions_per_topic { return none }
  Question { topic: @question.topic, earlier: @question.earlier + [@answer] }
}

fn Fact.reaction(self) -> Reaction {
  prompt = @question.prompt()
  match @answer.tone {
    :homely => prompt.homely
    :grand => prompt.grand
    :shady => prompt.shady
  }
}

pub fn Fact.mood(self) -> Mood { @reaction().0 }

pub fn Fact.reply(self) -> Text { fill(@reaction().1, @question.earlier, @answer, :you) }

pub fn Fact.told_to_you(self) -> Text {
  fill(readdress(@question.prompt().fact), @question.earlier, @answer, :you)
}

pub fn Fact.told_to_sister(self) -> Text {
  fill(@question.prompt().fact, @question.earlier, @answer, :sister)
}

pub fn Fact.repeated_by_sister(self) -> Text {
  fill(turn_around(@question.prompt().fact), @question.earlier, @answer, :sister)
}

// A fact that she heard you give.
pub data Statement { fact: Fact, is_taken_back: Bool = false }

// Returns the facts that you haven't taken back, in the order that you gave them.
pub fn standing(statements: [Statement]) -> List<Fact> {
  claim every fact in result { statements.has(Statement { fact, is_taken_back: false }) }
  claim every said in statements { said.is_taken_back or result.has(said.fact) }
  claim result.size == statements.count(said => not said.is_taken_back)

  statements.filter(said => not said.is_taken_back).map(said => said.fact)
}
