// What the tests of several modules share.
import ./belt { Position, reach }
import ./evening { Evening, Length, Move, Turn, usual_length }
import ./questions { Fact, Question, Statement }
import ./remarks { Kind, Remark, Tone }
import ./scoring { total_points }
import ./topics { Topic }

// The words that ask for a remark of this kind, as README.md gives them.
fn asking_words(kind: Kind) -> List<Str> {
  match kind {
    :person => ["who", "what"]
    :thing => ["what"]
    :place => ["where", "when"]
    :time => ["when"]
    :reason => ["why"]
    :duration => ["how long"]
    :times => ["how many times"]
  }
}

// A second opinion on whether a remark can answer a question, from the question's words.
pub fn answers_by_ear(remark: Remark, question: Str) -> Bool {
  text = " {question.lower_ascii()}"
  remark.kinds.any(kind => asking_words(kind).any(words => text.contains(" {words} ")))
}

pub fn first_fact(topic: Topic, answer: Remark) -> Fact {
  Fact { question: Question { topic }, answer }
}

pub fn first_answer(question: Question) -> Remark {
  Remark.all.first_where(remark => remark.is_of(question.wants())) else panic("none")
}

// Answers with the first remark in this tone that's of the very kind that the question wants.
pub fn fact_in_tone(question: Question, tone: Tone) -> Fact {
  answer = Remark.all.first_where(remark => remark.tone == tone and remark.is_of(question.wants()))
  Fact { question, answer: answer else panic("there's one in each tone") }
}

// Returns each of the topic's questions, as she'd reach it if you always gave the first answer.
pub fn all_questions(topic: Topic) -> List<Question> { questions_from(Question { topic }) }

pub fn questions_from(take first: Question?) -> List<Question> {
  var questions = List<Question>(), next = first
  while next is some(question) {
    questions.push(question)
    next = Fact { question, answer: first_answer(question) }.follow_up()
  }

  questions
}

// Returns the fact that each of the topic's questions makes with each remark that can answer it.
pub fn all_facts(topic: Topic) -> List<Fact> { all_questions(topic).flat_map(facts_from) }

pub fn facts_from(question: Question) -> List<Fact> {
  answers = Remark.all.filter(remark => remark.answers(question.wants()))
  answers.map(answer => Fact { question, answer })
}

// Returns this many facts of each mood.
pub fn facts_by_mood(
  charmed: Size = 0,
  impressed: Size = 0,
  puzzled: Size = 0,
  alarmed: Size = 0,
) -> List<Fact> {
  List.filled(charmed, first_fact(:karaoke, :only_twice))
    + List.filled(impressed, first_fact(:karaoke, :forty_times))
    + List.filled(puzzled, first_fact(:prison, :only_twice))
    + List.filled(alarmed, first_fact(:prison, :forty_times))
}

pub fn stated(facts: [Fact]) -> List<Statement> { facts.map(fact => Statement { fact }) }

pub fn taken_back(facts: [Fact]) -> List<Statement> {
  facts.map(fact => Statement { fact, is_taken_back: true })
}

// Returns the text on one line, so that a sentence can be found wherever it was wrapped.
pub fn unwrapped(text: Str) -> Text { text.words().list().join(" ") }

pub fn expect_lines(lines: [Text], file: [u8]) {
  reviewed = file.utf8() else panic("it's text")
  for at, line in reviewed.lines() { expect lines.get(at) == line }
  expect lines.size == reviewed.lines().size
}

// Returns the moves of a player who always gives the answer that she'd like best, or else waits.
pub fn tactful_moves(seed: u64, length: Length = usual_length) -> List<Move> {
  var evening = Evening(seed, length), moves = List<Move>()
  while not evening.is_over() {
    var best = Move.wait, best_points = -1
    for position in 0..reach {
      var trial = copy evening
      if trial.play(:pick_up(position)).action is :answered(fact, _)
          and total_points([fact], 0) > best_points {
        best = :pick_up(position)
        best_points = total_points([fact], 0)
      }
    }

    _ = evening.play(best)
    moves.push(best)
  }

  moves
}

// Returns the moves with a plate taken in place of each `sorry` that would be refused, so that
// every one of them takes a turn.
pub fn playable(seed: u64, moves: [Move], length: Length = usual_length) -> List<Move> {
  var evening = Evening(seed, length), allowed = List<Move>()
  for turn, wanted in moves {
    move: Move = if evening.refusal(wanted) is none { wanted } else { :pick_up(turn % reach) }
    _ = evening.play(move)
    allowed.push(move)
  }

  allowed
}

// How far into a date of the usual length something happens, as the number of turns before it.
pub type TurnOfUsualDate = Int where 0 <= it <= usual_length

// Returns the moves of a player who takes these plates, but from the given turn on says sorry
// whenever that's allowed. Random moves seldom take one remark back twice, or use up all three.
pub fn apologetic_moves(
  seed: u64,
  positions: [Position],
  from_turn: TurnOfUsualDate,
) -> List<Move> {
  var evening = Evening(seed), moves = List<Move>()
  for turn, position in positions {
    is_sorry = turn >= from_turn and evening.refusal(:take_back) is none
    move: Move = if is_sorry { :take_back } else { :pick_up(position) }
    _ = evening.play(move)
    moves.push(move)
  }

  moves
}

// Returns the moves of a player who takes a plate every turn, which is the most work for the chef.
pub fn greedy_moves(positions: [Position]) -> List<Move> {
  positions.map(position => Move.pick_up(position))
}

// What you conveyed, going by the turns and not by what she remembers.
pub data Conveyed { statements: List<Statement> = [], strays: List<Remark> = [] }

pub fn Conveyed.add(edit self, turn: Turn) {
  if turn.taken_back is some(fact) {
    expect @statements.pop() == Statement { fact }
    @statements.push(Statement { fact, is_taken_back: true })
  }

  match turn.action {
    :answered(fact, _) => @statements.push(Statement { fact })
    :blurted(remark) => @strays.push(remark)
    :ate(_) | :waited => {}
  }
}
