// The date itself, a turn at a time: you act, she responds, and the belt moves on.
import random
import ./belt { Belt, Dish, Position }
import ./conversation { Conversation, can_take_back }
import ./questions { Fact, Question, Statement }
import ./remarks { Remark }
import ./topics { Topic }
import ./turn_rules

// How many turns a date lasts.
pub type Length = Int where 10 <= it <= 60

pub const usual_length = 20

// She's nervous, and asks this many before you can get a word in.
pub const opening_questions = 2

const take_backs_per_evening = 3

pub type Move = pick_up(Position) | wait | take_back

// Why you can't take an answer back.
pub type Refusal = no_answer | too_many

// `is_late` says that she had asked something else since the question that you answered.
pub type Action = answered(fact: Fact, is_late: Bool) | blurted(Remark) | ate(Dish) | waited

// What you did in a turn, and what she asked next. If you took an answer back, `action` is what she
// made of the same remark when she tried it again.
pub data Turn { taken_back: Fact?, action: Action, question: Question? }

pub type Evening {
  pub readonly belt: Belt,
  pub readonly talk: Conversation,
  pub readonly length: Length,
  pub readonly turns_left: Size,
}
  // The chef never runs out: there's a fresh remark for each turn that's left.
  claim @belt.unserved.size >= @turns_left
  claim if @talk.answered_at is not none and @turns_left > 0 { can_take_back(@talk) }
  claim times_taken_back(@talk) <= 3

pub fn Evening.new(seed: u64, length: Length = usual_length) -> Evening {
  claim result.talk.statements == [] and result.talk.strays == []
  claim result.length == length and result.turns_left == length and result.talk.answered_at is none
  claim never panics

  var rng = random.new(seed), agenda = List<Topic>()
  agenda.extend(Topic.all)
  rng.shuffle(edit agenda)

  var talk = Conversation(agenda)
  for _ in 0..opening_questions { _ = talk.change_subject() }
  Evening { belt: Belt(edit rng), talk, length, turns_left: length }
}

pub fn Evening.is_over(self) -> Bool { @turns_left == 0 }

spec fn times_taken_back(talk: Conversation) -> Int {
  talk.statements.count(said => said.is_taken_back)
}

// Returns why this move can't be played, or none if it can.
pub fn Evening.refusal(self, move: Move) -> Refusal? {
  claim result
    == if move is not :take_back {
      none
    } else if @talk.answered_at is none {
      Refusal.no_answer
    } else if times_taken_back(@talk) >= 3 {
      Refusal.too_many
    } else {
      none
    }

  if move is not :take_back { return none }
  if @talk.answered_at is none { return :no_answer }
  used = @talk.statements.count(said => said.is_taken_back)
  if used >= take_backs_per_evening { :too_many } else { none }
}

// Plays one turn.
pub fn Evening.play(edit self, move: Move) -> Turn {
  require not @is_over() and @refusal(move) is none
  claim never panics
  claim @turns_left == old @turns_left - 1 and @length == old @length
  claim turn_rules.of_action(old self, move, result)
  claim turn_rules.of_answers(old self, move, result, self)
  claim turn_rules.of_strays(old self, move, self)
  claim turn_rules.of_open_questions(old self, move, result, self)
  claim turn_rules.of_next_question(old self, result, self)
  claim turn_rules.of_belt(old self, move, self)

  (taken_back, action) = act(edit @talk, edit @belt, move)
  @belt.advance()
  @turns_left -= 1
  question = if @turns_left == 0 { none } else { respond(edit @talk, action) }
  Turn { taken_back, action, question }
}

// Makes your move. Returns the fact that it took back, if any, and what she made of the move. This
// and `respond` take parts of the evening, since its claims hold only between turns.
fn act(edit talk: Conversation, edit belt: Belt, move: Move) -> (Fact?, Action) {
  proved require not belt.unserved.is_empty()
  proved require move is not :take_back or can_take_back(talk)

  match move {
    :pick_up(position) => match belt.pick_up(position) {
      :remark(remark) => (none, say(edit talk, remark, talk.open.size))
      :dish(dish) => {
        talk.hear_nothing()
        (none, :ate(dish))
      }
    }
    :wait => {
      talk.hear_nothing()
      (none, :waited)
    }
    :take_back => {
      (fact, reopened_at) = talk.take_back()
      (fact, say(edit talk, fact.answer, reopened_at))
    }
  }
}

// She tries the remark against the earliest `among` of the open questions.
fn say(edit talk: Conversation, remark: Remark, among: Size) -> Action {
  proved require among <= talk.open.size

  fact = talk.hear(remark, among) else return :blurted(remark)
  is_late = talk.answered_at is some(at) and at < talk.open.size
  :answered(fact, is_late)
}

// She can't bear a silence, but she won't ask anything while your mouth is full.
fn respond(edit talk: Conversation, action: Action) -> Question? {
  proved require if action is :answered(fact, _) { talk.statements.has(Statement { fact }) }

  match action {
    :answered(fact, _) => talk.pursue(fact) else talk.change_subject()
    :blurted(_) | :waited => talk.change_subject()
    :ate(_) => none
  }
}

// Dates of different lengths begin alike.
pub proof fn starts_in_step(seed: u64, one: Length, other: Length) {
  claim is_in_step(Evening(seed, one), Evening(seed, other))
}

// The same move keeps them alike, except that she asks nothing once the shorter one is over. This
// is only here to be proved, since a claim can't play a turn.
pub fn stays_in_step(edit shorter: Evening, edit longer: Evening, move: Move) -> Bool {
  require is_in_step(shorter, longer) and 0 < shorter.turns_left <= longer.turns_left
  claim result

  if shorter.refusal(move) != longer.refusal(move) { return false }
  if shorter.refusal(move) is not none { return true }

  turn = shorter.play(move)
  other = longer.play(move)
  if shorter.is_over() { return turn == Turn { ..other, question: none } }
  turn == other and is_in_step(shorter, longer)
}

fn is_in_step(one: Evening, other: Evening) -> Bool {
  one.belt == other.belt and one.talk == other.talk
}
