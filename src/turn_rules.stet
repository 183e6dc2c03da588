// All that Evening.play promises of a turn, by subject. These are a second opinion on its code, and
// are never run. `before` and `after` are the evening on either side of the turn.
import ./belt { belt_size, stride }
import ./conversation { is_latest_fit, reopened, withdrawn }
import ./evening { Evening, Move, Turn }
import ./questions { Question, Statement }
import ./remarks { Remark }

// What she makes of your move.
pub spec fn of_action(before: Evening, move: Move, turn: Turn) -> Bool {
  require can_play(before, move)

  open = open_when_heard(before, move)
  tried = tried_questions(before, move)

  // What you say answers the latest question that it can, or else it answers nothing.
  is_understood = if spoken(before, move) is some(remark) {
    (fits_any(tried, remark) or turn.action == :blurted(remark)) and every at in 0..tried.size {
      if is_latest_fit(tried, at, remark) {
        turn.action is :answered(fact, is_late)
          and fact.question == open[at]
          and fact.answer == remark
          and is_late == (at + 1 < open.size)
      }
    }
  }

  // If you say nothing, the turn is told as a silence, or as the dish that you took. An answer
  // that comes of a sorry is always late.
  suits_move = match move {
    :wait => turn.action == :waited
    :take_back => turn.action is :answered(_, true) | :blurted(_)
    :pick_up(position) => if before.belt.plates[position] is :dish(dish) {
      turn.action == :ate(dish)
    }
  }

  is_understood and suits_move
}

// The answers that she remembers.
pub spec fn of_answers(before: Evening, move: Move, turn: Turn, after: Evening) -> Bool {
  require can_play(before, move)

  // A sorry takes back your last answer, and no other move takes back any.
  earlier = before.talk.statements
  is_sorry = move is :take_back
  takes_back_last = turn.taken_back == if is_sorry { earlier.last()?.fact } else { none }
  kept = if is_sorry { withdrawn(earlier) } else { earlier }

  // She adds the answer that you gave, and learns nothing else.
  learns_only_answer = if turn.action is :answered(fact, _) {
    after.talk.statements == kept + [Statement { fact }]
  } else {
    after.talk.statements == kept
  }

  // She knows whether you have just answered, and where the question was, in case you say sorry.
  knows_place = if turn.action is :answered(fact, _) {
    after.talk.answered_at is some(at)
      and is_latest_fit(tried_questions(before, move), at, fact.answer)
  } else {
    after.talk.answered_at is none
  }

  takes_back_last and learns_only_answer and knows_place
}

// She remembers each remark that answered nothing, and never puts words in your mouth.
pub spec fn of_strays(before: Evening, move: Move, after: Evening) -> Bool {
  require can_play(before, move)

  if spoken(before, move) is some(remark) and not fits_any(tried_questions(before, move), remark) {
    after.talk.strays == before.talk.strays + [remark]
  } else {
    after.talk.strays == before.talk.strays
  }
}

// Only the question that you answer is closed. The others keep their order, which decides what your
// next remark will mean, and whatever she asks next is the latest.
pub spec fn of_open_questions(before: Evening, move: Move, turn: Turn, after: Evening) -> Bool {
  require can_play(before, move)

  open = open_when_heard(before, move)
  if turn.action is :answered(fact, _) {
    after.talk.answered_at is some(at)
      and open.get(at) == fact.question
      and after.talk.open == with_latest(open[..at] + open[at + 1..], turn.question)
  } else {
    after.talk.open == with_latest(open, turn.question)
  }
}

// A question that you don't answer stays open, unless it followed up what you took back. This
// follows from the rules above. It's a check on them, since its claim uses none of their helpers.
pub proof fn no_question_is_lost(before: Evening, move: Move, turn: Turn, after: Evening) {
  require can_play(before, move)
  require of_answers(before, move, turn, after) and of_open_questions(before, move, turn, after)
  claim every question in before.talk.open {
    after.talk.open.has(question)
      or (turn.action is :answered(fact, _) and fact.question == question)
      or (turn.taken_back is some(fact) and fact.follow_up() == question)
  }
}

// She asks nothing after the last turn or while you eat. Otherwise she follows up what you said, or
// else raises the next topic on her list and crosses it off.
pub spec fn of_next_question(before: Evening, turn: Turn, after: Evening) -> Bool {
  if after.turns_left == 0 or turn.action is :ate(_) {
    turn.question is none and after.talk.agenda == before.talk.agenda
  } else if turn.action is :answered(fact, _) and fact.follow_up() is some(next) {
    turn.question == next and after.talk.agenda == before.talk.agenda
  } else if turn.question is some(question) {
    question.earlier == [] and before.talk.agenda == [question.topic] + after.talk.agenda
  } else {
    before.talk.agenda == [] and after.talk.agenda == []
  }
}

// The plates, and the remarks that the chef has yet to serve.
pub spec fn of_belt(before: Evening, move: Move, after: Evening) -> Bool {
  // Each plate that you don't take stays on the belt, and they all move the same distance.
  keeps_order = every at in 0..belt_size {
    (move is :pick_up(position) and position == at)
      or after.belt.plates[(at + belt_size - stride) % belt_size] == before.belt.plates[at]
  }

  // A gap is filled with a remark that has never been served. The chef serves nothing unless you
  // take a plate, so a sorry can't change the deal.
  fills_only_gap = if move is :pick_up(position) {
    after.belt.plates[(position + belt_size - stride) % belt_size] is :remark(fresh)
      and before.belt.unserved.has(fresh)
  } else {
    after.belt.unserved == before.belt.unserved
  }

  // No remark goes back to the kitchen.
  returns_none = every remark in after.belt.unserved { before.belt.unserved.has(remark) }

  keeps_order and fills_only_gap and returns_none
}

spec fn can_play(evening: Evening, move: Move) -> Bool {
  not evening.is_over() and evening.refusal(move) is none
}

// Returns the remark that this move would say, or have her try again.
spec fn spoken(evening: Evening, move: Move) -> Remark? {
  if move is :take_back {
    evening.talk.statements.last()?.fact.answer
  } else if move is :pick_up(position) and evening.belt.plates[position] is :remark(remark) {
    remark
  } else {
    none
  }
}

// Returns the questions that are open when she hears the remark. A sorry has reopened one by then.
spec fn open_when_heard(evening: Evening, move: Move) -> [Question] {
  require can_play(evening, move)

  if move is :take_back { reopened(evening.talk) } else { evening.talk.open }
}

// After a sorry, she tries only the questions before the one that's reopened.
spec fn tried_questions(evening: Evening, move: Move) -> [Question] {
  require can_play(evening, move)

  open = evening.talk.open
  if move is :take_back and evening.talk.answered_at is some(at) { open[..at] } else { open }
}

spec fn fits_any(questions: [Question], remark: Remark) -> Bool {
  questions.any(question => remark.answers(question.wants()))
}

// Returns the list with her new question, if she asked one, as its latest.
spec fn with_latest(open: [Question], asked: Question?) -> [Question] {
  if asked is some(question) { open + [question] } else { open }
}
