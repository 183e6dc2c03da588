import ./belt { Plate, reach }
import ./helpers {
  TurnOfUsualDate, answers_by_ear, apologetic_moves, expect_lines, greedy_moves, playable,
}

// A second account of the rules, from the words of the spec. It tells what a remark can answer from
// the words of the question, and sees the belt as a ring that stays put while you move along it.
// It keeps every question that she has asked in its place, and only marks those that are closed.
type Model {
  ring: List<Plate>,
  front: Int = 0,
  asked: List<Question>,
  closed: Set<Int> = Set(),
  just_answered: Int? = none,
  sorries: Int = 0,
  statements: List<Statement> = [],
  strays: List<Remark> = [],
}

fn Model.open(self) -> List<Question> {
  var open = List<Question>()
  for at, question in @asked {
    if not @closed.has(at) { open.push(question) }
  }

  open
}

fn Model.say(edit self, remark: Remark, asked_before: Int) {
  for at in reverse 0..asked_before {
    if not @closed.has(at) and answers_by_ear(remark, @asked[at].text()) {
      @statements.push(Statement { fact: Fact { question: @asked[at], answer: remark } })
      @closed.add(at)
      @just_answered = at
      return
    }
  }

  @strays.push(remark)
}

fn Model.refusal_of_sorry(self) -> Refusal? {
  if @just_answered is none { :no_answer } else if @sorries == 3 { :too_many } else { none }
}

fn Model.sorry(edit self, reopened: Int) {
  fact = (@statements.pop() else panic("there was an answer")).fact
  @statements.push(Statement { fact, is_taken_back: true })
  @sorries += 1
  _ = @closed.swap_remove(reopened)
  for at, question in @asked {
    if question.earlier.has(fact.answer) { @closed.add(at) }
  }

  @say(fact.answer, reopened)
}

fn check_against_model(seed: u64, moves: [Move]) {
  var evening = Evening(seed, Length(moves.size))
  var model = Model { ring: evening.belt.plates, asked: evening.talk.open }
  var seen = Set.of(model.ring)
  for move in moves {
    expect evening.refusal(:take_back) == model.refusal_of_sorry()
    turn = evening.play(move)
    previous = model.just_answered.take()
    if move is :take_back {
      model.sorry(previous else panic("it would have been refused"))
    }

    if move is :pick_up(position) {
      slot = (model.front + position) % 15
      if model.ring[slot] is :remark(remark) { model.say(remark, model.asked.size) }

      fresh = evening.belt.plates[(position + 12) % 15]
      expect fresh is :remark(_) and not seen.has(fresh)
      seen.add(fresh)
      model.ring[slot] = fresh
    }

    model.front = (model.front + 3) % 15
    if turn.question is some(question) { model.asked.push(question) }

    expect evening.belt.plates == model.ring[model.front..] + model.ring[..model.front]
    expect evening.talk.open == model.open()
    expect evening.talk.statements == model.statements and evening.talk.strays == model.strays
  }

  expect evening.is_over()
}

test "a whole evening agrees with a plain model" (seed: u64, moves: [Move; usual_length]) {
  check_against_model(seed, playable(seed, moves))
}

test "an evening full of apologies agrees with the model" (
  seed: u64,
  positions: [Position; usual_length],
  from_turn: TurnOfUsualDate,
) {
  check_against_model(seed, apologetic_moves(seed, positions, from_turn))
}

test "a date of any length agrees with the model" (seed: u64, length: Length, moves: [Move; 60]) {
  check_against_model(seed, playable(seed, moves[..length], length))
}

test "the longest date agrees with the model, even if you take a plate every turn" (
  seed: u64,
  positions: [Position; 60],
) {
  check_against_model(seed, greedy_moves(positions))
}

fn check_same_until_it_ends(seed: u64, length: Length, moves: [Move]) {
  var shorter = Evening(seed, length), longest = Evening(seed, 60)
  for move in moves[..length] {
    expect shorter.belt.plates == longest.belt.plates and shorter.talk == longest.talk
    turn = shorter.play(move)
    other = longest.play(move)
    expect turn == if shorter.is_over() { Turn { ..other, question: none } } else { other }
  }

  expect shorter.is_over()
}

test "dates of different lengths bring the same questions and plates" (
  seed: u64,
  length: Length,
  moves: [Move; 60],
  positions: [Position; 60],
) {
  check_same_until_it_ends(seed, length, playable(seed, moves, 60))
  check_same_until_it_ends(seed, length, greedy_moves(positions))
}

fn rests_on(question: Question, fact: Fact) -> Bool {
  question.topic == fact.question.topic and question.earlier.has(fact.answer)
}

test "she never goes on as if an answer that you took back were true" (
  seed: u64,
  positions: [Position; usual_length],
  from_turn: TurnOfUsualDate,
) {
  var evening = Evening(seed), withdrawn = List<Fact>()
  for move in apologetic_moves(seed, positions, from_turn) {
    if evening.play(move).taken_back is some(fact) { withdrawn.push(fact) }
    for fact in withdrawn {
      expect not evening.talk.open.any(question => rests_on(question, fact))
      expect not evening.talk.facts().any(other => other == fact or rests_on(other.question, fact))
    }
  }
}

test "she asks only about what you really said" (seed: u64, moves: [Move; usual_length]) {
  var evening = Evening(seed)
  for move in playable(seed, moves) {
    question = evening.play(move).question else continue
    on_topic = evening.talk.facts().filter(fact => fact.question.topic == question.topic)
    expect question.earlier == on_topic.map(fact => fact.answer)
  }
}

test "she fills a silence with a new topic" (seed: u64) {
  var evening = Evening(seed)
  expect evening.talk.open.size == 2
  expect evening.play(:wait).question?.earlier == []
  expect evening.talk.open.size == 3
}

test "she asks nothing while you eat" (seed: u64) {
  var evening = Evening(seed)
  while not evening.belt.plates[..reach].any(plate => plate is :dish(_)) { _ = evening.play(:wait) }

  position =
    evening.belt.plates.find_where(plate => plate is :dish(_)) else panic("one is in reach")
  expect evening.play(:pick_up(position)) is Turn { action: :ate(_), question: none, .. }
}

test "she raises each of the fourteen topics once" (seed: u64) {
  var evening = Evening(seed)
  while not evening.is_over() { _ = evening.play(:wait) }

  topics = evening.talk.open.map(question => question.topic)
  expect topics.size == 14 and Set.of(topics).size == 14
}

fn names(plates: [Plate]) -> Text {
  plates
    .map(plate => match plate {
      :remark(remark) => remark.name
      :dish(dish) => dish.name
    })
    .join(" ")
}

// Returns the opening belt, and then what fills each gap if you take each position in turn.
fn dealt(seed: u64) -> List<Text> {
  var evening = Evening(seed), fresh = List<Plate>()
  opening = names(evening.belt.plates)
  for turn in 0..usual_length {
    position = turn % reach
    _ = evening.play(:pick_up(position))
    fresh.push(evening.belt.plates[(position + 12) % 15])
  }

  ["{seed}: {opening}", "  {names(fresh)}"]
}

// Players keep seeds to have an evening again, so these mustn't change.
const recorded_belts: [u8] = embed "golden/belts.txt"

test "a seed deals the belt that it always has" {
  var lines = List<Text>()
  for seed in 0..20 { lines.append(dealt(u64(seed))) }

  expect_lines(lines, recorded_belts)
}
