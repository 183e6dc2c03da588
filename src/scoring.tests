import ./belt { reach }
import ./evening { Evening, Move, usual_length }
import ./helpers { facts_by_mood, tactful_moves }

test "a second date takes fourteen points in a date of the usual length" {
  expect verdict(facts_by_mood(charmed: 7), 0, usual_length) == :smitten
  expect verdict(facts_by_mood(charmed: 7), 1, usual_length) == :undecided
  expect verdict(facts_by_mood(charmed: 3, impressed: 4, puzzled: 5), 0, usual_length) == :dazzled
  expect verdict(facts_by_mood(charmed: 10, alarmed: 2), 0, usual_length) == :reckless
  expect verdict(facts_by_mood(charmed: 9, alarmed: 2), 0, usual_length) == :undecided
}

test "in a short date, she chooses her words for a win or a loss as in any other" {
  expect verdict(facts_by_mood(charmed: 5), 0, 10) == :smitten
  expect verdict(facts_by_mood(charmed: 2, impressed: 3), 0, 10) == :dazzled
  expect verdict(facts_by_mood(charmed: 8, alarmed: 2), 0, 10) == :reckless
  expect verdict(facts_by_mood(charmed: 5), 1, 10) == :undecided
  expect verdict(facts_by_mood(charmed: 3), 0, 10) == :undecided
  expect verdict(facts_by_mood(charmed: 3), 1, 10) == :stranger
}

test "under six points, she says what went wrong" {
  expect verdict(facts_by_mood(charmed: 3), 0, usual_length) == :undecided
  expect verdict(facts_by_mood(charmed: 3), 1, usual_length) == :stranger
  expect verdict(facts_by_mood(), 0, usual_length) == :stranger
  expect verdict(facts_by_mood(charmed: 4, alarmed: 1), 0, usual_length) == :frightened
  expect verdict(facts_by_mood(puzzled: 2, alarmed: 1), 1, usual_length) == :baffled
  expect verdict(facts_by_mood(), 2, usual_length) == :baffled
}

test "tact earns a second date on each of the first hundred evenings" {
  seed = u64(each(0..100))
  var evening = Evening(seed)
  for move in tactful_moves(seed) { _ = evening.play(move) }

  talk = evening.talk
  expect verdict(talk.facts(), talk.strays.size, usual_length).is_second_date()
}

// Searches the plates and silences for a way to a second date. It gives up on a line of play once
// charming her on every turn that's left wouldn't be enough.
fn can_be_won(evening: Evening) -> Bool {
  at_best = evening.talk.facts() + facts_by_mood(charmed: evening.turns_left)
  if not verdict(at_best, evening.talk.strays.size, evening.length).is_second_date() {
    return false
  }

  if evening.is_over() { return true }

  var moves = List.filled_by(reach, position => Move.pick_up(position)) + [Move.wait]
  outcomes = moves.map(move => {
    var next = copy evening
    _ = next.play(move)
    next
  })

  outcomes
    .sorted_by(next => -total_points(next.talk.facts(), next.talk.strays.size))
    .any(can_be_won)
}

test "none of the first hundred evenings is hopeless, however short the date" {
  expect can_be_won(Evening(u64(each(0..100)), Length(each(10..=14))))
}
