import ./evening { Evening }
import ./helpers { first_fact, heard, stated, tactful_moves }

test "facts on one topic go together, however they were interleaved" {
  prison = first_fact(:prison, :only_twice)
  karaoke = first_fact(:karaoke, :just_once)
  theft = Fact { question: prison.follow_up() else panic("there's more"), answer: :teaspoon }
  expect paragraphs(stated([prison, karaoke, theft]))
    == [stated([prison, theft]), stated([karaoke])]
}

test "a second date takes fourteen points" {
  expect verdict(heard(charmed: 7), 0) == :smitten
  expect verdict(heard(charmed: 7), 1) == :undecided
  expect verdict(heard(charmed: 3, impressed: 4, puzzled: 5), 0) == :dazzled
  expect verdict(heard(charmed: 10, alarmed: 2), 0) == :reckless
  expect verdict(heard(charmed: 9, alarmed: 2), 0) == :undecided
}

test "under six points, she says what went wrong" {
  expect verdict(heard(charmed: 3), 0) == :undecided
  expect verdict(heard(charmed: 3), 1) == :stranger
  expect verdict(heard(), 0) == :stranger
  expect verdict(heard(charmed: 4, alarmed: 1), 0) == :frightened
  expect verdict(heard(puzzled: 2, alarmed: 1), 1) == :baffled
  expect verdict(heard(), 2) == :baffled
}

test "tact earns a second date on each of the first hundred evenings" {
  seed = u64(each(0..100))
  var evening = Evening(seed)
  for move in tactful_moves(seed) { _ = evening.play(move) }

  talk = evening.talk
  expect verdict(talk.facts(), talk.strays.size).is_second_date()
}
