import ./belt { reach }
import ./evening { Evening, Move }
import ./helpers { first_fact, heard }

test "facts on one topic go together, however they were interleaved" {
  prison = first_fact(:prison, :only_twice)
  karaoke = first_fact(:karaoke, :just_once)
  theft = Fact { question: prison.follow_up() else panic("there's more"), answer: :teaspoon }
  expect paragraphs([prison, karaoke, theft]) == [[prison, theft], [karaoke]]
}

test "a second date takes fourteen points" {
  expect verdict(heard(charmed: 7), 0) == :smitten
  expect verdict(heard(charmed: 7), 1) == :undecided
  expect verdict(heard(charmed: 3, impressed: 4, puzzled: 5), 0) == :dazzled
  expect verdict(heard(charmed: 10, alarmed: 2), 0) == :reckless
  expect verdict(heard(charmed: 9, alarmed: 2), 0) == :undecided
}

test "under six points, she says what went wrong" {
  expect verdict(heard(charmed: 3), 0) == :undecided
  expect verdict(heard(charmed: 3), 1) == :stranger
  expect verdict(heard(), 0) == :stranger
  expect verdict(heard(charmed: 4, alarmed: 1), 0) == :frightened
  expect verdict(heard(puzzled: 2, alarmed: 1), 1) == :baffled
  expect verdict(heard(), 2) == :baffled
}

// Plays an evening by always giving the answer that she'd like best, or else waiting.
fn tactful_evening(seed: u64) -> Evening {
  var evening = Evening(seed)
  while not evening.is_over() {
    var best = Move.wait, best_warmth = -1
    for position in 0..reach {
      var trial = copy evening
      if trial.play(:pick_up(position)).action is :answered(fact, _)
          and warmth_of(fact.mood()) > best_warmth {
        best = :pick_up(position)
        best_warmth = warmth_of(fact.mood())
      }
    }

    _ = evening.play(best)
  }

  evening
}

test "tact earns a second date on each of the first hundred evenings" {
  talk = tactful_evening(u64(each(0..100))).talk
  expect verdict(talk.facts, talk.strays.size).is_second_date()
}
