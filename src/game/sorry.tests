// Taking an answer back.
import server/scenarios
import ../belt { Position }
import ../helpers { apologetic_moves }
import ../main { check_recorded, lines_for, transcript }

test "only twice can be taken back from prison, and given to karaoke" with scenarios {
  check_recorded("karaoke.txt", "--seed 1837", ["only twice", "sorry", "leave"])
}

test "a remark that's taken back and fits no earlier question answers nothing" with scenarios {
  check_recorded("fits_nothing.txt", "--seed 210", ["my getaway driver", "sorry", "leave"])
}

test "a second sorry sends the remark further back" with scenarios {
  lines: List<Text> = ["wait", "more times than anyone in wales", "sorry", "sorry", "leave"]
  check_recorded("twice.txt", "--seed 634", lines)
}

test "a later remark can answer the question that a sorry reopened" with scenarios {
  lines: List<Text> = ["in the bath", "my uncle keith", "sorry", "a champion racehorse", "leave"]
  check_recorded("reopened.txt", "--seed 1167", lines)
}

test "a new topic stays open when the answer before it is taken back" with scenarios {
  lines: List<Text> = [
    "my mother",
    "an extremely angry goose",
    "in the garden shed",
    "because i needed an alibi",
    "sorry",
    "leave",
  ]
  check_recorded("new_topic.txt", "--seed 135", lines)
}

test "sorry on the last turn can save the second date, and she asks nothing more" with scenarios {
  lines: List<Text> = [
    "for the good of the nation",
    "wait",
    "just the once",
    "in the garden shed",
    "in the bath",
    "a chandelier",
    "for forty days and forty nights",
    "wait",
    "at a picnic",
    "wait",
    "wait",
    "wait",
    "wait",
    "at my nan's",
    "for love",
    "wait",
    "wait",
    "wait",
    "an extremely angry goose",
    "sorry",
  ]
  check_recorded("last_turn.txt", "--seed 28", lines)
}

test "sorry works on the last turn of a short date, and she asks nothing more" with scenarios {
  lines: List<Text> = ["1", "wait", "wait", "wait", "6", "6", "1", "3", "1", "sorry"]
  check_recorded("short_sorry.txt", "--turns 10 --seed 303", lines)
}

test "sorry has to follow an answer, but lines that take no turn don't come between"
    with scenarios {
  lines: List<Text> = [
    "sorry", "my mother", "questions", "oops", "S", "sorry", "only twice", "salmon nigiri", "sorry",
    "leave",
  ]
  check_recorded("refused.txt", "--seed 7", lines)
}

test "she believes sorry only three times" with scenarios {
  lines: List<Text> = [
    "a hot-water bottle",
    "sorry",
    "in the bath",
    "sorry",
    "in a tunnel under the bank",
    "sorry",
    "my mother",
    "sorry",
    "wait",
    "sorry",
    "leave",
  ]
  check_recorded("three_times.txt", "--seed 3", lines)
}

test "a refused sorry is only told why, and changes nothing" (seed: u64, positions: [Position; 20])
    with scenarios {
  // This player tries it before every plate, so that only the refusals differ.
  moves = apologetic_moves(seed, positions, 0)
  insistent = moves.flat_map(move => if move is :take_back { [move] } else { [:take_back, move] })
  text = transcript("--seed {seed}", lines_for(insistent))
  refusals = [
    "There's nothing to take back. It has to be straight after an answer.\n\n",
    "She has believed that three times already. This one stands.\n\n",
  ]

  expect refusals.sum(refusal => text.count(refusal)) == insistent.size - 20
  expect text.replace(refusals[0], "").replace(refusals[1], "")
    == transcript("--seed {seed}", lines_for(moves))
}
