// The command line, and the length of the date.
import server/scenarios { run_command }
import ../evening { Move }
import ../helpers { playable }
import ../main { check_recorded, lines_for, transcript, with_game }
import ../player { screens }

test "--help lists both options" with scenarios {
  with_game(() => {
    help = run_command("--help").stdout
    expect help.contains("--seed N") and help.contains("--turns N")
  })
}

// Checks that the date never begins, and that the error names this option.
fn check_refused(options: Str, named: Str) {
  with_game(() => {
    outcome = run_command(options, input: "1\n")
    expect outcome.exit_code == 2 and outcome.stdout == ""
    expect outcome.stderr.contains(named)
  })
}

test "a seed that isn't a number is refused" with scenarios {
  check_refused("--seed soon", "--seed")
}

test "a --turns that's missing, or isn't from 10 to 60, is refused before the date begins"
    with scenarios {
  length = each("9", "61", "ten", "0", "-20", "20.5", "1e1", "9".repeat(30), "")
  options = each("--seed 7 --turns {length}", "--turns {length} --seed 7", "--turns={length}")
  check_refused(options, "--turns")
}

test "if an option is given twice, only the last one is checked and counts" with scenarios {
  earlier = each("--turns 12", "--turns 5", "--turns x", "--seed 3", "--seed x")
  expect transcript("{earlier} --seed 7 --turns 30", ["1"])
    == transcript("--seed 7 --turns 30", ["1"])
  check_refused("--seed 7 --turns 30 --turns 5", "--turns")
  check_refused("--seed 7 --turns 30 --seed x", "--seed")
}

test "both options can be given twice at once" with scenarios {
  expect transcript("--seed x --turns 5 --seed 7 --turns 12", ["1", "leave"])
    == transcript("--seed 7 --turns 12", ["1", "leave"])
}

test "--turns 20 is the same as leaving it out" (seed: u64, moves: [Move; 22]) with scenarios {
  lines = lines_for(playable(seed, moves, 22))
  expect transcript("--seed {seed} --turns 20", lines) == transcript("--seed {seed}", lines)
}

test "a date lasts as long as you ask, and the clock starts at 7:30" with scenarios {
  (length, last_clock) = each((10, "8:15"), (19, "9:00"), (21, "9:10"), (60, "12:25"))
  text = transcript("--seed 7 --turns {length}", List.filled(70, "4"))
  shown = screens(text)
  expect shown.size == length and text.count("The belt stops.") == 1
  expect shown[0].heading == "7:30, {length} turns left"
  expect shown[length - 1].heading == "{last_clock}, 1 turn left"
  expect text.ends_with("\nTo have this evening again, use --seed 7 --turns {length}.\n")
}

test "a longer date goes on past 9:05, and still has only three sorries" with scenarios {
  lines: List<Text> = [
    "2", "wait", "4", "sorry", "5", "6", "5", "5", "3", "3", "sorry", "1", "5", "3", "3", "3", "3",
    "2", "2", "3", "sorry", "6", "6", "6", "3", "sorry", "3", "1", "3", "2", "4",
  ]
  check_recorded("thirty.txt", "--seed 500 --turns 30", lines)
}

test "the longest date goes on until closing" with scenarios {
  lines: List<Text> = [
    "wait", "3", "6", "2", "6", "wait", "wait", "4", "2", "3", "5", "3", "5", "2", "wait", "5",
    "wait", "6", "4", "6", "2", "wait", "wait", "4", "1", "2", "wait", "wait", "2", "2", "5",
    "wait", "4", "5", "3", "wait", "wait", "4", "6", "2", "6", "wait", "wait", "6", "3", "2",
    "wait", "wait", "wait", "wait", "wait", "wait", "wait", "wait", "wait", "wait", "wait", "wait",
    "wait", "wait",
  ]
  check_recorded("closing.txt", "--seed 906 --turns 60", lines)
}
