// What's shown before each move.
import server/scenarios
import ../belt { Position }
import ../evening { Length, Move }
import ../helpers { TurnOfUsualDate, apologetic_moves, greedy_moves, playable }
import ../main { check_recorded, lines_for, transcript }
import ../player { Player, screens }

test "the first screen shows the clock, her two questions and the belt" with scenarios {
  screen = """
    == 7:30, 20 turns left =======================================================
    Still open, latest first:
      - How many times have you been to prison?
      - What was the last thing you sold?

    Last chance:                           Here next turn too:
      1 "My mother."                         4 "During the eclipse."
      2 (pork dumplings)                     5 "For the insurance money."
      3 "At the coronation."                 6 (cucumber roll)
    Coming round:
        "Until the coast was clear."
        "Only twice."
        "In Monte Carlo."
    """
  expect transcript("--seed 7", []).contains("\n{screen}\n\n")
}

const readme: [u8] = embed "../../README.md"

test "the example in README.md prints exactly what it shows" with scenarios {
  expect readme.contains(`printf 'only twice\nleave\n' | tmp/main --seed 1837`)
  expect readme.contains("```text\n{transcript("--seed 1837", ["only twice", "leave"])}```")
}

test "a turn shows your remark, the earlier question that it answers, and her reaction"
    with scenarios {
  turn = """
    You   "Only twice."
          It takes her a moment. You must mean: How many times have you been to
          prison?
    Nora  "Oh. My sister said you'd just laugh at that one."
          She nods for slightly too long.
          [Nora is puzzled. You have been to prison only twice.]
    Nora  "What did you steal, to end up in prison?"
    """
  text = transcript(each("--seed 7", "--seed 7 --turns 20"), ["", "only twice"])
  expect text.contains("\n\n{turn}\n\n== 7:40, 18 turns left ==")
  expect text.ends_with("\nTo have this evening again, use --seed 7.\n")
}

test "old questions drop off the screen, but can be listed" with scenarios {
  screens =
    transcript("--seed 7", ["", "", "", "questions"]).split_text("Still open, latest first:").list()
  [.., shown, listed] = screens else panic("too few")
  expect shown.count("  - ") == 4 and shown.contains("and 1 from earlier")
  expect not shown.contains("you sold?")
  expect listed.count("  - ") == 5 and listed.contains("you sold?")
  expect listed.lines()[..5] == shown.lines()[..5]
}

test "the chef's specials come round once you have taken 56 plates" with scenarios {
  lines: List<Text> = [
    "2", "6", "4", "6", "2", "6", "4", "4", "4", "1", "3", "3", "1", "6", "5", "1", "6", "4", "5",
    "1", "6", "2", "3", "2", "1", "1", "2", "5", "6", "2", "3", "6", "1", "5", "5", "5", "4", "5",
    "4", "3", "1", "2", "4", "4", "1", "6", "2", "1", "1", "1", "5", "2", "1", "1", "5", "5", "2",
    "5", "2", "4",
  ]
  check_recorded("specials.txt", "--seed 1 --turns 60", lines)
  expect screens(transcript("--seed 1 --turns 60", lines))[59].plates[7]
    == `"Until the toast popped up."`
}

test "any evening prints whole lines that fit the screen, and ends after twenty turns" (
  seed: u64,
  moves: [Move; 22],
) with scenarios {
  text = transcript("--seed {seed}", lines_for(playable(seed, moves, 22)))
  expect text.ends_with("\n") and text.lines().all(line => line.size <= 78)
  expect text.count("Still open") == 20
}

// None of the moves may be refused, and the date has a turn for each.
fn check_as_player(seed: u64, moves: [Move]) {
  lines = lines_for(moves)
  text = transcript("--seed {seed} --turns {lines.size}", lines)
  shown = screens(text)
  expect shown.size == lines.size and text.lines().all(line => line.size <= 78)

  var you = Player(text, lines.size)
  for turn, screen in shown {
    you.look(screen)
    you.follow(screen, lines[turn], shown.get(turn + 1))
  }
}

test "a player who sees only the screen finds that it keeps the rules" (
  seed: u64,
  moves: [Move; 20],
) with scenarios {
  check_as_player(seed, playable(seed, moves))
}

test "the screen keeps the rules for a player who keeps saying sorry" (
  seed: u64,
  positions: [Position; 20],
  from_turn: TurnOfUsualDate,
) with scenarios {
  check_as_player(seed, apologetic_moves(seed, positions, from_turn))
}

test "the screen keeps the rules in a date of any length" (
  seed: u64,
  length: Length,
  moves: [Move; 60],
) with scenarios {
  check_as_player(seed, playable(seed, moves[..length], length))
}

test "the screen keeps the rules for a player who takes a plate every turn until closing" (
  seed: u64,
  positions: [Position; 60],
) with scenarios {
  check_as_player(seed, greedy_moves(positions))
}
