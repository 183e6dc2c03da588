// These tests run the real main on a simulated machine.
import server/scenarios { becomes_true, run_command, start_command }
import ./belt { Position }
import ./evening { Move }
import ./helpers { Turns, apologetic_moves, expect_lines, greedy_moves, playable }
import ./player { Player, screens }

pub fn with_game(scene: fn()) { scenarios.run(main, autostart: false, scene) }

// Returns what the game prints when it's run with these options, and you type these lines.
pub fn transcript(options: Str, lines: [Text]) -> Text {
  var text = ""
  with_game(() => {
    outcome = run_command(options, input: lines.map(line => "{line}\n").join(""))
    expect outcome.exit_code == 0 and outcome.stderr == ""
    text = outcome.stdout
  })

  text
}

// Returns the lines that make these moves. Every other turn, a wait is just Enter.
pub fn lines_for(moves: [Move]) -> List<Text> {
  List.filled_by(moves.size, turn => match moves[turn] {
    :pick_up(position) => "{position + 1}"
    :wait => if turn % 2 == 0 { "" } else { "wait" }
    :take_back => "sorry"
  })
}

test "any evening prints whole lines that fit the screen, and ends after twenty turns" (
  seed: u64,
  moves: [Move; 22],
) with scenarios {
  text = transcript("--seed {seed}", lines_for(playable(seed, moves, 22)))
  expect text.ends_with("\n") and text.lines().all(line => line.size <= 78)
  expect text.count("Still open") == 20
}

// None of the moves may be refused, and the date has a turn for each.
fn check_as_player(seed: u64, moves: [Move]) {
  lines = lines_for(moves)
  text = transcript("--seed {seed} --turns {lines.size}", lines)
  shown = screens(text)
  expect shown.size == lines.size and text.lines().all(line => line.size <= 78)

  var you = Player(text, lines.size)
  for turn, screen in shown {
    you.look(screen)
    you.follow(screen, lines[turn], shown.get(turn + 1))
  }
}

test "a player who sees only the screen finds that it keeps the rules" (
  seed: u64,
  moves: [Move; 20],
) with scenarios {
  check_as_player(seed, playable(seed, moves))
}

test "so does one who keeps saying sorry" (seed: u64, positions: [Position; 20], from_turn: Turns)
    with scenarios {
  check_as_player(seed, apologetic_moves(seed, positions, from_turn))
}

test "so does one who stays for any length of time" (seed: u64, length: Length, moves: [Move; 60])
    with scenarios {
  check_as_player(seed, playable(seed, moves[..length], length))
}

test "so does one who takes a plate every turn until closing" (seed: u64, positions: [Position; 60])
    with scenarios {
  check_as_player(seed, greedy_moves(positions))
}

test "the first screen" with scenarios {
  screen = """
    == 7:30, 20 turns left =======================================================
    Still open, latest first:
      - How many times have you been to prison?
      - What was the last thing you sold?

    Last chance:                           Here next turn too:
      1 "My mother."                         4 "During the eclipse."
      2 (pork dumplings)                     5 "For the insurance money."
      3 "At the coronation."                 6 (cucumber roll)
    Coming round:
        "Until the coast was clear."
        "Only twice."
        "In Monte Carlo."
    """
  expect transcript("--seed 7", []).contains("\n{screen}\n\n")
}

test "a line that isn't a move costs no turn" with scenarios {
  complaint = "That isn't within reach. Type 1 to 6, wait, sorry, questions, help or leave.\n\n"
  expect transcript("--seed 1", ["7", "2", "hello", "0", "5"]).replace(complaint, "")
    == transcript("--seed 1", ["2", "5"])
  expect not transcript("--seed 1", ["help", "questions", "x"]).contains("19 turns left")
}

test "a plate or a command may come with a full stop or an emoji" with scenarios {
  typed_and_meant: List<(Text, Text)> = [
    ("...", "nonsense"),
    ("❤\u{fe0f}", "nonsense"),
    ("1.", "nonsense"),
    ("my mother ❤\u{fe0f}", "1"),
    ("s.", "nonsense"),
    ("Sorry.", "sorry"),
    ("Questions?", "questions"),
    ("wait...", "wait"),
    ("HELP 🤷\u{200d}♀\u{fe0f}", "help"),
    (`"Leave!"`, "leave"),
    ("wait", "wait"),
  ]

  text = transcript("--seed 7", typed_and_meant.map(line => line.0))
  expect screens(text).size == 4 and text.count("That isn't within reach.") == 4
  expect text == transcript("--seed 7", typed_and_meant.map(line => line.1))
}

test "the help gives each command, and the rule for people and places" with scenarios {
  help = """
    She takes each remark as the answer to the latest open question that it can
    grammatically answer. A person can be a "what", and a place a "when". Three
    plates go by each turn, and what you leave comes round again.

      1 to 6       take a plate, and say it or eat it (or type its words)
      wait, Enter  say nothing, and she'll try another topic
      sorry        take back the answer that you just gave (three times at most)
      questions    list all that's still open
      help         show this again
      leave        end the date early
    """
  expect transcript("--seed 7", []).contains("\n\n{help}\n\n== 7:30")
}

test "asking for help or for the questions shows them, and changes nothing else" with scenarios {
  plain = transcript("--seed 7", ["1"])
  (before, some(after)) = plain.cut_text(`You   "My mother."`) else panic("you said it")
  (command, reply) =
    each(("help", display.help()), ("questions", display.open_questions(Evening(7).talk.open)))

  expect transcript("--seed 7", [command, "1"]) == "{before}{reply}\nYou   \"My mother.\"{after}"
}

test "the turn that README.md shows" with scenarios {
  turn = """
    You   "Only twice."
          It takes her a moment. You must mean: How many times have you been to
          prison?
    Nora  "Oh. My sister said you'd just laugh at that one."
          She nods for slightly too long.
          [Nora is puzzled. You have been to prison only twice.]
    Nora  "What did you steal, to end up in prison?"
    """
  text = transcript(each("--seed 7", "--seed 7 --turns 20"), ["", "only twice"])
  expect text.contains("\n\n{turn}\n\n== 7:40, 18 turns left ==")
  expect text.ends_with("\nTo have this evening again, use --seed 7.\n")
}

const recorded_evenings = embed "golden/evenings/"

// Checks the transcript against its file in golden/evenings/, which leaves out the belts. A file
// may skip the start of the evening, and then has all that's printed from its own first line on.
pub fn check_recorded(file: Str, options: Str, lines: [Text]) {
  (_, recorded) = recorded_evenings.first_where(((name, _)) => name == file) else panic("no file")
  text = transcript(options, lines)
    .split_text("\n\n")
    .filter(part => not part.starts_with("Last chance:"))
    .join("\n\n")
  printed = text.lines().map(line => "{line}")
  start = printed.find_where(line => line.bytes == recorded.cut('\n').0) else panic("it differs")
  expect_lines(printed[start..], recorded)
}

test "each line is answered before the next is typed" with scenarios {
  with_game(() => {
    game = start_command("--seed 7", has_terminal: true)
    expect becomes_true(1s, () => game.terminal_output().contains("Coming round:"))
    game.type_text("wait\n")
    expect becomes_true(1s, () => game.terminal_output().contains("When did you last dance?"))
    game.type_text("leave\n")
    expect game.wait_for_exit(1s) == 0
  })
}

test "old questions drop off the screen, but can be listed" with scenarios {
  screens =
    transcript("--seed 7", ["", "", "", "questions"]).split_text("Still open, latest first:").list()
  [.., shown, listed] = screens else panic("too few")
  expect shown.count("  - ") == 4 and shown.contains("and 1 from earlier")
  expect not shown.contains("you sold?")
  expect listed.count("  - ") == 5 and listed.contains("you sold?")
  expect listed.lines()[..5] == shown.lines()[..5]
}

test "a reader that goes away ends the game with 141" with scenarios {
  with_game(() => {
    process = start_command("")
    process.close_output()
    expect process.wait_for_exit(1m) == 141
  })
}
