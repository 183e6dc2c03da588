// Runs the real main on a simulated machine. The tests that play it are in game/, by subject.
import server/scenarios { run_command, start_command }
import ./evening { Move }
import ./helpers { expect_lines }

pub fn with_game(scene: fn()) { scenarios.run(main, autostart: false, scene) }

// Returns what the game prints when it's run with these options, and you type these lines.
pub fn transcript(options: Str, lines: [Text]) -> Text {
  var text = ""
  with_game(() => {
    outcome = run_command(options, input: lines.map(line => "{line}\n").join(""))
    expect outcome.exit_code == 0 and outcome.stderr == ""
    text = outcome.stdout
  })

  text
}

// Returns the lines that make these moves. Every other turn, a wait is just Enter.
pub fn lines_for(moves: [Move]) -> List<Text> {
  List.filled_by(moves.size, turn => match moves[turn] {
    :pick_up(position) => "{position + 1}"
    :wait => if turn % 2 == 0 { "" } else { "wait" }
    :take_back => "sorry"
  })
}

const recorded_evenings = embed "golden/evenings/"

// Checks the transcript against its file in golden/evenings/, which leaves out the belts. A file
// may skip the start of the evening, and then has all that's printed from its own first line on.
pub fn check_recorded(file: Str, options: Str, lines: [Text]) {
  (_, recorded) = recorded_evenings.first_where(((name, _)) => name == file) else panic("no file")
  text = transcript(options, lines)
    .split_text("\n\n")
    .filter(part => not part.starts_with("Last chance:"))
    .join("\n\n")
  printed = text.lines().map(line => "{line}")
  start = printed.find_where(line => line.bytes == recorded.cut('\n').0) else panic("it differs")
  expect_lines(printed[start..], recorded)
}

test "a reader that goes away ends the game with 141" with scenarios {
  with_game(() => {
    process = start_command("")
    process.close_output()
    expect process.wait_for_exit(1m) == 141
  })
}
