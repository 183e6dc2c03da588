// Having an evening again, from the options that the game prints.
import server/scenarios { becomes_true, start_command }
import ../evening { Length, Move }
import ../helpers { playable }
import ../main { lines_for, transcript, with_game }

fn options_to_replay(text: Str) -> Str {
  (_, some(rest)) = text.cut_text("To have this evening again, use ") else panic("there's no seed")
  rest.cut('.').0
}

fn seed_to_replay(text: Str) -> u64 {
  options_to_replay(text).trim_prefix("--seed ").cut(' ').0.to_u64() else panic("it isn't a number")
}

// Returns what the same evening prints when it's the game that picks the seed.
fn with_last_line_early(text: Str) -> Text {
  last_line = text.lines().last() else panic("it printed nothing")
  text.replace("\n\n== 7:30, ", "\n\n{last_line}\n\n== 7:30, ")
}

test "an evening can be played again from the seed that it prints" with scenarios {
  first = transcript("", ["1", "4"])
  seed = seed_to_replay(first)
  expect with_last_line_early(transcript("--seed {seed}", ["1", "4"])) == first
}

test "--turns can come before or after --seed, or without it" with scenarios {
  first = transcript("--turns 30", ["1", "4"])
  again = options_to_replay(first)
  seed = again.strip_suffix(" --turns 30") else panic("no length")
  expect with_last_line_early(transcript(again, ["1", "4"])) == first
  expect with_last_line_early(transcript("--turns 30 {seed}", ["1", "4"])) == first
}

test "a random evening that's cut off by Ctrl-C has already told you its seed" with scenarios {
  with_game(() => {
    game = start_command("", has_terminal: true)
    game.type_text("wait\n")
    expect becomes_true(1s, () => game.stdout().contains("19 turns left"))
    game.signal(:int)
    expect game.wait_for_exit(1s) == 130
    expect game.stdout().contains("To have this evening again, use --seed ")
    expect not game.stdout().contains("Later, on the bus")
  })
}

type Cut = interrupt | hang_up | kill

// Even the shortest date is still going after these.
type FewMoves = List<Move> where it.size <= 9

test "a random evening can be had again, however and whenever it's cut off" (
  length: Length,
  moves: FewMoves,
  cut: Cut,
  has_terminal: Bool,
) with scenarios {
  var lines = List<Text>(), seen = ""
  with_game(() => {
    game = start_command("--turns {length}", has_piped_output: true, has_terminal: has_terminal)
    expect becomes_true(1s, () => game.stdout().contains("Coming round:"))

    lines = lines_for(playable(seed_to_replay(game.stdout()), moves, length))
    for line in lines { game.type_text("{line}\n") }
    expect becomes_true(1s, () => game.stdout().count("Coming round:") == lines.size + 1)
    game.signal(match cut {
      :interrupt => :int
      :hang_up => :hup
      :kill => :kill
    })

    expect game.wait_for_exit(1s) is not none
    seen = game.stdout()
  })

  // You saw what those options print, up to where you'd leave, and its last line at the start.
  again = transcript(options_to_replay(seen), lines)
  expect seen == with_last_line_early(again).cut_text("You stand up").0
}
