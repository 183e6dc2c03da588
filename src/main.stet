// Plays one date on standard input and output, a whole line at a time.
import cli
import io
import ./commands
import ./display
import ./evening { Evening, Length, usual_length }
import ./message
import ./narration

// A first date, where the things that you might say go round with the sushi.
data Options {
  seed: u64?,                    // play the evening with this number again
  turns: Length = usual_length,  // how many turns the date lasts
}

Options is cli.Cli { seed as "--seed N", turns as "--turns N" }

// Seeds that the game picks are short enough to type.
const random_seeds = 1_000_000

// There's no other way to spend a turn.
claim never uses Evening.play except [obey]
claim never uses obey except [take_turns]

// Prints the lines, and a blank one after them.
fn show(lines: Str) { Console.print(lines) }

// Does what the line says, and returns false if that's to leave.
fn obey(edit evening: Evening, line: [u8]) -> Bool {
  require not evening.is_over()

  // The whole line is read, against the plates that are in front of you.
  claim commands.parse.calls.size == 1
  claim before commands.parse(text, belt) { text == line.utf8_lossy() and belt == old evening.belt }

  // A move takes one turn, and is the one that's played. Any other line changes nothing, and nor
  // does a move that's refused.
  claim before Evening.play(_, move) { last commands.parse returned :play(named) and named == move }
  claim if last commands.parse returned :play(move) and (old evening).refusal(move) is none {
    evening.turns_left == old evening.turns_left - 1
  } else {
    evening == old evening
  }

  claim result == not (last commands.parse returned :leave)

  match commands.parse(line.utf8_lossy(), evening.belt) {
    :play(move) => if evening.refusal(move) is some(reason) {
      show(narration.refusal(reason))
    } else {
      turn = evening.play(move)
      show(narration.turn(turn, evening))
      if not evening.is_over() { show(display.counter(evening)) }
    }
    :questions => show(display.open_questions(evening.talk.open))
    :help => show(display.help())
    :unknown => show(narration.not_understood)
    :leave => return false
  }

  true
}

// Goes on until the restaurant closes, the player leaves or the input ends.
fn take_turns(edit evening: Evening) {
  // Each line that you type is obeyed once, before the next is read.
  claim before obey(_, line) {
    last io.Reader.read_line returned some(typed)
      and typed == line
      and obey.calls.size + 1 == io.Reader.read_line.calls.size
  }

  // Only you can cut the evening short.
  claim if succeeds {
    evening.is_over() or last obey returned false or last io.Reader.read_line returned none
  }

  var input = io.stdin()
  show(display.counter(evening))

  while not evening.is_over() {
    invariant obey.calls.size == io.Reader.read_line.calls.size

    line = input.read_line() else return
    if not obey(edit evening, line) { return }
  }
}

// Takes all of your turns, and then shows her message.
fn go_on_date(edit evening: Evening) {
  // What's shown is the message about all that she heard, and no other is written.
  claim if succeeds {
    message.compose.calls.size == 1 and any message.compose(statements, strays, _) returned text {
      statements == evening.talk.statements and strays == evening.talk.strays and show(text) called
    }
  }

  // She judges you by the length that the date was set to, however soon you left.
  claim before message.compose(_, _, length) { length == old evening.length }

  // That's the evening that you played, since no other is begun.
  claim never uses Evening.new

  take_turns(edit evening)
  show(narration.parting(evening))
  show(message.compose(evening.talk.statements, evening.talk.strays, evening.length))
}

fn main() -> u8 {
  options = cli.read<Options>("small-talk") catch e { return cli.report(e) }
  seed = options.seed else u64(Random.below(random_seeds))
  turns_option = if options.turns == usual_length { "" } else { " --turns {options.turns}" }
  how_to_replay = "To have this evening again, use --seed {seed}{turns_option}."

  var evening = Evening(seed, options.turns)
  show(narration.opening(evening.talk))
  show(display.help())

  // The date may be cut off before its last line, and then you'd never learn a random seed.
  if options.seed is none { show("{how_to_replay}\n") }
  go_on_date(edit evening) catch e { return io.report(2, "small-talk: {e}") }

  Console.print(how_to_replay)
  0
}
