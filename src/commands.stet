// Reads a line that the player typed.
import unicode
import ./belt { Belt, Plate, Position, reach }
import ./evening { Move }

pub type Command = play(Move) | questions | help | leave | unknown

pub fn parse(line: Str, belt: Belt) -> Command {
  // The short forms have to be exact, so that a line such as "..." is never a wait.
  typed = line.trim().lower_ascii()
  match typed {
    "" | "w" => :play(:wait)
    "s" => :play(:take_back)
    "q" => :questions
    "?" | "h" => :help
    else => if typed.to_int() is some(number) {
      pick_up(number.checked_sub(1))
    } else {
      parse_words(bare_words(typed), belt)
    }
  }
}

// Finds a command, or a plate within reach, by all of its words.
fn parse_words(words: Str, belt: Belt) -> Command {
  match words {
    "wait" => :play(:wait)
    "sorry" => :play(:take_back)
    "questions" => :questions
    "help" => :help
    "leave" | "quit" | "exit" => :leave
    else => pick_up(belt.plates[..reach].find_where(plate => bare_name(plate) == words))
  }
}

fn pick_up(at: Int?) -> Command {
  if at is some(index) and Position.of(index) is some(position) {
    :play(:pick_up(position))
  } else {
    :unknown
  }
}

// Returns the words on a plate.
fn name(plate: Plate) -> Str {
  match plate {
    :remark(remark) => remark.said
    :dish(dish) => dish.label
  }
}

// Returns the plate's name in the form that a typed line is compared with.
fn bare_name(plate: Plate) -> Text { bare_words(name(plate).lower_ascii()) }

// This takes the place of bytes that aren't UTF-8. It's a symbol, but they may have been a word.
const unreadable: Char = '\u{fffd}'

// The invisible characters that emoji are built with: the joiner, the two that choose a plain or a
// colourful style, and the tags that spell out a flag.
fn is_emoji_glue(c: Char) -> Bool {
  c is '\u{200d}' | '\u{fe0e}' | '\u{fe0f}' | '\u{e0020}'..='\u{e007f}'
}

// Runs the words together, without spaces, punctuation, symbols or the invisible parts of emoji.
fn bare_words(text: Str) -> Text {
  var words = ""
  for c in text.chars {
    is_ignored =
      c.is_space() or (unicode.is_punctuation_or_symbol(c) and c != unreadable) or is_emoji_glue(c)
    if not is_ignored { words.push_char(c) }
  }

  words
}
