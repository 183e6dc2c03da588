// Reads a line that the player typed.
import ./belt { Belt, Plate, Position, reach }
import ./evening { Move }

pub type Command = play(Move) | questions | help | leave | unknown

pub fn parse(line: Str, belt: Belt) -> Command {
  typed = line.trim().lower_ascii()
  match typed {
    "" | "w" | "wait" => :play(:wait)
    "q" | "questions" => :questions
    "?" | "h" | "help" => :help
    "leave" | "quit" | "exit" => :leave
    else => if named_plate(typed, belt) is some(position) {
      :play(:pick_up(position))
    } else {
      :unknown
    }
  }
}

// Finds a plate within reach by its number, or by all of its words.
fn named_plate(typed: Str, belt: Belt) -> Position? {
  if typed.to_int() is some(number) { return Position.of(try number.checked_sub(1)) }

  words = without_punctuation(typed)
  Position.of(
    try belt.plates[..reach].find_where(plate => without_punctuation(name(plate)) == words)
  )
}

fn name(plate: Plate) -> Text {
  match plate {
    :remark(remark) => remark.said.lower_ascii()
    :dish(dish) => dish.label
  }
}

const punctuation = ascii_set_where(c => not c.is_letter() and not c.is_digit())

// Some keyboards put these in by themselves.
const typeset_marks: [Str] = ["‘", "’", "“", "”", "…"]

fn without_punctuation(text: Str) -> Text {
  var words = text.split_in(punctuation).join("")
  for mark in typeset_marks { words = words.replace(mark, "") }
  words
}
