import unicode
import ./belt { Dish }
import ./evening { Evening }
import ./remarks { Remark }

fn parsed(line: Str) -> Command { parse(line, Evening(1).belt) }

expect parsed("1") == :play(:pick_up(0))
expect parsed(" 6 ") == :play(:pick_up(5))
expect parsed("") == :play(:wait)
expect parsed("Wait") == :play(:wait)
expect parsed("q") == :questions
expect parsed("?") == :help
expect parsed("LEAVE") == :leave

test "each command has its other spellings" {
  expect parsed("w") == :play(:wait)
  expect parsed(each("sorry", "s", "S", " SoRRy ")) == :play(:take_back)
  expect parsed("questions") == :questions
  expect parsed(each("h", "help")) == :help
  expect parsed(each("quit", "exit")) == :leave
}

test "a line that names no command and no plate isn't a move" {
  line = each("0", "7", "-1", "1 2", "1.", "...", "héllo", "-9223372036854775808", "9".repeat(40))
  expect parsed(line) == :unknown
}

test "a plate can be named by its words, but only while it's within reach" (seed: u64) {
  belt = Evening(seed).belt
  for at, plate in belt.plates {
    line = match plate {
      :remark(remark) => "\"{remark.said}.\""
      :dish(dish) => dish.label.upper_ascii()
    }

    expect parse(line, belt) == if at < 6 { :play(:pick_up(at)) } else { :unknown }
  }
}

// This evening opens with "My mother." as 1, and (pork dumplings) as 2.
test "a plate's words may have any punctuation, such as the brackets that the screen shows" {
  belt = Evening(7).belt
  expect parse("(pork dumplings)", belt) == :play(:pick_up(1))
  expect parse(each("My mother?", "“my mother”", "‘my mother’", "my\tmother…"), belt)
    == :play(:pick_up(0))
}

test "a plate's words may have another keyboard's quotes, dashes and spaces" {
  line = each("«my mother»", "„my mother“", "¡my mother!", "my mother—", "my\u{a0}mother")
  expect parse(line, Evening(7).belt) == :play(:pick_up(0))
}

// U+FFFD is a symbol, but it stands for bytes that weren't text, which may have been a word.
fn is_mark(c: Char) -> Bool {
  (unicode.category(c).label[0] is 'P' | 'S' | 'Z' and c != '\u{fffd}')
    or c.is_space()
    or Int(c) is 0x200d | 0xfe0e | 0xfe0f | 0xe0020..=0xe007f
}

// The planes that are left out have only ideographs, private characters and unassigned ones.
fn characters() -> List<Char> {
  codes = List.filled_by(0x2_0000, at => at) + List.filled_by(0x200, at => 0xe_0000 + at)
  codes.filter_map(code => Char.of(u32(code)))
}

test "any mark may go with a plate's words or a command's, and nothing else may" {
  belt = Evening(7).belt
  (start, end, meant) =
    each(("my", " mother", Command.play(:pick_up(0))), ("sor", "ry", Command.play(:take_back)))

  for c in characters() {
    expected: Command = if is_mark(c) { meant } else { :unknown }
    expect (Int(c), parse("{start}{c}{end}", belt)) == (Int(c), expected)
  }
}

table Decoration | text: Str {
  nothing        | ""
  space          | " "
  full_stop      | "."
  question_mark  | "?"
  quote          | "“"
  heart          | "❤\u{fe0f}"
  plain_heart    | "❤\u{fe0e}"
  thumbs_up      | "👍🏽"
  family         | "👩\u{200d}👩\u{200d}👧"
  welsh_flag     | "🏴\u{e0067}\u{e0062}\u{e0077}\u{e006c}\u{e0073}\u{e007f}"
}

// Puts these before the letters in turn, and the last of them at the end.
fn decorated(words: Str, decorations: [Decoration; 5]) -> Text {
  var line = ""
  for at, letter in words.char_list() { line += "{decorations[at % 4].text}{letter}" }
  line + decorations[4].text
}

test "however you decorate a plate's words or a command's, they mean the same" (
  seed: u64,
  decorations: [Decoration; 5],
  is_shouted: Bool,
) {
  belt = Evening(seed).belt
  commands: List<Text> = ["wait", "sorry", "questions", "help", "leave", "quit", "exit"]
  for words in commands + belt.plates[..6].map(plate => name(plate).lower_ascii()) {
    line = decorated(words, decorations)
    expect parse(words, belt) != :unknown
    expect parse(if is_shouted { line.upper_ascii() } else { line }, belt) == parse(words, belt)
  }
}

// A stray key or an emoji must never cost a turn.
test "a number, a letter, a question mark or an empty line takes no mark but a plain space" {
  belt = Evening(7).belt
  short = each("", "1", "?", "w", "s", "q", "h")
  for mark in characters().filter(is_mark) {
    line = "{short}{mark}"
    expected: Command = if mark is ' ' | '\t' | '\n' | '\r' | '\u{c}' {
      parse(short, belt)
    } else if line == "?" {
      :help
    } else {
      :unknown
    }

    expect (line, parse(line, belt)) == (line, expected)
  }
}

test "a plate is named by all of its words, and no others" {
  expect parse(each("mother", "my", "not my mother", "my mother 2", "()"), Evening(7).belt)
    == :unknown
}

test "no two plates go by the same name" {
  plates = Remark.all.map(remark => Plate.remark(remark)) + Dish.all.map(dish => Plate.dish(dish))
  expect Set.of(plates.map(bare_name)).size == plates.size
}
