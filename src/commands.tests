import unicode
import ./belt { Dish }
import ./evening { Evening }
import ./remarks { Remark }

fn parsed(line: Str) -> Command { parse(line, Evening(1).belt) }

expect parsed("1") == :play(:pick_up(0))
expect parsed(" 6 ") == :play(:pick_up(5))
expect parsed("") == :play(:wait)
expect parsed("Wait") == :play(:wait)
expect parsed("q") == :questions
expect parsed("?") == :help
expect parsed("LEAVE") == :leave

test "each command has its other spellings" {
  expect parsed("w") == :play(:wait)
  expect parsed(each("sorry", "s", "S", " SoRRy ")) == :play(:take_back)
  expect parsed("questions") == :questions
  expect parsed(each("h", "help")) == :help
  expect parsed(each("quit", "exit")) == :leave
}

test "anything else isn't a move" {
  line = each("0", "7", "-1", "1 2", "1.", "...", "héllo", "-9223372036854775808", "9".repeat(40))
  expect parsed(line) == :unknown
}

test "a plate can be named by its words, but only while it's within reach" (seed: u64) {
  belt = Evening(seed).belt
  for at, plate in belt.plates {
    line = match plate {
      :remark(remark) => "\"{remark.said}.\""
      :dish(dish) => dish.label.upper_ascii()
    }

    expect parse(line, belt) == if at < 6 { :play(:pick_up(at)) } else { :unknown }
  }
}

// This evening opens with "My mother." as 1, and (pork dumplings) as 2.
test "a plate's words may have any punctuation, such as the brackets that the screen shows" {
  belt = Evening(7).belt
  expect parse("(pork dumplings)", belt) == :play(:pick_up(1))
  expect parse(each("My mother?", "“my mother”", "‘my mother’", "my\tmother…"), belt)
    == :play(:pick_up(0))
}

test "a plate's words may have another keyboard's quotes, dashes and spaces" {
  line = each("«my mother»", "„my mother“", "¡my mother!", "my mother—", "my\u{a0}mother")
  expect parse(line, Evening(7).belt) == :play(:pick_up(0))
}

// U+FFFD is a symbol, but it stands for bytes that weren't text, which may have been a word.
test "any punctuation, symbol or space may go with a plate's words, and nothing else may" {
  belt = Evening(7).belt
  for code in 0..0x2_0000 {
    c = Char.of(u32(code)) else continue
    is_mark = unicode.category(c).label[0] is 'P' | 'S' | 'Z' and c != '\u{fffd}'
    expected: Command = if is_mark or c.is_space() { :play(:pick_up(0)) } else { :unknown }
    expect (code, parse("my{c} mother", belt)) == (code, expected)
  }
}

test "it takes all of a plate's words, and no others" {
  expect parse(each("mother", "my", "not my mother", "my mother 2", "()"), Evening(7).belt)
    == :unknown
}

test "no two plates go by the same name" {
  plates = Remark.all.map(remark => Plate.remark(remark)) + Dish.all.map(dish => Plate.dish(dish))
  expect Set.of(plates.map(plate => without_punctuation(name(plate)))).size == plates.size
}
