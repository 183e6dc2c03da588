// Lays text out for a terminal that's 80 columns wide.
import unicode/wrapping

pub const width = 78

// Returns the text as whole lines, with the label before the first and as much space before the
// rest.
pub fn labeled(label: Str, text: Str) -> Text {
  rows = wrapping.at_spaces(text, F64(width - label.size), word => F64(word.size))
  var lines = ""
  for index, row in rows {
    margin = if index == 0 { "{label}" } else { " ".repeat(label.size) }
    lines += "{margin}{row}".trim_end() + "\n"
  }

  lines
}

pub fn paragraph(text: Str) -> Text { labeled("", text) }

// Returns a line across the screen, with a heading in it.
pub fn rule(heading: Str) -> Text { "== {heading} ".pad_end(width, '=') + "\n" }

expect labeled("You  ", "Hello.") == "You  Hello.\n"
expect labeled("Her  ", "a".repeat(70) + " bc de") == "Her  " + "a".repeat(70) + " bc\n     de\n"
expect labeled("Her  ", "a\n\nb") == "Her  a\n\n     b\n"
expect rule("7:30").size == 79

test "wrapping loses no word, and keeps their order" (lengths: List<u8>) {
  words = lengths.map(length => "{length}" + "a".repeat(length % 30))
  lines = labeled("Her  ", words.join(" "))
  expect lines.words().list()[1..] == words.map(word => word[..])
  expect lines.lines().all(line => line.size <= 78)
}
