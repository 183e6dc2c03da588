// Fits your remarks into her sentences.
import ./remarks { Remark }

// Who she's talking to. To her sister, you are "they".
pub type Listener = you | sister

// Replaces $1, $2 and so on with the first answer, the second answer and so on. `latest` is the
// answer that she has just heard, if any, which comes after the `earlier` ones.
pub fn fill(template: Str, earlier: [Remark], latest: Remark?, listener: Listener) -> Text {
  var text = ""
  for index, piece in template.split('$').list() {
    if index == 0 {
      text.add(piece)
      continue
    }

    number = piece[..1].to_int() else panic("a $ in a template is followed by a digit")
    phrase = if number <= earlier.size {
      as_known(retell(earlier[number - 1], listener))
    } else {
      retell(latest else panic("a template mentions only answers that have been given"), listener)
    }

    text.add(if is_at_sentence_start(text) { capitalize(phrase) } else { phrase })
    text.add(piece[1..])
  }

  text
}

// Returns the remark as she'd repeat it in the middle of a sentence.
fn retell(remark: Remark, listener: Listener) -> Text {
  (subject, possessive) = match listener {
    :you => ("you", "your")
    :sister => ("they", "their")
  }

  uncapitalize(remark.said)
    .replace(" I was ", " I were ")
    .split(' ')
    .map(word => match word {
      "I" => subject
      "my" => possessive
      else => word
    })
    .join(" ")
}

// Once it has been mentioned, "a goose" is "the goose".
fn as_known(phrase: Str) -> Text {
  noun = phrase.strip_prefix("a ") else phrase.strip_prefix("an ") else return phrase
  "the {noun}"
}

// Turns a sentence that she'd write to her sister into one that the narrator says to you.
pub fn readdress(template: Str) -> Text { reword(template, readdress_word) }

table readdress_word(word: Str) -> Str {
  "They"  => "You"
  "they"  => "you"
  "Their" => "Your"
  "their" => "your"
  "them"  => "you"
  "me"    => "her"
  else    => word
}

// Turns a sentence that she'd write to her sister into one that her sister writes back.
pub fn turn_around(template: Str) -> Text {
  reword(template, word => if word == "me" { "you" } else { word })
}

fn reword(sentence: Str, replacement: fn(Str) -> Str) -> Text {
  words = sentence.strip_suffix(".") else panic("a fact ends with a full stop")
  words.split(' ').map(replacement).join(" ") + "."
}

fn is_at_sentence_start(text: Str) -> Bool {
  text.is_empty() or [". ", "? ", "! "].any(ending => text.ends_with(ending))
}

fn capitalize(text: Str) -> Text { text[..1].upper_ascii() + text[1..] }

pub fn uncapitalize(text: Str) -> Text { text[..1].lower_ascii() + text[1..] }

test "a remark takes the listener's pronouns" {
  expect fill("Ask $1.", [], :mother, :you) == "Ask your mother."
  expect fill("Ask $1.", [], :mother, :sister) == "Ask their mother."
  expect fill("All $1?", [], :lonely, :you) == "All because you were lonely?"
  expect fill("All $1.", [], :alibi, :sister) == "All because they needed an alibi."
}

test "a remark has a capital only at the start of a sentence, or in a name" {
  expect fill("$2! With $1? $2.", [:keith], :monte_carlo, :you)
    == "In Monte Carlo! With your uncle Keith? In Monte Carlo."
}

test "something that's mentioned again takes the" {
  expect fill("$1 had $2.", [:archbishop], :crowbar, :you) == "The archbishop had a crowbar."
  expect fill("Why $1, $2?", [:crowbar, :picnic], none, :you) == "Why the crowbar, at a picnic?"
}

test "she never repeats a remark in the first person" {
  text = fill("$1", [], each(Remark.all), each(Listener.all))
  expect not text.words().any(word => word is "I" | "me" | "my" | "My")
}

expect readdress("Their ex left them for $2.") == "Your ex left you for $2."
expect readdress("They waited for me $1.") == "You waited for her $1."
expect turn_around("They waited for me $1.") == "They waited for you $1."
expect readdress("They knew $4 that they wanted me.") == "You knew $4 that you wanted her."
expect turn_around("They knew $4 that they wanted me.") == "They knew $4 that they wanted you."
