import ./helpers { answers_by_ear }

// A second opinion on each remark's kinds, from its words alone. A new remark may need a word added
// to one of these lists.
const counts: [Str] = ["once", "twice", "times"]
const spans: [Str] = ["minutes", "days", "years", "life"]
const animals: [Str] = ["tortoise", "racehorse", "goose"]
const events: [Str] = ["coronation", "trial", "picnic"]
const moments: [Str] = ["christmas", "birthday", "sunday", "during", "halfway", "ago", "night"]

const people: [Str] = [
  "mother",
  "grandmother",
  "uncle",
  "ambassador",
  "archbishop",
  "astronaut",
  "man",
  "officer",
  "driver",
]

fn kinds_by_grammar(said: Str) -> List<Kind> {
  lower = said.lower_ascii()
  words = lower.split_in(ascii_set(" ,"))
  if has_any(words, counts) { return [:times] }
  if words.has("until") or (words[0] == "for" and has_any(words, spans)) { return [:duration] }
  if words[0] is "for" | "because" | "to" { return [:reason] }

  if words[0] is "a" | "an" | "the" | "my" | "half" {
    if has_any(words, animals) { return [:person, :thing] }
    return if has_any(words, people) { [:person] } else { [:thing] }
  }

  if has_any(words, events) { return [:time, :place] }
  if has_any(words, moments) { return [:time] }
  if words[0] is "at" | "in" | "on" | "behind" { [:place] } else { [] }
}

fn has_any(words: [Str], wanted: [Str]) -> Bool { words.any(word => wanted.has(word)) }

test "a remark is of just the kinds that its words suggest" {
  remark = each(Remark.all)
  expect Kind.all.filter(kind => remark.is_of(kind)) == kinds_by_grammar(remark.said)
  expect not remark.kinds.is_empty()
}

test "a remark answers just the kinds of question that its words can" {
  remark = each(Remark.all)
  expect Kind.all.filter(kind => remark.answers(kind))
    == Kind.all.filter(kind => answers_by_ear(remark, "{kind.words} was it?"))
}
