// The things that you might say, and the grammar that decides what each of them can answer.

// What a question asks for.
pub table Kind | words: Str {
  times        | "how many times"
  time         | "when"
  place        | "where"
  person       | "who"
  thing        | "what"
  reason       | "why"
  duration     | "how long"
}

// A remark's flavour. No tone is good or bad in itself: each question takes each tone its own way.
pub type Tone = homely | grand | shady

// `kinds` is what the chef stocks it as, and it may answer more than that. `said` is in your own
// words, without its full stop.
pub table Remark | kinds: [Kind]     | tone: Tone | said: Str {
  only_twice     | [:times]          | :homely    | "Only twice"
  just_once      | [:times]          | :homely    | "Just the once"
  by_accident    | [:times]          | :homely    | "Once, by accident"
  forty_times    | [:times]          | :grand     | "Forty or fifty times"
  eleven_times   | [:times]          | :grand     | "Eleven times so far"
  welsh_record   | [:times]          | :grand     | "More times than anyone in Wales"
  officially     | [:times]          | :shady     | "Three times, officially"
  various_names  | [:times]          | :shady     | "Five times, under various names"
  known_times    | [:times]          | :shady     | "Twice that the police know of"

  christmas      | [:time]           | :homely    | "Last Christmas"
  birthday       | [:time]           | :homely    | "On my birthday"
  sunday         | [:time]           | :homely    | "One rainy Sunday"
  eclipse        | [:time]           | :grand     | "During the eclipse"
  cup_final      | [:time]           | :grand     | "Halfway through the cup final"
  coronation     | [:time, :place]   | :grand     | "At the coronation"
  hour_ago       | [:time]           | :shady     | "About an hour ago"
  fire           | [:time]           | :shady     | "On the night of the fire"
  trial          | [:time, :place]   | :shady     | "At my trial"

  nans           | [:place]          | :homely    | "At my nan's"
  bath           | [:place]          | :homely    | "In the bath"
  shed           | [:place]          | :homely    | "In the garden shed"
  picnic         | [:place, :time]   | :homely    | "At a picnic"
  monte_carlo    | [:place]          | :grand     | "In Monte Carlo"
  submarine      | [:place]          | :grand     | "On a submarine"
  palace         | [:place]          | :grand     | "At Buckingham Palace"
  bins           | [:place]          | :shady     | "Behind the bins"
  van            | [:place]          | :shady     | "In the back of a police van"
  tunnel         | [:place]          | :shady     | "In a tunnel under the bank"

  mother         | [:person]         | :homely    | "My mother"
  grandmother    | [:person]         | :homely    | "My grandmother"
  keith          | [:person]         | :homely    | "My uncle Keith"
  ambassador     | [:person]         | :grand     | "The Belgian ambassador"
  archbishop     | [:person]         | :grand     | "An archbishop"
  astronaut      | [:person]         | :grand     | "A famous astronaut"
  knuckles       | [:person]         | :shady     | "A man called Knuckles"
  parole_officer | [:person]         | :shady     | "My parole officer"
  driver         | [:person]         | :shady     | "My getaway driver"

  tortoise       | [:person, :thing] | :homely    | "The family tortoise"
  racehorse      | [:person, :thing] | :grand     | "A champion racehorse"
  goose          | [:person, :thing] | :shady     | "An extremely angry goose"

  teaspoon       | [:thing]          | :homely    | "A teaspoon"
  cake           | [:thing]          | :homely    | "A lemon drizzle cake"
  bottle         | [:thing]          | :homely    | "A hot-water bottle"
  piano          | [:thing]          | :grand     | "A grand piano"
  chandelier     | [:thing]          | :grand     | "A chandelier"
  caviar         | [:thing]          | :grand     | "Half a ton of caviar"
  crowbar        | [:thing]          | :shady     | "A crowbar"
  passports      | [:thing]          | :shady     | "A bag of passports"
  teeth          | [:thing]          | :shady     | "A jar of other people's teeth"

  love           | [:reason]         | :homely    | "For love"
  lonely         | [:reason]         | :homely    | "Because I was lonely"
  proud          | [:reason]         | :homely    | "To make my dad proud"
  glory          | [:reason]         | :grand     | "For the glory"
  nation         | [:reason]         | :grand     | "For the good of the nation"
  prophecy       | [:reason]         | :grand     | "Because of the prophecy"
  insurance      | [:reason]         | :shady     | "For the insurance money"
  revenge        | [:reason]         | :shady     | "For revenge"
  alibi          | [:reason]         | :shady     | "Because I needed an alibi"

  ten_minutes    | [:duration]       | :homely    | "For about ten minutes"
  kettle         | [:duration]       | :homely    | "Until the kettle boiled"
  teatime        | [:duration]       | :homely    | "Just until teatime"
  eleven_years   | [:duration]       | :grand     | "For eleven years"
  forty_days     | [:duration]       | :grand     | "For forty days and forty nights"
  adult_life     | [:duration]       | :grand     | "For most of my adult life"
  police_came    | [:duration]       | :shady     | "Until the police came"
  screaming      | [:duration]       | :shady     | "Until the screaming stopped"
  coast_clear    | [:duration]       | :shady     | "Until the coast was clear"

  once_or_twice  | [:times]          | :homely    | "Once or twice"
  moon_landing   | [:time]           | :grand     | "During the moon landing"
  ransom_note    | [:thing]          | :shady     | "A ransom note"
  evidence       | [:reason]         | :shady     | "To destroy the evidence"
  toast          | [:duration]       | :homely    | "Until the toast popped up"
}

// A seed shuffles this many from the top of the table, so changing it would change every deal.
pub const usual_remarks = 67

// The rest are the chef's specials, which he keeps back for the end of a very long date.
pub fn Remark.is_special(self) -> Bool { Int(self) >= usual_remarks }

// Returns the remark as it's printed whole, in quotes and with its full stop.
pub fn Remark.quoted(self) -> Text { "\"{@said}.\"" }

pub fn Remark.is_of(self, kind: Kind) -> Bool { @kinds.has(kind) }

pub fn Remark.answers(self, kind: Kind) -> Bool {
  match kind {
    :thing => @is_of(:thing) or @is_of(:person)
    :time => @is_of(:time) or @is_of(:place)
    else => @is_of(kind)
  }
}

// A remark answers its own kinds. Whatever answers "who" answers "what" too, and whatever answers
// "where" answers "when".
claim every remark: Remark {
  remark.kinds.all(kind => remark.answers(kind))
    and (remark.answers(:thing) or not remark.answers(:person))
    and (remark.answers(:time) or not remark.answers(:place))
}

// It goes no further, so an object doesn't answer "who", nor a plain time "where".
claim every remark: Remark, kind: Kind {
  if remark.answers(kind) and not remark.kinds.has(kind) {
    (remark.kinds == [:person] and kind == :thing) or (remark.kinds == [:place] and kind == :time)
  }
}

test "there are remarks of every kind in every tone" {
  kind = each(Kind.all)
  tone = each(Tone.all)
  expect Remark.all.count(remark => remark.is_of(kind) and remark.tone == tone) >= 3
}

test "no two remarks read alike" {
  expect Set.of(Remark.all.map(remark => "{remark.said}")).size == Remark.all.size
}

test "some remarks answer two kinds of question" {
  expect Kind.all.filter(kind => Remark.only_twice.answers(kind)) == [:times]
  expect Kind.all.filter(kind => Remark.mother.answers(kind)) == [:person, :thing]
  expect Kind.all.filter(kind => Remark.bath.answers(kind)) == [:time, :place]
  expect Kind.all.filter(kind => Remark.goose.answers(kind)) == [:person, :thing]
  expect Kind.all.filter(kind => Remark.trial.answers(kind)) == [:time, :place]
}
