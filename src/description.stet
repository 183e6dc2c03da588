// What she tells her sister. She's given only the facts that she heard, so she has no way to bring
// in a question that you didn't answer or a remark that you didn't take.
import ./evening { Length }
import ./questions { Fact, Statement }
import ./topics { Mood, Topic }

// Returns one paragraph for each topic, in the order that you first spoke of them.
pub fn paragraphs(statements: [Statement]) -> List<List<Statement>> {
  // She adds nothing, and leaves nothing out.
  claim every paragraph in result {
    every said in paragraph { statements.has(said) }
  }

  claim every said in statements {
    any paragraph in result { paragraph.has(said) }
  }

  // A paragraph has all of one topic in the order that you told it, since "it" and "there" in a
  // fact point back to the one before. No topic is told twice.
  claim every paragraph in result {
    paragraph.first() is some(first)
      and paragraph
        == statements.filter(said => said.fact.question.topic == first.fact.question.topic)
  }

  claim result.all_distinct(paragraph => paragraph.first()?.fact.question.topic)

  var topics = List<Topic>()
  for said in statements { topics.push_unique(said.fact.question.topic) }
  topics.map(topic => statements.filter(said => said.fact.question.topic == topic))
}

pub fn count_of(mood: Mood, facts: [Fact]) -> Size { facts.count(fact => fact.mood() == mood) }

table warmth_of(mood: Mood) -> Int {
  :charmed   => 2
  :impressed => 2
  :puzzled   => 0
  :alarmed   => -3
}

// Each remark that answered nothing costs you a point.
pub fn warmth(facts: [Fact], strays: Size) -> Int {
  facts.sum(fact => warmth_of(fact.mood())) - strays
}

const warmth_for_maybe = 6

// A short date takes only a point for each of its turns.
fn warmth_for_second_date(length: Length) -> Int { min(length, 14) }

pub type Verdict = smitten | dazzled | reckless | undecided | frightened | baffled | stranger

pub fn Verdict.is_second_date(self) -> Bool { self is :smitten | :dazzled | :reckless }

// The scoring as NOTES.md gives it.
spec fn points_for(mood: Mood) -> Int {
  if mood is :charmed | :impressed { 2 } else if mood is :alarmed { -3 } else { 0 }
}

spec fn points_to_win(length: Int) -> Int {
  if length <= 13 { length } else { 14 }
}

// `length` is what the date was set to, even if you left early.
pub fn verdict(facts: [Fact], strays: Size, length: Length) -> Verdict {
  claim result.is_second_date()
    == (facts.sum(fact => points_for(fact.mood())) - strays >= points_to_win(length))

  // However you go about it, you can't win without five answers that she liked, or six in a date of
  // 11 or 12 turns, or seven in a longer one.
  spec liked = facts.count(fact => fact.mood() is :charmed | :impressed)
  claim if result.is_second_date() {
    liked >= if length == 10 { 5 } else if length <= 12 { 6 } else { 7 }
  }

  // No date asks too much: pleasing her on half of its turns wins it, if you say nothing else.
  claim if 2 * liked >= length and liked == facts.size and strays == 0 { result.is_second_date() }

  points = warmth(facts, strays)
  alarms = count_of(:alarmed, facts)
  if points >= warmth_for_second_date(length) {
    if alarms >= 2 { return :reckless }
    return if count_of(:impressed, facts) > count_of(:charmed, facts) { :dazzled } else { :smitten }
  }

  if points >= warmth_for_maybe { return :undecided }
  confusions = count_of(:puzzled, facts) + strays
  if alarms > 0 and 2 * alarms >= confusions { return :frightened }
  if confusions >= 2 { :baffled } else { :stranger }
}
