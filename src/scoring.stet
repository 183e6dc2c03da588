// Counts your points, and decides whether there will be a second date.
import ./evening { Length }
import ./questions { Fact }
import ./topics { Mood }

pub fn count_of(mood: Mood, facts: [Fact]) -> Size { facts.count(fact => fact.mood() == mood) }

table worth(mood: Mood) -> Int {
  :charmed   => 2
  :impressed => 2
  :puzzled   => 0
  :alarmed   => -3
}

// Each remark that answered nothing costs you a point.
pub fn total_points(facts: [Fact], strays: Size) -> Int {
  facts.sum(fact => worth(fact.mood())) - strays
}

const undecided_points = 6

// A short date takes only a point for each of its turns.
fn winning_points(length: Length) -> Int { min(length, 14) }

pub type Verdict = smitten | dazzled | reckless | undecided | frightened | baffled | stranger

pub fn Verdict.is_second_date(self) -> Bool { self is :smitten | :dazzled | :reckless }

// The scoring as README.md gives it. Keep this second opinion apart from the code that it checks.
spec fn points_for(mood: Mood) -> Int {
  if mood is :charmed | :impressed { 2 } else if mood is :alarmed { -3 } else { 0 }
}

spec fn points_to_win(length: Int) -> Int {
  if length <= 13 { length } else { 14 }
}

// `length` is what the date was set to, even if you left early.
pub fn verdict(facts: [Fact], strays: Size, length: Length) -> Verdict {
  claim result.is_second_date()
    == (facts.sum(fact => points_for(fact.mood())) - strays >= points_to_win(length))

  // However you go about it, you can't win without five answers that she liked, or six in a date of
  // 11 or 12 turns, or seven in a longer one.
  spec liked = facts.count(fact => fact.mood() is :charmed | :impressed)
  claim if result.is_second_date() {
    liked >= if length == 10 { 5 } else if length <= 12 { 6 } else { 7 }
  }

  // No date asks too much: pleasing her on half of its turns wins it, if you say nothing else.
  claim if 2 * liked >= length and liked == facts.size and strays == 0 { result.is_second_date() }

  points = total_points(facts, strays)
  alarms = count_of(:alarmed, facts)
  if points >= winning_points(length) {
    if alarms >= 2 { return :reckless }
    return if count_of(:impressed, facts) > count_of(:charmed, facts) { :dazzled } else { :smitten }
  }

  if points >= undecided_points { return :undecided }
  confusions = count_of(:puzzled, facts) + strays
  if alarms > 0 and 2 * alarms >= confusions { return :frightened }
  if confusions >= 2 { :baffled } else { :stranger }
}
