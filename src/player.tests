// A player who knows the rules, and checks the game against them by nothing but what it prints.
import ./helpers { answers_by_ear, unwrapped }
import ./remarks { Remark }

// What's shown before a move, and what's told once it has been made.
pub data Screen {
  heading: Text,
  questions: List<Text>,  // from the top down
  hidden: Int,            // how many more questions it says there are
  plates: List<Text>,     // those numbered 1 to 6, and then the three that are coming round
  story: Text,
}

// Returns the screens that a transcript has, in order.
pub fn screens(transcript: Str) -> List<Screen> {
  transcript.split_text("\n== ").filter(part => part.contains("Still open")).map(read_screen)
}

fn read_screen(text: Str) -> Screen {
  [top, belt, ..] = text.split_text("\n\n").list() else panic("a screen has two parts")
  (heading, some(listed)) = top.cut_text("\nStill open, latest first:") else panic("no questions")
  (shown, hidden) = listed.strip_suffix(" from earlier")?.cut_last('\n') else (listed, none)
  [_, a, b, c, "Coming round:", d, e, f] = belt.lines() else panic("the belt has eight lines")

  cells = [a, b, c].map(row => row[..39].trim()) + [a, b, c].map(row => row[39..].trim())
  var plates = List<Text>()
  for at, cell in cells {
    plates.push(cell.strip_prefix("{at + 1} ") else panic("misnumbered"))
  }

  for row in [d, e, f] { plates.push(row.trim()) }

  Screen {
    heading: heading.trim_chars(ascii_set("= ")),
    questions: shown.split_text("\n  - ").list()[1..].map(unwrapped),
    hidden: hidden?.trim().trim_prefix("and ").to_int() else 0,
    plates,
    story: unwrapped(text[top.size + 2 + belt.size..]),
  }
}

pub type Player {
  length: Int,
  turns_taken: Int = 0,
  open: List<Text> = [],                      // earliest first
  ring: List<Text?> = List.filled(15, none),  // none where the player hasn't seen what's there
  gaps: Set<Int> = Set(),
  seen: Set<Text> = Set(),
  last_answer: Answer? = none,
  strays: Int = 0,
}

// What you need to remember of an answer, to know what taking it back should do.
data Answer {
  remark: Remark,
  question: Text,
  place: Int,
  fact: Text,
  was_followed_up: Bool = false,
}

// Starts from the two questions that she's heard to ask.
pub fn Player.new(transcript: Str, length: Int) -> Player {
  [_, first, _, second, ..] = unwrapped(transcript).split('"').list() else panic("she's silent")
  Player { length, open: [first, second.trim_prefix("No, sorry, that's too much. ")] }
}

fn Player.slot(self, position: Int) -> Int { (3 * @turns_taken + position) % 15 }

// Checks that the screen shows what the evening so far should have left.
pub fn Player.look(edit self, screen: Screen) {
  clock = "{7 + (6 + @turns_taken) / 12}:{((6 + @turns_taken) % 12 * 5).zero_pad(2)}"
  expect screen.heading.starts_with("{clock}, {@length - @turns_taken} turn")
  expect screen.questions == @open.last_items(4).reversed()
  expect screen.hidden == max(@open.size - 4, 0)

  for position, plate in screen.plates {
    slot = @slot(position)
    if @ring[slot] is some(known) {
      expect plate == known
    } else {
      expect not @seen.has(plate)
      expect not @gaps.has(slot) or plate.starts_with("\"")
      @seen.add(plate)
      @ring[slot] = plate
    }
  }
}

// Checks the story of a turn in which the player typed this line. `next` is the screen after it.
pub fn Player.follow(edit self, screen: Screen, line: Str, next: Screen?) {
  story = screen.story
  previous = @last_answer.take()
  if line.to_int() is some(number) {
    plate = screen.plates[number - 1]
    if plate.starts_with("(") { check_mouthful(plate, story) } else { @say(plate, story) }
    @ring[@slot(number - 1)] = none
    @gaps.add(@slot(number - 1))
  } else if line == "sorry" {
    @take_back(previous else panic("there's nothing to take back"), story)
  } else {
    expect not story.contains("You \"") and not story.contains("[Nora is")
  }

  // If the turn ends with her asking something, that's now the latest question.
  if next is some(after) and story.ends_with("?\"") {
    expect story.ends_with("{after.questions[0]}\"")
    @open.push(after.questions[0])

    // She goes straight into a follow-up, but says something else before a new topic.
    if edit @last_answer is some(answer) {
      answer.was_followed_up = story.ends_with("Nora \"{after.questions[0]}\"")
    }
  }

  @turns_taken += 1
}

fn check_mouthful(plate: Str, story: Str) {
  food = ["salmon", "cucumber", "dumpling"].first_where(word => plate.contains(word))
  expect story.starts_with("You eat") and story.contains(food else panic("it isn't on the menu"))
  expect not story.contains("Nora") and not story.contains("list")
}

fn Player.say(edit self, plate: Str, story: Str) {
  expect story.starts_with("You {plate}")
  remark = Remark.all.first_where(each => "\"{each.said}.\"" == plate) else panic("no such remark")
  @check_hearing(remark, @open.size, story)
}

fn Player.take_back(edit self, answer: Answer, story: Str) {
  expect story.starts_with(`You "Sorry, no. I was answering something else." Nora "Oh`)
  expect story.contains("[Taken back: {answer.fact}]")
  if answer.was_followed_up { _ = @open.pop() }
  @open.insert(answer.place, answer.question)
  @check_hearing(answer.remark, answer.place, story)
}

// Checks what she makes of the remark, when only the earliest `among` of her questions count.
fn Player.check_hearing(edit self, remark: Remark, among: Int, story: Str) {
  at = @open[..among].find_last_where(question => answers_by_ear(remark, question)) else {
    expect not story.contains("[Nora is")
    @check_blank_look(among, story)
    return
  }

  expect story.count("[Nora is") == 1
  if at == @open.size - 1 {
    expect not story.contains("You must mean")
  } else {
    expect story.contains("You must mean: {@open[at]}")
  }

  fact = story.cut_text("[Nora is ").1?.cut_text(". ").1?.cut(']').0 else panic("there's no fact")
  @last_answer = Answer { remark, question: @open.remove(at), place: at, fact }
}

// The narrator has four lines for a remark that fits nothing, which come in turn. Whatever one says
// of the questions that she tried has to be true.
fn Player.check_blank_look(edit self, tried: Int, story: Str) {
  questions = if tried == @open.size {
    "every open question"
  } else {
    "every earlier open question"
  }

  looks: List<Text> = [
    "She tries it against {questions}. It fits nothing.",
    "It answers nothing. It just lies there on the counter between you.",
    "It answers nothing. She gives it a small, brave laugh.",
    "It answers nothing. She looks behind her, in case it was for someone else.",
  ]

  expect looks.filter(look => story.contains(look)) == [looks[@strays % 4]]
  @strays += 1
}
