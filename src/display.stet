// Shows what the player needs to choose a move.
import ./belt { Plate, reach, stride }
import ./evening { Evening }
import ./layout { labeled, paragraph, rule }
import ./questions { Question }

// Older questions are still open, but it's up to you to remember them, or to ask.
const questions_shown = 4

const starting_minute = 7 * 60 + 30
const minutes_per_turn = 5

pub fn help() -> Text {
  paragraph(
    "She takes each remark as the answer to the latest open question that it can grammatically "
      + "answer. A person can be a \"what\", and a place a \"when\". Three plates go by each turn, "
      + "and what you leave comes round again."
  )
    + "\n"
    + "  1 to 6       take a plate, and say it or eat it (or type its words)\n"
    + "  wait, Enter  say nothing, and she'll try another topic\n"
    + "  sorry        take back the answer that you just gave (three times at most)\n"
    + "  questions    list all that's still open\n"
    + "  help         show this again\n"
    + "  leave        end the date early\n"
}

pub fn counter(evening: Evening) -> Text {
  minute = starting_minute + (evening.length - evening.turns_left) * minutes_per_turn
  clock = "{minute / 60}:{(minute % 60).zero_pad(2)}"
  open = evening.talk.open
  hidden = open.size - questions_shown

  var text = rule("{clock}, {evening.turns_left.with_noun("turn", "turns")} left")
  text += open_questions(open.last_items(questions_shown))
  if hidden > 0 { text += "    and {hidden} from earlier\n" }
  text + "\n" + plates(evening.belt.plates)
}

pub fn open_questions(open: [Question]) -> Text {
  "Still open, latest first:\n"
    + open.reversed().map(question => labeled("  - ", question.text())).join("")
}

// The left column goes out of reach after this turn, and the right column takes its place.
fn plates(belt: [Plate]) -> Text {
  column_width = 39
  var text = "Last chance:".pad_end(column_width) + "Here next turn too:\n"
  for at in 0..stride {
    text += numbered(belt, at).pad_end(column_width) + numbered(belt, at + stride) + "\n"
  }

  text
    + "Coming round:\n"
    + belt[reach..reach + stride].map(plate => "    {label(plate)}\n").join("")
}

fn numbered(belt: [Plate], at: Size) -> Text { "  {at + 1} {label(belt[at])}" }

fn label(plate: Plate) -> Text {
  match plate {
    :remark(remark) => remark.quoted()
    :dish(dish) => "({dish.label})"
  }
}
