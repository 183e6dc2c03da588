// Tells what was said and done at the counter.
import ./belt { Dish }
import ./conversation { Conversation }
import ./evening { Evening, Refusal, Turn, opening_questions, usual_length }
import ./layout { labeled, paragraph, rule }
import ./questions { Fact }
import ./remarks { Remark }
import ./scoring { count_of }
import ./topics { Mood, Topic }

pub fn opening(talk: Conversation) -> Text {
  [first, second] = talk.open else panic("she opens with two questions")
  rule("Small Talk on a Belt")
    + "\n"
    + paragraph(
      "A first date, at a conveyor belt restaurant. You would like there to be a second. You're "
        + "too shy to think of anything to say, but luckily some remarks are going round with the "
        + "food. Nora is shy too. Her sister has written her a list."
    )
    + "\n"
    + hers(first.text())
    + hers("No, sorry, that's too much. {second.text()}")
}

// `evening` is as the turn left it.
pub fn turn(played: Turn, evening: Evening) -> Text {
  action = match played.action {
    :answered(fact, is_late) =>
      your_words(played, fact.answer) + answer(fact, is_late, evening.talk.facts())
    :blurted(remark) =>
      your_words(played, remark) + aside(nth(blank_looks(played), evening.talk.strays.size))
    :ate(dish) => aside("{mouthful(dish)} She waits politely while you chew.")
    :waited => aside(silence(evening))
  }

  action + next_question(played, evening)
}

pub table refusal(reason: Refusal) -> Str {
  :no_answer => "There's nothing to take back. It has to be straight after an answer.\n"
  :too_many  => "She has believed that three times already. This one stands.\n"
}

pub const not_understood =
  "That isn't within reach. Type 1 to 6, wait, sorry, questions, help or leave.\n"

pub fn parting(evening: Evening) -> Text {
  paragraph(
    if evening.is_over() {
      "The belt stops. You both reach for the bill, and both apologise. Outside, she goes for a "
        + "handshake and you go for a hug, and it ends up as a sort of salute."
    } else {
      "You stand up, bow slightly to the belt, and go."
    }
  )
}

// Tells how she came to consider the remark: you said it, or took back what it had answered.
fn your_words(played: Turn, remark: Remark) -> Text {
  fact = played.taken_back else return yours(remark.quoted())
  yours(`"Sorry, no. I was answering something else."`)
    + hers(reply_to_sorry(fact.mood()))
    + aside("[Taken back: {fact.told_to_you()}]")
}

table reply_to_sorry(mood: Mood) -> Str {
  :alarmed               => "Oh, thank goodness."
  :puzzled               => "Oh. I did wonder."
  :charmed or :impressed => "Oh. I'd rather liked that."
}

fn answer(fact: Fact, is_late: Bool, facts: [Fact]) -> Text {
  var text = ""
  if is_late {
    text += aside("It takes her a moment. You must mean: {fact.question.text()}")
  }

  gesture = nth(gestures(fact.mood()), count_of(fact.mood(), facts))
  text
    + hers(fact.reply())
    + aside(gesture)
    + aside("[Nora is {fact.mood()}. {fact.told_to_you()}]")
}

fn next_question(played: Turn, evening: Evening) -> Text {
  if played.question is some(question) {
    if not question.earlier.is_empty() { return hers(question.text()) }
    return hers("{change_of_subject(evening.talk)} {question.text()}")
  }

  if evening.is_over() or played.action is :ate(_) { return "" }
  aside("She turns the list over, but there's nothing on the back.")
}

fn yours(quote: Str) -> Text { labeled("You   ", quote) }
fn hers(speech: Str) -> Text { labeled("Nora  ", "\"{speech}\"") }
fn aside(text: Str) -> Text { labeled("      ", text) }

table mouthful(dish: Dish) -> Str {
  :salmon    => "You eat the salmon nigiri in one go, which is a mistake."
  :cucumber  => "You eat the cucumber roll. It's the loudest thing in the room."
  :dumplings => "You eat a dumpling. It's as hot as the sun."
}

// Returns the line with this number, where the first is 1. The list goes round in both directions,
// so 0 is its last line.
fn nth(lines: [Str], number: Int) -> Text { lines[(number - 1).floor_mod(lines.size)] }

// These come in turn, by how many of the answers that stand have put her in this mood.
fn gestures(mood: Mood) -> [Str] {
  match mood {
    :charmed => charmed_gestures
    :impressed => impressed_gestures
    :puzzled => puzzled_gestures
    :alarmed => alarmed_gestures
  }
}

const charmed_gestures: [Str] = [
  "She smiles at her chopsticks.",
  "She goes the colour of the pickled ginger.",
  "She pours your tea before her own.",
  "Her stool seems to be a little closer than it was.",
  "She looks right at you, for nearly a second.",
  "She has folded her chopstick wrapper into something like a swan.",
  "Her elbow touches yours, and neither of you mentions it.",
]

const impressed_gestures: [Str] = [
  "She sits up a bit.",
  "She puts her glasses on to look at you.",
  "She underlines something on the list.",
  "Her rice stops halfway to her mouth, and stays there.",
  "She eats all the wasabi without noticing.",
]

const puzzled_gestures: [Str] = [
  "She nods for slightly too long.",
  "She writes something on the list, and crosses it out.",
  "She looks at the chef. The chef shrugs.",
  "She stirs her soy sauce.",
  "She counts something on her fingers, and gives up.",
]

const alarmed_gestures: [Str] = [
  "She moves her bag to her other side.",
  "She checks where the exits are.",
  "She slides the sharper chopstick out of your reach.",
  "The man on the next stool asks for his bill.",
  "Under the counter, she shares her location with someone.",
]

// These come in turn, one for each remark that answers nothing. After a sorry, she tries only the
// questions before the one that's reopened.
fn blank_looks(played: Turn) -> List<Str> {
  [
    if played.taken_back is none {
      "She tries it against every open question. It fits nothing."
    } else {
      "She tries it against every earlier open question. It fits nothing."
    },
    "It answers nothing. It just lies there on the counter between you.",
    "It answers nothing. She gives it a small, brave laugh.",
    "It answers nothing. She looks behind her, in case it was for someone else.",
  ]
}

// Each turn has the next line, whether or not you're silent in it. A date of the usual length
// starts at the first, and any other is lined up with it so that they end on the same line.
fn silence(evening: Evening) -> Text { nth(silences, usual_length - evening.turns_left) }

const silences: [Str] = [
  "You drink from your cup, which has been empty for some time.",
  "You both watch a melon go by.",
  "You straighten your chopsticks. They were straight.",
  "You both read the label on the soy sauce.",
  "You open your mouth, and then use it to breathe.",
  "You say nothing. The belt squeaks.",
  "Somewhere, a rice cooker finishes.",
]

// These come in turn, one for each topic after those that she opens with.
fn change_of_subject(talk: Conversation) -> Text {
  raised = Topic.all.size - talk.agenda.size
  nth(changes_of_subject, raised - opening_questions)
}

const changes_of_subject: [Str] = [
  "Sorry. Next one.",
  "She's underlined this one.",
  "Um. What else.",
  "I'll try a different one.",
  "Anyway.",
  "Can I ask something else?",
  "This one isn't on the list.",
]
