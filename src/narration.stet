// Tells what was said and done at the counter.
import ./belt { Dish }
import ./conversation { Conversation }
import ./evening { Evening, Refusal, Turn }
import ./layout { labeled, paragraph, rule }
import ./questions { Fact }
import ./remarks { Remark }
import ./topics { Mood }
import ./wording { nth }

pub fn opening(talk: Conversation) -> Text {
  [first, second] = talk.open else panic("she opens with two questions")
  rule("Small Talk on a Belt")
    + "\n"
    + paragraph(
      "A first date, at a conveyor belt restaurant. You would like there to be a second. You're "
        + "too shy to think of anything to say, but luckily some remarks are going round with the "
        + "food. Nora is shy too. Her sister has written her a list."
    )
    + "\n"
    + hers(first.text())
    + hers("No, sorry, that's too much. {second.text()}")
}

// `evening` is as the turn left it.
pub fn turn(played: Turn, evening: Evening) -> Text {
  action = match played.action {
    :answered(fact, is_late) =>
      your_words(played, fact.answer) + answer(fact, is_late, evening.talk.facts())
    :blurted(remark) =>
      your_words(played, remark) + aside(nth(blank_looks(played), evening.talk.strays.size))
    :ate(dish) => aside("{mouthful(dish)} She waits politely while you chew.")
    :waited => aside(nth(silences, evening.turns_left))
  }

  action + next_question(played, evening)
}

pub table refusal(reason: Refusal) -> Str {
  :no_answer => "There's nothing to take back. It has to be straight after an answer.\n"
  :too_many  => "She has believed that three times already. This one stands.\n"
}

pub fn parting(evening: Evening) -> Text {
  paragraph(
    if evening.is_over() {
      "The belt stops. You both reach for the bill, and both apologise. Outside, she goes for a "
        + "handshake and you go for a hug, and it ends up as a sort of salute."
    } else {
      "You stand up, bow slightly to the belt, and go."
    }
  )
}

// Tells how she came to consider the remark: you said it, or took back what it had answered.
fn your_words(played: Turn, remark: Remark) -> Text {
  fact = played.taken_back else return yours("{remark.said}.")
  yours("Sorry, no. I was answering something else.")
    + hers(reply_to_sorry(fact.mood()))
    + aside("[Taken back: {fact.told_to_you()}]")
}

table reply_to_sorry(mood: Mood) -> Str {
  :alarmed               => "Oh, thank goodness."
  :puzzled               => "Oh. I did wonder."
  :charmed or :impressed => "Oh. I'd rather liked that."
}

fn answer(fact: Fact, is_late: Bool, facts: [Fact]) -> Text {
  var text = ""
  if is_late {
    text += aside("It takes her a moment. You must mean: {fact.question.text()}")
  }

  gesture = nth(gestures(fact.mood()), facts.count(other => other.mood() == fact.mood()))
  text
    + hers(fact.reply())
    + aside(gesture)
    + aside("[Nora is {fact.mood()}. {fact.told_to_you()}]")
}

fn next_question(played: Turn, evening: Evening) -> Text {
  if played.question is some(question) {
    if not question.earlier.is_empty() { return hers(question.text()) }
    return hers("{nth(changes_of_subject, evening.talk.agenda.size)} {question.text()}")
  }

  if evening.is_over() or played.action is :ate(_) { return "" }
  aside("She turns the list over, but there's nothing on the back.")
}

fn yours(speech: Str) -> Text { labeled("You   ", "\"{speech}\"") }
fn hers(speech: Str) -> Text { labeled("Nora  ", "\"{speech}\"") }
fn aside(text: Str) -> Text { labeled("      ", text) }

table mouthful(dish: Dish) -> Str {
  :salmon    => "You eat the salmon nigiri in one go, which is a mistake."
  :cucumber  => "You eat the cucumber roll. It's the loudest thing in the room."
  :dumplings => "You eat a dumpling. It's as hot as the sun."
}

fn gestures(mood: Mood) -> [Str] {
  match mood {
    :charmed => charmed_gestures
    :impressed => impressed_gestures
    :puzzled => puzzled_gestures
    :alarmed => alarmed_gestures
  }
}

const charmed_gestures: [Str] = [
  "Her elbow touches yours, and neither of you mentions it.",
  "She smiles at her chopsticks.",
  "She goes the colour of the pickled ginger.",
  "She pours your tea before her own.",
  "Her stool seems to be a little closer than it was.",
  "She looks right at you, for nearly a second.",
  "She has folded her chopstick wrapper into something like a swan.",
]

const impressed_gestures: [Str] = [
  "She eats all the wasabi without noticing.",
  "She sits up a bit.",
  "She puts her glasses on to look at you.",
  "She underlines something on the list.",
  "Her rice stops halfway to her mouth, and stays there.",
]

const puzzled_gestures: [Str] = [
  "She counts something on her fingers, and gives up.",
  "She nods for slightly too long.",
  "She writes something on the list, and crosses it out.",
  "She looks at the chef. The chef shrugs.",
  "She stirs her soy sauce.",
]

const alarmed_gestures: [Str] = [
  "Under the counter, she shares her location with someone.",
  "She moves her bag to her other side.",
  "She checks where the exits are.",
  "She slides the sharper chopstick out of your reach.",
  "The man on the next stool asks for his bill.",
]

// After a sorry, she tries only the questions before the one that's reopened.
fn blank_looks(played: Turn) -> List<Str> {
  [
    "It answers nothing. She looks behind her, in case it was for someone else.",
    if played.taken_back is none {
      "She tries it against every open question. It fits nothing."
    } else {
      "She tries it against every earlier open question. It fits nothing."
    },
    "It answers nothing. It just lies there on the counter between you.",
    "It answers nothing. She gives it a small, brave laugh.",
  ]
}

const silences: [Str] = [
  "You say nothing. The belt squeaks.",
  "You open your mouth, and then use it to breathe.",
  "You both read the label on the soy sauce.",
  "You straighten your chopsticks. They were straight.",
  "You both watch a melon go by.",
  "You drink from your cup, which has been empty for some time.",
  "Somewhere, a rice cooker finishes.",
]

const changes_of_subject: [Str] = [
  "Anyway.",
  "I'll try a different one.",
  "Um. What else.",
  "She's underlined this one.",
  "Sorry. Next one.",
  "This one isn't on the list.",
  "Can I ask something else?",
]
