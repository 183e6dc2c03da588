// Which question a remark is taken to answer.
import server/scenarios
import ../helpers { unwrapped }
import ../main { check_recorded, transcript }
import ../player { screens }

test "a remark that waits its turn means something else" with scenarios {
  expect transcript("--seed 7", ["", "only twice"])
    .contains("Nora  They have been to prison only twice.")

  dancing: List<Text> = ["", "during the eclipse", "to make my dad proud", "until the police came"]
  expect transcript("--seed 7", dancing + ["salmon nigiri", "cucumber roll", "only twice"])
    .contains("Nora is charmed. You have been asked to leave a dance floor only\n      twice.")
}

test "eating keeps a question on top until its answer arrives" with scenarios {
  lines: List<Text> = ["(pork dumplings)", "cucumber roll", "only twice", "leave"]
  check_recorded("eating.txt", "--seed 7", lines)
}

// Checks the story of an evening's only turn, and the first thing that her sister is told.
fn check_one_remark(seed: u64, line: Str, story: Str, told: Str) {
  text = transcript("--seed {seed}", [line, "leave"])
  expect screens(text)[0].story == unwrapped(story)
  expect unwrapped(text).contains("what are they like Nora {told} ")
  expect text.contains("answered nothing 0")
}

test "my mother can be what I'm most afraid of" with scenarios {
  story = """
    You   "My mother."
    Nora  "If your mother comes round on the belt, I'll deal with it."
          She smiles at her chopsticks.
          [Nora is charmed. Your greatest fear is your mother.]
    Nora  "When did you first become afraid of your mother?"
    """
  check_one_remark(11, "my mother", story, "Their greatest fear is their mother.")
}

test "a person answers what, if that's later than who" with scenarios {
  story = """
    You   "The Belgian ambassador."
    Nora  "The Belgian ambassador! Then you're getting the bill."
          She sits up a bit.
          [Nora is impressed. The last thing you sold was the Belgian ambassador.]
    Nora  "Who on earth bought the Belgian ambassador from you?"
    """
  told = "The last thing they sold was the Belgian ambassador."
  check_one_remark(37, "the belgian ambassador", story, told)
}

test "a person answers who, if that's later than what" with scenarios {
  story = """
    You   "My uncle Keith."
    Nora  "That's sweet. And rents are terrible."
          She smiles at her chopsticks.
          [Nora is charmed. You live with your uncle Keith.]
    Nora  "Where does your uncle Keith sleep?"
    """
  check_one_remark(99, "my uncle keith", story, "They live with their uncle Keith.")
}

test "a person passes over why, to reach what" with scenarios {
  story = """
    You   "My getaway driver."
          It takes her a moment. You must mean: What are you most afraid of?
    Nora  "Your getaway driver. That's extremely sensible. Mine's moths."
          She sits up a bit.
          [Nora is impressed. Your greatest fear is your getaway driver.]
    Nora  "When did you first become afraid of your getaway driver?"
    """
  check_one_remark(186, "my getaway driver", story, "Their greatest fear is their getaway driver.")
}

test "in the bath can be when I last cried" with scenarios {
  story = """
    You   "In the bath."
    Nora  "In the bath. Oh, me too. Quietly, in a cardigan."
          She smiles at her chopsticks.
          [Nora is charmed. You last cried in the bath.]
    Nora  "Why were you crying in the bath?"
    """
  check_one_remark(13, "in the bath", story, "They last cried in the bath.")
}

test "a place answers when, if that's later than where" with scenarios {
  story = """
    You   "At my nan's."
    Nora  "At your nan's. I do it in the kitchen, with the blind down."
          She smiles at her chopsticks.
          [Nora is charmed. You last danced at your nan's.]
    Nora  "Why were you dancing at your nan's?"
    """
  check_one_remark(704, "at my nan's", story, "They last danced at their nan's.")
}

test "an object doesn't answer who, nor a plain time where" with scenarios {
  text = transcript("--seed 111", ["half a ton of caviar", "last christmas", "leave"])
  expect screens(text)[2].questions[2..]
    == ["Who do you live with?", "Where did you spend your last holiday?"]
  expect unwrapped(text).contains(`to nothing: "Half a ton of caviar." "Last Christmas." I keep`)
  expect text.contains("charmed 0, impressed 0, puzzled 0, alarmed 0, answered nothing 2")
}

test "the four blank looks come in turn, and then begin again" with scenarios {
  lines: List<Text> = [
    "in a tunnel under the bank",
    "more times than anyone in wales",
    "once, by accident",
    "for eleven years",
    "until the screaming stopped",
    "quit",
  ]
  check_recorded("blank_looks.txt", "--seed 3", lines)
}

fn check_tried(options: Str, lines: [Text], tried: Str) {
  expect transcript(options, lines)
    .contains("\n      She tries it against {tried}. It fits nothing.\n")
}

test "the narrator says which questions she tried a remark against" with scenarios {
  check_tried("--seed 1837", ["only twice", "sorry", "sorry"], "every earlier open question")
  check_tried("--seed 111", ["half a ton of caviar"], "every open question")
  check_tried("--seed 111", ["sorry", "half a ton of caviar"], "every open question")
}

test "she runs out of questions if you never speak" with scenarios {
  expect transcript("--seed 7", List.filled(20, "wait")).count("there's nothing on the back") == 7
}

test "you can answer all 56 questions, and the date goes on with none open" with scenarios {
  lines: List<Text> = [
    "2", "w", "3", "2", "6", "1", "5", "1", "1", "5", "1", "2", "1", "4", "3", "1", "6", "3", "6",
    "1", "2", "6", "6", "2", "6", "1", "4", "2", "4", "5", "3", "2", "6", "1", "4", "3", "2", "2",
    "2", "1", "5", "4", "5", "2", "1", "3", "5", "4", "2", "1", "3", "2", "5", "6", "6", "3", "2",
    "1", "w", "2",
  ]
  text = transcript("--seed 0 --turns 60", lines)
  shown = screens(text)
  expect text.count("[Nora is") == 56 and shown.size == 60
  expect shown[57..].all(screen => screen.questions == [] and screen.hidden == 0)
  expect unwrapped(text).contains(`in answer to nothing: "Five times, under various names." I keep`)
}
