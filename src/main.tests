// These tests run the real main on a simulated machine.
import server/scenarios { becomes_true, run_command, start_command }
import ./belt { Position }
import ./evening { Move }
import ./helpers { Turns, apologetic_moves, expect_lines, greedy_moves, playable, unwrapped }
import ./player { Player, screens }

pub fn with_game(scene: fn()) { scenarios.run(main, autostart: false, scene) }

// Returns what the game prints when it's run with these options, and you type these lines.
pub fn transcript(options: Str, lines: [Text]) -> Text {
  var text = ""
  with_game(() => {
    outcome = run_command(options, input: lines.map(line => "{line}\n").join(""))
    expect outcome.exit_code == 0 and outcome.stderr == ""
    text = outcome.stdout
  })

  text
}

// Returns the lines that make these moves. Every other turn, a wait is just Enter.
pub fn lines_for(moves: [Move]) -> List<Text> {
  List.filled_by(moves.size, turn => match moves[turn] {
    :pick_up(position) => "{position + 1}"
    :wait => if turn % 2 == 0 { "" } else { "wait" }
    :take_back => "sorry"
  })
}

test "any evening prints whole lines that fit the screen, and ends after twenty turns" (
  seed: u64,
  moves: [Move; 22],
) with scenarios {
  text = transcript("--seed {seed}", lines_for(playable(seed, moves, 22)))
  expect text.ends_with("\n") and text.lines().all(line => line.size <= 78)
  expect text.count("Still open") == 20
}

// None of the moves may be refused, and the date has a turn for each.
fn check_as_player(seed: u64, moves: [Move]) {
  lines = lines_for(moves)
  text = transcript("--seed {seed} --turns {lines.size}", lines)
  shown = screens(text)
  expect shown.size == lines.size and text.lines().all(line => line.size <= 78)

  var you = Player(text, lines.size)
  for turn, screen in shown {
    you.look(screen)
    you.follow(screen, lines[turn], shown.get(turn + 1))
  }
}

test "a player who sees only the screen finds that it keeps the rules" (
  seed: u64,
  moves: [Move; 20],
) with scenarios {
  check_as_player(seed, playable(seed, moves))
}

test "so does one who keeps saying sorry" (seed: u64, positions: [Position; 20], from_turn: Turns)
    with scenarios {
  check_as_player(seed, apologetic_moves(seed, positions, from_turn))
}

test "so does one who stays for any length of time" (seed: u64, length: Length, moves: [Move; 60])
    with scenarios {
  check_as_player(seed, playable(seed, moves[..length], length))
}

test "so does one who takes a plate every turn until closing" (seed: u64, positions: [Position; 60])
    with scenarios {
  check_as_player(seed, greedy_moves(positions))
}

test "the first screen" with scenarios {
  screen = """
    == 7:30, 20 turns left =======================================================
    Still open, latest first:
      - How many times have you been to prison?
      - What was the last thing you sold?

    Last chance:                           Here next turn too:
      1 "My mother."                         4 "During the eclipse."
      2 (pork dumplings)                     5 "For the insurance money."
      3 "At the coronation."                 6 (cucumber roll)
    Coming round:
        "Until the coast was clear."
        "Only twice."
        "In Monte Carlo."
    """
  expect transcript("--seed 7", []).contains("\n{screen}\n\n")
}

test "a line that isn't a move costs no turn" with scenarios {
  complaint = "That isn't within reach. Type 1 to 6, wait, sorry, questions, help or leave.\n\n"
  expect transcript("--seed 1", ["7", "2", "hello", "0", "5"]).replace(complaint, "")
    == transcript("--seed 1", ["2", "5"])
  expect not transcript("--seed 1", ["help", "questions", "x"]).contains("19 turns left")
}

test "a plate or a command may come with a full stop or an emoji" with scenarios {
  typed_and_meant: List<(Text, Text)> = [
    ("...", "nonsense"),
    ("❤\u{fe0f}", "nonsense"),
    ("1.", "nonsense"),
    ("my mother ❤\u{fe0f}", "1"),
    ("s.", "nonsense"),
    ("Sorry.", "sorry"),
    ("Questions?", "questions"),
    ("wait...", "wait"),
    ("HELP 🤷\u{200d}♀\u{fe0f}", "help"),
    (`"Leave!"`, "leave"),
    ("wait", "wait"),
  ]

  text = transcript("--seed 7", typed_and_meant.map(line => line.0))
  expect screens(text).size == 4 and text.count("That isn't within reach.") == 4
  expect text == transcript("--seed 7", typed_and_meant.map(line => line.1))
}

test "a refused sorry is only told why, and changes nothing" (seed: u64, positions: [Position; 20])
    with scenarios {
  // This player tries it before every plate, so that only the refusals differ.
  moves = apologetic_moves(seed, positions, 0)
  insistent = moves.flat_map(move => if move is :take_back { [move] } else { [:take_back, move] })
  text = transcript("--seed {seed}", lines_for(insistent))
  refusals = [
    "There's nothing to take back. It has to be straight after an answer.\n\n",
    "She has believed that three times already. This one stands.\n\n",
  ]

  expect refusals.sum(refusal => text.count(refusal)) == insistent.size - 20
  expect text.replace(refusals[0], "").replace(refusals[1], "")
    == transcript("--seed {seed}", lines_for(moves))
}

test "the help gives each command, and the rule for people and places" with scenarios {
  help = """
    She takes each remark as the answer to the latest open question that it can
    grammatically answer. A person can be a "what", and a place a "when". Three
    plates go by each turn, and what you leave comes round again.

      1 to 6       take a plate, and say it or eat it (or type its words)
      wait, Enter  say nothing, and she'll try another topic
      sorry        take back the answer that you just gave (three times at most)
      questions    list all that's still open
      help         show this again
      leave        end the date early
    """
  expect transcript("--seed 7", []).contains("\n\n{help}\n\n== 7:30")
}

test "asking for help or for the questions shows them, and changes nothing else" with scenarios {
  plain = transcript("--seed 7", ["1"])
  (before, some(after)) = plain.cut_text(`You   "My mother."`) else panic("you said it")
  (command, reply) =
    each(("help", display.help()), ("questions", display.open_questions(Evening(7).talk.open)))

  expect transcript("--seed 7", [command, "1"]) == "{before}{reply}\nYou   \"My mother.\"{after}"
}

test "the turn that README.md shows" with scenarios {
  turn = """
    You   "Only twice."
          It takes her a moment. You must mean: How many times have you been to
          prison?
    Nora  "Oh. My sister said you'd just laugh at that one."
          She nods for slightly too long.
          [Nora is puzzled. You have been to prison only twice.]
    Nora  "What did you steal, to end up in prison?"
    """
  text = transcript(each("--seed 7", "--seed 7 --turns 20"), ["", "only twice"])
  expect text.contains("\n\n{turn}\n\n== 7:40, 18 turns left ==")
  expect text.ends_with("\nTo have this evening again, use --seed 7.\n")
}

// Checks the story of an evening's only turn, and the first thing that her sister is told.
fn check_one_remark(seed: u64, line: Str, story: Str, told: Str) {
  text = transcript("--seed {seed}", [line, "leave"])
  expect screens(text)[0].story == unwrapped(story)
  expect unwrapped(text).contains("what are they like Nora {told} ")
  expect text.contains("answered nothing 0")
}

test "my mother can be what I'm most afraid of" with scenarios {
  story = """
    You   "My mother."
    Nora  "If your mother comes round on the belt, I'll deal with it."
          She smiles at her chopsticks.
          [Nora is charmed. Your greatest fear is your mother.]
    Nora  "When did you first become afraid of your mother?"
    """
  check_one_remark(11, "my mother", story, "Their greatest fear is their mother.")
}

test "a person answers what, if that's later than who" with scenarios {
  story = """
    You   "The Belgian ambassador."
    Nora  "The Belgian ambassador! Then you're getting the bill."
          She sits up a bit.
          [Nora is impressed. The last thing you sold was the Belgian ambassador.]
    Nora  "Who on earth bought the Belgian ambassador from you?"
    """
  told = "The last thing they sold was the Belgian ambassador."
  check_one_remark(37, "the belgian ambassador", story, told)
}

test "a person answers who, if that's later than what" with scenarios {
  story = """
    You   "My uncle Keith."
    Nora  "That's sweet. And rents are terrible."
          She smiles at her chopsticks.
          [Nora is charmed. You live with your uncle Keith.]
    Nora  "Where does your uncle Keith sleep?"
    """
  check_one_remark(99, "my uncle keith", story, "They live with their uncle Keith.")
}

test "a person passes over why, to reach what" with scenarios {
  story = """
    You   "My getaway driver."
          It takes her a moment. You must mean: What are you most afraid of?
    Nora  "Your getaway driver. That's extremely sensible. Mine's moths."
          She sits up a bit.
          [Nora is impressed. Your greatest fear is your getaway driver.]
    Nora  "When did you first become afraid of your getaway driver?"
    """
  check_one_remark(186, "my getaway driver", story, "Their greatest fear is their getaway driver.")
}

test "in the bath can be when I last cried" with scenarios {
  story = """
    You   "In the bath."
    Nora  "In the bath. Oh, me too. Quietly, in a cardigan."
          She smiles at her chopsticks.
          [Nora is charmed. You last cried in the bath.]
    Nora  "Why were you crying in the bath?"
    """
  check_one_remark(13, "in the bath", story, "They last cried in the bath.")
}

test "a place answers when, if that's later than where" with scenarios {
  story = """
    You   "At my nan's."
    Nora  "At your nan's. I do it in the kitchen, with the blind down."
          She smiles at her chopsticks.
          [Nora is charmed. You last danced at your nan's.]
    Nora  "Why were you dancing at your nan's?"
    """
  check_one_remark(704, "at my nan's", story, "They last danced at their nan's.")
}

test "an object doesn't answer who, nor a plain time where" with scenarios {
  text = transcript("--seed 111", ["half a ton of caviar", "last christmas", "leave"])
  expect screens(text)[2].questions[2..]
    == ["Who do you live with?", "Where did you spend your last holiday?"]
  expect unwrapped(text).contains(`to nothing: "Half a ton of caviar." "Last Christmas." I keep`)
  expect text.contains("charmed 0, impressed 0, puzzled 0, alarmed 0, answered nothing 2")
}

const recorded_evenings = embed "golden/evenings/"

// Checks the transcript against its file in golden/evenings/, which leaves out the belts. A file
// may skip the start of the evening, and then has all that's printed from its own first line on.
pub fn check_recorded(file: Str, options: Str, lines: [Text]) {
  (_, recorded) = recorded_evenings.first_where(((name, _)) => name == file) else panic("no file")
  text = transcript(options, lines)
    .split_text("\n\n")
    .filter(part => not part.starts_with("Last chance:"))
    .join("\n\n")
  printed = text.lines().map(line => "{line}")
  start = printed.find_where(line => line.bytes == recorded.cut('\n').0) else panic("it differs")
  expect_lines(printed[start..], recorded)
}

test "only twice can be taken back from prison, and given to karaoke" with scenarios {
  check_recorded("karaoke.txt", "--seed 1837", ["only twice", "sorry", "leave"])
}

test "a remark that's taken back and fits no earlier question answers nothing" with scenarios {
  check_recorded("fits_nothing.txt", "--seed 210", ["my getaway driver", "sorry", "leave"])
}

fn check_tried(options: Str, lines: [Text], tried: Str) {
  expect transcript(options, lines)
    .contains("\n      She tries it against {tried}. It fits nothing.\n")
}

test "the narrator says which questions she tried a remark against" with scenarios {
  check_tried("--seed 1837", ["only twice", "sorry", "sorry"], "every earlier open question")
  check_tried("--seed 111", ["half a ton of caviar"], "every open question")
  check_tried("--seed 111", ["sorry", "half a ton of caviar"], "every open question")
}

test "the new answer can be taken back too, so that the remark goes further back" with scenarios {
  lines: List<Text> = ["wait", "more times than anyone in wales", "sorry", "sorry", "leave"]
  check_recorded("twice.txt", "--seed 634", lines)
}

test "a later remark can answer the reopened question" with scenarios {
  lines: List<Text> = ["in the bath", "my uncle keith", "sorry", "a champion racehorse", "leave"]
  check_recorded("reopened.txt", "--seed 1167", lines)
}

test "a new topic stays open when the answer before it is taken back" with scenarios {
  lines: List<Text> = [
    "my mother",
    "an extremely angry goose",
    "in the garden shed",
    "because i needed an alibi",
    "sorry",
    "leave",
  ]
  check_recorded("new_topic.txt", "--seed 135", lines)
}

test "sorry has to follow an answer, but lines that take no turn don't come between"
    with scenarios {
  lines: List<Text> = [
    "sorry", "my mother", "questions", "oops", "S", "sorry", "only twice", "salmon nigiri", "sorry",
    "leave",
  ]
  check_recorded("refused.txt", "--seed 7", lines)
}

test "she believes sorry only three times" with scenarios {
  lines: List<Text> = [
    "a hot-water bottle",
    "sorry",
    "in the bath",
    "sorry",
    "in a tunnel under the bank",
    "sorry",
    "my mother",
    "sorry",
    "wait",
    "sorry",
    "leave",
  ]
  check_recorded("three_times.txt", "--seed 3", lines)
}

test "sorry on the last turn can save the second date, and she asks nothing more" with scenarios {
  lines: List<Text> = [
    "for the good of the nation",
    "wait",
    "just the once",
    "in the garden shed",
    "in the bath",
    "a chandelier",
    "for forty days and forty nights",
    "wait",
    "at a picnic",
    "wait",
    "wait",
    "wait",
    "wait",
    "at my nan's",
    "for love",
    "wait",
    "wait",
    "wait",
    "an extremely angry goose",
    "sorry",
  ]
  check_recorded("last_turn.txt", "--seed 28", lines)
}

test "each line is answered before the next is typed" with scenarios {
  with_game(() => {
    game = start_command("--seed 7", has_terminal: true)
    expect becomes_true(1s, () => game.terminal_output().contains("Coming round:"))
    game.type_text("wait\n")
    expect becomes_true(1s, () => game.terminal_output().contains("When did you last dance?"))
    game.type_text("leave\n")
    expect game.wait_for_exit(1s) == 0
  })
}

test "a remark that waits its turn means something else" with scenarios {
  expect transcript("--seed 7", ["", "only twice"])
    .contains("Nora  They have been to prison only twice.")

  dancing: List<Text> = ["", "during the eclipse", "to make my dad proud", "until the police came"]
  expect transcript("--seed 7", dancing + ["salmon nigiri", "cucumber roll", "only twice"])
    .contains("Nora is charmed. You have been asked to leave a dance floor only\n      twice.")
}

test "old questions drop off the screen, but can be listed" with scenarios {
  screens =
    transcript("--seed 7", ["", "", "", "questions"]).split_text("Still open, latest first:").list()
  [.., shown, listed] = screens else panic("too few")
  expect shown.count("  - ") == 4 and shown.contains("and 1 from earlier")
  expect not shown.contains("you sold?")
  expect listed.count("  - ") == 5 and listed.contains("you sold?")
  expect listed.lines()[..5] == shown.lines()[..5]
}

test "she runs out of questions if you never speak" with scenarios {
  expect transcript("--seed 7", List.filled(20, "wait")).count("there's nothing on the back") == 7
}

test "sorry on the last turn of a short date, and she asks nothing more" with scenarios {
  lines: List<Text> = ["1", "wait", "wait", "wait", "6", "6", "1", "3", "1", "sorry"]
  check_recorded("short_sorry.txt", "--turns 10 --seed 303", lines)
}

test "you can answer all 56 questions, and the date goes on with none open" with scenarios {
  lines: List<Text> = [
    "2", "w", "3", "2", "6", "1", "5", "1", "1", "5", "1", "2", "1", "4", "3", "1", "6", "3", "6",
    "1", "2", "6", "6", "2", "6", "1", "4", "2", "4", "5", "3", "2", "6", "1", "4", "3", "2", "2",
    "2", "1", "5", "4", "5", "2", "1", "3", "5", "4", "2", "1", "3", "2", "5", "6", "6", "3", "2",
    "1", "w", "2",
  ]
  text = transcript("--seed 0 --turns 60", lines)
  shown = screens(text)
  expect text.count("[Nora is") == 56 and shown.size == 60
  expect shown[57..].all(screen => screen.questions == [] and screen.hidden == 0)
  expect unwrapped(text).contains(`in answer to nothing: "Five times, under various names." I keep`)
}

test "a reader that goes away ends the game with 141" with scenarios {
  with_game(() => {
    process = start_command("")
    process.close_output()
    expect process.wait_for_exit(1m) == 141
  })
}
