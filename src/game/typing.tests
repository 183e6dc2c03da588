// How typed lines are read, and the ones that take no turn.
import server/scenarios { becomes_true, run_command, start_command }
import ../display
import ../evening { Evening }
import ../main { check_recorded, transcript, with_game }
import ../player { screens }

test "each line is answered before the next is typed" with scenarios {
  with_game(() => {
    game = start_command("--seed 7", has_terminal: true)
    expect becomes_true(1s, () => game.terminal_output().contains("Coming round:"))
    game.type_text("wait\n")
    expect becomes_true(1s, () => game.terminal_output().contains("When did you last dance?"))
    game.type_text("leave\n")
    expect game.wait_for_exit(1s) == 0
  })
}

test "a line may end in CR LF, and the last one needs no ending" with scenarios {
  expected = transcript("--seed 1837", ["only twice", "sorry", "wait", "2", "leave"])
  expect expected.contains(
    "[Nora is impressed. You left your last job for the good of the nation.]"
  )
  with_game(() => {
    outcome = run_command("--seed 1837", input: "only twice\r\ns\r\n\r\n2")
    expect outcome.exit_code == 0 and outcome.stdout == expected
  })
}

test "w waits, q lists the questions, h and ? show the help, and exit leaves" with scenarios {
  lines: List<Text> = ["w", "W", " w ", "q", "h", "?", "0", "7", "exit"]
  check_recorded("short_forms.txt", "--seed 21", lines)
}

test "a line that isn't a move costs no turn" with scenarios {
  complaint = "That isn't within reach. Type 1 to 6, wait, sorry, questions, help or leave.\n\n"
  expect transcript("--seed 1", ["7", "2", "hello", "0", "5"]).replace(complaint, "")
    == transcript("--seed 1", ["2", "5"])
  expect not transcript("--seed 1", ["help", "questions", "x"]).contains("19 turns left")
}

test "a plate or a command may come with a full stop or an emoji" with scenarios {
  typed_and_meant: List<(Text, Text)> = [
    ("...", "nonsense"),
    ("❤\u{fe0f}", "nonsense"),
    ("1.", "nonsense"),
    ("my mother ❤\u{fe0f}", "1"),
    ("s.", "nonsense"),
    ("Sorry.", "sorry"),
    ("Questions?", "questions"),
    ("wait...", "wait"),
    ("HELP 🤷\u{200d}♀\u{fe0f}", "help"),
    (`"Leave!"`, "leave"),
    ("wait", "wait"),
  ]

  text = transcript("--seed 7", typed_and_meant.map(line => line.0))
  expect screens(text).size == 4 and text.count("That isn't within reach.") == 4
  expect text == transcript("--seed 7", typed_and_meant.map(line => line.1))
}

test "the help gives each command, and the rule for people and places" with scenarios {
  help = """
    She takes each remark as the answer to the latest open question that it can
    grammatically answer. A person can be a "what", and a place a "when". Three
    plates go by each turn, and what you leave comes round again.

      1 to 6       take a plate, and say it or eat it (or type its words)
      wait, Enter  say nothing, and she'll try another topic
      sorry        take back the answer that you just gave (three times at most)
      questions    list all that's still open
      help         show this again
      leave        end the date early
    """
  expect transcript("--seed 7", []).contains("\n\n{help}\n\n== 7:30")
}

test "asking for help or for the questions shows them, and changes nothing else" with scenarios {
  plain = transcript("--seed 7", ["1"])
  (before, some(after)) = plain.cut_text(`You   "My mother."`) else panic("you said it")
  (command, reply) =
    each(("help", display.help()), ("questions", display.open_questions(Evening(7).talk.open)))

  expect transcript("--seed 7", [command, "1"]) == "{before}{reply}\nYou   \"My mother.\"{after}"
}
