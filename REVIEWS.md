# Reviews

## 2027-01-07, at 37875ab: no bug found

What I tried, on the built program:
- 10,000 evenings of 10 to 60 turns, against a separate player written from the spec, the tickets
  and the notes. It checked each screen, answer and `sorry`, and her whole message and verdict.
  They covered all seven endings and 775 of the 784 pairings of a question and a remark. In 2,726
  of them the chef got to his specials, and I read all of the specials' pairings.
- Each shorter evening again at 60 turns, and the 2,111 of 20 turns on the program from before
  `--turns`. They agreed, as did the 23 given cases.
- About 30 odd command lines, and odd input: other scripts, control characters, CR LF, a plate that's
  out of reach, a million lines of nonsense, a 200 MB line, and the game piped into itself.
- On a terminal: Ctrl-D, Ctrl-C, and stopping and resuming. Also closed input and full output.

For the owner to decide. I don't count these as bugs:
- A date that's cut off is lost. After Ctrl-C, or input that can't be read (which NOTES.md names),
  there's no message. The seed is only on the last line, so a random evening can't be had again.
- With `--seed 210`, `my getaway driver` and then `sorry` prints "She tries it against everything
  she's asked. It fits nothing." She tried only the earlier question, and it does fit the one that
  was reopened. Your own cases have that wording.
- With `--seed 7`, `my mother 😀` takes the plate, but `my mother ❤️` "isn't within reach", since
  that emoji ends in an invisible mark (U+FE0F). NOTES.md says that symbols may go with a plate's
  words. `Sorry.` with a full stop is refused too. Neither costs a turn.
- A long date's message can repeat a feeling, such as "Don't tell Mum.", since each mood has five.
