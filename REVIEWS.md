# Reviews

## 2027-01-07, at 37875ab: no bug found

What I tried, on the built program:
- 10,000 evenings of 10 to 60 turns, against a separate player written from the spec, the tickets
  and the notes. It checked each screen, answer and `sorry`, and her whole message and verdict.
  They covered all seven endings and 775 of the 784 pairings of a question and a remark. In 2,726
  of them the chef got to his specials, and I read all of the specials' pairings.
- Each shorter evening again at 60 turns, and the 2,111 of 20 turns on the program from before
  `--turns`. They agreed, as did the 23 given cases.
- About 30 odd command lines, and odd input: other scripts, control characters, CR LF, a plate that's
  out of reach, a million lines of nonsense, a 200 MB line, and the game piped into itself.
- On a terminal: Ctrl-D, Ctrl-C, and stopping and resuming. Also closed input and full output.

For the owner to decide. I don't count these as bugs:
- A date that's cut off is lost. After Ctrl-C, or input that can't be read (which NOTES.md names),
  there's no message. The seed is only on the last line, so a random evening can't be had again.
- With `--seed 210`, `my getaway driver` and then `sorry` prints "She tries it against everything
  she's asked. It fits nothing." She tried only the earlier question, and it does fit the one that
  was reopened. Your own cases have that wording.
- With `--seed 7`, `my mother 😀` takes the plate, but `my mother ❤️` "isn't within reach", since
  that emoji ends in an invisible mark (U+FE0F). NOTES.md says that symbols may go with a plate's
  words. `Sorry.` with a full stop is refused too. Neither costs a turn.
- A long date's message can repeat a feeling, such as "Don't tell Mum.", since each mood has five.

## 2027-01-07, at e4d2305: no bug found

What I tried, where the review above didn't look:
- Whether a date can be won. I searched the moves of seeds 0 to 2999 with a separate model, and
  played about 2,970 of the wins that it found on the built program. Each got its second date.
- Every run of up to four answers on a topic, 529,258 in all, through the program's own wording. I
  searched the 11,115 distinct lines for wrong pronouns, doubled words, missing capitals and unfilled
  gaps, and found none. I read all of the templates, and 170 of the lines.
- Live play through a pipe, a socket and a non-blocking pipe, a byte at a time, and with harmless
  signals between moves. Each screen came before the next move, and the date ended without waiting
  for the input to close. A slow reader of the output lost nothing.
- About 45 command lines, such as repeated options and numbers that would wrap round to 30, and 36
  odd ways to type a move, such as `+1`, a byte order mark and the smallest integer.
- The README's two examples, which are as printed.

For the owner to decide. I don't count these as bugs:
- One ten-turn date in ten can't be won, whatever you do: 300 of seeds 0 to 2999. With
  `--seed 4 --turns 10`, the best play gets 13 points of the 14. Of seeds 0 to 19, it's 4, 13 and 14,
  and a search with the program's own turns agrees. The ticket wants a short date to be harder, but
  nothing tells a player who replays such an evening that it's hopeless. All 3,000 can be won in 14
  turns.
- `--turns 5 --turns 30` and `--turns x --turns 30` play 30 turns, without a word about the first.
  NOTES.md says that the last one counts, and the ticket that any other N is refused.
