# Notes

## Rules that must always hold
1. What I say is taken as the answer to the latest open question that it can grammatically answer,
   by the rule in README.md, and to no other. If there's none, she learns nothing from it. After
   `sorry`, only the questions that she asked before the reopened one count.
2. A question stays open until I answer it, or take back the answer that it follows up.
3. She remembers every answer, and follows up each that stands until the topic runs out.
4. The remarks that I don't take keep their order and come around again.
5. The gap that I leave is filled by a remark that I haven't seen tonight.
6. Her message has all that I conveyed, and nothing else about me.
7. A line that the game doesn't understand never costs me a turn, and nor does a refused `sorry`.
8. A seed deals the same belt as it always has: with the same plates taken, the same plates come.
   With the same moves, so do the same questions.
9. Once I take an answer back, she never goes on as if it were true. No open question or standing
   fact rests on it, it earns and costs nothing, and her message gives it only as taken back.
10. With the same seed and the same moves, dates of different lengths bring the same questions and
    plates, until the shorter one ends. She asks nothing after its last turn.
11. Whether I get a second date depends only on my points and the length that the date was set to,
    even if I leave early. A date of 10 to 13 turns takes as many points as it has turns, and any
    longer one takes 14.

## Other rules
- When you answer a question, you convey what it takes for granted. "A crowbar" after "What did you
  steal, to end up in prison?" tells her that you were put away for theft.
- She may give her feelings in her message, so long as they say nothing new about you. She never
  reports a question that you left unanswered.
- A topic has four questions. She reacts to the fourth answer, and then changes the subject.
- She opens with two questions. She raises a new topic after a silence or a remark that fits
  nothing, until all fourteen are used, and asks nothing after the last turn.
- If you answer all 56 questions, the date still goes on to its last turn, with none listed as open.
- A remark that fits nothing is used up. It never answers a later question, and her message quotes
  it word for word. The narrator has four lines for it, in turn. The first says that she tried
  "every open question", or on the turn of a `sorry`, "every earlier open question".
- When you take an answer back, she's relieved if it had alarmed her, says that she did wonder if it
  had puzzled her, and otherwise had rather liked it. It no longer counts in choosing her gestures.
- A `sorry` that doesn't follow an answer is refused for that, even if you've used all three. Lines
  that take no turn don't come between an answer and its `sorry`.
- There are three dishes. One that you eat is replaced by a remark, and isn't in her message.
- The chef serves the kind of remark that the belt is shortest of, among those that he has left. He
  doesn't count a person as an object, or a place as a time. An animal counts as a person and an
  object, and an event as a time and a place.
- His usual remarks fill 55 gaps. From the 56th plate that you take, he serves his five specials,
  which stay as they're worded at the end of the table in src/remarks.stet.
- Her message calls you "they". It has a paragraph for each topic, in the order that you first spoke
  of them, even in an answer that you took back. Such an answer is told where you said it, followed
  at once by "No, wait, they took that bit back."
- Each topic ends with her strongest feeling about the answers that stand: alarmed, then puzzled,
  impressed and charmed. If none stands, it has no feeling. Each mood has five feelings, which she
  uses in order and once at most. After that, a topic that would end in that mood has no feeling.
- Her sister repeats the standing fact that Nora felt most strongly about, or the latest of those.
  If none stands, she asks about the list.
- An answer that charms or impresses her is worth 2 points, one that puzzles her 0, one that alarms
  her -3, and a remark that fits nothing -1.
- The clock starts at 7:30 and moves five minutes a turn. The wording of a silence goes by the turns
  that are left, so it can differ between dates of different lengths.
- The last line gives the seed, and `--turns` too unless the date had 20 turns. If the game picked
  the seed, that line and a blank one also come just before the first "7:30" heading, and are out
  before it waits for a move. Ctrl-C stops the game at once, and she writes no message.
- A `--turns` that's missing its number, or isn't a whole number from 10 to 60, is refused on
  standard error with exit code 2, before the date begins.
- If an option is given twice, only the last one is checked and counts.
- A plate is named by all of its words, in any case, with or without spaces, punctuation or symbols
  of any script, or the invisible characters that emoji are built with: U+200D, U+FE0E, U+FE0F and
  U+E0020 to U+E007F. `wait`, `sorry`, `questions`, `help`, `leave`, `quit` and `exit` are read in
  the same way.
- `w`, `s`, `q`, `h` and `?` work too, and `q` is for the questions. They and the plate numbers take
  no punctuation, so `1.` and `s.` are refused. So is a line such as `...`, which is never a wait.
- A line has no limit on its length, and is held in memory until it ends.
- If the input can't be read, the game stops with exit code 2, and she writes no message.
