# Notes

## Rules that must always hold
1. What you say is taken as the answer to the latest open question that it can grammatically answer,
   by the rule in README.md, and to no other. If there's none, she learns nothing from it. After
   `sorry`, only the questions that she asked before the reopened one count.
2. A question stays open until you answer it, or take back the answer that it follows up.
3. She remembers every answer, and follows up each that stands until the topic runs out. She asks
   nothing after the last turn.
4. The remarks that you don't take keep their order and come around again. The gap that you leave is
   filled by a remark that you haven't seen tonight.
5. Her message has all that you conveyed, and nothing else about you.
6. A line that the game doesn't understand never costs you a turn, and nor does a refused `sorry`.
7. A seed always deals the same evening, in any version of the game and at any length, for as long
   as the date lasts. With the same plates taken, the same plates come. With the same moves, so do
   the same questions.
8. Once you take an answer back, she never goes on as if it were true. No open question or standing
   fact rests on it, it earns and costs nothing, and her message gives it only as taken back.
9. Whether you get a second date depends only on your points and the length that the date was set
   to, by the rule in README.md, even if you leave early.

## Other rules
SPEC.md and README.md give the rest.

### Her questions
- She opens with two questions. She has fourteen topics, and each has four questions. She reacts to
  the fourth answer before she changes the subject.
- When you answer a question, you convey what it takes for granted. "A crowbar" after "What did you
  steal, to end up in prison?" tells her that you were put away for theft.
- If you answer all 56 questions, the date goes on with none listed as open.
- A remark that fits nothing is used up, and never answers a later question. The narrator has four
  blank looks for it, in turn. The first says that she tried "every open question", or on the turn
  of a `sorry`, "every earlier open question".
- The wording of a silence goes by the turns that are left, so it can differ between dates of
  different lengths.

### Sorry
- When you take an answer back, she's relieved if it had alarmed her, says that she did wonder if it
  had puzzled her, and otherwise had rather liked it.
- A `sorry` that doesn't follow an answer is refused for that, even if you've used all three. Lines
  that take no turn don't come between an answer and its `sorry`.

### The belt
- There are three dishes. One that you eat is replaced by a remark, and isn't in her message.
- The chef goes by the kind of remark that the belt is shortest of, among those that he has left. He
  doesn't count a person as an object, or a place as a time. An animal counts as a person and an
  object, and an event as a time and a place.

### Her message
- She calls you "they", and quotes word for word a remark that answered nothing. She never reports a
  question that you left unanswered.
- The topics come in the order that you first spoke of them, even in an answer that you took back.
  Such an answer is told where you said it.
- Her strongest feeling is alarm, then puzzlement, then being impressed, and then being charmed. She
  uses each mood's five feelings in order. A topic has no feeling if none of its answers stands, or
  if those of its strongest mood have run out.
- Her sister repeats the standing fact that Nora felt most strongly about, or the latest of those.
  If none stands, she asks about the list.

### Typing
- A plate is named by all of its words, in any case, with or without spaces, punctuation or symbols
  of any script, or the invisible characters that emoji are built with: U+200D, U+FE0E, U+FE0F and
  U+E0020 to U+E007F. A command's word is read in the same way.
- A line such as `...`, which has punctuation but no words, is refused, and is never a wait.
  The exception is a lone `?`.
- A line may end in LF or CR LF, and the last needs no ending. It has no limit on its length, and is
  held in memory until it ends.
- If the input can't be read, the game stops with exit code 2. Ctrl-C stops it at once, and she
  writes no message.

### Options
- The last line leaves out `--turns` if the date had 20 turns. If the game picked the seed, that
  line and a blank one also come just before the first "7:30" heading, and are out before it waits
  for a move.
- A bad option is reported on standard error. That includes a `--turns` that's missing its number,
  or whose number isn't whole.
- If an option is given twice, only the last one is checked and counts.
