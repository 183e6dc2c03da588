# Notes

## Open questions about the spec
- What can "grammatically answer" what? Here every question asks one of who, what, where, when, why,
  how long or how many times, and each remark has a fixed list of those that it answers, however
  little sense it makes. That's narrower than English. "My mother" doesn't answer "What are you most
  afraid of?", nor "In the bath" "When did you last cry?", so each goes to an older question or
  answers nothing. Should people answer "what" too, and places "when"?
- May she give an opinion in a message that "contains only what you conveyed"? Here she may, if it
  follows from your remarks alone. She never reports a question that you left unanswered.
- Do you convey what a question takes for granted? Here you do, so "A crowbar" after "What did you
  steal, to end up in prison?" tells her that you were put away for theft. The alternative is for
  her only to quote the question and the answer.

## Rules that must always hold
1. What I say is taken as the answer to the latest open question that it can grammatically answer,
   and to no other. If there's none, she learns nothing from it.
2. A question stays open until I answer it.
3. She remembers every answer, and follows it up until the topic runs out.
4. The remarks that I don't take keep their order and come around again.
5. The gap that I leave is filled by a remark that I haven't seen tonight.
6. Her message has all that I conveyed, and nothing else about me.
7. A line that the game doesn't understand never costs me a turn.

## Other rules
- People answer only "who", and objects only "what". Animals answer both, and an event such as "At
  my trial" answers both "when" and "where".
- A topic has four questions. She reacts to the fourth answer, and then changes the subject.
- She opens with two questions. She raises a new topic after a silence or a remark that fits
  nothing, until all fourteen are used, and asks nothing after the last turn.
- A remark that fits nothing is used up. It never answers a later question, and her message quotes
  it word for word.
- There are three dishes. One that you eat is replaced by a remark, and isn't in her message.
- The chef serves the kind of remark that the belt is shortest of.
- Her message calls you "they". Each topic ends with her strongest feeling about it: alarmed, then
  puzzled, impressed and charmed.
- Her sister repeats the fact that Nora felt most strongly about, or the latest of those.
- An answer that charms or impresses her is worth 2 points, one that puzzles her 0, one that alarms
  her -3, and a remark that fits nothing -1. A second date takes 14, even if you leave early.
- A plate is named by all of its words, in any case, with or without spaces, punctuation or symbols
  of any script. `w`, `q`, `h`, `?`, `quit` and `exit` work too, and `q` is for the questions.
- A line may be of any length, and is held in memory until it ends.
- If the input can't be read, the game stops with exit code 2, and she writes no message.
