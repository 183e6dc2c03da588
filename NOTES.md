# Notes

## Open questions about the spec
- What can "grammatically answer" what? Here every question asks one of who, what, where, when, why,
  how long or how many times, and a remark answers the ones that its grammar fits, however little
  sense it makes.
- May she give an opinion in a message that "contains only what you conveyed"? Here she may, if it
  follows from your remarks alone. She never reports a question that you left unanswered.

## Rules that must always hold
1. What I say is taken as the answer to the latest open question that it can grammatically answer,
   and to no other. If there's none, she learns nothing from it.
2. A question stays open until I answer it.
3. She remembers every answer, and follows it up until the topic runs out.
4. The remarks that I don't take keep their order and come around again.
5. The gap that I leave is filled by a remark that I haven't seen tonight.
6. Her message has all that I conveyed, and nothing else about me.
7. A line that the game doesn't understand never costs me a turn.
