You   "Sorry, no. I was answering something else."
Nora  "Oh, thank goodness."
      [Taken back: You have been married more times than anyone in Wales.]
      It takes her a moment. You must mean: How many times have you been to
      prison?
Nora  "More times than anyone in Wales. Do they keep your room for you?"
      She moves her bag to her other side.
      [Nora is alarmed. You have been to prison more times than anyone in
      Wales.]
Nora  "What did you steal, to end up in prison?"

== 7:45, 17 turns left =======================================================
Still open, latest first:
  - What did you steal, to end up in prison?
  - How many times have you been married?
  - How many times have you done karaoke?

You   "Sorry, no. I was answering something else."
Nora  "Oh, thank goodness."
      [Taken back: You have been to prison more times than anyone in Wales.]
      It takes her a moment. You must mean: How many times have you done
      karaoke?
Nora  "More times than anyone in Wales! And you seemed so quiet."
      She sits up a bit.
      [Nora is impressed. You have done karaoke more times than anyone in
      Wales.]
Nora  "Who did you sing your last duet with?"

== 7:50, 16 turns left =======================================================
Still open, latest first:
  - Who did you sing your last duet with?
  - How many times have you been married?
  - How many times have you been to prison?

You stand up, bow slightly to the belt, and go.

== Later, on the bus =========================================================

Bea   well?? what are they like

Nora  They have been married more times than anyone in Wales. No, wait, they
      took that bit back.

      They have been to prison more times than anyone in Wales. No, wait, they
      took that bit back.

      They have done karaoke more times than anyone in Wales. And here's me
      with my library card.

      I wish I had more to tell you. I still feel as if I haven't met them.

Bea   nora. go back to the part where they have done karaoke more times than
      anyone in Wales.

== No second date ============================================================
charmed 0, impressed 1, puzzled 0, alarmed 0, answered nothing 0

To have this evening again, use --seed 634.
