You   "Sorry, no. I was answering something else."
Nora  "Oh, thank goodness."
      [Taken back: You live with your getaway driver.]
      She tries it against every earlier open question. It fits nothing.
Nora  "Sorry. Next one. When did you last cry?"

== 7:40, 18 turns left =======================================================
Still open, latest first:
  - When did you last cry?
  - Who do you live with?
  - When did you last dance?

You stand up, bow slightly to the belt, and go.

== Later, on the bus =========================================================

Bea   well?? what are they like

Nora  They live with their getaway driver. No, wait, they took that bit back.

      They said, in answer to nothing: "My getaway driver." I keep turning it
      over.

      I wish I had more to tell you. I still feel as if I haven't met them.

Bea   did you even use the list

== No second date ============================================================
charmed 0, impressed 0, puzzled 0, alarmed 0, answered nothing 1

To have this evening again, use --seed 210.
