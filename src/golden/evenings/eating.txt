== 7:30, 20 turns left =======================================================
Still open, latest first:
  - How many times have you been to prison?
  - What was the last thing you sold?

      You eat a dumpling. It's as hot as the sun. She waits politely while you
      chew.

== 7:35, 19 turns left =======================================================
Still open, latest first:
  - How many times have you been to prison?
  - What was the last thing you sold?

      You eat the cucumber roll. It's the loudest thing in the room. She waits
      politely while you chew.

== 7:40, 18 turns left =======================================================
Still open, latest first:
  - How many times have you been to prison?
  - What was the last thing you sold?

You   "Only twice."
Nora  "Oh. My sister said you'd just laugh at that one."
      She nods for slightly too long.
      [Nora is puzzled. You have been to prison only twice.]
Nora  "What did you steal, to end up in prison?"

== 7:45, 17 turns left =======================================================
Still open, latest first:
  - What did you steal, to end up in prison?
  - What was the last thing you sold?

You stand up, bow slightly to the belt, and go.

== Later, on the bus =========================================================

Bea   well?? what are they like

Nora  They have been to prison only twice. Is that normal? I don't go out
      much.

      I wish I had more to tell you. I still feel as if I haven't met them.

Bea   nora. go back to the part where they have been to prison only twice.

== No second date ============================================================
charmed 0, impressed 0, puzzled 1, alarmed 0, answered nothing 0

To have this evening again, use --seed 7.
