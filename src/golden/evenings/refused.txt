There's nothing to take back. It has to be straight after an answer.

You   "My mother."
      It takes her a moment. You must mean: What was the last thing you sold?
Nora  "Your mother. Are things as bad as that?"
      She nods for slightly too long.
      [Nora is puzzled. The last thing you sold was your mother.]
Nora  "Who on earth bought your mother from you?"

== 7:35, 19 turns left =======================================================
Still open, latest first:
  - Who on earth bought your mother from you?
  - How many times have you been to prison?

Still open, latest first:
  - Who on earth bought your mother from you?
  - How many times have you been to prison?

That isn't within reach. Type 1 to 6, wait, sorry, questions, help or leave.

You   "Sorry, no. I was answering something else."
Nora  "Oh. I did wonder."
      [Taken back: The last thing you sold was your mother.]
      She tries it against every earlier open question. It fits nothing.
Nora  "Sorry. Next one. When did you last dance?"

== 7:40, 18 turns left =======================================================
Still open, latest first:
  - When did you last dance?
  - How many times have you been to prison?
  - What was the last thing you sold?

There's nothing to take back. It has to be straight after an answer.

You   "Only twice."
      It takes her a moment. You must mean: How many times have you been to
      prison?
Nora  "Oh. My sister said you'd just laugh at that one."
      She nods for slightly too long.
      [Nora is puzzled. You have been to prison only twice.]
Nora  "What did you steal, to end up in prison?"

== 7:45, 17 turns left =======================================================
Still open, latest first:
  - What did you steal, to end up in prison?
  - When did you last dance?
  - What was the last thing you sold?

      You eat the salmon nigiri in one go, which is a mistake. She waits
      politely while you chew.

== 7:50, 16 turns left =======================================================
Still open, latest first:
  - What did you steal, to end up in prison?
  - When did you last dance?
  - What was the last thing you sold?

There's nothing to take back. It has to be straight after an answer.

You stand up, bow slightly to the belt, and go.

== Later, on the bus =========================================================

Bea   well?? what are they like

Nora  The last thing they sold was their mother. No, wait, they took that bit
      back.

      They have been to prison only twice. Is that normal? I don't go out
      much.

      They said, in answer to nothing: "My mother." I keep turning it over.

      I understood all of the words. I think I'll get a cat.

Bea   nora. go back to the part where they have been to prison only twice.

== No second date ============================================================
charmed 0, impressed 0, puzzled 1, alarmed 0, answered nothing 1

To have this evening again, use --seed 7.
