You   "Sorry, no. I was answering something else."
Nora  "Oh. I did wonder."
      [Taken back: You have been to prison only twice.]
      It takes her a moment. You must mean: How many times have you done
      karaoke?
Nora  "Me too, nearly. I held someone's coat."
      She smiles at her chopsticks.
      [Nora is charmed. You have done karaoke only twice.]
Nora  "Who did you sing your last duet with?"

== 7:40, 18 turns left =======================================================
Still open, latest first:
  - Who did you sing your last duet with?
  - How many times have you been to prison?

You stand up, bow slightly to the belt, and go.

== Later, on the bus =========================================================

Bea   well?? what are they like

Nora  They have been to prison only twice. No, wait, they took that bit back.

      They have done karaoke only twice. I nearly put my head down on the
      belt.

      I wish I had more to tell you. I still feel as if I haven't met them.

Bea   nora. go back to the part where they have done karaoke only twice.

== No second date ============================================================
charmed 1, impressed 0, puzzled 0, alarmed 0, answered nothing 0

To have this evening again, use --seed 1837.
