You   "Sorry, no. I was answering something else."
Nora  "Oh, thank goodness."
      [Taken back: It was the work of your uncle Keith.]
      It takes her a moment. You must mean: What was the last thing you put in
      the oven?
Nora  "Your uncle Keith. On a low heat, I hope."
      She nods for slightly too long.
      [Nora is puzzled. The last thing you put in the oven was your uncle
      Keith.]
Nora  "How long did you bake your uncle Keith?"

== 7:45, 17 turns left =======================================================
Still open, latest first:
  - How long did you bake your uncle Keith?
  - Who gave you the scar?

You   "A champion racehorse."
      It takes her a moment. You must mean: Who gave you the scar?
Nora  "A champion racehorse! You should have had it signed."
      She sits up a bit.
      [Nora is impressed. It was the work of a champion racehorse.]
Nora  "What did you fight off the champion racehorse with?"

== 7:50, 16 turns left =======================================================
Still open, latest first:
  - What did you fight off the champion racehorse with?
  - How long did you bake your uncle Keith?

You stand up, bow slightly to the belt, and go.

== Later, on the bus =========================================================

Bea   well?? what are they like

Nora  They got their scar in the bath. It was the work of their uncle Keith.
      No, wait, they took that bit back. It was the work of a champion
      racehorse. And here's me with my library card.

      The last thing they put in the oven was their uncle Keith. Is that
      normal? I don't go out much.

      I wish I had more to tell you. I still feel as if I haven't met them.

Bea   nora. go back to the part where the last thing they put in the oven was
      their uncle Keith.

== No second date ============================================================
charmed 1, impressed 1, puzzled 1, alarmed 0, answered nothing 0

To have this evening again, use --seed 1167.
