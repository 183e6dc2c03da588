You   "Sorry, no. I was answering something else."
Nora  "Oh. I'd rather liked that."
      [Taken back: You parted with your mother because you needed an alibi.]
      It takes her a moment. You must mean: Why did you leave your last job?
Nora  "Because you needed an alibi. Do they give you a reference for that?"
      She checks where the exits are.
      [Nora is alarmed. You left your last job because you needed an alibi.]
Nora  "When did you hand in your notice?"

== 7:55, 15 turns left =======================================================
Still open, latest first:
  - When did you hand in your notice?
  - Why have you kept your coat on?
  - Why did you part with your mother?

You stand up, bow slightly to the belt, and go.

== Later, on the bus =========================================================

Bea   well?? what are they like

Nora  The last thing they sold was their mother. The buyer was an extremely
      angry goose. The handover took place in the garden shed. They parted
      with their mother because they needed an alibi. No, wait, they took that
      bit back. Don't tell Mum.

      They left their last job because they needed an alibi. Please don't look
      it up.

      I'm taking two buses home, and the first goes the wrong way. Can I stay
      at yours?

Bea   nora. go back to the part where they left their last job because they
      needed an alibi.

== No second date ============================================================
charmed 1, impressed 0, puzzled 1, alarmed 2, answered nothing 0

To have this evening again, use --seed 135.
