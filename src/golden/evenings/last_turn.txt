You   "Sorry, no. I was answering something else."
Nora  "Oh, thank goodness."
      [Taken back: You live with an extremely angry goose.]
      It takes her a moment. You must mean: Who came to dry your tears?
Nora  "An extremely angry goose. Well, there's a soft side to everybody."
      She looks at the chef. The chef shrugs.
      [Nora is puzzled. Your tears were dried by an extremely angry goose.]

The belt stops. You both reach for the bill, and both apologise. Outside, she
goes for a handshake and you go for a hug, and it ends up as a sort of salute.

== Later, on the bus =========================================================

Bea   well?? what are they like

Nora  They kept their coat on for the good of the nation. Under the coat they
      had a chandelier. They came by the chandelier at a picnic. Is that
      normal? I don't go out much.

      They have been married just the once. The latest wedding was in the
      garden shed. That marriage lasted for forty days and forty nights. I
      nearly put my head down on the belt.

      They got their scar in the bath. I think that's lovely, actually.

      They last cried at their nan's. Apparently they were crying for love.
      Their tears were dried by an extremely angry goose. I nodded.

      They live with an extremely angry goose. No, wait, they took that bit
      back.

      I've missed my stop and I don't care. I'm asking them out for Thursday.

Bea   nora. go back to the part where their tears were dried by an extremely
      angry goose.

== There will be a second date ===============================================
charmed 6, impressed 1, puzzled 3, alarmed 0, answered nothing 0

To have this evening again, use --seed 28.
