== 12:05, 5 turns left =======================================================
Still open, latest first:
  - How many times have you been stopped at customs?
  - Who did your ex run off with?
  - Who gave you the scar?

You   "Until the screaming stopped."
      She tries it against every open question. It fits nothing.
      She turns the list over, but there's nothing on the back.

== 12:10, 4 turns left =======================================================
Still open, latest first:
  - How many times have you been stopped at customs?
  - Who did your ex run off with?
  - Who gave you the scar?

You   "To destroy the evidence."
      It answers nothing. It just lies there on the counter between you.
      She turns the list over, but there's nothing on the back.

== 12:15, 3 turns left =======================================================
Still open, latest first:
  - How many times have you been stopped at customs?
  - Who did your ex run off with?
  - Who gave you the scar?

You   "Forty or fifty times."
Nora  "Forty or fifty times. They must be almost like friends by now."
      She nods for slightly too long.
      [Nora is puzzled. Customs have stopped you forty or fifty times.]
      She turns the list over, but there's nothing on the back.

== 12:20, 2 turns left =======================================================
Still open, latest first:
  - Who did your ex run off with?
  - Who gave you the scar?

You   "Once or twice."
      It answers nothing. She gives it a small, brave laugh.
      She turns the list over, but there's nothing on the back.

== 12:25, 1 turn left ========================================================
Still open, latest first:
  - Who did your ex run off with?
  - Who gave you the scar?

You   "One rainy Sunday."
      It answers nothing. She looks behind her, in case it was for someone
      else.

The belt stops. You both reach for the bill, and both apologise. Outside, she
goes for a handshake and you go for a hug, and it ends up as a sort of salute.

== Later, on the bus =========================================================

Bea   well?? what are they like

Nora  Their greatest fear is a teaspoon. The fear began at the coronation.
      They hide from the teaspoon at a picnic. The fire brigade has had to
      coax them out twice that the police know of. Don't tell Mum.

      The last thing they put in the oven was a champion racehorse. They baked
      the champion racehorse for eleven years. Then they served the champion
      racehorse to a man called Knuckles. They did this to make their dad
      proud. Is that normal? I don't go out much.

      They waited for me outside until the police came. They nearly went home
      five times, under various names. They went through with meeting me
      because of the prophecy. They knew halfway through the cup final that
      they wanted to meet me. I nodded.

      They left their last job for the insurance money. They handed in their
      notice during the eclipse. As a leaving present they got the family
      tortoise. The job has since gone to an archbishop. Please don't look it
      up.

      They live with their mother. Their mother sleeps at Buckingham Palace.
      There was a row with their mother over a jar of other people's teeth.
      Afterwards they sulked for most of their adult life. I'm typing this
      very calmly.

      They last cried in the back of a police van. Apparently they were crying
      for the glory. Their tears were dried by the Belgian ambassador. To
      cheer them up, the Belgian ambassador gave them a famous astronaut. I've
      drawn a diagram and it hasn't helped.

      They have been married just the once. The latest wedding was at their
      trial. That marriage lasted until the kettle boiled. It made more sense
      at the time.

      They have been to prison three times, officially. They were put away for
      stealing a lemon drizzle cake. Their cellmate was an extremely angry
      goose. They and the extremely angry goose got out in the bath. Keep this
      message, just in case.

      They got their scar behind the bins. And here's me with my library card.

      They have done karaoke eleven times so far. They sang a duet with their
      parole officer. The last note was held for forty days and forty nights.
      They gave up singing for the good of the nation. That's when I stopped
      chewing.

      The last thing they sold was a hot-water bottle. The buyer was their
      getaway driver. The handover took place at their nan's. They parted with
      the hot-water bottle for revenge.

      They spent their last holiday on a submarine. They stayed there for
      about ten minutes. Their souvenir was a grand piano. Customs have
      stopped them forty or fifty times. No, I don't know either.

      They last danced about an hour ago. It turns out that they were dancing
      for love. The dance went on until the coast was clear. They have been
      asked to leave a dance floor once, by accident.

      They kept their coat on because they were lonely. Under the coat they
      had their grandmother. They came by their grandmother in the garden
      shed. Their grandmother is a present for their uncle Keith.

      They said, in answer to nothing: "Last Christmas." "A bag of passports."
      "On the night of the fire." "Only twice." "Until the screaming stopped."
      "To destroy the evidence." "Once or twice." "One rainy Sunday." I keep
      turning it over.

      I know how it sounds. I do know. I'm free on Thursday and I'm going.

Bea   nora. go back to the part where the last note was held for forty days
      and forty nights.

== There will be a second date ===============================================
charmed 15, impressed 13, puzzled 16, alarmed 8, answered nothing 8

To have this evening again, use --seed 1 --turns 60.
