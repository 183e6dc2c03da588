== 11:15, 15 turns left ======================================================
Still open, latest first:
  - What have you got under that coat?
  - How many times did you nearly go home, before I came?
  - Where do you go to hide from your getaway driver?
  - How many times have you been stopped at customs?
    and 5 from earlier

You   "An archbishop."
Nora  "An archbishop! That coat's very well cut. You'd never know."
      She sits up a bit.
      [Nora is impressed. Under the coat you had an archbishop.]
Nora  "Where did you get the archbishop?"

== 11:20, 14 turns left ======================================================
Still open, latest first:
  - Where did you get the archbishop?
  - How many times did you nearly go home, before I came?
  - Where do you go to hide from your getaway driver?
  - How many times have you been stopped at customs?
    and 5 from earlier

      Somewhere, a rice cooker finishes.
      She turns the list over, but there's nothing on the back.

== 11:25, 13 turns left ======================================================
Still open, latest first:
  - Where did you get the archbishop?
  - How many times did you nearly go home, before I came?
  - Where do you go to hide from your getaway driver?
  - How many times have you been stopped at customs?
    and 5 from earlier

      You drink from your cup, which has been empty for some time.
      She turns the list over, but there's nothing on the back.

== 11:30, 12 turns left ======================================================
Still open, latest first:
  - Where did you get the archbishop?
  - How many times did you nearly go home, before I came?
  - Where do you go to hide from your getaway driver?
  - How many times have you been stopped at customs?
    and 5 from earlier

      You both watch a melon go by.
      She turns the list over, but there's nothing on the back.

== 11:35, 11 turns left ======================================================
Still open, latest first:
  - Where did you get the archbishop?
  - How many times did you nearly go home, before I came?
  - Where do you go to hide from your getaway driver?
  - How many times have you been stopped at customs?
    and 5 from earlier

      You straighten your chopsticks. They were straight.
      She turns the list over, but there's nothing on the back.

== 11:40, 10 turns left ======================================================
Still open, latest first:
  - Where did you get the archbishop?
  - How many times did you nearly go home, before I came?
  - Where do you go to hide from your getaway driver?
  - How many times have you been stopped at customs?
    and 5 from earlier

      You both read the label on the soy sauce.
      She turns the list over, but there's nothing on the back.

== 11:45, 9 turns left =======================================================
Still open, latest first:
  - Where did you get the archbishop?
  - How many times did you nearly go home, before I came?
  - Where do you go to hide from your getaway driver?
  - How many times have you been stopped at customs?
    and 5 from earlier

      You open your mouth, and then use it to breathe.
      She turns the list over, but there's nothing on the back.

== 11:50, 8 turns left =======================================================
Still open, latest first:
  - Where did you get the archbishop?
  - How many times did you nearly go home, before I came?
  - Where do you go to hide from your getaway driver?
  - How many times have you been stopped at customs?
    and 5 from earlier

      You say nothing. The belt squeaks.
      She turns the list over, but there's nothing on the back.

== 11:55, 7 turns left =======================================================
Still open, latest first:
  - Where did you get the archbishop?
  - How many times did you nearly go home, before I came?
  - Where do you go to hide from your getaway driver?
  - How many times have you been stopped at customs?
    and 5 from earlier

      Somewhere, a rice cooker finishes.
      She turns the list over, but there's nothing on the back.

== 12:00, 6 turns left =======================================================
Still open, latest first:
  - Where did you get the archbishop?
  - How many times did you nearly go home, before I came?
  - Where do you go to hide from your getaway driver?
  - How many times have you been stopped at customs?
    and 5 from earlier

      You drink from your cup, which has been empty for some time.
      She turns the list over, but there's nothing on the back.

== 12:05, 5 turns left =======================================================
Still open, latest first:
  - Where did you get the archbishop?
  - How many times did you nearly go home, before I came?
  - Where do you go to hide from your getaway driver?
  - How many times have you been stopped at customs?
    and 5 from earlier

      You both watch a melon go by.
      She turns the list over, but there's nothing on the back.

== 12:10, 4 turns left =======================================================
Still open, latest first:
  - Where did you get the archbishop?
  - How many times did you nearly go home, before I came?
  - Where do you go to hide from your getaway driver?
  - How many times have you been stopped at customs?
    and 5 from earlier

      You straighten your chopsticks. They were straight.
      She turns the list over, but there's nothing on the back.

== 12:15, 3 turns left =======================================================
Still open, latest first:
  - Where did you get the archbishop?
  - How many times did you nearly go home, before I came?
  - Where do you go to hide from your getaway driver?
  - How many times have you been stopped at customs?
    and 5 from earlier

      You both read the label on the soy sauce.
      She turns the list over, but there's nothing on the back.

== 12:20, 2 turns left =======================================================
Still open, latest first:
  - Where did you get the archbishop?
  - How many times did you nearly go home, before I came?
  - Where do you go to hide from your getaway driver?
  - How many times have you been stopped at customs?
    and 5 from earlier

      You open your mouth, and then use it to breathe.
      She turns the list over, but there's nothing on the back.

== 12:25, 1 turn left ========================================================
Still open, latest first:
  - Where did you get the archbishop?
  - How many times did you nearly go home, before I came?
  - Where do you go to hide from your getaway driver?
  - How many times have you been stopped at customs?
    and 5 from earlier

      You say nothing. The belt squeaks.

The belt stops. You both reach for the bill, and both apologise. Outside, she
goes for a handshake and you go for a hug, and it ends up as a sort of salute.

== Later, on the bus =========================================================

Bea   well?? what are they like

Nora  The last thing they put in the oven was a champion racehorse. They baked
      the champion racehorse for about ten minutes. Then they served the
      champion racehorse to their mother. They did this because they were
      lonely. And here's me with my library card.

      They left their last job for the glory. They handed in their notice at
      the coronation. As a leaving present they got a hot-water bottle. The
      job has since gone to the Belgian ambassador. Your Graham has never done
      that.

      They live with their uncle Keith. Their uncle Keith sleeps at a picnic.
      There was a row with their uncle Keith over their grandmother.
      Afterwards they sulked until the kettle boiled. I nearly put my head
      down on the belt.

      They last danced in Monte Carlo. It turns out that they were dancing
      because of the prophecy. The dance went on for forty days and forty
      nights. You can tell Mum that one.

      They got their scar on a submarine. It was the work of their parole
      officer. They fought back, armed with a teaspoon. Peace was made with
      their parole officer during the eclipse. I mean, imagine.

      They spent their last holiday in the garden shed. They stayed there for
      most of their adult life. Their souvenir was a chandelier. I tried to
      look as if I hear that a lot.

      They last cried in the bath. I think that's lovely, actually.

      The last thing they sold was half a ton of caviar. The buyer was the
      family tortoise. The handover took place at their nan's. They parted
      with half a ton of caviar because they needed an alibi.

      Their greatest fear is their getaway driver. The fear began on their
      birthday.

      They waited for me outside just until teatime. Don't make that face.

      They kept their coat on to make their dad proud. Under the coat they had
      an archbishop.

      I've missed my stop and I don't care. I'm asking them out for Thursday.

Bea   nora. go back to the part where under the coat they had an archbishop.

== There will be a second date ===============================================
charmed 16, impressed 16, puzzled 0, alarmed 0, answered nothing 0

To have this evening again, use --seed 906 --turns 60.
