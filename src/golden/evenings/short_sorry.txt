== 7:30, 10 turns left =======================================================
Still open, latest first:
  - Who do you live with?
  - What was the last thing you put in the oven?

You   "A chandelier."
      It takes her a moment. You must mean: What was the last thing you put in
      the oven?
Nora  "A chandelier! Mine barely takes a pizza."
      She sits up a bit.
      [Nora is impressed. The last thing you put in the oven was a
      chandelier.]
Nora  "How long did you bake the chandelier?"

== 7:35, 9 turns left ========================================================
Still open, latest first:
  - How long did you bake the chandelier?
  - Who do you live with?

      You open your mouth, and then use it to breathe.
Nora  "Sorry. Next one. Where were you, the day you got that little scar?"

== 7:40, 8 turns left ========================================================
Still open, latest first:
  - Where were you, the day you got that little scar?
  - How long did you bake the chandelier?
  - Who do you live with?

      You say nothing. The belt squeaks.
Nora  "She's underlined this one. When did you last dance?"

== 7:45, 7 turns left ========================================================
Still open, latest first:
  - When did you last dance?
  - Where were you, the day you got that little scar?
  - How long did you bake the chandelier?
  - Who do you live with?

      Somewhere, a rice cooker finishes.
Nora  "Um. What else. Why have you kept your coat on?"

== 7:50, 6 turns left ========================================================
Still open, latest first:
  - Why have you kept your coat on?
  - When did you last dance?
  - Where were you, the day you got that little scar?
  - How long did you bake the chandelier?
    and 1 from earlier

You   "To make my dad proud."
Nora  "To make your dad proud. Oh. Keep it on, then. It's a nice coat."
      She smiles at her chopsticks.
      [Nora is charmed. You kept your coat on to make your dad proud.]
Nora  "What have you got under that coat?"

== 7:55, 5 turns left ========================================================
Still open, latest first:
  - What have you got under that coat?
  - When did you last dance?
  - Where were you, the day you got that little scar?
  - How long did you bake the chandelier?
    and 1 from earlier

You   "At the coronation."
      It takes her a moment. You must mean: When did you last dance?
Nora  "At the coronation! I think I saw you on the news."
      She puts her glasses on to look at you.
      [Nora is impressed. You last danced at the coronation.]
Nora  "Why were you dancing at the coronation?"

== 8:00, 4 turns left ========================================================
Still open, latest first:
  - Why were you dancing at the coronation?
  - What have you got under that coat?
  - Where were you, the day you got that little scar?
  - How long did you bake the chandelier?
    and 1 from earlier

You   "Behind the bins."
      It takes her a moment. You must mean: Where were you, the day you got
      that little scar?
Nora  "Behind the bins. I'm a bit ashamed of how much I like that."
      She underlines something on the list.
      [Nora is impressed. You got your scar behind the bins.]
Nora  "Who gave you the scar?"

== 8:05, 3 turns left ========================================================
Still open, latest first:
  - Who gave you the scar?
  - Why were you dancing at the coronation?
  - What have you got under that coat?
  - How long did you bake the chandelier?
    and 1 from earlier

You   "My parole officer."
Nora  "Your parole officer? You poor thing. You never stood a chance."
      She goes the colour of the pickled ginger.
      [Nora is charmed. It was the work of your parole officer.]
Nora  "What did you fight off your parole officer with?"

== 8:10, 2 turns left ========================================================
Still open, latest first:
  - What did you fight off your parole officer with?
  - Why were you dancing at the coronation?
  - What have you got under that coat?
  - How long did you bake the chandelier?
    and 1 from earlier

You   "Half a ton of caviar."
Nora  "You just had half a ton of caviar to hand."
      She nods for slightly too long.
      [Nora is puzzled. You fought back, armed with half a ton of caviar.]
Nora  "When did you make peace with your parole officer?"

== 8:15, 1 turn left =========================================================
Still open, latest first:
  - When did you make peace with your parole officer?
  - Why were you dancing at the coronation?
  - What have you got under that coat?
  - How long did you bake the chandelier?
    and 1 from earlier

You   "Sorry, no. I was answering something else."
Nora  "Oh. I did wonder."
      [Taken back: You fought back, armed with half a ton of caviar.]
      It takes her a moment. You must mean: What have you got under that coat?
Nora  "Half a ton of caviar! That coat's very well cut. You'd never know."
      Her rice stops halfway to her mouth, and stays there.
      [Nora is impressed. Under the coat you had half a ton of caviar.]

The belt stops. You both reach for the bill, and both apologise. Outside, she
goes for a handshake and you go for a hug, and it ends up as a sort of salute.

== Later, on the bus =========================================================

Bea   well?? what are they like

Nora  The last thing they put in the oven was a chandelier. And here's me with
      my library card.

      They kept their coat on to make their dad proud. Under the coat they had
      half a ton of caviar. Your Graham has never done that.

      They last danced at the coronation. You can tell Mum that one.

      They got their scar behind the bins. It was the work of their parole
      officer. They fought back, armed with half a ton of caviar. No, wait,
      they took that bit back. I mean, imagine.

      I'm going to have to get some hobbies by Thursday. Can I borrow your
      good coat?

Bea   nora. go back to the part where under the coat they had half a ton of
      caviar.

== There will be a second date ===============================================
charmed 2, impressed 4, puzzled 0, alarmed 0, answered nothing 0

To have this evening again, use --seed 303 --turns 10.
