== 9:05, 11 turns left =======================================================
Still open, latest first:
  - Who gave you the scar?
  - Who did your ex run off with?
  - Who did you serve half a ton of caviar to?
  - Why have you kept your coat on?
    and 1 from earlier

You   "The Belgian ambassador."
Nora  "The Belgian ambassador! You should have had it signed."
      She puts her glasses on to look at you.
      [Nora is impressed. It was the work of the Belgian ambassador.]
Nora  "What did you fight off the Belgian ambassador with?"

== 9:10, 10 turns left =======================================================
Still open, latest first:
  - What did you fight off the Belgian ambassador with?
  - Who did your ex run off with?
  - Who did you serve half a ton of caviar to?
  - Why have you kept your coat on?
    and 1 from earlier

You   "Sorry, no. I was answering something else."
Nora  "Oh. I'd rather liked that."
      [Taken back: It was the work of the Belgian ambassador.]
      It takes her a moment. You must mean: Who did your ex run off with?
Nora  "You poor thing. Nobody could compete with the Belgian ambassador."
      She has folded her chopstick wrapper into something like a swan.
      [Nora is charmed. Your ex ran off with the Belgian ambassador.]
Nora  "Can I ask something else? How many times have you been to prison?"

== 9:15, 9 turns left ========================================================
Still open, latest first:
  - How many times have you been to prison?
  - Who gave you the scar?
  - Who did you serve half a ton of caviar to?
  - Why have you kept your coat on?
    and 1 from earlier

You   "My parole officer."
      It takes her a moment. You must mean: Who gave you the scar?
Nora  "Your parole officer? You poor thing. You never stood a chance."
      Her elbow touches yours, and neither of you mentions it.
      [Nora is charmed. It was the work of your parole officer.]
Nora  "What did you fight off your parole officer with?"

== 9:20, 8 turns left ========================================================
Still open, latest first:
  - What did you fight off your parole officer with?
  - How many times have you been to prison?
  - Who did you serve half a ton of caviar to?
  - Why have you kept your coat on?
    and 1 from earlier

You   "For love."
      It takes her a moment. You must mean: Why have you kept your coat on?
Nora  "For love. Oh. Keep it on, then. It's a nice coat."
      She smiles at her chopsticks.
      [Nora is charmed. You kept your coat on for love.]
Nora  "What have you got under that coat?"

== 9:25, 7 turns left ========================================================
Still open, latest first:
  - What have you got under that coat?
  - What did you fight off your parole officer with?
  - How many times have you been to prison?
  - Who did you serve half a ton of caviar to?
    and 1 from earlier

You   "My uncle Keith."
Nora  "Your uncle Keith! You came prepared. I brought a spare sock."
      She goes the colour of the pickled ginger.
      [Nora is charmed. Under the coat you had your uncle Keith.]
Nora  "Where did you get your uncle Keith?"

== 9:30, 6 turns left ========================================================
Still open, latest first:
  - Where did you get your uncle Keith?
  - What did you fight off your parole officer with?
  - How many times have you been to prison?
  - Who did you serve half a ton of caviar to?
    and 1 from earlier

You   "Because of the prophecy."
      It takes her a moment. You must mean: Why did you leave your last job?
Nora  "Because of the prophecy! I hope you put that in the email."
      She puts her glasses on to look at you.
      [Nora is impressed. You left your last job because of the prophecy.]
Nora  "When did you hand in your notice?"

== 9:35, 5 turns left ========================================================
Still open, latest first:
  - When did you hand in your notice?
  - Where did you get your uncle Keith?
  - What did you fight off your parole officer with?
  - How many times have you been to prison?
    and 1 from earlier

She has believed that three times already. This one stands.

You   "A teaspoon."
      It takes her a moment. You must mean: What did you fight off your parole
      officer with?
Nora  "With a teaspoon? That's the bravest thing I've ever heard."
      She underlines something on the list.
      [Nora is impressed. You fought back, armed with a teaspoon.]
Nora  "When did you make peace with your parole officer?"

== 9:40, 4 turns left ========================================================
Still open, latest first:
  - When did you make peace with your parole officer?
  - When did you hand in your notice?
  - Where did you get your uncle Keith?
  - How many times have you been to prison?
    and 1 from earlier

You   "Halfway through the cup final."
Nora  "Halfway through the cup final! That takes a big person. I'd have sent a
      card."
      Her rice stops halfway to her mouth, and stays there.
      [Nora is impressed. Peace was made with your parole officer halfway
      through the cup final.]
Nora  "This one isn't on the list. Where did you spend your last holiday?"

== 9:45, 3 turns left ========================================================
Still open, latest first:
  - Where did you spend your last holiday?
  - When did you hand in your notice?
  - Where did you get your uncle Keith?
  - How many times have you been to prison?
    and 1 from earlier

You   "A man called Knuckles."
      It takes her a moment. You must mean: Who did you serve half a ton of
      caviar to?
Nora  "A man called Knuckles. Good. That'll have sent a message."
      She eats all the wasabi without noticing.
      [Nora is impressed. Then you served half a ton of caviar to a man called
      Knuckles.]
Nora  "Why would you do that to the man called Knuckles?"

== 9:50, 2 turns left ========================================================
Still open, latest first:
  - Why would you do that to the man called Knuckles?
  - Where did you spend your last holiday?
  - When did you hand in your notice?
  - Where did you get your uncle Keith?
    and 1 from earlier

You   "In the garden shed."
      It takes her a moment. You must mean: Where did you spend your last
      holiday?
Nora  "In the garden shed. No airports. That's my dream, actually."
      She pours your tea before her own.
      [Nora is charmed. You spent your last holiday in the garden shed.]
Nora  "How long did you stay in the garden shed?"

== 9:55, 1 turn left =========================================================
Still open, latest first:
  - How long did you stay in the garden shed?
  - Why would you do that to the man called Knuckles?
  - When did you hand in your notice?
  - Where did you get your uncle Keith?
    and 1 from earlier

You   "At my trial."
      It takes her a moment. You must mean: When did you hand in your notice?
Nora  "At your trial. That does look a bit like running away."
      The man on the next stool asks for his bill.
      [Nora is alarmed. You handed in your notice at your trial.]

The belt stops. You both reach for the bill, and both apologise. Outside, she
goes for a handshake and you go for a hug, and it ends up as a sort of salute.

== Later, on the bus =========================================================

Bea   well?? what are they like

Nora  They have been married more times than anyone in Wales. The latest
      wedding was at the coronation. That marriage lasted for eleven years.
      Their ex ran off with the Belgian ambassador. Don't tell Mum.

      They have done karaoke once, by accident. No, wait, they took that bit
      back. They have done karaoke just the once. They sang a duet with the
      family tortoise. The last note was held for about ten minutes. They gave
      up singing for revenge. Please don't look it up.

      The last thing they put in the oven was their mother. No, wait, they
      took that bit back. The last thing they put in the oven was half a ton
      of caviar. They baked half a ton of caviar until the kettle boiled. Then
      they served half a ton of caviar to a man called Knuckles. And here's me
      with my library card.

      They last cried at a picnic. Apparently they were crying because they
      needed an alibi. Their tears were dried by a champion racehorse. To
      cheer them up, the champion racehorse gave them a chandelier. I'm typing
      this very calmly.

      They got their scar behind the bins. It was the work of the Belgian
      ambassador. No, wait, they took that bit back. It was the work of their
      parole officer. They fought back, armed with a teaspoon. Peace was made
      with their parole officer halfway through the cup final. Your Graham has
      never done that.

      They kept their coat on for love. Under the coat they had their uncle
      Keith. I nearly put my head down on the belt.

      They left their last job because of the prophecy. They handed in their
      notice at their trial. Keep this message, just in case.

      They spent their last holiday in the garden shed. I think that's lovely,
      actually.

      They said, in answer to nothing: "Once, by accident." "My mother." I
      keep turning it over.

      I know how it sounds. I do know. I'm free on Thursday and I'm going.

Bea   nora. go back to the part where they handed in their notice at their
      trial.

== There will be a second date ===============================================
charmed 10, impressed 10, puzzled 0, alarmed 4, answered nothing 2

To have this evening again, use --seed 500 --turns 30.
