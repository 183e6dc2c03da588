== 7:30, 10 turns left =======================================================
Still open, latest first:
  - Why did you leave your last job?
  - Who do you live with?

You   "For love."
Nora  "For love. I'd never dare. I've been at the library since work
      experience."
      She smiles at her chopsticks.
      [Nora is charmed. You left your last job for love.]
Nora  "When did you hand in your notice?"

== 7:35, 9 turns left ========================================================
Still open, latest first:
  - When did you hand in your notice?
  - Who do you live with?

You   "At Buckingham Palace."
Nora  "At Buckingham Palace! You do know how to make an exit."
      She sits up a bit.
      [Nora is impressed. You handed in your notice at Buckingham Palace.]
Nora  "What did you get as a leaving present?"

== 7:40, 8 turns left ========================================================
Still open, latest first:
  - What did you get as a leaving present?
  - Who do you live with?

You   "My mother."
Nora  "Your mother. They really knew you, didn't they?"
      She goes the colour of the pickled ginger.
      [Nora is charmed. As a leaving present you got your mother.]
Nora  "Who has your old job now?"

== 7:45, 7 turns left ========================================================
Still open, latest first:
  - Who has your old job now?
  - Who do you live with?

You   "My getaway driver."
Nora  "Your getaway driver? I bet they miss you."
      She pours your tea before her own.
      [Nora is charmed. The job has since gone to your getaway driver.]
Nora  "Sorry. Next one. How many times have you been married?"

== 7:50, 6 turns left ========================================================
Still open, latest first:
  - How many times have you been married?
  - Who do you live with?

      You drink from your cup, which has been empty for some time.
Nora  "She's underlined this one. Where were you, the day you got that little
      scar?"

== 7:55, 5 turns left ========================================================
Still open, latest first:
  - Where were you, the day you got that little scar?
  - How many times have you been married?
  - Who do you live with?

      You both watch a melon go by.
Nora  "Um. What else. How many times have you done karaoke?"

== 8:00, 4 turns left ========================================================
Still open, latest first:
  - How many times have you done karaoke?
  - Where were you, the day you got that little scar?
  - How many times have you been married?
  - Who do you live with?

You   "Five times, under various names."
Nora  "I hadn't realised that it was regulated."
      She nods for slightly too long.
      [Nora is puzzled. You have done karaoke five times, under various
      names.]
Nora  "Who did you sing your last duet with?"

== 8:05, 3 turns left ========================================================
Still open, latest first:
  - Who did you sing your last duet with?
  - Where were you, the day you got that little scar?
  - How many times have you been married?
  - Who do you live with?

You   "Once, by accident."
      It takes her a moment. You must mean: How many times have you been
      married?
Nora  "Once, by accident. Well, it shows that you're willing to try."
      Her stool seems to be a little closer than it was.
      [Nora is charmed. You have been married once, by accident.]
Nora  "Where did you last get married?"

== 8:10, 2 turns left ========================================================
Still open, latest first:
  - Where did you last get married?
  - Who did you sing your last duet with?
  - Where were you, the day you got that little scar?
  - Who do you live with?

You   "My grandmother."
      It takes her a moment. You must mean: Who did you sing your last duet
      with?
Nora  "Oh, that's lovely. I bet you let your grandmother have the good verse."
      She looks right at you, for nearly a second.
      [Nora is charmed. You sang a duet with your grandmother.]
Nora  "How long did you and your grandmother hold the last note?"

== 8:15, 1 turn left =========================================================
Still open, latest first:
  - How long did you and your grandmother hold the last note?
  - Where did you last get married?
  - Where were you, the day you got that little scar?
  - Who do you live with?

You   "For about ten minutes."
Nora  "You must have enormous lungs. Sorry. That was forward."
      She puts her glasses on to look at you.
      [Nora is impressed. The last note was held for about ten minutes.]

The belt stops. You both reach for the bill, and both apologise. Outside, she
goes for a handshake and you go for a hug, and it ends up as a sort of salute.

== Later, on the bus =========================================================

Bea   well?? what are they like

Nora  They left their last job for love. They handed in their notice at
      Buckingham Palace. As a leaving present they got their mother. The job
      has since gone to their getaway driver. And here's me with my library
      card.

      They have done karaoke five times, under various names. They sang a duet
      with their grandmother. The last note was held for about ten minutes. Is
      that normal? I don't go out much.

      They have been married once, by accident. I nearly put my head down on
      the belt.

      I've missed my stop and I don't care. I'm asking them out for Thursday.

Bea   nora. go back to the part where they have done karaoke five times, under
      various names.

== There will be a second date ===============================================
charmed 5, impressed 2, puzzled 1, alarmed 0, answered nothing 0

To have this evening again, use --seed 42 --turns 10.
