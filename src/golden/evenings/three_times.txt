You   "Sorry, no. I was answering something else."
Nora  "Oh. I did wonder."
      [Taken back: The last thing you put in the oven was a hot-water bottle.]
      She tries it against every earlier open question. It fits nothing.
Nora  "Sorry. Next one. Where were you, the day you got that little scar?"

== 7:40, 18 turns left =======================================================
Still open, latest first:
  - Where were you, the day you got that little scar?
  - What was the last thing you put in the oven?
  - Why did you leave your last job?

You   "In the bath."
Nora  "In the bath. That's where most accidents happen. I've got a leaflet."
      She smiles at her chopsticks.
      [Nora is charmed. You got your scar in the bath.]
Nora  "Who gave you the scar?"

== 7:45, 17 turns left =======================================================
Still open, latest first:
  - Who gave you the scar?
  - What was the last thing you put in the oven?
  - Why did you leave your last job?

You   "Sorry, no. I was answering something else."
Nora  "Oh. I'd rather liked that."
      [Taken back: You got your scar in the bath.]
      It answers nothing. It just lies there on the counter between you.
Nora  "She's underlined this one. When did you last dance?"

== 7:50, 16 turns left =======================================================
Still open, latest first:
  - When did you last dance?
  - Where were you, the day you got that little scar?
  - What was the last thing you put in the oven?
  - Why did you leave your last job?

You   "In a tunnel under the bank."
Nora  "In a tunnel under the bank. Please tell me that there was music."
      She moves her bag to her other side.
      [Nora is alarmed. You last danced in a tunnel under the bank.]
Nora  "Why were you dancing in a tunnel under the bank?"

== 7:55, 15 turns left =======================================================
Still open, latest first:
  - Why were you dancing in a tunnel under the bank?
  - Where were you, the day you got that little scar?
  - What was the last thing you put in the oven?
  - Why did you leave your last job?

You   "Sorry, no. I was answering something else."
Nora  "Oh, thank goodness."
      [Taken back: You last danced in a tunnel under the bank.]
      It takes her a moment. You must mean: Where were you, the day you got
      that little scar?
Nora  "In a tunnel under the bank. I'm a bit ashamed of how much I like that."
      She sits up a bit.
      [Nora is impressed. You got your scar in a tunnel under the bank.]
Nora  "Who gave you the scar?"

== 8:00, 14 turns left =======================================================
Still open, latest first:
  - Who gave you the scar?
  - When did you last dance?
  - What was the last thing you put in the oven?
  - Why did you leave your last job?

You   "My mother."
Nora  "Your mother. And you're still in touch?"
      She moves her bag to her other side.
      [Nora is alarmed. It was the work of your mother.]
Nora  "What did you fight off your mother with?"

== 8:05, 13 turns left =======================================================
Still open, latest first:
  - What did you fight off your mother with?
  - When did you last dance?
  - What was the last thing you put in the oven?
  - Why did you leave your last job?

She has believed that three times already. This one stands.

      You drink from your cup, which has been empty for some time.
Nora  "Um. What else. How many times have you been married?"

== 8:10, 12 turns left =======================================================
Still open, latest first:
  - How many times have you been married?
  - What did you fight off your mother with?
  - When did you last dance?
  - What was the last thing you put in the oven?
    and 1 from earlier

There's nothing to take back. It has to be straight after an answer.

You stand up, bow slightly to the belt, and go.

== Later, on the bus =========================================================

Bea   well?? what are they like

Nora  The last thing they put in the oven was a hot-water bottle. No, wait,
      they took that bit back.

      They got their scar in the bath. No, wait, they took that bit back. They
      got their scar in a tunnel under the bank. It was the work of their
      mother. Don't tell Mum.

      They last danced in a tunnel under the bank. No, wait, they took that
      bit back.

      They said, in answer to nothing: "A hot-water bottle." "In the bath." I
      keep turning it over.

      I'm taking two buses home, and the first goes the wrong way. Can I stay
      at yours?

Bea   nora. go back to the part where it was the work of their mother.

== No second date ============================================================
charmed 0, impressed 1, puzzled 0, alarmed 1, answered nothing 2

To have this evening again, use --seed 3.
