== 7:30, 20 turns left =======================================================
Still open, latest first:
  - What was the last thing you put in the oven?
  - Why did you leave your last job?

You   "In a tunnel under the bank."
      She tries it against every open question. It fits nothing.
Nora  "Sorry. Next one. Where were you, the day you got that little scar?"

== 7:35, 19 turns left =======================================================
Still open, latest first:
  - Where were you, the day you got that little scar?
  - What was the last thing you put in the oven?
  - Why did you leave your last job?

You   "More times than anyone in Wales."
      It answers nothing. It just lies there on the counter between you.
Nora  "She's underlined this one. When did you last dance?"

== 7:40, 18 turns left =======================================================
Still open, latest first:
  - When did you last dance?
  - Where were you, the day you got that little scar?
  - What was the last thing you put in the oven?
  - Why did you leave your last job?

You   "Once, by accident."
      It answers nothing. She gives it a small, brave laugh.
Nora  "Um. What else. How many times have you been married?"

== 7:45, 17 turns left =======================================================
Still open, latest first:
  - How many times have you been married?
  - When did you last dance?
  - Where were you, the day you got that little scar?
  - What was the last thing you put in the oven?
    and 1 from earlier

You   "For eleven years."
      It answers nothing. She looks behind her, in case it was for someone
      else.
Nora  "I'll try a different one. Where did you spend your last holiday?"

== 7:50, 16 turns left =======================================================
Still open, latest first:
  - Where did you spend your last holiday?
  - How many times have you been married?
  - When did you last dance?
  - Where were you, the day you got that little scar?
    and 2 from earlier

You   "Until the screaming stopped."
      She tries it against every open question. It fits nothing.
Nora  "Anyway. How long were you waiting for me outside?"

== 7:55, 15 turns left =======================================================
Still open, latest first:
  - How long were you waiting for me outside?
  - Where did you spend your last holiday?
  - How many times have you been married?
  - When did you last dance?
    and 3 from earlier

You stand up, bow slightly to the belt, and go.

== Later, on the bus =========================================================

Bea   well?? what are they like

Nora  They said, in answer to nothing: "In a tunnel under the bank." "More
      times than anyone in Wales." "Once, by accident." "For eleven years."
      "Until the screaming stopped." I keep turning it over.

      I understood all of the words. I think I'll get a cat.

Bea   did you even use the list

== No second date ============================================================
charmed 0, impressed 0, puzzled 0, alarmed 0, answered nothing 5

To have this evening again, use --seed 3.
