== 7:30, 20 turns left =======================================================
Still open, latest first:
  - How many times have you done karaoke?
  - What was the last thing you sold?

      You drink from your cup, which has been empty for some time.
Nora  "Sorry. Next one. Where did you spend your last holiday?"

== 7:35, 19 turns left =======================================================
Still open, latest first:
  - Where did you spend your last holiday?
  - How many times have you done karaoke?
  - What was the last thing you sold?

      You both watch a melon go by.
Nora  "She's underlined this one. How many times have you been to prison?"

== 7:40, 18 turns left =======================================================
Still open, latest first:
  - How many times have you been to prison?
  - Where did you spend your last holiday?
  - How many times have you done karaoke?
  - What was the last thing you sold?

      You straighten your chopsticks. They were straight.
Nora  "Um. What else. Where were you, the day you got that little scar?"

== 7:45, 17 turns left =======================================================
Still open, latest first:
  - Where were you, the day you got that little scar?
  - How many times have you been to prison?
  - Where did you spend your last holiday?
  - How many times have you done karaoke?
    and 1 from earlier

Still open, latest first:
  - Where were you, the day you got that little scar?
  - How many times have you been to prison?
  - Where did you spend your last holiday?
  - How many times have you done karaoke?
  - What was the last thing you sold?

She takes each remark as the answer to the latest open question that it can
grammatically answer. A person can be a "what", and a place a "when". Three
plates go by each turn, and what you leave comes round again.

  1 to 6       take a plate, and say it or eat it (or type its words)
  wait, Enter  say nothing, and she'll try another topic
  sorry        take back the answer that you just gave (three times at most)
  questions    list all that's still open
  help         show this again
  leave        end the date early

She takes each remark as the answer to the latest open question that it can
grammatically answer. A person can be a "what", and a place a "when". Three
plates go by each turn, and what you leave comes round again.

  1 to 6       take a plate, and say it or eat it (or type its words)
  wait, Enter  say nothing, and she'll try another topic
  sorry        take back the answer that you just gave (three times at most)
  questions    list all that's still open
  help         show this again
  leave        end the date early

That isn't within reach. Type 1 to 6, wait, sorry, questions, help or leave.

That isn't within reach. Type 1 to 6, wait, sorry, questions, help or leave.

You stand up, bow slightly to the belt, and go.

== Later, on the bus =========================================================

Bea   well?? what are they like

Nora  I wish I had more to tell you. I still feel as if I haven't met them.

Bea   did you even use the list

== No second date ============================================================
charmed 0, impressed 0, puzzled 0, alarmed 0, answered nothing 0

To have this evening again, use --seed 21.
