# Small Talk on a Belt

This is a game about a first date at a conveyor belt restaurant, played in the terminal a line at a
time. The things that you might say go round with the sushi. Your date, Nora, takes each one as the
answer to the latest open question that it can grammatically answer, remembers it, and asks more.
Afterward she tells her sister, Bea, all about you. You have twenty turns to earn a second date.

Run `stet build` to build the game, and then `tmp/main` to play a new evening.

## An example
This command plays a very short date, in which you say "Only twice" and then leave.

```sh
printf 'only twice\nleave\n' | tmp/main --seed 1837
```

It prints all of this.

```text
== Small Talk on a Belt ======================================================

A first date, at a conveyor belt restaurant. You would like there to be a
second. You're too shy to think of anything to say, but luckily some remarks
are going round with the food. Nora is shy too. Her sister has written her a
list.

Nora  "How many times have you done karaoke?"
Nora  "No, sorry, that's too much. How many times have you been to prison?"

She takes each remark as the answer to the latest open question that it can
grammatically answer. A person can be a "what", and a place a "when". Three
plates go by each turn, and what you leave comes round again.

  1 to 6       take a plate, and say it or eat it (or type its words)
  wait, Enter  say nothing, and she'll try another topic
  sorry        take back the answer that you just gave (three times at most)
  questions    list all that's still open
  help         show this again
  leave        end the date early

== 7:30, 20 turns left =======================================================
Still open, latest first:
  - How many times have you been to prison?
  - How many times have you done karaoke?

Last chance:                           Here next turn too:
  1 "Because of the prophecy."           4 "On the night of the fire."
  2 "At Buckingham Palace."              5 (pork dumplings)
  3 "A champion racehorse."              6 "Only twice."
Coming round:
    "A jar of other people's teeth."
    "My mother."
    (salmon nigiri)

You   "Only twice."
Nora  "Oh. My sister said you'd just laugh at that one."
      She nods for slightly too long.
      [Nora is puzzled. You have been to prison only twice.]
Nora  "What did you steal, to end up in prison?"

== 7:35, 19 turns left =======================================================
Still open, latest first:
  - What did you steal, to end up in prison?
  - How many times have you done karaoke?

Last chance:                           Here next turn too:
  1 "On the night of the fire."          4 "A jar of other people's teeth."
  2 (pork dumplings)                     5 "My mother."
  3 "Until the screaming stopped."       6 (salmon nigiri)
Coming round:
    (cucumber roll)
    "For the good of the nation."
    "A chandelier."

You stand up, bow slightly to the belt, and go.

== Later, on the bus =========================================================

Bea   well?? what are they like

Nora  They have been to prison only twice. Is that normal? I don't go out
      much.

      I wish I had more to tell you. I still feel as if I haven't met them.

Bea   nora. go back to the part where they have been to prison only twice.

== No second date ============================================================
charmed 0, impressed 0, puzzled 1, alarmed 0, answered nothing 0

To have this evening again, use --seed 1837.
```

## How to play
Before each move you see her open questions and the belt. Type one of these lines.

| Type | To |
|-|-|
| `1` to `6`, or a plate's words | take that plate, and say it or eat it |
| `wait`, `w` or just Enter | say nothing, and she'll try another topic |
| `sorry` or `s` | take back the answer that you just gave |
| `questions` or `q` | list all that's still open, since the screen shows only the latest four |
| `help`, `h` or `?` | see the commands |
| `leave`, `quit`, `exit` or Ctrl-D | end the date early |

Words may have capitals, punctuation and nearly any emoji, so `Sorry.` and `my mother ❤️` both work.
A number, a single letter or `?` has to stand alone.

Three plates go by each turn, and the belt comes round in five turns. She asks nothing while you
chew, so eating keeps a question on top until the answer that you want arrives.

### What a remark can answer
Each question asks who, what, where, when, why, how long or how many times. Only the grammar has to
fit, however little sense it makes.

Every person answers "what" as well as "who", so "My mother" can be what you're most afraid of.
Every place answers "when" as well as "where", so "In the bath" can be when you last cried. It
doesn't go the other way: an object doesn't answer "who", and a plain time such as "Last Christmas"
doesn't answer "where". An animal answers both "who" and "what", and an event such as "At my trial"
answers both "when" and "where".

### Earning a second date
Each answer puts her in a mood, and that decides what it's worth.

| What you said | Points |
|-|-:|
| An answer that charms or impresses her | 2 |
| An answer that puzzles her | 0 |
| An answer that alarms her | -3 |
| A remark that answers nothing | -1 |

You need 14 points for a second date. In a date of 10 to 13 turns, you need only as many points as
it has turns. That goes by the length that you set, even if you leave early. About one ten-turn date
in 900 is hopeless, however well you play. A slightly longer one can be too, but more rarely.

### Taking an answer back
If she takes a remark the wrong way, type `sorry` straight after it. That costs a turn, and the belt
moves on. The question is open again in its old place, and she drops her follow-up, though a new
topic stays open. Then she tries the same remark against the open questions that she asked before
that one. It answers the latest that it fits, or else it's a remark that answered nothing. In the
example above, a `sorry` would have moved "Only twice" from prison to karaoke. You can take the new
answer back too, to send the remark further back.

An answer that you took back earns and costs nothing. She did hear it, though, so she still tells
her sister, and adds that you took it back.

You can take back three answers in a date of any length. If the turn before gave no answer, or
you've used all three, `sorry` is refused and takes no turn.

### Choosing the evening
`--seed N` plays the evening with that number, which is the same every time. Without it, the game
picks a seed and tells you before your first move, so you can have that evening again even after
Ctrl-C. The last line always gives the options that would repeat the evening.

`--turns N` sets the length of the date, from 10 turns to 60. It's 20 if you leave it out, and it
can come before or after `--seed`. Any other N is refused before the date begins, with exit code 2.

The clock starts at 7:30 and moves five minutes a turn, so the longest date's last turn is at 12:25.
If you take more than 55 plates, the chef has used up his usual remarks, and fills the last gaps
with five specials that you won't see otherwise.

## What's proved
The proofs cover what the game works out, for every turn of every evening, of any length.

### A turn
- A remark answers the latest open question that it fits, and she adds that one fact to what she
  knows. The other questions stay open, in the same order.
- Each remark fits the kinds of question that it's listed under, such as "who" or "why". A person
  also fits "what" and a place also fits "when", and nothing else fits.
- If you wait, eat or say something that fits no open question, she learns no fact. She does
  remember a remark that answered nothing.
- She follows up your answer if its topic has another question. If it hasn't, or you gave no answer,
  she raises the next topic on her list, if any is left. She asks nothing while you eat, or after
  the last turn.
- A `sorry` takes back the answer of the turn before and no other, reopens its question in its old
  place, and closes only its follow-up. She then tries the remark again, against just the earlier
  questions. No plate is taken or served.
- A `sorry` is refused if the turn before gave no answer, or you've taken back three, and at no
  other time.
- No open question, and no answer that stands, follows up an answer that you took back or never
  gave.
- The plates that you don't take stay on the belt in the same order, and are within reach again in
  five turns at most.
- The chef fills each gap with a remark that hasn't been on the belt that evening, and never runs
  out. He fills one with a special only when he has no other remark.
- Working out a turn can't crash.

### A whole date
- With the same seed and the same moves, dates of different lengths have the same questions and
  plates until the shorter one ends.
- Each line that you type is read once, and whole. A move takes one turn, and nothing else does. A
  refused `sorry`, or a line that isn't a move, changes nothing.
- The date goes on for all of its turns, unless you leave, or the input ends or can't be read.

### Her message
- She writes one when the date ends, from all that she heard, unless the input couldn't be read.
- She words a sentence for each of your answers, and quotes each remark that answered nothing.
- When either sister retells an answer, it's one that you gave, and neither repeats a question.
- An answer that you took back is always followed by "No, wait, they took that bit back." It doesn't
  affect her feelings or the closing tally, and her sister doesn't repeat it.
- She decides on a second date if you have the points for it, counted as above, and never otherwise.
  So it takes at least five answers that she liked in 10 turns, six in 11 or 12, and seven in more.

## What's only tested
All the words that the game prints, and their order and layout, are only tested, both on the screen
and in her message. So is the rest of this list.

- Each remark is listed under the one or two kinds that its words suggest, and each question under
  the kind that it asks for. Every pairing makes whole sentences, with no word doubled. After a
  person has answered "what", each "it" on that topic was read and found to mean something else.
- A fact quotes your answer, and quotes an earlier one only if the question was about it. Its other
  words are the question's, or come from a list of rewordings and linking words. Her sister gets the
  same fact as you saw, but for the pronouns, and repeats it with the same meaning.
- Each answer puts her in the mood that was chosen for it.
- All of her message gets printed, with a paragraph for each topic and the right banner for her
  verdict. Besides what you conveyed, the sisters have only stock lines.
- Each topic is told in the order that you told it. It ends with her strongest feeling about the
  answers that stand, if any do and she hasn't used all five of that mood. No feeling comes twice.
- The screen keeps the rules. A simulated player, who sees only what's printed, checks the clock,
  the order of the questions, that a number says the words beside it, that the plates come round as
  shown, and that the narrator is right about which questions she tried.
- The game says the right thing when you take an answer back or are refused, and her later gestures
  leave out an answer that you took back.
- Each line that you type counts as the right move or command, or as none.
- The date gets the `--seed` and `--turns` that you typed, or they're refused, and the last line
  gives them back. A random evening can be had again from what it has printed, whenever it's cut
  off.
- Seeds 0 to 19 bring the plates that were recorded for them. The chef serves the scarcest kind of
  remark, and no special comes before you take a 56th plate.
- She raises no topic twice.
- With seeds 0 to 99, a tactful player gets a second date in twenty turns, and a date of 10, 11, 12,
  13 or 14 turns can be won.
- The example above prints exactly what's shown.

No test can tell what a sentence means. Someone read the lines, and judged that a fact says no more
than its question and answer did, that a reply and its mood suit each remark that can reach them,
and that a stock line says nothing about you. The tests keep the copies that were read, in
src/golden/ and src/message.tests, so a change has to be made there too.

## Finding your way in the code
The remarks are in src/remarks.stet, and her questions are in src/topics.stet. A turn is played in
src/evening.stet, and src/turn_rules.stet says what's promised of it. The points are counted in
src/scoring.stet, and her message is written in src/message.stet. The tests in src/game/ play the
whole game. NOTES.md has the rules that must always hold, and the smaller ones that aren't here.

Run `stet prove` to check the proofs, and `stet test --scripts` to run the tests.
