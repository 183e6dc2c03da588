# Small Talk on a Belt

A first date at a conveyor belt restaurant, played in the terminal a line at a time. The things that
you might say go round with the sushi. Nora takes each one as the answer to the latest open question
that it can grammatically answer, remembers it, and asks more. Afterward she tells her sister all
about you. You have twenty turns to earn a second date, unless you ask for more or fewer.

    stet build
    tmp/main             # a new evening
    tmp/main --seed 7    # the same evening every time
    tmp/main --turns 10  # a quick bite

A new evening tells you its seed before your first move, as well as on the last line, so you can
have it again even after Ctrl-C.

| Type | To |
|-|-|
| `1` to `6`, or a plate's words | take that plate, and say it or eat it |
| `wait`, or just Enter | say nothing, and she'll try another topic |
| `sorry`, or `s` | take back the answer that you just gave, three times an evening at most |
| `questions` | list all that's still open, since the screen shows only the latest four |
| `help` | see the commands |
| `leave`, or Ctrl-D | end the date early |

Words may have capitals, punctuation and nearly any emoji, so `Sorry.` and `my mother ❤️` both work.
A number or a single letter has to stand alone.

Three plates go by each turn, and the belt comes round in five. She asks nothing while you chew, so
eating keeps a question on top until the answer that you want arrives.

Each question asks who, what, where, when, why, how long or how many times, and only the grammar has
to fit, however little sense it makes. Every person answers "what" as well as "who", so "My mother"
can be what you're most afraid of. Every place answers "when" as well as "where", so "In the bath"
can be when you last cried. It doesn't go the other way: an object doesn't answer "who", nor a plain
time such as "Last Christmas" "where". An animal answers both "who" and "what", and an event such as
"At my trial" both "when" and "where".

With `--seed 7`, press Enter and then type `only twice`:

    You   "Only twice."
          It takes her a moment. You must mean: How many times have you been to
          prison?
    Nora  "Oh. My sister said you'd just laugh at that one."
          She nods for slightly too long.
          [Nora is puzzled. You have been to prison only twice.]
    Nora  "What did you steal, to end up in prison?"

## Taking an answer back
If she takes a remark the wrong way, type `sorry` straight after it. That costs a turn, and the belt
moves on. The question is open again in its old place, and she drops her follow-up, though a new
topic stays open. Then she tries the same remark against the open questions that she asked before
that one. It answers the latest that it fits, or else it's a remark that answered nothing. You can
take the new answer back too, to send the remark further back.

With `--seed 1837`, type `only twice`, which she takes for prison, and then `sorry`:

    You   "Sorry, no. I was answering something else."
    Nora  "Oh. I did wonder."
          [Taken back: You have been to prison only twice.]
          It takes her a moment. You must mean: How many times have you done
          karaoke?
    Nora  "Me too, nearly. I held someone's coat."
          She smiles at her chopsticks.
          [Nora is charmed. You have done karaoke only twice.]
    Nora  "Who did you sing your last duet with?"

An answer that you took back earns and costs nothing. She did hear it, though, so her sister gets
"They have been to prison only twice. No, wait, they took that bit back." If the turn before gave no
answer, or you've already taken back three, `sorry` is refused, and takes no turn.

## A quick bite, or stay until closing
`--turns N` sets the length of the date, from 10 turns to 60. It's 20 if you leave it out, and can
come before or after `--seed`. Any other N is refused before the date begins, with exit code 2.

The clock starts at 7:30 and moves five minutes a turn, so the longest date's last turn is at 12:25.
You can always take back three answers. With the same seed and the same moves, a longer date brings
the same questions and plates, and then carries on. The last line says how to have the evening
again, as in `--seed 7 --turns 30`.

To earn a second date in 10 to 13 turns, you need as many points as the date has turns. Any longer
one takes 14. That goes by the length that you set, even if you leave early. About one ten-turn date
in 900 is hopeless, however well you play. A slightly longer one can be too, but more rarely.

If you take more than 55 plates, the chef has used up his usual remarks, and fills the last gaps
with five specials that you won't see otherwise.

## What's proved
The proofs cover what the game works out. The words that it prints, and their order and layout, are
only tested, both on the screen and in her message.

For every turn of every evening, of any length:
- A remark answers the latest open question that it fits, and she adds that one fact to what she
  knows. The other questions stay open, in the same order.
- Each remark is listed under one or two kinds of question, such as "who" or "why", and fits those.
  A person also fits "what" and a place "when", and nothing else fits. That each remark and question
  is listed under the right kind is only tested.
- If you wait, eat or say something that fits no open question, she learns no fact. She does
  remember a remark that answered nothing.
- She follows up your answer if its topic has another question. If it hasn't, or you gave no answer,
  she raises the next topic on her list, if any is left. She asks nothing while you eat, or after
  the last turn.
- A `sorry` takes back the answer of the turn before and no other, reopens its question in its old
  place, and closes only its follow-up. She then tries the remark again, against just the earlier
  questions. No plate is taken or served.
- A `sorry` is refused if the turn before gave no answer, or you've taken back three, and at no
  other time.
- No open question, and no answer that stands, follows up an answer that you took back or never
  gave.
- The plates that you don't take stay on the belt in the same order, and are within reach again in
  five turns at most.
- The chef fills each gap with a remark that hasn't been on the belt that evening, and never runs
  out. He fills one with a special only when he has no other remark.
- With the same seed and the same moves, dates of different lengths have the same questions and
  plates until the shorter one ends. That the date gets the `--seed` and `--turns` that you typed is
  only tested.
- Each line that you type is read once, and whole. A move takes one turn, and nothing else does. A
  refused `sorry`, or a line that isn't a move, changes nothing. Which lines count as which moves is
  only tested.
- The date goes on for all of its turns, unless you leave, or the input ends or can't be read.
- Working out a turn can't crash.

For her message:
- She writes one when the date ends, from all that she heard, unless the input couldn't be read.
- It has a sentence for each of your answers, and quotes each remark that answered nothing. That all
  of it gets printed, with a paragraph for each topic, is only tested.
- When either sister retells an answer, it's one that you gave, and neither repeats a question. That
  their other lines add nothing about you is only tested.
- An answer that you took back is always followed by "No, wait, they took that bit back." It doesn't
  affect her feelings or the closing tally, and her sister doesn't repeat it.
- She decides on a second date if you have 14 points, or as many as the turns that the date was set
  to, and never otherwise. An answer that stands is worth 2 if it charmed or impressed her, 0 if it
  puzzled her and -3 if it alarmed her, and a remark that answered nothing is worth -1. So it takes
  at least five answers that she liked in 10 turns, six in 11 or 12, and seven in more. Which mood
  each answer puts her in is only tested.

## What's only tested
- Grammar. Each remark's kinds are compared with what its words suggest, and each question's with
  its wording. Every pairing makes whole sentences, with no word doubled. After a person has
  answered "what", each "it" on that topic is one that was read and found to mean something else.
- Her sentences. A fact quotes your answer, and an earlier one only if the question was about it.
  Its other words are the question's, or come from a list of rewordings and linking words. Her
  sister gets the same fact as you saw, but for the pronouns, and repeats it with the same meaning.
- The printed message. Take away what you conveyed, and only stock lines about her feelings are
  left. Each topic is in the order that you told it, and ends with her strongest feeling about the
  answers that stand, if any do and she hasn't used all five of that mood. No feeling comes twice.
- The screen. A simulated player, who sees only what's printed, checks the order of the questions,
  that a number says the words beside it, that the plates come round as shown, and that the narrator
  is right about which questions she tried.
- What's said when you take an answer back or are refused, and that her later gestures leave that
  answer out.
- The deal. Seeds 0 to 19 bring the plates that were recorded for them, and no special comes before
  you take a 56th plate.
- That `--turns` gives the date its length or is refused, the clock, and the last line.
- That a random evening can be had again from what it has printed, whenever it's cut off.
- The commands, the banner for each verdict, that the chef serves the scarcest kind, that no topic
  is raised twice, and that a tactful player gets a second date in twenty turns with seeds 0 to 99.
- That each of those seeds can be won in a date of 10, 11, 12, 13 or 14 turns.

No test can tell what a sentence means. That a fact says no more than its question and answer did,
that a reply suits each remark that can reach it, and that a stock line says nothing about you, were
judged by reading them. The tests keep the copies that were read, in src/golden/ and
src/message.tests, so a change has to be made there too. That goes for the mood that each answer
puts her in as well.

The remarks are in src/remarks.stet, her questions in src/topics.stet, and a turn in
src/evening.stet.
