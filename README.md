# Small Talk on a Belt

A first date at a conveyor belt restaurant, played in the terminal a line at a time. The things that
you might say go round with the sushi. Nora takes each one as the answer to the latest open question
that it can grammatically answer, remembers it, and asks more. Afterward she tells her sister all
about you. You have twenty turns to earn a second date, unless you ask for more or fewer.

    stet build
    tmp/main             # a new evening
    tmp/main --seed 7    # the same evening every time
    tmp/main --turns 10  # a quick bite

| Type | To |
|-|-|
| `1` to `6`, or a plate's words | take that plate, and say it or eat it |
| `wait`, or just Enter | say nothing, and she'll try another topic |
| `sorry`, or `s` | take back the answer that you just gave, three times an evening at most |
| `questions` | list all that's still open, since the screen shows only the latest four |
| `help` | see the commands |
| `leave`, or Ctrl-D | end the date early |

Three plates go by each turn, and the belt comes round in five. She asks nothing while you chew, so
eating keeps a question on top until the answer that you want arrives.

Each question asks who, what, where, when, why, how long or how many times, and only the grammar has
to fit, however little sense it makes. Every person answers "what" as well as "who", so "My mother"
can be what you're most afraid of. Every place answers "when" as well as "where", so "In the bath"
can be when you last cried. It doesn't go the other way: an object doesn't answer "who", nor a plain
time such as "Last Christmas" "where". An animal answers both "who" and "what", and an event such as
"At my trial" both "when" and "where".

With `--seed 7`, press Enter and then type `only twice`:

    You   "Only twice."
          It takes her a moment. You must mean: How many times have you been to
          prison?
    Nora  "Oh. My sister said you'd just laugh at that one."
          She nods for slightly too long.
          [Nora is puzzled. You have been to prison only twice.]
    Nora  "What did you steal, to end up in prison?"

## Taking an answer back
If she takes a remark the wrong way, type `sorry` straight after it. That costs a turn, and the belt
moves on. The question is open again in its old place, and she drops her follow-up, though a new
topic stays open. Then she tries the same remark against the open questions that she asked before
that one. It answers the latest that it fits, or else it's a remark that answered nothing. You can
take the new answer back too, to send the remark further back.

With `--seed 1837`, type `only twice`, which she takes for prison, and then `sorry`:

    You   "Sorry, no. I was answering something else."
    Nora  "Oh. I did wonder."
          [Taken back: You have been to prison only twice.]
          It takes her a moment. You must mean: How many times have you done
          karaoke?
    Nora  "Me too, nearly. I held someone's coat."
          She smiles at her chopsticks.
          [Nora is charmed. You have done karaoke only twice.]
    Nora  "Who did you sing your last duet with?"

An answer that you took back earns and costs nothing. She did hear it, though, so her sister gets
"They have been to prison only twice. No, wait, they took that bit back." If the turn before gave no
answer, or you've already taken back three, `sorry` is refused, and takes no turn.

## A quick bite, or stay until closing
`--turns N` sets the length of the date, from 10 turns to 60. It's 20 if you leave it out, and can
come before or after `--seed`. Any other N is refused before the date begins, with exit code 2.

The clock starts at 7:30 and moves five minutes a turn, so the longest date's last turn is at 12:25.
A second date always takes 14 points, and you can always take back three answers, so a short date is
the harder game. With the same seed and the same moves, a longer date brings the same questions and
plates, and then carries on. The last line says how to have the evening again, as in
`--seed 7 --turns 30`.

If you take more than 55 plates, the chef has used up his usual remarks, and fills the last gaps
with five specials that you won't see otherwise.

## What's proved
For every turn of every evening, of any length:
- A remark answers the latest open question that it fits, and she adds that one fact to what she
  knows. The other questions stay open, in the same order.
- A `sorry` takes back the answer of the turn before and no other, reopens its question in its old
  place, and closes only its follow-up. The remark is then heard as any other is, but against just
  the earlier questions. No plate is taken or served.
- A `sorry` is refused just when the turn before gave no answer, or three have been taken back.
- Each open question, and each that you've answered, either opens its topic or follows up an answer
  that still stands.
- A remark fits the questions of its own kinds. A person also fits "what" and a place "when", and
  nothing else fits. Which kinds each remark is, and which kind each question asks for, are only
  tested.
- If you wait, eat or say something that fits no open question, she learns no fact. She does
  remember such a remark.
- She asks the answer's follow-up if there is one, and otherwise raises the next topic on her list,
  if any is left. She asks nothing while you eat, or after the last turn.
- The plates that you don't take stay on the belt, all move the same distance round it, and are
  within reach again in five turns at most.
- A gap is filled with a remark that hasn't been on the belt that evening. The chef never runs out,
  and working out a turn can't crash. Putting it into words is only tested.
- He fills a gap with a special only when he has no other remark.
- With the same seed and the same moves, dates of different lengths have the same questions and
  plates until the shorter one ends, and she asks nothing after its last turn.
- Each line that you type is read once, and whole. A move takes one turn, a refused `sorry` or any
  other line changes nothing, and there's no other way to spend a turn. The date goes on for all of
  its turns unless you leave or the input ends. Which lines are read as which moves is only tested.

For her message:
- When the date ends, a message is shown that's worded from just the facts and stray remarks that
  she heard. The exception is input that can't be read, which stops the game.
- Its paragraphs have each fact's sentence and each stray remark, word for word, and neither sister
  words any other fact, or any question. The facts are sorted into one group for each topic. The
  order that they're printed in, the sentences themselves, the stock lines around them and the
  layout are only tested.
- An answer that you took back is always followed by "No, wait, they took that bit back." No feeling
  or count of moods comes from it, and Bea doesn't repeat it.
- Her verdict counts all that she heard and you didn't take back. It's a second date just when you
  have 14 points, which takes at least seven answers that she liked. Which answers she likes, and
  the banner that announces the verdict, are only tested.

## What's only tested
- Grammar. Each remark's kinds are compared with what its words suggest, and each question's with
  its wording. Every pairing makes whole sentences, with no word doubled. After a person has
  answered "what", each "it" on that topic is one that was read and found to mean something else.
- Her sentences. A fact quotes your answer, and an earlier one only if the question was about it.
  Its other words are the question's, or come from a list of rewordings and linking words. Her
  sister gets the same fact as you saw, but for the pronouns, and repeats it with the same meaning.
- The printed message. Take away what you conveyed, and only stock lines about her feelings are
  left. Each topic is in the order that you told it, and ends with her strongest feeling about the
  answers that stand, if any do.
- The screen. A simulated player, who sees only what's printed, checks the order of the questions,
  that a number says the words beside it, and that the plates come round as shown.
- What's said when you take an answer back or are refused, and that her later gestures leave that
  answer out.
- The deal. Seeds 0 to 19 bring the plates that were recorded for them, and no special comes before
  you take a 56th plate.
- That `--turns` gives the date its length or is refused, the clock, and the last line.
- The commands, the banner for each verdict, that the chef serves the scarcest kind, that no topic
  is raised twice, and that a tactful player gets a second date in twenty turns with seeds 0 to 99.

No test can tell what a sentence means. That a fact says no more than its question and answer did,
that a reply suits each remark that can reach it, and that a stock line says nothing about you, were
judged by reading them. The tests keep the copies that were read, in src/golden/ and
src/message.tests, so a change has to be made there too. That goes for the mood that each answer
puts her in as well.

The remarks are in src/remarks.stet, her questions in src/topics.stet, and a turn in
src/evening.stet.
