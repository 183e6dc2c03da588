# Small Talk on a Belt

A first date at a conveyor belt restaurant, played in the terminal a line at a time. The things that
you might say go round with the sushi. Nora takes each one as the answer to the latest open question
that it can grammatically answer, remembers it, and asks more. Afterward she tells her sister all
about you. You have twenty turns to earn a second date.

    stet build
    tmp/main             # a new evening
    tmp/main --seed 7    # the same evening every time

| Type | To |
|-|-|
| `1` to `6`, or a plate's words | take that plate, and say it or eat it |
| `wait`, or just Enter | say nothing, and she'll try another topic |
| `questions` | list all that's still open, since the screen shows only the latest four |
| `help` | see the commands |
| `leave`, or Ctrl-D | end the date early |

Three plates go by each turn, and the belt comes round in five. She asks nothing while you chew, so
eating keeps a question on top until the answer that you want arrives.

With `--seed 7`, press Enter and then type `only twice`:

    You   "Only twice."
          It takes her a moment. You must mean: How many times have you been to
          prison?
    Nora  "Oh. My sister said you'd just laugh at that one."
          She nods for slightly too long.
          [Nora is puzzled. You have been to prison only twice.]
    Nora  "What did you steal, to end up in prison?"

## What's proved
For every turn of every evening:
- A remark answers the latest open question that it fits. She adds that one fact to what she knows,
  and asks its follow-up if there is one and time remains. The other questions stay open.
- If you wait, eat or say something that fits no open question, she learns no fact.
- The plates that you don't take stay on the belt, and all move the same distance round it.
- A gap is filled with a remark that hasn't been on the belt that evening.

The paragraphs from which her message is worded have every fact that she heard, and no other.

## What's only tested
- That each question's wording matches the kind of answer that it wants, and that every pairing
  makes whole sentences. Which kinds a remark fits was decided by hand.
- The text of her message: take away what you conveyed, and only stock lines about her feelings are
  left.
- That a follow-up quotes only what you said, that the chef never runs out of remarks, and that a
  line that isn't understood costs no turn.
- The commands, the screen and her verdict, and that a tactful player can get a second date.

The remarks are in src/remarks.stet, her questions in src/topics.stet, and a turn in
src/evening.stet.
