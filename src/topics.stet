// Everything that she might ask, and what she makes of each sort of answer.
import ./remarks { Kind }

pub const questions_per_topic = 4

pub type Mood = charmed | impressed | puzzled | alarmed
pub type Reaction = (Mood, Str)

// In each text, $1 stands for your answer to the topic's first question, $2 for the second, and so
// on. `fact` is worded for her sister, and uses "they" for nobody but you.
pub data Prompt {
  wants: Kind,
  ask: Str,
  fact: Str,
  homely: Reaction,
  grand: Reaction,
  shady: Reaction,
}

// Each prompt follows up the answer to the one before it.
pub type Script = [Prompt; questions_per_topic]

pub table Topic | title: Str | script: Script {
  marriage      | "marriage" | marriage_script
  prison        | "prison"   | prison_script
  karaoke       | "karaoke"  | karaoke_script
}

const marriage_script: Script = [
  Prompt {
    wants: :times,
    ask: "How many times have you been married?",
    fact: "They have been married $1.",
    homely: (:charmed, "$1. Well, it shows that you're willing to try."),
    grand: (:alarmed, "$1. You must own so many toasters."),
    shady: (:alarmed, "I didn't know that answer could have a second half."),
  },
  Prompt {
    wants: :place,
    ask: "Where did you last get married?",
    fact: "They last got married $2.",
    homely: (:charmed, "I've always thought small weddings were the nicest."),
    grand: (:impressed, "$2! My cousin only had a marquee."),
    shady: (:puzzled, "$2. I suppose it saves on flowers."),
  },
  Prompt {
    wants: :duration,
    ask: "After a wedding $2, how long did the marriage last?",
    fact: "That marriage lasted $3.",
    homely: (:puzzled, "Did you at least get as far as the cake?"),
    grand: (:charmed, "That's real staying power. I've never finished a shampoo."),
    shady: (:alarmed, "That isn't how the vow usually goes."),
  },
  Prompt {
    wants: :person,
    ask: "Who did your ex run off with?",
    fact: "Their ex ran off with $4.",
    homely: (:puzzled, "$4. Oh no. Oh, Christmas must be awful."),
    grand: (:charmed, "You poor thing. Nobody could compete with $4."),
    shady: (:charmed, "Then you're well rid of them both. Have my ginger."),
  },
]

const prison_script: Script = [
  Prompt {
    wants: :times,
    ask: "How many times have you been to prison?",
    fact: "They have been to prison $1.",
    homely: (:puzzled, "Oh. My sister said you'd just laugh at that one."),
    grand: (:alarmed, "$1. Do they keep your room for you?"),
    shady: (:alarmed, "The list only has a very small box for that."),
  },
  Prompt {
    wants: :thing,
    ask: "What did you steal, to end up in prison?",
    fact: "They were put away for stealing $2.",
    homely: (:charmed, "$2? Oh, that's so sad. You only had to ask."),
    grand: (:impressed, "$2! However did you get it out of the door?"),
    shady: (:alarmed, "That sounds like the start of a second crime."),
  },
  Prompt {
    wants: :person,
    ask: "Who did you share a cell with?",
    fact: "They shared a cell with $3.",
    homely: (:charmed, "It's nice when a family does things together."),
    grand: (:impressed, "You do meet people, don't you? I only meet people from Accounts."),
    shady: (:puzzled, "$3. Yes. I suppose it was only a matter of time."),
  },
  Prompt {
    wants: :time,
    ask: "When did you and $3 get out of prison?",
    fact: "They got out $4, and so did $3.",
    homely: (:charmed, "$4. I hope somebody met you with a flask."),
    grand: (:impressed, "While everyone was looking the other way. That's clever."),
    shady: (:alarmed, "$4. Is that why you wanted the seat facing the door?"),
  },
]

const karaoke_script: Script = [
  Prompt {
    wants: :times,
    ask: "How many times have you done karaoke?",
    fact: "They have done karaoke $1.",
    homely: (:charmed, "Me too, nearly. I held someone's coat."),
    grand: (:impressed, "$1! And you seemed so quiet."),
    shady: (:puzzled, "I hadn't realised that it was regulated."),
  },
  Prompt {
    wants: :person,
    ask: "Who did you sing your last duet with?",
    fact: "They sang a duet with $2.",
    homely: (:charmed, "Oh, that's lovely. I bet you let $2 have the good verse."),
    grand: (:impressed, "$2! I'd have been sick in the tambourine."),
    shady: (:puzzled, "$2. I do hope it was Islands in the Stream."),
  },
  Prompt {
    wants: :duration,
    ask: "How long did you and $2 hold the last note?",
    fact: "They held the last note $3.",
    homely: (:impressed, "You must have enormous lungs. Sorry. That was forward."),
    grand: (:alarmed, "$3. Did nobody think to unplug something?"),
    shady: (:puzzled, "$3. Some audiences just aren't ready."),
  },
  Prompt {
    wants: :reason,
    ask: "Why did you give up singing?",
    fact: "They gave up singing $4.",
    homely: (:charmed, "That's the saddest thing I've ever heard near a prawn."),
    grand: (:impressed, "$4. And I don't suppose anybody thanked you."),
    shady: (:alarmed, "I'd like to go back to not knowing that."),
  },
]
