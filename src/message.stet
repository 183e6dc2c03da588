// What she tells her sister. She's given only what she heard and the date's length, so she has no
// way to bring in a question that you didn't answer or a remark that you didn't take.
import ./evening { Length }
import ./layout { labeled, rule }
import ./questions { Fact, Statement, standing }
import ./remarks { Remark }
import ./scoring { Verdict, count_of, verdict }
import ./topics { Mood, Topic }
import ./wording { uncapitalize }

// Returns the whole message: Nora's part, Bea's lines around it, the banner and the tally.
pub fn compose(statements: [Statement], strays: [Remark], length: Length) -> Text {
  // Her part comes from all that she heard, and her verdict from all of it that stands.
  claim any noras_part(told, quoted, decided) returned _ {
    told == statements
      and quoted == strays
      and decided == verdict(standing(statements), strays.size, length)
  }

  // Neither sister mentions any other fact, or a question that you didn't answer.
  claim before Fact.told_to_sister(fact) { statements.any(said => said.fact == fact) }
  claim before Fact.repeated_by_sister(fact) { statements.has(Statement { fact }) }
  claim never uses wording.fill except [Fact.told_to_sister, Fact.repeated_by_sister]

  // She has no feeling about what you took back, and can't tell it without saying that you did.
  claim before Fact.mood(fact) { statements.has(Statement { fact }) }
  claim never uses Fact.told_to_sister except [reported]
  claim before reported(said) { statements.has(said) }

  facts = standing(statements)
  decision = verdict(facts, strays.size, length)
  rule("Later, on the bus")
    + "\n"
    + labeled("Bea   ", "well?? what are they like")
    + "\n"
    + labeled("Nora  ", noras_part(statements, strays, decision).join("\n\n"))
    + "\n"
    + labeled("Bea   ", sisters_reply(facts))
    + "\n"
    + rule(if decision.is_second_date() { "There will be a second date" } else { "No second date" })
    + Mood.all.map(mood => "{mood} {count_of(mood, facts)}").join(", ")
    + ", answered nothing {strays.size}\n"
}

// Returns the paragraphs that Nora writes.
fn noras_part(statements: [Statement], strays: [Remark], decision: Verdict) -> List<Text> {
  // Each fact and each stray remark is there, word for word.
  claim every said in statements {
    any part in result { part.contains(reported(said)) }
  }

  claim every remark in strays {
    any part in result { part.contains(remark.said) }
  }

  var parts = told_by_topic(statements)
  if not strays.is_empty() { parts.push(told_as_strays(strays)) }
  parts.push(closing(decision))
  parts
}

// Retells each topic, and ends it with her feeling about it if she has one left.
fn told_by_topic(statements: [Statement]) -> List<Text> {
  topics = paragraphs(statements)
  felt = rationed_feelings(topics.map(lasting_mood))
  List.filled_by(topics.size, at => {
    story = retold(topics[at])
    if felt[at] is some(feeling) { "{story} {feeling}" } else { story }
  })
}

fn told_as_strays(strays: [Remark]) -> Text {
  quotes = strays.map(remark => remark.quoted()).join(" ")
  "They said, in answer to nothing: {quotes} I keep turning it over."
}

// Returns one paragraph for each topic, in the order that you first spoke of them.
fn paragraphs(statements: [Statement]) -> List<List<Statement>> {
  // She adds nothing, and leaves nothing out.
  claim every paragraph in result {
    every said in paragraph { statements.has(said) }
  }

  claim every said in statements {
    any paragraph in result { paragraph.has(said) }
  }

  // A paragraph has all of one topic in the order that you told it, since "it" and "there" in a
  // fact point back to the one before. No topic is told twice.
  claim every paragraph in result {
    paragraph.first() is some(first)
      and paragraph
        == statements.filter(said => said.fact.question.topic == first.fact.question.topic)
  }

  claim result.all_distinct(paragraph => paragraph.first()?.fact.question.topic)

  var topics = List<Topic>()
  for said in statements { topics.push_unique(said.fact.question.topic) }
  topics.map(topic => statements.filter(said => said.fact.question.topic == topic))
}

fn retold(paragraph: [Statement]) -> Text {
  claim every said in paragraph { result.contains(reported(said)) }

  paragraph.map(said => reported(said)).join(" ")
}

fn reported(said: Statement) -> Text {
  claim result
    == said.fact.told_to_sister()
      + if said.is_taken_back { " No, wait, they took that bit back." } else { "" }

  sentence = said.fact.told_to_sister()
  if said.is_taken_back { sentence + " No, wait, they took that bit back." } else { sentence }
}

// Returns a feeling for each of these moods. No feeling comes twice: each takes the next on its
// mood's list, and gets none once that has run out.
fn rationed_feelings(moods: [Mood?]) -> List<Str?> {
  List.filled_by(moods.size, at => {
    mood = try moods[at]
    feelings(mood).get(moods[..at].count(earlier => earlier == mood))
  })
}

// Returns the mood that a topic leaves her in, or none if you took all of it back.
fn lasting_mood(paragraph: [Statement]) -> Mood? {
  facts = standing(paragraph)
  if facts.is_empty() { none } else { strongest(facts).mood() }
}

table strength(mood: Mood) -> Int {
  :alarmed   => 3
  :puzzled   => 2
  :impressed => 1
  :charmed   => 0
}

// Returns the fact that's hardest to get past, and the latest of those if there are several.
fn strongest(facts: [Fact]) -> Fact {
  require not facts.is_empty()

  facts.reversed().min_by(fact => -strength(fact.mood())) else panic("there's a fact")
}

fn sisters_reply(facts: [Fact]) -> Text {
  if facts.is_empty() { return "did you even use the list" }
  "nora. go back to the part where {uncapitalize(strongest(facts).repeated_by_sister())}"
}

// This and the lines below are about how she feels. None may say anything new about you.
table closing(decision: Verdict) -> Str {
  :smitten    => "I've missed my stop and I don't care. I'm asking them out for Thursday."
  :dazzled    => "I'm going to have to get some hobbies by Thursday. Can I borrow your good coat?"
  :reckless   => "I know how it sounds. I do know. I'm free on Thursday and I'm going."
  :undecided  => "I nearly asked them out again. I had my mouth open. Then the bus came."
  :frightened => "I'm taking two buses home, and the first goes the wrong way. Can I stay at yours?"
  :baffled    => "I understood all of the words. I think I'll get a cat."
  :stranger   => "I wish I had more to tell you. I still feel as if I haven't met them."
}

fn feelings(mood: Mood) -> [Str] {
  match mood {
    :charmed => charmed_feelings
    :impressed => impressed_feelings
    :puzzled => puzzled_feelings
    :alarmed => alarmed_feelings
  }
}

const charmed_feelings: [Str] = [
  "I nearly put my head down on the belt.",
  "I think that's lovely, actually.",
  "Don't make that face.",
  "I keep smiling at the bus driver.",
  "You'd have melted.",
]

const impressed_feelings: [Str] = [
  "And here's me with my library card.",
  "Your Graham has never done that.",
  "You can tell Mum that one.",
  "I mean, imagine.",
  "I tried to look as if I hear that a lot.",
]

const puzzled_feelings: [Str] = [
  "Is that normal? I don't go out much.",
  "I nodded.",
  "I've drawn a diagram and it hasn't helped.",
  "It made more sense at the time.",
  "No, I don't know either.",
]

const alarmed_feelings: [Str] = [
  "Don't tell Mum.",
  "Please don't look it up.",
  "I'm typing this very calmly.",
  "Keep this message, just in case.",
  "That's when I stopped chewing.",
]
