import ./helpers {
  all_facts, all_questions, expect_lines, fact_in_tone, facts_from, first_answer, first_fact,
  questions_from,
}
import ./remarks { Tone }
import ./wording { fill }

test "the same remark makes a different fact after each question" {
  expect first_fact(:marriage, :only_twice).told_to_sister() == "They have been married only twice."
  expect first_fact(:prison, :only_twice).told_to_sister() == "They have been to prison only twice."
  expect first_fact(:karaoke, :only_twice).told_to_you() == "You have done karaoke only twice."
}

test "the same remark can alarm or impress her" {
  expect first_fact(:prison, :forty_times).mood() == :alarmed
  expect first_fact(:karaoke, :forty_times).mood() == :impressed
  expect first_fact(:karaoke, :forty_times).reply()
    == "Forty or fifty times! And you seemed so quiet."
}

test "a follow-up uses what you said" {
  duet = Fact { question: Question { topic: :karaoke, earlier: [:only_twice] }, answer: :mother }
  expect duet.follow_up()?.text() == "How long did you and your mother hold the last note?"
}

fn told(topic: Topic, earlier: [Remark], answer: Remark) -> Text {
  Fact { question: Question { topic, earlier }, answer }.told_to_sister()
}

test "she doesn't add that a gift worked, that a fear gets bad or that you stayed to the end" {
  expect told(:crying, [:birthday, :love, :mother], :crowbar)
    == "To cheer them up, their mother gave them a crowbar."
  expect told(:fears, [:goose, :birthday], :bath)
    == "They hide from the extremely angry goose in the bath."
  expect told(:waiting, [:kettle, :only_twice], :love)
    == "They went through with meeting me for love."
}

fn replied(topic: Topic, earlier: [Remark], answer: Remark) -> Text {
  Fact { question: Question { topic, earlier }, answer }.reply()
}

test "she names the person that you stole, baked, sold or fought with" {
  expect replied(:prison, [:only_twice], :archbishop)
    == "However did you get an archbishop out of the door?"
  expect told(:cooking, [:archbishop], :ten_minutes)
    == "They baked the archbishop for about ten minutes."
  expect told(:cooking, [:archbishop, :ten_minutes], :mother)
    == "Then they served the archbishop to their mother."
  expect replied(:selling, [:keith, :mother, :bath], :love)
    == "For love. Oh, I want to go and buy your uncle Keith back for you."
  expect replied(:scar, [:bath, :mother], :archbishop) == "You just had an archbishop to hand."
}

test "a person that you used as a weapon didn't fight beside you" {
  expect told(:scar, [:bath, :goose], :mother) == "They fought back, armed with their mother."
}

test "a place that answers when is where it happened" {
  expect told(:work, [:love], :bath) == "They handed in their notice in the bath."
  expect told(:waiting, [:kettle, :only_twice, :love], :bath)
    == "They knew in the bath that they wanted to meet me."
}

test "she doesn't take a place for an occasion" {
  expect replied(:crying, [], :monte_carlo)
    == "In Monte Carlo. Really? I'd have been too busy taking photos."
  expect replied(:dancing, [], :bins) == "Behind the bins. Please tell me that there was music."
  expect replied(:work, [:love], :bath) == "In the bath. And your boss just happened to be around?"
}

test "a topic runs to four questions" { expect all_questions(each(Topic.all)).size == 4 }

test "each question asks in so many words for the kind that it wants, and for no other" {
  for question in all_questions(each(Topic.all)) {
    text = " {question.text().lower_ascii()}"
    expect Kind.all.filter(kind => text.contains(" {kind.words} ")) == [question.wants()]
    expect text.ends_with("?")
  }
}

test "every answer to every question makes whole sentences, and the fact has the answer in it" {
  for question in all_questions(each(Topic.all)) {
    for answer in Remark.all.filter(remark => remark.answers(question.wants())) {
      fact = Fact { question, answer }
      for text in [fact.reply(), fact.told_to_you(), fact.told_to_sister()] {
        expect text[0] is 'A'..='Z' and text[text.size - 1] is '.' | '?' | '!'
      }

      expect fact.told_to_sister()
        .lower_ascii()
        .contains(fill("$1", [], answer, :sister).lower_ascii())
      words = fact.told_to_you().lower_ascii().split_in(ascii_set(" ,.'"))
      expect not words.any(word => word is "they" | "them" | "their" | "i" | "me" | "my")
    }
  }
}

// Returns what she says and writes about this fact, and about any answer to its follow-ups.
fn lines_after(fact: Fact) -> List<Text> {
  questions = questions_from(fact.follow_up())
  facts = [fact] + questions.flat_map(facts_from)
  questions.map(question => question.text())
    + facts.map(each => each.reply())
    + facts.map(each => each.told_to_sister())
}

// In these, "it" has been read and isn't your answer.
const harmless_its: [Str] = [
  "comes round on the belt, I'll deal with it",  // the situation
  "It's always just as you've relaxed, isn't it?",
  "It's amazing what turns up",
  "It's nice when a family",
  "Life's too short, isn't it?",
  "an innocent face. I've been looking at it",
  "never in the recipe, is it?",
  "it was a cat flap",
  "it was always the thermostat",
  "it was only a matter of time",
  "if it comes to it",
  "what it took to replace you",
  "who I was afraid it would be",
]

fn has_unread_it(line: Str) -> Bool {
  var rest: Text = line
  for phrase in harmless_its { rest = rest.replace(phrase, "") }
  rest.lower_ascii().split_in(ascii_set(" ,.?!'")).any(word => word is "it" | "its" | "itself")
}

test "once a person has answered what, she never calls them it" {
  facts = Topic.all.flat_map(all_facts)
    .filter(fact => fact.question.wants() == :thing and fact.answer.is_of(:person))
  expect Set.of(facts.flat_map(lines_after).filter(has_unread_it)).keys() == []
}

fn has_doubled_word(line: Str) -> Bool {
  words = line.lower_ascii().split_in(ascii_set(" .?!"))
  any at in 1..words.size { words[at] != "" and words[at] == words[at - 1] }
}

test "no answer makes her double a word, then or in a follow-up" {
  expect all_facts(each(Topic.all)).flat_map(lines_after).filter(has_doubled_word) == []
}

// Returns the numbers of the answers that a template quotes.
fn quoted(template: Str) -> List<Int> {
  template.split('$').list()[1..].map(piece => piece[..1].to_int() else panic("no number"))
}

test "a fact quotes your answer once, and an earlier answer only if the question was about it" {
  for index, prompt in each(Topic.all).script {
    asked_about = quoted(prompt.ask)
    expect asked_about.all(number => 1 <= number <= index)
    expect quoted(prompt.fact).count(number => number == index + 1) == 1
    for template in [prompt.fact, prompt.homely.1, prompt.grand.1, prompt.shady.1] {
      expect quoted(template).all(number => number == index + 1 or asked_about.has(number))
    }
  }
}

// These only hold a sentence together, or say that she has it from you.
const linking_words = "they their them it this that there a the is was were of for with by to on "
  + "then afterwards since apparently turns out"

// Whether a fact's word may stand for this word of its question.
table rewords(word: Str, asked: Str) -> Bool {
  "latest"            | "last"         => true
  "wedding"           | "married"      => true
  "ran"               | "run"          => true
  "put" or "away"     | "prison"       => true
  "cellmate"          | "cell"         => true
  "sang"              | "sing"         => true
  "held"              | "hold"         => true
  "gave" or "present" | "give"         => true
  "row"               | "fall"         => true
  "buyer"             | "bought"       => true
  "took" or "place"   | "where"        => true
  "cried"             | "cry"          => true
  "dried"             | "dry"          => true
  "spent"             | "spend"        => true
  "did"               | "do"           => true
  "greatest"          | "most"         => true
  "fear"              | "afraid"       => true
  "began"             | "first"        => true
  "had"               | "got"          => true
  "got" or "came"     | "get"          => true
  "waited"            | "waiting"      => true
  "went"              | "go" or "keep" => true
  "knew"              | "know"         => true
  "work"              | "gave"         => true
  "fought" or "back"  | "fight"        => true
  "armed"             | "fight"        => true
  "made"              | "make"         => true
  "dance"             | "dancing"      => true
  "left"              | "leave"        => true
  "gone"              | "has"          => true
  _                   | _              => is_form_of(word, asked)
}

fn is_form_of(word: Str, stem: Str) -> Bool {
  word.strip_prefix(stem) is some("" | "s" | "d" | "ed" | "ing")
}

fn words_of(template: Str) -> List<Text> {
  template.lower_ascii()
    .split_in(ascii_set(" ,.?$1234"))
    .filter(word => word != "")
    .map(word => "{word}")
}

// Returns the words of the fact that its question doesn't account for.
fn added_words(prompt: Prompt) -> List<Text> {
  asked = words_of(prompt.ask)
  words_of(prompt.fact).filter(word => {
    not linking_words.words().has(word) and not asked.any(other => rewords(word, other))
  })
}

test "besides your answer, a fact has no word that its question didn't supply" {
  expect Topic.all.flat_map(topic => topic.script.flat_map(added_words)) == []
}

// Each question is followed by the fact that her sister would be told. If you change a topic, read
// the new lines before you save them: a fact may say only what the question and its answer did.
const reviewed_topics: [u8] = embed "golden/topics.txt"

test "each topic's questions and facts read as they did when they were reviewed" {
  var lines = List<Text>()
  for topic in Topic.all {
    lines.push("# {topic}")
    for question in all_questions(topic) {
      fact = Fact { question, answer: first_answer(question) }
      lines.push("{question.text()} {fact.answer.said}.")
      lines.push("  {fact.told_to_sister()}")
    }
  }

  expect_lines(lines, reviewed_topics)
}

// How each tone of answer goes down, which decides your score, and what she says to it. If you
// change one, read it against every remark of that tone that can answer, before you save it.
const reviewed_reactions: [u8] = embed "golden/reactions.txt"

test "each of her moods and replies is as it was when it was reviewed" {
  var lines = List<Text>()
  for question in Topic.all.flat_map(all_questions) {
    lines.push(question.text())
    for tone in Tone.all {
      fact = fact_in_tone(question, tone)
      lines.push("  {fact.answer.said}: ({fact.mood()}) {fact.reply()}")
    }
  }

  expect_lines(lines, reviewed_reactions)
}

// Shows a person answering "what", or a place answering "when", in each tone.
fn stand_in_lines(question: Question) -> List<Text> {
  facts = facts_from(question).filter(fact => not fact.answer.is_of(question.wants()))
  if facts.is_empty() { return [] }

  var lines: List<Text> = [question.text()]
  for tone in Tone.all {
    fact = facts.last_where(each => each.answer.tone == tone) else panic("there's one in each tone")
    lines.push("  {fact.answer.said}: ({fact.mood()}) {fact.reply()}")
    lines.push("    {fact.told_to_sister()}")
  }

  lines
}

// The copies above have only objects, animals and times for these questions. A changed line has to
// suit a person or a place as well.
const reviewed_stand_ins: [u8] = embed "golden/stand_ins.txt"

test "a person for what, and a place for when, read as they did when they were reviewed" {
  expect_lines(Topic.all.flat_map(all_questions).flat_map(stand_in_lines), reviewed_stand_ins)
}

table without_person(word: Str) -> Str {
  "they" or "them" or "you" => "(you)"
  "their" or "your"         => "(your)"
  "me" or "her"             => "(Nora)"
  else                      => word
}

fn gist(sentence: Str) -> List<Text> {
  sentence.lower_ascii().split_in(ascii_set(" ,.")).map(word => "{without_person(word)}")
}

test "her sister is told the same fact as you were, but for the pronouns" {
  for fact in all_facts(each(Topic.all)) {
    expect gist(fact.told_to_sister()) == gist(fact.told_to_you())
    expect not fact.told_to_sister().lower_ascii().contains("you")
  }
}

test "each tone of answer gets its own reaction" {
  facts = [Remark.tortoise, :astronaut, :driver].map(answer => first_fact(:home, answer))
  expect facts.map(fact => fact.mood()) == [:charmed, :impressed, :alarmed]
  expect facts[0].reply() == "That's sweet. And rents are terrible."
  expect facts[2].reply() == "Your getaway driver. We could always go to mine. Or to neither."
}
