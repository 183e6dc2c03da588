import ./belt { Position }
import ./evening { Evening, Move, usual_length }
import ./helpers {
  Conveyed, all_facts, fact_in_tone, facts_by_mood, first_fact, greedy_moves, playable, stated,
  taken_back, unwrapped,
}
import ./questions { Question }
import ./remarks { Tone }
import ./topics { Topic }

// All that she may write besides what you conveyed. These are copies, so that a new or changed line
// has to be added here too. First make sure that it says how she feels, and nothing about you.
const reviewed_feelings: [(Mood, Str)] = [
  (:charmed, "I nearly put my head down on the belt."),
  (:charmed, "I think that's lovely, actually."),
  (:charmed, "Don't make that face."),
  (:charmed, "I keep smiling at the bus driver."),
  (:charmed, "You'd have melted."),
  (:impressed, "And here's me with my library card."),
  (:impressed, "Your Graham has never done that."),
  (:impressed, "You can tell Mum that one."),
  (:impressed, "I mean, imagine."),
  (:impressed, "I tried to look as if I hear that a lot."),
  (:puzzled, "Is that normal? I don't go out much."),
  (:puzzled, "I nodded."),
  (:puzzled, "I've drawn a diagram and it hasn't helped."),
  (:puzzled, "It made more sense at the time."),
  (:puzzled, "No, I don't know either."),
  (:alarmed, "Don't tell Mum."),
  (:alarmed, "Please don't look it up."),
  (:alarmed, "I'm typing this very calmly."),
  (:alarmed, "Keep this message, just in case."),
  (:alarmed, "That's when I stopped chewing."),
]

table reviewed_closing(decision: Verdict) -> Str {
  :smitten    => "I've missed my stop and I don't care. I'm asking them out for Thursday."
  :dazzled    => "I'm going to have to get some hobbies by Thursday. Can I borrow your good coat?"
  :reckless   => "I know how it sounds. I do know. I'm free on Thursday and I'm going."
  :undecided  => "I nearly asked them out again. I had my mouth open. Then the bus came."
  :frightened => "I'm taking two buses home, and the first goes the wrong way. Can I stay at yours?"
  :baffled    => "I understood all of the words. I think I'll get a cat."
  :stranger   => "I wish I had more to tell you. I still feel as if I haven't met them."
}

test "her whole message" {
  prison = Fact { question: Question { topic: :prison }, answer: :only_twice }
  karaoke = Fact { question: Question { topic: :karaoke }, answer: :forty_times }
  theft = Fact { question: prison.follow_up() else panic("there's more"), answer: :crowbar }
  expect compose(stated([prison, karaoke, theft]), [:mother], usual_length) == """
    == Later, on the bus =========================================================

    Bea   well?? what are they like

    Nora  They have been to prison only twice. They were put away for stealing a
          crowbar. Don't tell Mum.

          They have done karaoke forty or fifty times. And here's me with my
          library card.

          They said, in answer to nothing: "My mother." I keep turning it over.

          I'm taking two buses home, and the first goes the wrong way. Can I stay
          at yours?

    Bea   nora. go back to the part where they were put away for stealing a
          crowbar.

    == No second date ============================================================
    charmed 0, impressed 1, puzzled 1, alarmed 1, answered nothing 1

    """
}

test "if you said nothing, she has nothing to tell" {
  expect noras_part([], [], verdict([], 0, usual_length))
    == ["I wish I had more to tell you. I still feel as if I haven't met them."]
}

test "her sister doesn't say that she was the one you waited for" {
  text = unwrapped(compose(stated([first_fact(:waiting, :eleven_years)]), [], usual_length))
  expect text.contains("Nora They waited for me outside for eleven years.")
  expect text.contains("the part where they waited for you outside for eleven years.")
}

type Sister = nora | bea

table who_is_meant(speaker: Sister, word: Str) -> Str {
  :nora | "i" or "me" => "(Nora)"
  :nora | "my"        => "(Nora's)"
  :nora | "you"       => "(Bea)"
  :nora | "your"      => "(Bea's)"
  :bea  | "i" or "me" => "(Bea)"
  :bea  | "my"        => "(Bea's)"
  :bea  | "you"       => "(Nora)"
  :bea  | "your"      => "(Nora's)"
  _     | _           => word
}

// Returns the sentence's words, with a name in place of each pronoun that depends on who says it.
fn meaning(speaker: Sister, sentence: Str) -> List<Text> {
  sentence.lower_ascii().split_in(ascii_set(" ,.'")).map(word => "{who_is_meant(speaker, word)}")
}

// Returns the sentence that Bea asks to hear more about.
fn repeated_by_bea(page: Str) -> Text {
  (_, some(rest)) = unwrapped(page).cut_text(" Bea nora. go back to the part where ")
    else panic("she repeats nothing")
  rest.cut_text(" ==").0
}

test "any fact means the same when her sister repeats it" {
  for fact in all_facts(each(Topic.all)) {
    repeated = repeated_by_bea(compose(stated([fact]), [], usual_length))
    expect meaning(:bea, repeated) == meaning(:nora, fact.told_to_sister())
  }
}

fn as_told(said: Statement) -> Text {
  retraction = if said.is_taken_back { " No, wait, they took that bit back." } else { "" }
  said.fact.told_to_sister() + retraction
}

// Checks the message as it's printed: it has each of these sentences once, and besides them only
// reviewed lines, with no feeling twice. Her sister can only repeat one of the facts that stand.
fn check_only_conveyed(statements: [Statement], strays: [Remark]) {
  page = unwrapped(compose(statements, strays, usual_length))
  [_, letter, reply] = page.split_text("= Bea well?? what are they like Nora ")
      .flat_map(part => part.split_text(" Bea ").list())
    else panic("it has three parts")

  var rest: Text = letter
  told = statements.map(as_told)
  for sentence in told + strays.map(remark => "\"{remark.said}.\"") {
    expect rest.count(sentence) == 1
    rest = rest.replace(sentence, "")
  }

  for decision in Verdict.all { rest = rest.replace(reviewed_closing(decision), "") }
  for (_, feeling) in reviewed_feelings {
    expect rest.count(feeling) <= 1
    rest = rest.replace(feeling, "")
  }

  rest = rest.replace("They said, in answer to nothing:", "").replace("I keep turning it over.", "")
  expect rest.is_blank()

  repeated = meaning(:bea, reply.cut_text(" ==").0.trim_prefix("nora. go back to the part where "))
  believed = statements.filter(said => not said.is_taken_back).map(as_told)
  expect believed.is_empty() == reply.starts_with("did you even use the list ==")
  expect believed.is_empty() or believed.any(sentence => meaning(:nora, sentence) == repeated)
}

test "take away what you conveyed, and only her feelings are left" (
  seed: u64,
  moves: [Move; usual_length],
) {
  var evening = Evening(seed), conveyed = Conveyed {}
  for move in playable(seed, moves) { conveyed.add(evening.play(move)) }

  check_only_conveyed(conveyed.statements, conveyed.strays)
}

test "her message has only what you conveyed and her feelings, even after the longest date" (
  seed: u64,
  positions: [Position; 60],
) {
  var evening = Evening(seed, 60), conveyed = Conveyed {}
  for move in greedy_moves(positions) { conveyed.add(evening.play(move)) }

  check_only_conveyed(conveyed.statements, conveyed.strays)
}

// The order that NOTES.md gives.
fn strongest_mood(facts: [Fact]) -> Mood? {
  [Mood.alarmed, :puzzled, :impressed, :charmed].first_where(mood => {
    facts.any(fact => fact.mood() == mood)
  })
}

// Each paragraph ends in the first feeling of its strongest mood that she hasn't used, if any.
fn check_paragraphs(statements: [Statement], strays: [Remark]) {
  page = compose(statements, strays, usual_length)
  printed = page.split_text("\n\n").list()[2..].map(unwrapped)
  var unused = copy reviewed_feelings

  // An answer that you took back counts as speaking of its topic.
  for at, on_topic in statements.group_by(said => said.fact.question.topic).values() {
    story = on_topic.map(as_told).join(" ")
    paragraph = printed[at].trim_prefix("Nora ")
    believed = on_topic.filter(said => not said.is_taken_back).map(said => said.fact)
    if unused.find_where(((mood, _)) => mood == strongest_mood(believed)) is some(next) {
      expect paragraph == "{story} {unused.remove(next).1}"
    } else {
      expect paragraph == story
    }
  }

  facts = standing(statements)
  if facts.last_where(fact => fact.mood() == strongest_mood(facts)) is some(fact) {
    expect meaning(:bea, repeated_by_bea(page)) == meaning(:nora, fact.told_to_sister())
  }
}

test "each topic is printed in the order that you told it, with her strongest feeling about it" (
  seed: u64,
  length: Length,
  moves: [Move; 60],
) {
  var evening = Evening(seed, length)
  for move in playable(seed, moves[..length], length) { _ = evening.play(move) }

  check_paragraphs(evening.talk.statements, evening.talk.strays)
}

test "she uses each feeling once at most, even if you speak of every topic" (
  tones: [Tone; 14],
  withdrawn: [Topic; 3],
) {
  var statements = List<Statement>()
  for at, topic in Topic.all {
    statements.push(Statement {
      fact: fact_in_tone(Question { topic }, tones[at]),
      is_taken_back: withdrawn.has(topic),
    })
  }

  check_paragraphs(statements, [])
  check_only_conveyed(statements, [])
}

test "nothing is cut from a message that has every topic and twenty stray remarks" {
  tone = each(Tone.all)
  facts = Topic.all.map(topic => fact_in_tone(Question { topic }, tone))
  check_only_conveyed(stated(facts), Remark.all[..20])
}

test "alarm outweighs puzzlement, which outweighs being impressed, and that being charmed" {
  expect strongest(facts_by_mood(1, 1, 1, 1)).mood() == :alarmed
  expect strongest(facts_by_mood(1, 1, 1)).mood() == :puzzled
  expect strongest(facts_by_mood(1, 1)).mood() == :impressed
}

test "each of her feelings has been reviewed, even one that an evening seldom reaches" {
  mood = each(Mood.all)
  expect feelings(mood) == reviewed_feelings.filter(line => line.0 == mood).map(line => line.1)
}

test "the banner agrees with what she tells her sister" {
  (facts, decision, banner) = each(
    (facts_by_mood(charmed: 7), Verdict.smitten, "There will be a second date"),
    (facts_by_mood(impressed: 7), Verdict.dazzled, "There will be a second date"),
    (facts_by_mood(charmed: 10, alarmed: 2), Verdict.reckless, "There will be a second date"),
    (facts_by_mood(charmed: 8, alarmed: 1), Verdict.undecided, "No second date"),
    (facts_by_mood(alarmed: 1), Verdict.frightened, "No second date"),
    (facts_by_mood(puzzled: 2), Verdict.baffled, "No second date"),
    (facts_by_mood(), Verdict.stranger, "No second date"),
  )

  text = compose(stated(facts), [], usual_length)
  expect unwrapped(text).contains("{reviewed_closing(decision)} Bea ")
  expect text.contains("\n== {banner} ==") and text.count("second date") == 1
}

test "a remark that answered nothing can cost the second date" {
  expect compose(stated(facts_by_mood(charmed: 7)), [:crowbar], usual_length)
    .contains("== No second date ==")
}

test "the last line counts each mood" {
  expect compose(
    stated(facts_by_mood(charmed: 1, impressed: 2, puzzled: 3, alarmed: 4)),
    [:love, :bath],
    usual_length,
  ).ends_with("\ncharmed 1, impressed 2, puzzled 3, alarmed 4, answered nothing 2\n")
}

test "an answer that you took back is told where you said it, and she has no feeling about it" {
  prison = first_fact(:prison, :forty_times)
  marriage = first_fact(:marriage, :welsh_record)
  karaoke = first_fact(:karaoke, :only_twice)
  statements = taken_back([prison, marriage]) + stated([karaoke, first_fact(:prison, :just_once)])
  expect noras_part(statements, [], :stranger)[..3] == [
    "They have been to prison forty or fifty times. No, wait, they took that bit back. "
      + "They have been to prison just the once. Is that normal? I don't go out much.",
    "They have been married more times than anyone in Wales. No, wait, they took that bit back.",
    "They have done karaoke only twice. I nearly put my head down on the belt.",
  ]
}

// Returns her closing line, Bea's reply, the banner and the tally.
fn ending(statements: [Statement]) -> Text {
  compose(statements, [], usual_length).split_text("\n\n").list().last_items(3).join("\n\n")
}

test "answers that you took back don't change the verdict, the tally or what Bea asks" {
  facts = each(
    facts_by_mood(charmed: 6),
    facts_by_mood(charmed: 7),
    facts_by_mood(puzzled: 1),
    facts_by_mood(alarmed: 1),
  )
  others = each(
    facts_by_mood(charmed: 3),
    facts_by_mood(impressed: 3),
    facts_by_mood(puzzled: 3),
    facts_by_mood(alarmed: 3),
  )
  expect ending(stated(facts) + taken_back(others)) == ending(stated(facts))
}

test "if nothing stands, her sister asks about the list" {
  expect compose(taken_back(facts_by_mood(alarmed: 1)), [], usual_length)
    .contains("Bea   did you even use the list\n")
}

test "facts on one topic go together, however they were interleaved" {
  prison = first_fact(:prison, :only_twice)
  karaoke = first_fact(:karaoke, :just_once)
  theft = Fact { question: prison.follow_up() else panic("there's more"), answer: :teaspoon }
  expect paragraphs(stated([prison, karaoke, theft]))
    == [stated([prison, theft]), stated([karaoke])]
}
