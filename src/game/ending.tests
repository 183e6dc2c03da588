// Her message and her verdict, at the end of a whole date.
import server/scenarios
import ../evening { Evening, Move, usual_length }
import ../helpers { Conveyed, TurnOfUsualDate, playable, tactful_moves, unwrapped }
import ../main { check_recorded, lines_for, transcript }
import ../message
import ../player { screens }

test "her message is about all that you said, whenever you leave" (
  seed: u64,
  moves: [Move; usual_length],
  turns: TurnOfUsualDate,
) with scenarios {
  allowed = playable(seed, moves[..turns])
  text = transcript("--seed {seed}", lines_for(allowed))
  shown = screens(text)
  var evening = Evening(seed), conveyed = Conveyed {}
  for at, move in allowed {
    turn = evening.play(move)
    conveyed.add(turn)
    if turn.taken_back is some(fact) {
      expect shown[at].story.contains("[Taken back: {fact.told_to_you()}]")
    }

    if turn.action is :answered(fact, _) {
      expect shown[at].story.contains("Nora \"{fact.reply()}\"")
      expect shown[at].story.contains("[Nora is {fact.mood()}. {fact.told_to_you()}]")
    }
  }

  letter = message.compose(conveyed.statements, conveyed.strays, usual_length)
  farewell = "To have this evening again, use --seed {seed}.\n"
  expect text.ends_with("\n\n{letter}\n{farewell}")
  expect text.contains("The belt stops.") == (turns == usual_length)
}

test "her message quotes the remarks that answered nothing" with scenarios {
  text = unwrapped(transcript("--seed 7", ["for the insurance money", "until the coast was clear"]))
  expect text.contains(
    `in answer to nothing: "For the insurance money." "Until the coast was clear." I keep`
  )
  expect text.contains("answered nothing 2")
}

test "leaving is the same as the end of the input, and she still writes" with scenarios {
  expect transcript("--seed 1", ["4", "leave", "1"]) == transcript("--seed 1", ["4"])
  expect transcript("--seed 1", ["leave"]).contains("Bea   did you even use the list\n")
}

test "tact earns a second date, even if you leave early" with scenarios {
  moves = tactful_moves(7)
  expect transcript("--seed 7", lines_for(moves[..each(15, 20)]))
    .contains("\n== There will be a second date ==")
  expect transcript("--seed 7", lines_for(moves[..3])).contains("\n== No second date ==")
}

test "ten turns are enough for a second date" with scenarios {
  lines: List<Text> = ["2", "1", "4", "1", "wait", "wait", "4", "1", "1", "2"]
  check_recorded("quick_bite.txt", "--seed 42 --turns 10", lines)
}

type ShortLength = Int where 10 <= it <= 15

// This runs past the end of a short date, so that many are played to their last turn.
type LeavingTurn = Int where 0 <= it <= 20

test "the banner goes by the tally and the date's length, whenever you leave" (
  seed: u64,
  length: ShortLength,
  leave_after: LeavingTurn,
) with scenarios {
  lines = lines_for(tactful_moves(seed, length).first_items(leave_after))
  text = transcript("--seed {seed} --turns {length}", lines)
  [.., banner, tally, "", _] = text.lines() else panic("she wrote nothing")
  [charmed, impressed, _, alarmed, strays] =
    tally.words().filter_map(word => word.trim_suffix(",").to_int()) else panic("there are five")

  points = 2 * charmed + 2 * impressed - 3 * alarmed - strays
  is_won = points >= 14 or points >= length
  expect banner.starts_with(if is_won { "== There will be a second" } else { "== No second" })
}

// Checks her closing line, the banner and the tally.
fn check_verdict(options: Str, lines: [Text], closing: Str, banner: Str, tally: Str) {
  text = transcript(options, lines)
  [.., last_words, _, result, _] = text.split_text("\n\n").list() else panic("she wrote nothing")
  expect unwrapped(last_words) == closing
  expect result.starts_with("== {banner} ==") and result.ends_with("=\n{tally}")
}

fn check_win(options: Str, lines: [Text], tally: Str) {
  closing = "I've missed my stop and I don't care. I'm asking them out for Thursday."
  check_verdict(options, lines, closing, "There will be a second date", tally)
}

fn check_near_miss(options: Str, lines: [Text], tally: Str) {
  closing = "I nearly asked them out again. I had my mouth open. Then the bus came."
  check_verdict(options, lines, closing, "No second date", tally)
}

test "a short date is won with as many points as it has turns" with scenarios {
  check_win(
    "--seed 4 --turns 10",
    ["wait", "3", "3", "3", "wait", "1", "5", "2", "1", "2"],
    "charmed 5, impressed 2, puzzled 0, alarmed 0, answered nothing 1",
  )
  check_win(
    "--seed 28 --turns 10",
    ["2", "wait", "5", "6", "3", "3", "4", "wait", "6", "wait"],
    "charmed 4, impressed 1, puzzled 2, alarmed 0, answered nothing 0",
  )
  check_win(
    "--seed 213 --turns 13",
    ["wait", "4", "6", "wait", "6", "5", "2", "2", "5", "wait", "5", "wait", "5"],
    "charmed 6, impressed 2, puzzled 0, alarmed 1, answered nothing 0",
  )
}

test "a point too few loses a short date, and leaving early doesn't make a date short"
    with scenarios {
  check_near_miss(
    "--seed 123 --turns 10",
    ["2", "wait", "wait", "4", "6", "5", "1", "6", "3", "5"],
    "charmed 3, impressed 3, puzzled 1, alarmed 1, answered nothing 0",
  )
  check_near_miss(
    "--seed 309 --turns 13",
    ["wait", "6", "5", "1", "6", "wait", "wait", "4", "3", "6", "wait", "wait", "wait"],
    "charmed 4, impressed 2, puzzled 1, alarmed 0, answered nothing 0",
  )
  check_near_miss(
    "--seed 411",
    ["wait", "wait", "4", "3", "wait", "6", "3", "3", "2", "wait", "leave"],
    "charmed 2, impressed 4, puzzled 0, alarmed 0, answered nothing 0",
  )
}
