import ./evening { Evening }

fn parsed(line: Str) -> Command { parse(line, Evening(1).belt) }

expect parsed("1") == :play(:pick_up(0))
expect parsed(" 6 ") == :play(:pick_up(5))
expect parsed("") == :play(:wait)
expect parsed("Wait") == :play(:wait)
expect parsed("q") == :questions
expect parsed("?") == :help
expect parsed("LEAVE") == :leave

test "anything else isn't a move" {
  line = each("0", "7", "-1", "1 2", "1.", "...", "héllo", "-9223372036854775808", "9".repeat(40))
  expect parsed(line) == :unknown
}

test "a plate can be named by its words, but only while it's within reach" (seed: u64) {
  belt = Evening(seed).belt
  for at, plate in belt.plates {
    line = match plate {
      :remark(remark) => "\"{remark.said}.\""
      :dish(dish) => dish.label.upper_ascii()
    }

    expect parse(line, belt) == if at < 6 { :play(:pick_up(at)) } else { :unknown }
  }
}
