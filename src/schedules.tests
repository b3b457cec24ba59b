fn labels_for(home: Str, rounds: Size) -> List<Text> {
  count = Nat.parse_decimal(home) else panic("the count is a number")
  Schedule(count, rounds).parts.map(part => part.labels().join(", "))
}

test "the parts are the first and the last rounds, and are one if they meet" {
  (home, rounds) = (each(1..=12), each(0..=13))
  schedule = Schedule(Nat.from_u64(u64(home)), rounds)
  shown = List
    .filled_by(home + 1, round => round)
    .filter(round => round <= rounds or round >= home - rounds)

  expect schedule.parts.flat_map(part => part.labels()) == shown.map(round => "round {round}")
  expect schedule.skipped == Nat.from_u64(u64(home + 1 - shown.size))
  expect (schedule.parts.size == 1) == schedule.skipped.is_zero()
}

test "a round of more than 12 digits is counted from home" {
  expect labels_for("999999999999", 0) == ["round 0", "round 999999999999"]
  expect labels_for("1000000000000", 0) == ["round 0", "home"]
  expect labels_for("1000000000001", 2)[1] == "round 999999999999, home-1, home"
  expect labels_for("18446744073709551616", 1)[1] == "home-1, home"
  expect labels_for("1{"0".repeat(40)}", 2)[1] == "home-2, home-1, home"
}

test "the rounds skipped are counted in full" {
  expect Schedule(Nat.from_u64(10).pow(25), 1).skip_text()
    == "9999999999999999999999997 rounds skipped"
}
