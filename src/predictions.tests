expect waiting_time(Nat.from_u64(59)) is none
expect waiting_time(Nat.from_u64(119)) == "1 minute"
expect waiting_time(Nat.from_u64(86_399)) == "23 hours"
expect waiting_time(Nat.from_u64(1_000_000_000)) == "31 years"

test "a long census lists the longest cycles, and counts the other lengths" {
  lines = census_table(Map.of(List.filled_by(10, i => i + 1), length => (length, 3)))
  expect lines.lines()[1] == "          10           3"
  expect lines.ends_with("           3           3\nand 2 shorter lengths\n")
}
