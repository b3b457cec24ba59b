// Each word is a round, with a dot for each mixed region.
pub fn readings(rounds: Str) -> List<Reading> {
  rounds.words().map(word => Reading {
    evenness: 0,
    is_mixed: word.bytes.map(mark => mark == '.'),
    repeats_start: false,
  })
}

expect judge(readings(".. xx")) == :even_from_the_start
expect judge(readings("xx x. .. xx ..")) == :mixed(2)
expect judge(readings("xx xx")) == :unmixed(1)

test "regions that are mixed only in turn aren't mixed, and a tie goes to the earlier round" {
  expect judge(readings("xx xx .x x.")) == :unmixed(2)
}

expect region_states(readings("xx. .xx x.x"), 1) == [:mixed, :unmixed, :never_mixed]
