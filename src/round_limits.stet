// `show`, `chart` and `compare` hold every round until they print, so they limit the rounds. Their
// estimates are rough, and what's really held can be three times as much.
import big { Nat }
import ./failures { Failure }

const most_rounds = 1_000_000
const most_bytes_held = 1 << 30

// For a command that holds the first `rounds` rounds.
pub fn check_from_start(rounds: Size, bytes_per_round: Int) {
  require bytes_per_round > 0

  claim fails
    == (rounds > most_rounds or (rounds > 1 and rounds * bytes_per_round > most_bytes_held))

  refuse_above(rounds_that_fit(bytes_per_round), rounds)
}

// For `show --return`, which holds the first `rounds` rounds, and as many before `home`. The two
// parts share the limit, unless the whole way home is within it.
pub fn check_at_both_ends(home: Nat, rounds: Size, bytes_per_round: Int) {
  require bytes_per_round > 0

  // Unless it's the one round that's always allowed, what's held is within both limits.
  spec held = min(home.value(), 2 * rounds)
  claim if succeeds and rounds > 1 and held > 1 {
    held <= most_rounds and held * bytes_per_round <= most_bytes_held
  }

  claim if 2 * rounds <= most_rounds and 2 * rounds * bytes_per_round <= most_bytes_held {
    succeeds
  }

  limit = rounds_that_fit(bytes_per_round)
  is_near = home.compare(Nat.from_u64(u64(limit))) <= 0
  refuse_above(if is_near { limit } else { max(limit / 2, 1) }, rounds)
}

fn rounds_that_fit(bytes_per_round: Int) -> Int {
  require bytes_per_round > 0

  (most_bytes_held / bytes_per_round).clamp(1, most_rounds)
}

fn refuse_above(limit: Int, rounds: Size) {
  if rounds > limit {
    fail Failure.bad_request("--rounds can be at most {limit} here")
  }
}
