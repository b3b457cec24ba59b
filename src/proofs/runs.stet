// Why the runs between a cycle's posts cover it.
part of runs

proof fn run_between_posts(
  route: Route,
  first: Place,
  length: Int,
  shift: Int,
  rank: Int,
  base_rank: Int,
  run: Run,
) {
  require has_period(route, first, length), shift >= 0, rank >= 0, base_rank >= 0, run.length > 0
  require run.start == route.after(first, rank), run.base == route.after(first, base_rank)
  require base_rank + run.lead == (shift + rank) % length

  claim run.looks_ahead(route, shift) and has_period(route, run.start, length)
  claim every rounds in rank..rank + run.length {
    is_within(route, run.start, run.length, route.after(first, rounds))
  } by {
    orbits.rounds_add(route, first, rank, rounds - rank)
  }

  orbits.period_is_shared(route, first, length, rank)
  orbits.rounds_add(route, first, base_rank, run.lead)
  orbits.rounds_add(route, first, rank, shift)
  orbits.laps_cancel(route, first, length, shift + rank)
}

pub proof fn order_is_ignored(route: Route, one: [Run], other: [Run]) {
  require is_permutation(one, other)

  claim every place: Place { cover(one, route, place) == cover(other, route, place) }
}

proof fn next_commutes(route: Route, place: Place, rounds: Int) {
  require rounds >= 0

  claim route.after(route.next(place), rounds) == route.next(route.after(place, rounds))
}
