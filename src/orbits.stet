// What it means for places to be on a route's cycles, and the facts about that which the search for
// cycles, the jumps and the lookalike count all rest on. None of this is compiled.
import ./multiples { AnyCount, is_multiple }
import ./walkers { Place, Route }

// The pixel at `place` is first home after `length` rounds.
pub spec fn has_period(route: Route, place: Place, length: Int) -> Bool {
  opaque

  route.has(place)
    and length > 0
    and route.after(place, length) == place
    and every rounds in 1..length { route.after(place, rounds) != place }
}

// The two places are on different cycles.
pub spec fn are_apart(route: Route, one: Place, other: Place) -> Bool {
  opaque

  every i: AnyCount {
    every j: AnyCount { route.after(one, i.count) != route.after(other, j.count) }
  }
}

pub proof fn rounds_add(route: Route, place: Place, first: Int, more: Int) {
  require first >= 0, more >= 0
  decreases more

  claim route.after(route.after(place, first), more) == route.after(place, first + more)

  if more > 0 { rounds_add(route, place, first, more - 1) }
}

pub proof fn laps_cancel(route: Route, place: Place, length: Int, rounds: Int) {
  require length > 0, rounds >= 0, route.after(place, length) == place
  decreases rounds

  claim route.after(place, rounds) == route.after(place, rounds % length)

  if rounds >= length { laps_cancel(route, place, length, rounds - length) }
}

pub proof fn home_after_whole_laps(route: Route, place: Place, length: Int, rounds: Int) {
  require has_period(route, place, length), rounds >= 0

  claim (route.after(place, rounds) == place) == is_multiple(rounds, length)

  laps_cancel(route, place, length, rounds)
}

// Returns how many more rounds take a pixel home.
pub spec fn rest_of_lap(route: Route, place: Place, length: Int, rounds: Int) -> Int {
  require has_period(route, place, length), rounds >= 0

  claim result > 0 and route.after(route.after(place, rounds), result) == place by {
    laps_cancel(route, place, length, rounds)
    rounds_add(route, place, rounds % length, length - rounds % length)
  }

  length - rounds % length
}

// All the places of a cycle have the same period.
pub proof fn period_is_shared(route: Route, start: Place, length: Int, rounds: Int) {
  require has_period(route, start, length), rounds >= 0

  claim has_period(route, route.after(start, rounds), length)

  place = route.after(start, rounds)
  back = rest_of_lap(route, start, length, rounds)
  prove every k in 1..=length { (route.after(place, k) == place) == (k == length) } by {
    rounds_add(route, start, k, rounds)
    rounds_add(route, place, k, back)
    rounds_add(route, place, back, k)
  }
}

// If a pixel never reaches one place of a cycle, it reaches none.
pub proof fn never_reached(route: Route, one: Place, other: Place, length: Int) {
  require has_period(route, other, length)
  require every k: AnyCount { route.after(one, k.count) != other }

  claim are_apart(route, one, other), are_apart(route, other, one)

  prove every i: AnyCount {
    every j: AnyCount { route.after(one, i.count) != route.after(other, j.count) }
  } by {
    back = rest_of_lap(route, other, length, max(j.count, 0))
    rounds_add(route, one, max(i.count, 0), back)
    prove route.after(one, AnyCount { count: max(i.count, 0) + back }.count) != other
  }
}
