// Why each leader stands for a cycle of its own.
part of leaders

proof fn leader_comes_first(
  route: Route,
  sparseness: Sparseness,
  place: Place,
  length: Int,
  rounds: Int,
) {
  require is_leader(route, sparseness, place, length)

  claim order(route.after(place, rounds)) >= order(place)
  claim not is_marked(route.after(place, rounds), sparseness)

  if rounds >= 0 { orbits.laps_cancel(route, place, length, rounds) }
}

// A leader's cycle has no other leader, and no marker.
pub proof fn leader_is_alone(
  route: Route,
  sparseness: Sparseness,
  leader: Place,
  other: Place,
  length: Int,
) {
  require is_leader(route, sparseness, leader, length), has_period(route, other, length)
  require is_marked(other, sparseness)
    or (is_leader(route, sparseness, other, length) and other != leader)

  claim are_apart(route, leader, other), are_apart(route, other, leader)

  prove every k: AnyCount { route.after(leader, k.count) != other } by {
    leader_comes_first(route, sparseness, leader, length, k.count)
    back = orbits.rest_of_lap(route, leader, length, max(k.count, 0))
    if not is_marked(other, sparseness) {
      leader_comes_first(route, sparseness, other, length, back)
    }
  }

  orbits.never_reached(route, leader, other, length)
}
