// Why rotating each cycle by a remainder does what all the rounds would.
part of jumps

proof fn whole_returns_cancel(recipe: [Step], side: Side, home: Int, rounds: Int) {
  require home > 0, rounds >= 0, are_all_home(recipe, side, home)

  claim every spot: Spot {
    if geometry.is_inside(spot, side) {
      after_rounds(recipe, side, spot, rounds) == after_rounds(recipe, side, spot, rounds % home)
    }
  }
}

// Some number of rounds that's whole laps of every cycle.
spec fn whole_laps(families: [Family]) -> Int {
  claim result > 0

  last = families.last() else return 1
  whole_laps(families[..families.size - 1]) * last.length
}

proof fn laps_are_whole(families: [Family], family: Family, times: Int) {
  require families.has(family), times >= 0

  claim whole_laps(families) * times % family.length == 0

  earlier = families[..families.size - 1]
  last = families[families.size - 1]
  if last == family {} else { laps_are_whole(earlier, family, last.length * times) }
}

// Going backward is the same as going forward, for enough rounds to make up whole laps.
spec fn forward_rounds(found: Cycles, rounds: Int, direction: Direction) -> Int {
  opaque

  claim if rounds >= 0 { result >= 0 }

  if direction is :forward { rounds } else { whole_laps(found.families) * rounds - rounds }
}

proof fn shift_will_do(
  found: Cycles,
  family: Family,
  rounds: Int,
  direction: Direction,
  shift: Int,
) {
  ahead = rounds % family.length

  require found.families.has(family), rounds >= 0
  require shift
    == if direction is :forward { ahead } else { (family.length - ahead) % family.length }

  route = found.route
  forward = forward_rounds(found, rounds, direction)
  claim every place: Place {
    if orbits.has_period(route, place, family.length) {
      route.after(place, forward) == route.after(place, shift)
    }
  } by {
    orbits.laps_cancel(route, place, family.length, forward)
  }

  claim every place: Place {
    if family.covers(route, place) { orbits.has_period(route, place, family.length) }
  } by {
    cycles.covered_has_period(route, family, place)
  }

  laps_are_whole(found.families, family, rounds)
}

proof fn forward_undoes(found: Cycles, rounds: Int, place: Place) {
  route = found.route

  require rounds >= 0, route.has(place)

  claim route.after(route.after(place, rounds), forward_rounds(found, rounds, :backward)) == place

  orbits.rounds_add(route, place, rounds, forward_rounds(found, rounds, :backward))
  prove every family in found.families {
    if family.covers(route, place) {
      route.after(place, whole_laps(found.families) * rounds) == place
    }
  } by {
    laps_are_whole(found.families, family, rounds)
    cycles.covered_has_period(route, family, place)
    orbits.home_after_whole_laps(route, place, family.length, whole_laps(found.families) * rounds)
  }
}

proof fn jump_is_kneading(
  start: [Plane],
  end: [Plane],
  found: Cycles,
  rounds: Int,
  direction: Direction,
) {
  route = found.route

  require rounds >= 0, start.size == end.size
  require every channel, plane in end {
    every from: Place {
      to = route.after(from, forward_rounds(found, rounds, direction))
      if route.has(from) { plane.at(to.x, to.y) == start[channel].at(from.x, from.y) }
    }
  }

  claim is_kneaded(start, end, route.recipe, route.side, rounds, direction)

  prove every channel in 0..end.size {
    every spot: Spot {
      to = after_rounds(route.recipe, route.side, spot, rounds)
      if geometry.is_inside(spot, route.side) {
        if direction is :forward {
          end[channel].at(to.x, to.y) == start[channel].at(spot.x, spot.y)
        } else {
          start[channel].at(to.x, to.y) == end[channel].at(spot.x, spot.y)
        }
      }
    }
  } by {
    if geometry.is_inside(spot, route.side) {
      place = Place { x: u16(spot.x), y: u16(spot.y) }
      walkers.after_is_defined(route, place, rounds)
      forward_undoes(found, rounds, place)
    }
  }
}
