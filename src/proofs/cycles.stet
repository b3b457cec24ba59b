// Why cycles whose lengths add up to the picture's size are all of them, and why the least common
// multiple of those lengths is the first round with every pixel home.
part of cycles

proof fn leaders_are_apart(
  route: Route,
  sparseness: Sparseness,
  places: [Place],
  starts: [Place],
  length: Int,
) {
  require places.all_distinct(place => place)
  require every place in places { leaders.is_leader(route, sparseness, place, length) }
  require every start in starts {
    has_period(route, start, length)
      and (is_marked(start, sparseness)
        or (leaders.is_leader(route, sparseness, start, length) and not places.has(start)))
  }

  claim every place in places { has_period(route, place, length) }

  claim every place in places {
    every start in starts { are_apart(route, start, place) }
  } by {
    leaders.leader_is_alone(route, sparseness, place, start, length)
  }

  claim every j, place in places {
    every i in 0..j { are_apart(route, places[i], place) }
  }
}

// The places of the cycles through `starts`, one cycle after another.
spec fn laps(route: Route, starts: [Place], length: Int) -> List<Place> {
  require length > 0

  claim result.size == starts.size * length

  last = starts.last() else return []
  laps(route, starts[..starts.size - 1], length)
    + range_list(0, length).map(rounds => route.after(last, rounds))
}

proof fn lap_has_no_repeats(route: Route, start: Place, length: Int, earlier: Int, later: Int) {
  require has_period(route, start, length), 0 <= earlier < later < length

  claim route.after(start, earlier) != route.after(start, later)

  orbits.period_is_shared(route, start, length, earlier)
  orbits.rounds_add(route, start, earlier, later - earlier)
}

proof fn never_meet(route: Route, one: Place, other: Place, i: Int, j: Int) {
  require are_apart(route, one, other)

  claim route.after(one, AnyCount { count: i }.count)
    != route.after(other, AnyCount { count: j }.count)
}

proof fn laps_have_no_repeats(route: Route, starts: [Place], length: Int) {
  require length > 0
  require every j, start in starts {
    has_period(route, start, length) and every i in 0..j { are_apart(route, starts[i], start) }
  }

  claim laps(route, starts, length).all_distinct(place => place)
  claim every place in laps(route, starts, length) {
    has_period(route, place, length) and any start in starts {
      any rounds in 0..length { route.after(start, rounds) == place }
    }
  }

  if starts.last() is some(last) {
    earlier = starts[..starts.size - 1]
    laps_have_no_repeats(route, earlier, length)
    prove every j in 0..length { has_period(route, route.after(last, j), length) } by {
      orbits.period_is_shared(route, last, length, j)
    }

    prove every j in 0..length {
      every i in 0..j { route.after(last, i) != route.after(last, j) }
    } by {
      lap_has_no_repeats(route, last, length, i, j)
    }

    prove every start in earlier {
      every i in 0..length {
        every j in 0..length { route.after(start, i) != route.after(last, j) }
      }
    } by {
      never_meet(route, start, last, i, j)
    }
  }
}

spec fn places_of(route: Route, families: [Family]) -> List<Place> {
  claim result.size
    == families.sum(family => family.length * (family.short.size + family.long.size))

  last = families.last() else return []
  places_of(route, families[..families.size - 1]) + laps(route, last.starts(), last.length)
}

proof fn places_have_no_repeats(route: Route, families: [Family]) {
  require every family in families { family.is_sound(route) }
  require families.all_distinct(family => family.length)

  claim places_of(route, families).all_distinct(place => place)
  claim every place in places_of(route, families) {
    route.has(place) and any family in families {
      has_period(route, place, family.length) and family.covers(route, place)
    }
  }

  if families.last() is some(last) {
    earlier = families[..families.size - 1]
    places_have_no_repeats(route, earlier)
    laps_have_no_repeats(route, last.starts(), last.length)
    prove every place in places_of(route, earlier) { not has_period(route, place, last.length) }
  }
}

proof fn number_is_unique(one: Place, other: Place, side: Side) {
  require one.x < side, one.y < side, other.x < side

  claim 0 <= one.y * side + one.x < side * side
  claim if one.y * side + one.x == other.y * side + other.x { one == other }
}

// As many different places as the board has are all of them.
proof fn board_is_filled(route: Route, places: [Place], place: Place) {
  side = route.side

  require places.all_distinct(each => each), places.size == side * side, route.has(place)
  require every each in places { route.has(each) }

  claim places.has(place)

  pigeonhole_in_range(places, each => each.y * side + each.x, 0, side * side)
  number_is_unique(place, place, side)
}

proof fn none_is_missing(route: Route, families: [Family]) {
  require every family in families { family.is_sound(route) }
  require families.all_distinct(family => family.length)
  require families.sum(family => family.length * (family.short.size + family.long.size))
    == route.side * route.side

  claim every place: Place {
    if route.has(place) {
      any family in families { family.covers(route, place) }
    }
  } by {
    places_have_no_repeats(route, families)
    board_is_filled(route, places_of(route, families), place)
  }
}

pub proof fn covered_has_period(route: Route, family: Family, place: Place) {
  require family.is_sound(route), family.covers(route, place)

  claim has_period(route, place, family.length)

  prove every start in family.starts() {
    every rounds in 0..family.length {
      has_period(route, route.after(start, rounds), family.length)
    }
  } by {
    orbits.period_is_shared(route, start, family.length, rounds)
  }
}

proof fn all_home_after_whole_laps(found: Cycles, rounds: Int) {
  require rounds >= 0

  route = found.route
  claim are_all_home(route.recipe, route.side, rounds)
    == every family in found.families { is_multiple(rounds, family.length) }

  if are_all_home(route.recipe, route.side, rounds) {
    prove every family in found.families { is_multiple(rounds, family.length) } by {
      start = family.starts()[0]
      walkers.after_is_defined(route, start, rounds)
      orbits.home_after_whole_laps(route, start, family.length, rounds)
    }
  }

  if every family in found.families { is_multiple(rounds, family.length) } {
    prove every spot: Spot {
      if geometry.is_inside(spot, route.side) {
        geometry.after_rounds(route.recipe, route.side, spot, rounds) == spot
      }
    } by {
      place = Place { x: u16(spot.x), y: u16(spot.y) }
      prove every family in found.families {
        if family.covers(route, place) { route.after(place, rounds) == place }
      } by {
        covered_has_period(route, family, place)
      }
    }
  }
}

proof fn least_multiple_is_first_return(found: Cycles, least: Int) {
  require least > 0
  require every k: AnyCount {
    is_multiple(k.count, least)
      == (k.count >= 0 and every family in found.families { is_multiple(k.count, family.length) })
  }

  claim is_first_return(found.route.recipe, found.route.side, least)

  prove every k: AnyCount {
    if 0 < k.count < least {
      not are_all_home(found.route.recipe, found.route.side, k.count)
    }
  } by {
    all_home_after_whole_laps(found, k.count)
  }
}
