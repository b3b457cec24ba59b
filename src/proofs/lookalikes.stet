// Why the highest powers of the primes in the cycles' periods make the first lookalike round.
part of lookalikes

// The first shift from `least` on that leaves the colors of these cycles as they are.
spec fn first_repeat(route: Route, drawing: Canvas, length: Int, least: Int) -> Int {
  decreases length - least
  claim result >= least and (result == least or result <= length)
  claim result >= length or repeats(route, drawing, length, result)
  claim every shift in least..result { not repeats(route, drawing, length, shift) }

  if least >= length or repeats(route, drawing, length, least) { return least }
  first_repeat(route, drawing, length, least + 1)
}

spec fn period(route: Route, drawing: Canvas, length: Int) -> Int {
  opaque

  claim result >= 1

  first_repeat(route, drawing, length, 1)
}

proof fn repeats_add(route: Route, drawing: Canvas, length: Int, first: Int, more: Int) {
  require first >= 0, more >= 0, repeats(route, drawing, length, more)

  claim repeats(route, drawing, length, first + more) == repeats(route, drawing, length, first)

  prove every place: Place {
    if has_period(route, place, length) {
      is_alike_after(route, drawing, place, first + more)
        == is_alike_after(route, drawing, place, first)
    }
  } by {
    orbits.period_is_shared(route, place, length, first)
    orbits.rounds_add(route, place, first, more)
  }
}

proof fn repeats_at_multiples(route: Route, drawing: Canvas, length: Int, shift: Int) {
  require length > 0, shift >= 0
  decreases shift

  least = period(route, drawing, length)
  claim repeats(route, drawing, length, shift) == is_multiple(shift, least)

  if shift >= least {
    repeats_at_multiples(route, drawing, length, shift - least)
    repeats_add(route, drawing, length, shift - least, least)
  }
}

proof fn period_divides_length(route: Route, drawing: Canvas, length: Int) {
  require length > 0

  claim is_multiple(length, period(route, drawing, length))

  repeats_at_multiples(route, drawing, length, length)
}

proof fn more_is_enough(
  power: Int,
  higher: Int,
  prime: Int,
  length: Int,
  route: Route,
  drawing: Canvas,
) {
  require is_power_of(power, prime), is_power_of(higher, prime), higher >= power
  require is_enough(power, prime, length, route, drawing)

  claim is_enough(higher, prime, length, route, drawing)

  multiples.larger_power_is_multiple(higher, power, prime)
}

proof fn power_is_enough_or_needed(
  route: Route,
  drawing: Canvas,
  length: Int,
  prime: Int,
  power: Int,
) {
  require length > 0, is_prime(prime), is_power_of(power, prime)

  others = without_factor(length, prime)
  claim if others * power >= length or repeats(route, drawing, length, others * power) {
    is_enough(power, prime, length, route, drawing)
  } else {
    is_multiple(period(route, drawing, length), power * prime) and is_power_of(power * prime, prime)
  }

  multiples.number_splits(length, prime)
  top = length / others
  period_divides_length(route, drawing, length)
  repeats_at_multiples(route, drawing, length, others * power)
  if others * power >= length {
    more_is_enough(top, power, prime, length, route, drawing)
  } else if not repeats(route, drawing, length, others * power) {
    multiples.power_is_needed(period(route, drawing, length), others, prime, power, top)
  }
}

proof fn highest_is_needed(route: Route, drawing: Canvas, length: Int, prime: Int) {
  require length > 0, is_prime(prime)

  others = without_factor(length, prime)
  highest = length / others

  require highest > 1, not repeats(route, drawing, length, length / prime)

  claim is_power_of(highest, prime) and is_enough(highest, prime, length, route, drawing)
  claim is_multiple(period(route, drawing, length), highest)

  multiples.number_splits(length, prime)
  lower = highest / prime

  // The shift that was tried is the one that would show the next lower power to be enough.
  prove length / prime == others * lower
  power_is_enough_or_needed(route, drawing, length, prime, lower)
}

proof fn batches_cover_the_runs(route: Route, some_runs: [Run], batches: [[Run]]) {
  require batches.size == some_runs.size.ceil_div(lanes)
  require every number, batch in batches { batch == some_runs[number * lanes..].first_items(lanes) }

  claim every place: Place {
    cover(some_runs, route, place) == any batch in batches { cover(batch, route, place) }
  }

  prove every index, run in some_runs { batches[index / lanes][index % lanes] == run }
}

proof fn runs_have_period(route: Route, some_runs: [Run], length: Int, shift: Int) {
  require runs.are_sound(some_runs, route, length, shift)

  claim every place: Place {
    if cover(some_runs, route, place) { has_period(route, place, length) }
  }

  prove every run in some_runs {
    every rounds in 0..Int(run.length) { has_period(route, route.after(run.start, rounds), length) }
  } by {
    orbits.period_is_shared(route, run.start, length, rounds)
  }
}

proof fn family_has_every_cycle(found: Cycles, family: Family) {
  require found.families.has(family)

  route = found.route
  claim every place: Place {
    if has_period(route, place, family.length) { family.covers(route, place) }
  } by {
    prove every other in found.families {
      if other.covers(route, place) { other == family }
    } by {
      cycles.covered_has_period(route, other, place)
    }
  }
}

proof fn looks_the_same_at_multiples(found: Cycles, drawing: Canvas, rounds: Int) {
  require rounds >= 0, drawing.side == found.route.side

  route = found.route
  claim looks_the_same(drawing, route.recipe, rounds)
    == every family in found.families { is_multiple(rounds, period(route, drawing, family.length)) }

  prove every family in found.families {
    repeats(route, drawing, family.length, rounds)
      == is_multiple(rounds, period(route, drawing, family.length))
  } by {
    repeats_at_multiples(route, drawing, family.length, rounds)
  }

  if looks_the_same(drawing, route.recipe, rounds) {
    prove every place: Place {
      if route.has(place) { is_alike_after(route, drawing, place, rounds) }
    } by {
      walkers.after_is_defined(route, place, rounds)
    }
  }

  if every family in found.families { repeats(route, drawing, family.length, rounds) } {
    prove every spot: Spot {
      to = after_rounds(route.recipe, drawing.side, spot, rounds)
      if is_inside(spot, drawing.side) {
        drawing.color(to.x, to.y) == drawing.color(spot.x, spot.y)
      }
    } by {
      if is_inside(spot, drawing.side) {
        place = Place { x: u16(spot.x), y: u16(spot.y) }
        prove every family in found.families {
          if family.covers(route, place) { is_alike_after(route, drawing, place, rounds) }
        } by {
          cycles.covered_has_period(route, family, place)
        }
      }
    }
  }
}

proof fn period_divides_count(
  found: Cycles,
  drawing: Canvas,
  shares: [Share],
  powers: [Int],
  count: Int,
  index: Int,
) {
  require 0 <= index < found.families.size, count > 0, powers.size == shares.size

  length = found.families[index].length

  require is_factored_by(shares, index, length)
  require every i, share in shares {
    is_prime(share.key)
      and is_highest_power(powers[i], share, found, drawing)
      and is_multiple(count, powers[i])
  }

  least = period(found.route, drawing, length)
  claim is_multiple(count, least)

  prove every i, share in shares {
    if share.value.has(index) {
      is_multiple(without_factor(length, share.key) * count, least)
    }
  } by {
    prove is_enough(powers[i], share.key, length, found.route, drawing)
  }

  period_divides_length(found.route, drawing, length)
  primes = shares.filter(share => share.value.has(index)).map(share => share.key)
  multiples.every_prime_is_made_up(least, count, length, primes, length)
}

proof fn powers_make_the_count(
  found: Cycles,
  drawing: Canvas,
  shares: [Share],
  powers: [Int],
  count: Int,
) {
  require drawing.side == found.route.side, count > 0, powers.size == shares.size
  require every index, family in found.families { is_factored_by(shares, index, family.length) }
  require every i, share in shares {
    is_prime(share.key) and is_highest_power(powers[i], share, found, drawing)
  }

  require every k: AnyCount {
    is_multiple(k.count, count)
      == (k.count >= 0 and every power in powers { is_multiple(k.count, power) })
  }

  claim is_first_lookalike(drawing, found.route.recipe, count)

  prove every index, family in found.families {
    is_multiple(count, period(found.route, drawing, family.length))
  } by {
    period_divides_count(found, drawing, shares, powers, count, index)
  }

  prove every k: AnyCount {
    if k.count > 0 and looks_the_same(drawing, found.route.recipe, k.count) {
      is_multiple(k.count, count)
    }
  } by {
    looks_the_same_at_multiples(found, drawing, k.count)
    prove every power in powers {
      every family in found.families {
        if is_multiple(period(found.route, drawing, family.length), power) {
          is_multiple(k.count, power)
        }
      }
    }
  }
}
