// Finds the first round after which a drawing looks as it did. That can be before every pixel is
// home, as pixels of one color can stand in for each other.
//
// The shifts that leave a cycle's colors as they are, are the multiples of one period, which
// divides its length. The count is the least common multiple of those periods, so it's found one
// prime factor at a time. A single pair of pixels that differ usually settles a prime, and so most
// of the drawing is never looked at. On a nearly blank page that pair can be anywhere, so the
// search for it is shared among the cores, and reads the drawing by its tiles.
part proofs/lookalikes

import big { Nat }
import parallel
import ./canvases { Canvas }
import ./cycles { Cycles, Family }
import ./geometry { Spot, after_rounds, is_inside }
import ./multiples {
  AnyCount, has_every_factor, is_multiple, is_power_of, is_prime, least_common_multiple,
  prime_factors, without_factor,
}
import ./orbits { has_period }
import ./recipes { Step }
import ./runs { Run, Walk, cover }
import ./tiles { Tiles }
import ./walkers { Place, Route, lanes }

// Every pixel is where there was one of its own color.
pub spec fn looks_the_same(drawing: Canvas, recipe: [Step], rounds: Int) -> Bool {
  every spot: Spot {
    to = after_rounds(recipe, drawing.side, spot, rounds)
    if is_inside(spot, drawing.side) { drawing.color(to.x, to.y) == drawing.color(spot.x, spot.y) }
  }
}

pub spec fn is_first_lookalike(drawing: Canvas, recipe: [Step], rounds: Int) -> Bool {
  opaque

  rounds > 0 and looks_the_same(drawing, recipe, rounds) and every k: AnyCount {
    if 0 < k.count < rounds { not looks_the_same(drawing, recipe, k.count) }
  }
}

pub fn first_round(found: Cycles, drawing: Canvas) -> Nat {
  require drawing.side == found.route.side

  // The drawing looks as it did after this many rounds, and after no earlier round.
  claim is_first_lookalike(drawing, found.route.recipe, result.value())

  // This is the one drawing that would have to be read all through for every prime.
  if drawing.palette?.size == 1 { return Nat.from_u64(1) }

  shares = shares_of(found.families)
  tiled = Tiles.of(drawing)
  is_small = drawing.side * drawing.side < canvases.pixels_per_part
  powers = if is_small {
    shares.map(share => highest_power(share, found, tiled))
  } else {
    parallel.map(shares, share => highest_power(share, found, tiled))
  }

  count = least_common_multiple(powers)
  proof powers_make_the_count(found, drawing, shares, powers, count.value())
  count
}

// A prime, and the indexes of the families whose length it divides.
type Share = MapEntry<Int, List<Int>>

spec fn is_factored_by(shares: [Share], index: Int, length: Int) -> Bool {
  every divisor in 2..=length {
    if is_multiple(length, divisor) {
      any share in shares { is_multiple(divisor, share.key) and share.value.has(index) }
    }
  }
}

fn shares_of(families: [Family]) -> List<Share> {
  claim every share in result { is_prime(share.key) }
  claim every index, family in families { is_factored_by(result, index, family.length) }

  var by_prime = Map<Int, List<Int>>()
  for index, family in families {
    invariant every prime, _ in by_prime { is_prime(prime) }
    invariant every done in 0..index {
      is_factored_by(by_prime.entry_list(), done, families[done].length)
    }

    add_family(edit by_prime, index, prime_factors(u32(family.length)))
  }

  by_prime.entry_list()
}

inline fn add_family(edit by_prime: Map<Int, List<Int>>, index: Int, primes: [Int]) {
  claim every prime, _ in by_prime { primes.has(prime) or (old by_prime).has(prime) }
  claim every prime in primes { by_prime.get(prime) is some(indexes) and indexes.has(index) }
  claim every prime, had in old by_prime {
    by_prime.get(prime) is some(indexes) and had.is_prefix_of(indexes)
  }

  spec start = by_prime
  for done, next in primes {
    invariant every prime, _ in by_prime { primes.has(prime) or start.has(prime) }
    invariant every prime in primes[..done] {
      by_prime.get(prime) is some(indexes) and indexes.has(index)
    }

    invariant every prime, had in start {
      by_prime.get(prime) is some(indexes) and had.is_prefix_of(indexes)
    }

    by_prime.get_or_insert(next, []).push(index)
  }
}

// The power divides some family's period.
spec fn is_needed(power: Int, found: Cycles, drawing: Canvas) -> Bool {
  power == 1 or any family in found.families {
    is_multiple(period(found.route, drawing, family.length), power)
  }
}

// The period of the cycles of this length has no higher power of the prime.
spec fn is_enough(power: Int, prime: Int, length: Int, route: Route, drawing: Canvas) -> Bool {
  opaque

  is_multiple(without_factor(length, prime) * power, period(route, drawing, length))
}

spec fn is_highest_power(power: Int, share: Share, found: Cycles, drawing: Canvas) -> Bool {
  power > 0 and is_needed(power, found, drawing) and every index in share.value {
    found.families.get(index) is some(family)
      and is_enough(power, share.key, family.length, found.route, drawing)
  }
}

fn highest_power(share: Share, found: Cycles, tiled: Tiles) -> Int {
  spec drawing = tiled.drawing
  proved require is_prime(share.key), drawing.side == found.route.side
  claim is_highest_power(result, share, found, drawing)

  var power = 1
  for index in share.value {
    raised = raised_power(power, share.key, found.families[index], found, tiled)
    prove every other in found.families {
      if is_enough(power, share.key, other.length, found.route, drawing) {
        is_enough(raised, share.key, other.length, found.route, drawing)
      }
    } by {
      more_is_enough(power, raised, share.key, other.length, found.route, drawing)
    }

    power = raised
  }

  power
}

// Returns the highest power of `prime` that divides a period in the family, or else `known`.
fn raised_power(known: Int, prime: Int, family: Family, found: Cycles, tiled: Tiles) -> Int {
  spec drawing = tiled.drawing
  proved require is_prime(prime), is_power_of(known, prime)
  proved require found.families.has(family), drawing.side == found.route.side
  claim result >= known
    and is_power_of(result, prime)
    and is_enough(result, prime, family.length, found.route, drawing)
  claim result == known or is_multiple(period(found.route, drawing, family.length), result)

  var others: Int = family.length
  while others % prime == 0 {
    invariant others > 0 and without_factor(others, prime) == without_factor(family.length, prime)

    others /= prime
  }

  // A lone mark needs the highest power, and would have to be found again for each lower one.
  highest = family.length / others
  if highest > known * prime and not repeats_after(family.length / prime, family, found, tiled) {
    proof highest_is_needed(found.route, drawing, family.length, prime)
    return highest
  }

  var power = known
  loop {
    // The power is only raised once the period is known to need it.
    invariant power == known or is_multiple(period(found.route, drawing, family.length), power)

    proof power_is_enough_or_needed(found.route, drawing, family.length, prime, power)
    if others * power >= family.length or repeats_after(others * power, family, found, tiled) {
      return power
    }

    power *= prime
  }
}

spec fn is_alike_after(route: Route, drawing: Canvas, place: Place, shift: Int) -> Bool {
  drawing.color(route.after(place, shift).x, route.after(place, shift).y)
    == drawing.color(place.x, place.y)
}

// Turning the cycles of this length by `shift` leaves their colors as they are.
spec fn repeats(route: Route, drawing: Canvas, length: Int, shift: Int) -> Bool {
  opaque

  every place: Place {
    if has_period(route, place, length) { is_alike_after(route, drawing, place, shift) }
  }
}

fn repeats_after(shift: Size, family: Family, found: Cycles, tiled: Tiles) -> Bool {
  spec drawing = tiled.drawing
  proved require found.families.has(family), drawing.side == found.route.side
  claim result == repeats(found.route, drawing, family.length, shift)

  // The first few runs usually have a difference, so the rest aren't listed until they're needed.
  var limit = 1
  loop {
    first_runs = runs.of(found.route, family, shift, limit)
    proof runs_have_period(found.route, first_runs, family.length, shift)
    if not are_all_alike(first_runs, shift, found.route, tiled) { return false }
    proof family_has_every_cycle(found, family)
    if first_runs.size < limit { return true }
    limit *= 16
  }
}

// Shares the runs among the cores, a full set of lanes at a time.
fn are_all_alike(some_runs: [Run], shift: Size, route: Route, tiled: Tiles) -> Bool {
  spec drawing = tiled.drawing
  proved require drawing.side == route.side,
    every run in some_runs { run.looks_ahead(route, shift) }
  claim result == every place: Place {
    if cover(some_runs, route, place) { is_alike_after(route, drawing, place, shift) }
  }

  batches =
    List.filled_by(some_runs.size.ceil_div(lanes), number => some_runs.chunk_up_to(number, lanes))
  proof batches_cover_the_runs(route, some_runs, batches)
  parallel.map(batches, batch => are_alike(batch, shift, route, tiled)).all(is_alike => is_alike)
}

fn are_alike(some_runs: [Run], shift: Size, route: Route, tiled: Tiles) -> Bool {
  spec drawing = tiled.drawing
  proved require drawing.side == route.side,
    every run in some_runs { run.looks_ahead(route, shift) }
  claim result == every place: Place {
    if cover(some_runs, route, place) { is_alike_after(route, drawing, place, shift) }
  }

  var walk = Walk(route, some_runs, proof_only(AnyCount { count: shift }))
  while walk.busy > 0 {
    invariant every place: Place {
      if cover(some_runs, route, place) {
        walk.awaits(place) or is_alike_after(route, drawing, place, shift)
      }
    }

    for lane in 0..walk.busy {
      invariant every done in 0..lane {
        is_alike_after(route, drawing, walk.behind.place(done), shift)
      }

      if not tiled.have_one_color(walk.behind.place(lane), walk.ahead.place(lane)) { return false }
    }

    walk.advance()
  }

  true
}
