// Finds the first round after which a drawing looks as it did. That can be before every pixel is
// home, as pixels of one color can stand in for each other.
//
// The shifts that leave a cycle's colors as they are, are the multiples of one period, which
// divides its length. The count is the least common multiple of those periods, so it's found one
// prime factor at a time. A single pair of pixels that differ usually settles a prime, and so most
// of the drawing is never looked at.
import big { Nat }
import ./canvases { Canvas }
import ./cycles { Cycles, Family }
import ./multiples { AnyCount, least_common_multiple, prime_factors }
import ./runs { Walk }
import ./walkers { Place, Route }

pub fn first_round(found: Cycles, drawing: Canvas) -> Nat {
  require drawing.side == found.route.side

  // This is the one drawing that would have to be read all through for every prime.
  if drawing.palette?.size == 1 { return Nat.from_u64(1) }

  // For each prime, the families whose length it divides.
  var by_prime = Map<Int, List<Int>>()
  for index, family in found.families {
    for prime in prime_factors(u32(family.length)) { by_prime.get_or_insert(prime, []).push(index) }
  }

  primes = by_prime.entry_list()
  var powers = List.filled(primes.size, 1)
  is_small = drawing.side * drawing.side < canvases.pixels_per_part
  powers.parallel_chunks(if is_small { max(primes.size, 1) } else { 1 }, (first, edit part) => {
    for number, edit power in part {
      prime = primes[first + number]
      for index in prime.value {
        power = raised_power(power, prime.key, found.families[index], found.route, drawing)
      }
    }
  })

  least_common_multiple(powers)
}

// Returns the highest power of `prime` that divides a period in the family, or else `known`.
fn raised_power(known: Int, prime: Int, family: Family, route: Route, drawing: Canvas) -> Int {
  var others: Int = family.length
  while others % prime == 0 { others /= prime }
  var power = known
  while others * power < family.length
      and not repeats_after(others * power, family, route, drawing) {
    power *= prime
  }

  power
}

inline fn color_at(place: Place, drawing: Canvas) -> u32 {
  canvases.number_at(drawing.planes, place.x, place.y)
}

fn repeats_after(shift: Size, family: Family, route: Route, drawing: Canvas) -> Bool {
  proved require family.is_sound(route)

  var limit = 1
  loop {
    first_runs = runs.of(route, family, shift, limit)
    var walk = Walk(route, first_runs, proof_only(AnyCount { count: shift }))
    while walk.busy > 0 {
      for lane in 0..walk.busy {
        if color_at(walk.behind.place(lane), drawing) != color_at(walk.ahead.place(lane), drawing) {
          return false
        }
      }

      walk.advance()
    }

    if first_runs.size < limit { return true }
    limit *= 16
  }
}
