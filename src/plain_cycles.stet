// Follows a recipe's cycles one pixel at a time, through a table of positions. The commands never
// do this: it's the proved version that the walkers' cycles, lookalikes and jumps are compared
// with.
part proofs/plain_cycles

import big { Nat }
import ./geometry { Side, Spot, after_steps, is_inside }
import ./plain_kneading { Dough }
import ./multiples { AnyCount, is_multiple, least_common_multiple, remainder }
import ./recipes { Direction, Step }

// Where one cycle is in `Cycles.positions`.
data Span { start: u32, end: u32 }

// `sources` says, for each position, where its pixel comes from in one round. This is where the
// pixel that's at `at` after some rounds started.
spec fn source_after(sources: [u32], at: Int, rounds: Int) -> Int {
  if rounds <= 0 { return at }
  sources.get(source_after(sources, at, rounds - 1)) else 0
}

spec fn is_home(sources: [u32], at: Int, rounds: Int) -> Bool {
  rounds >= 0 and source_after(sources, at, rounds) == at
}

spec fn are_all_home(sources: [u32], rounds: Int) -> Bool {
  rounds >= 0 and every at in 0..sources.size { is_home(sources, at, rounds) }
}

spec fn ends_every_lap(census: Map<Int, Int>, rounds: Int) -> Bool {
  rounds >= 0 and every length, _ in census { is_multiple(rounds, length) }
}

pub type Cycles {
  // Every position once, cycle by cycle. In a round, each gets the pixel from the next in its
  // cycle.
  positions: List<u32>,
  spans: List<Span>,
  pub readonly census: Map<Int, Int>,  // How many cycles there are of each length.
  sources: ProofOnly<List<u32>>,
}
  claim every length, _ in @census { length > 0 }
  claim every k: AnyCount {
    are_all_home(@sources, k.count) == ends_every_lap(@census, k.count)
  }

spec fn position_of(spot: Spot, side: Side) -> Int { spot.y * side + spot.x }

// `sources` has, where a round of the recipe puts each of these spots, that spot's position.
spec fn is_shuffle_of(sources: [u32], recipe: [Step], side: Side, count: Int) -> Bool {
  sources.size == side * side and every spot: Spot {
    if is_inside(spot, side) and position_of(spot, side) < count {
      sources.get(position_of(after_steps(recipe, side, spot), side)) is some(source)
        and source == position_of(spot, side)
    }
  }
}

pub fn Cycles.of(recipe: [Step], side: Side) -> Cycles {
  claim is_shuffle_of(result.sources, recipe, side, side * side)

  var sources = List.filled(side * side, u32(0))
  for from in 0..side * side {
    invariant is_shuffle_of(sources, recipe, side, from)

    spot = Spot { x: from % side, y: from / side }
    to = after_one_round(recipe, side, spot)
    proof position_is_its_own(recipe, side, spot)
    sources[to.y * side + to.x] = u32(from)
  }

  follow(sources)
}

fn after_one_round(recipe: [Step], side: Side, start: Spot) -> Spot {
  proved require is_inside(start, side)
  claim result == after_steps(recipe, side, start)

  var spot = start
  for done, step in recipe {
    invariant spot == after_steps(recipe[..done], side, start)

    spot = geometry.destination(step, side, spot)
  }

  spot
}

fn follow(sources: [u32]) -> Cycles {
  claim result.sources == sources

  var seen = List.filled(sources.size, false), positions = List<u32>(), spans = List<Span>()
  var census = Map<Int, Int>()
  positions.reserve(sources.size)
  for first in 0..sources.size {
    invariant every at in 0..first { seen[at] }
    invariant every k: AnyCount {
      are_home(sources, seen, k.count) == ends_every_lap(census, k.count)
    }

    if seen[first] { continue }
    start = positions.size
    follow_one(sources, u32(first), edit seen, edit positions)
    spans.push(Span { start: u32(start), end: u32(positions.size) })
    count_cycle(edit census, positions.size - start)
  }

  Cycles { positions, spans, census, sources: proof_only(sources) }
}

fn count_cycle(edit census: Map<Int, Int>, length: Int) {
  claim every other: Int {
    census.has(other) == ((old census).has(other) or other == length)
  }

  claim every k: AnyCount {
    ends_every_lap(census, k.count)
      == (ends_every_lap(old census, k.count) and is_multiple(k.count, length))
  }

  census.increment(length)
}

spec fn are_home(sources: [u32], seen: [Bool], rounds: Int) -> Bool {
  rounds >= 0 and every at in 0..seen.size {
    if seen[at] { is_home(sources, at, rounds) }
  }
}

// Marks the positions of the cycle that `first` is in, and adds them to `positions`.
fn follow_one(sources: [u32], first: u32, edit seen: [Bool], edit positions: List<u32>) {
  claim positions.size > old positions.size
  claim seen[first] and every at in 0..seen.size {
    if (old seen)[at] { seen[at] }
  }

  claim every k: AnyCount {
    are_home(sources, seen, k.count)
      == (are_home(sources, old seen, k.count)
        and is_multiple(k.count, positions.size - old positions.size))
  }

  spec start = positions.size
  spec seen_before = seen
  var at = first
  loop {
    invariant positions.size >= start and at == source_after(sources, first, positions.size - start)

    // The first pixel hasn't been home yet, which makes the cycle's length its earliest return.
    invariant every rounds in 1..=positions.size - start {
      source_after(sources, first, rounds) != first
    }

    invariant at == first or (first < seen.size and seen[first])

    invariant every k: AnyCount {
      if is_home(sources, first, k.count) { is_home(sources, at, k.count) }
    }

    invariant every k: AnyCount {
      if is_home(sources, first, k.count) and are_home(sources, seen_before, k.count) {
        are_home(sources, seen, k.count)
      }
    }

    if seen[at] { panic("a recipe sent one pixel to two places") }
    seen[at] = true
    positions.push(at)
    next = sources[at]
    proof neighbor_is_home(sources, at)
    at = next
    if at == first { break }
  }

  proof home_after_whole_laps(sources, first, positions.size - start)
}

fn Cycles.ring(self, span: Span) -> [u32] { @positions[span.start..span.end] }

pub fn Cycles.return_count(self) -> Nat {
  // Every pixel is home after this many rounds, and after no earlier round.
  claim result.value() > 0 and are_all_home(@sources, result.value())
  claim every k: AnyCount {
    if 0 < k.count < result.value() { not are_all_home(@sources, k.count) }
  }

  least_common_multiple(@census.keys())
}

// Returns the first round after which a drawing looks as it did. That can be before every pixel is
// home, as pixels of one color can stand in for each other.
pub fn Cycles.lookalike_count(self, dough: Dough) -> Nat {
  require dough.pixels.size == @positions.size

  var periods = Set<Int>()
  for span in @spans { periods.add(color_period(@ring(span), dough.pixels)) }
  least_common_multiple(periods.keys())
}

// Returns the smallest rotation that leaves a cycle's colors as they are. The rotations that do so
// are its multiples, so it's found by dividing the length by each prime factor that it can spare.
fn color_period(ring: [u32], pixels: [u32]) -> Int {
  var period = ring.size, unfactored = ring.size, prime = 2
  while unfactored > 1 {
    if prime * prime > unfactored { prime = unfactored }
    if unfactored % prime == 0 {
      unfactored /= prime
      if repeats_after(period / prime, ring[..period], pixels) { period /= prime }
    } else {
      prime += 1
    }
  }

  period
}

fn repeats_after(shift: Int, ring: [u32], pixels: [u32]) -> Bool {
  for i in shift..ring.size {
    if pixels[ring[i]] != pixels[ring[i - shift]] { return false }
  }

  true
}

// Kneads any number of rounds at once, by rotating each cycle.
pub fn Cycles.jump(self, dough: Dough, rounds: Nat, direction: Direction) -> Dough {
  var pixels = List.filled(dough.pixels.size, u32(0)), shifts = Map<Int, Int>()
  for span in @spans {
    ring = @ring(span)
    ahead = shifts.get_or_insert_by(ring.size, () => remainder(rounds, ring.size))
    shift = if direction is :forward { ahead } else { ring.size - ahead }
    for i, position in ring {
      source = if i + shift < ring.size { i + shift } else { i + shift - ring.size }
      pixels[position] = dough.pixels[ring[source]]
    }
  }

  Dough { side: dough.side, pixels }
}
