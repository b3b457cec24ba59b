// A recipe moves every pixel around a cycle of positions. Their lengths say when the pixels come
// home, without kneading any round but the first.
import big { Nat }
import ./geometry { Side }
import ./kneading { Direction, Dough }
import ./multiples { least_common_multiple, remainder }
import ./recipes { Step }

// Where one cycle is in `Cycles.positions`.
data Span { start: u32, end: u32 }

// `positions` has every position once, cycle by cycle. In a round, each position gets the pixel
// from the next one in its cycle.
pub type Cycles { positions: List<u32>, spans: List<Span> }

pub fn Cycles.of(recipe: [Step], side: Side) -> Cycles {
  follow(kneading.knead(Dough.numbered(side), recipe, 1).pixels)
}

// `sources` says, for each position, where its pixel comes from in one round.
fn follow(sources: [u32]) -> Cycles {
  var seen = List.filled(sources.size, false), positions = List<u32>(), spans = List<Span>()
  positions.reserve(sources.size)
  for first in 0..sources.size {
    if seen[first] { continue }
    start = positions.size
    follow_one(sources, u32(first), edit seen, edit positions)
    spans.push(Span { start: u32(start), end: u32(positions.size) })
  }

  Cycles { positions, spans }
}

fn follow_one(sources: [u32], first: u32, edit seen: [Bool], edit positions: List<u32>) {
  var at = first
  loop {
    if seen[at] { panic("a recipe sent one pixel to two places") }
    seen[at] = true
    positions.push(at)
    at = sources[at]
    if at == first { return }
  }
}

fn Cycles.ring(self, span: Span) -> [u32] { @positions[span.start..span.end] }

// Returns how many cycles there are of each length.
pub fn Cycles.census(self) -> Map<Int, Int> {
  var counts = Map<Int, Int>()
  for span in @spans { counts.increment(@ring(span).size) }
  counts
}

// Returns the first round after which every pixel is where it started.
pub fn Cycles.return_count(self) -> Nat { least_common_multiple(@census().keys()) }

// Returns the first round after which a drawing looks as it did. That can be before every pixel is
// home, as pixels of one color can stand in for each other.
pub fn Cycles.lookalike_count(self, dough: Dough) -> Nat {
  require dough.pixels.size == @positions.size

  var periods = Set<Int>()
  for span in @spans { periods.add(color_period(@ring(span), dough.pixels)) }
  least_common_multiple(periods.keys())
}

// Returns the smallest rotation that leaves a cycle's colors as they are. The rotations that do so
// are its multiples, so it's found by dividing the length by each prime factor that it can spare.
fn color_period(ring: [u32], pixels: [u32]) -> Int {
  var period = ring.size, unfactored = ring.size, prime = 2
  while unfactored > 1 {
    if prime * prime > unfactored { prime = unfactored }
    if unfactored % prime == 0 {
      unfactored /= prime
      if repeats_after(period / prime, ring[..period], pixels) { period /= prime }
    } else {
      prime += 1
    }
  }

  period
}

fn repeats_after(shift: Int, ring: [u32], pixels: [u32]) -> Bool {
  for i in shift..ring.size {
    if pixels[ring[i]] != pixels[ring[i - shift]] { return false }
  }

  true
}

// Kneads any number of rounds at once, by rotating each cycle.
fn Cycles.jump(self, dough: Dough, rounds: Nat, direction: Direction) -> Dough {
  var pixels = List.filled(dough.pixels.size, u32(0)), shifts = Map<Int, Int>()
  for span in @spans {
    ring = @ring(span)
    ahead = shifts.get_or_insert_by(ring.size, () => remainder(rounds, ring.size))
    shift = if direction is :forward { ahead } else { ring.size - ahead }
    for i, position in ring {
      source = if i + shift < ring.size { i + shift } else { i + shift - ring.size }
      pixels[position] = dough.pixels[ring[source]]
    }
  }

  Dough { side: dough.side, pixels }
}

// Following the cycles reads memory at random, and costs about as much as this many vector steps.
const steps_per_jump = 200

// Kneads step by step or by the cycles, whichever is quicker.
pub fn knead_far(take dough: Dough, recipe: [Step], rounds: Nat, direction: Direction) -> Dough {
  if rounds.to_u64() is some(few)
      and few <= steps_per_jump
      and Int(few) * recipe.size <= steps_per_jump {
    return kneading.knead(dough, recipe, Int(few), direction)
  }

  Cycles.of(recipe, dough.side).jump(dough, rounds, direction)
}
