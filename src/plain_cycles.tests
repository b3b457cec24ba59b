import sim

// Sixteen pixels are home within 140 rounds, and 25 within 1,260, however they're shuffled.
type SmallSide = Int where 1 <= it <= 5

fn rounds_until_equal(start: Dough, recipe: [Step]) -> Nat {
  var dough = copy start, rounds: u64 = 0
  loop {
    dough = plain_kneading.knead(dough, recipe, 1)
    rounds += 1
    if dough == start { return Nat.from_u64(rounds) }
  }
}

test "the return count is the first round with every pixel home" (
  side: SmallSide,
  a: Step,
  b: Step,
  c: Step,
) {
  recipe = [a, b, c]
  expect Cycles.of(recipe, side).return_count() == rounds_until_equal(Dough.numbered(side), recipe)
}

test "the lookalike count is the first round that shows the drawing" (
  side: SmallSide,
  a: Step,
  b: Step,
) {
  drawing = Dough { side, pixels: List.filled_by(side * side, _ => u32(Sim.below(2))) }
  expect Cycles.of([a, b], side).lookalike_count(drawing) == rounds_until_equal(drawing, [a, b])
}

test "a cycle's colors can repeat after any divisor of its length" {
  period = each(1, 2, 3, 4, 7, 9, 12, 14, 42, 126, 252)
  ring = List.filled_by(252, at => u32(at))
  expect color_period(ring, ring.map(at => u32(Int(Int(at) % period == 0)))) == period
}

// Stacking rotates the bits of a position and inverts the one that wraps around, since the right
// half goes on top. So all of them have to go around twice.
test "stacking a side of 2^k comes home after 4k rounds" {
  k = each(1..=6)
  expect Cycles.of([:stack], 1 << k).return_count() == Nat.from_u64(u64(4 * k))
}

test "a jump lands where kneading does" (
  side: SmallSide,
  a: Step,
  b: Step,
  rounds: u8,
  direction: Direction,
) {
  start = Dough.numbered(side)
  expected = plain_kneading.knead(start, [a, b], rounds, direction)
  expect Cycles.of([a, b], side).jump(start, Nat.from_u64(rounds), direction) == expected
}
