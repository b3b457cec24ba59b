import sim
import ./kneading { Dough }
import ./markers { Sparseness }
import ./plain_cycles

type SmallSide = Int where 1 <= it <= 20

// A side over 15 has too many pixels for a palette.
test "a jump lands where the plain one does" (
  side: SmallSide,
  a: Step,
  b: Step,
  rounds: u64,
  direction: Direction,
  sparseness: Sparseness,
) {
  start = Dough.numbered(side)
  count = Nat.from_u64(sim.one_of([rounds, rounds % 8]))
  expected = plain_cycles.Cycles.of([a, b], side).jump(start, count, direction)
  var canvas = Canvas.of(start)
  jump(edit canvas, cycles.follow([a, b], side, sparseness), count, direction)
  expect canvas.dough() == expected
  expect knead_far(Canvas.of(start), [a, b], count, direction).dough() == expected
}

test "a jump carries all three bytes across bands" {
  start = Dough { side: 70, pixels: List.filled_by(4900, at => u32(at * 3001)) }
  recipe = recipes.parse("fold,cut:1/7")
  direction = each(Direction.all)
  var canvas = Canvas.of(start)
  jump(edit canvas, cycles.follow(recipe, 70, 1), Nat.from_u64(9), direction)
  expect canvas.dough() == kneading.knead(start, recipe, 9, direction)
}
