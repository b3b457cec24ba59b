import sim
import ./plain_kneading { Dough }
import ./markers { Sparseness }
import ./plain_cycles

type SmallSide = Int where 1 <= it <= 20

// A side over 15 has too many pixels for a palette.
test "a jump lands where the plain one does" (
  side: SmallSide,
  a: Step,
  b: Step,
  rounds: u64,
  direction: Direction,
  sparseness: Sparseness,
) {
  start = Dough.numbered(side)
  count = Nat.from_u64(sim.one_of([rounds, rounds % 8]))
  expected = plain_cycles.Cycles.of([a, b], side).jump(start, count, direction)
  found = cycles.follow([a, b], side, sparseness)
  expect jump(Canvas.of(start), found, count, direction).dough() == expected
  expect knead_far(Canvas.of(start), [a, b], count, direction).dough() == expected
}

test "a jump carries a photograph across bands, and a painting over its background" {
  pixels = if each(true, false) {
    List.filled_by(4900, at => u32(at * 3001))
  } else {
    List.filled_by(4900, at => u32(if at % 1000 < 300 or at == 4899 { at % 7 } else { 3 }))
  }

  start = Dough { side: 70, pixels }
  recipe = recipes.parse("fold,cut:1/7")
  direction = each(Direction.all)
  expect jump(Canvas.of(start), cycles.follow(recipe, 70, 1), Nat.from_u64(9), direction).dough()
    == plain_kneading.knead(start, recipe, 9, direction)
}
