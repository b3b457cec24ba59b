import sim
import ./plain_kneading { Dough }
import ./markers { Sparseness }
import ./plain_cycles
import ./recipes { Step }

type SmallSide = Int where 1 <= it <= 16

test "the count is the one that's found by reading every cycle's colors" (
  side: SmallSide,
  a: Step,
  b: Step,
  sparseness: Sparseness,
) {
  // Marks that are few, or in stripes, leave many cycles that repeat.
  rarity = sim.one_of([2, 3, 10, 100])
  is_striped = Sim.below(2) == 0
  drawing = Dough {
    side,
    pixels: List.filled_by(side * side, at => {
      roll = if is_striped { at % rarity } else { Sim.below(rarity) }
      u32(Int(roll == 0))
    }),
  }

  expect first_round(cycles.follow([a, b], side, sparseness), Canvas.of(drawing))
    == plain_cycles.Cycles.of([a, b], side).lookalike_count(drawing)
}

test "a cycle's colors can repeat after any divisor of its length" {
  period = each(1, 2, 3, 4, 6, 9, 12, 18, 36)
  drawing = Dough { side: 36, pixels: List.filled_by(36 * 36, at => u32(Int(at % period == 0))) }
  expect first_round(cycles.follow(recipes.parse("cut:1/36"), 36, each(1, 8)), Canvas.of(drawing))
    == Nat.from_u64(u64(period))
}

test "one mark is found in the last of many cycles" {
  drawing = Dough { side: 40, pixels: List.filled_by(1600, at => u32(Int(at == 1599))) }
  expect first_round(cycles.follow([:flip], 40, each(0, 8)), Canvas.of(drawing)) == Nat.from_u64(2)
}
