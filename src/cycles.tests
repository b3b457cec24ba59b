type SmallSide = Int where 1 <= it <= 24

test "the cycles are those that are found one pixel at a time" (
  side: SmallSide,
  first: Step,
  rest: List<Step>,
  sparseness: Sparseness,
) {
  recipe = [first] + rest.first_items(5)
  found = follow(recipe, side, sparseness)
  plain = plain_cycles.Cycles.of(recipe, side)
  expect found.census() == plain.census and found.return_count() == plain.return_count()
}

test "a board can have more markers than there are lanes, and rows that are longer" {
  (side, recipe) =
    each((260, "fold"), (257, "stack,cut:1/7"), (130, "fold,cut:1/3,stack,turn,flip"))
  steps = recipes.parse(recipe)
  expect Cycles.of(steps, side).census() == plain_cycles.Cycles.of(steps, side).census
}
