// Why a pass, which fetches each pixel from where it was, performs a step.
part of boards

// Where the pixel that a fold or a stack puts at `spot` was.
spec fn before_layering(is_folded: Bool, side: Side, spot: Spot) -> Spot {
  if not is_inside(spot, side) { return spot }
  Spot { x, y } = spot
  layer = side / 2
  if y >= side - layer {
    return Spot { x: x / 2, y: 2 * (y - (side - layer)) + x % 2 }
  }

  if y == layer { return Spot { x, y: side - 1 } }
  (long_x, long_y) = if is_folded { (2 * side - 1 - x, layer - 1 - y) } else { (side + x, y) }
  Spot { x: long_x / 2, y: 2 * long_y + long_x % 2 }
}

proof fn layering_is_undone(step: Step, side: Side) {
  require step is :fold | :stack

  claim every spot: Spot {
    if is_inside(spot, side) {
      before_layering(step is :fold, side, after_step(step, side, spot)) == spot
    }
  }
}

pub proof fn one_more_round(
  start: [Plane],
  before: Board,
  now: Board,
  recipe: [Step],
  rounds: Int,
  direction: Direction,
) {
  require rounds >= 0, before.shows(start, recipe, rounds, direction), now.has_shape_of(before)
  require match direction {
    :forward => before.leads_to(now, recipe)
    :backward => now.leads_to(before, recipe)
  }

  claim now.shows(start, recipe, rounds + 1, direction)

  prove every spot: Spot {
    after_rounds(recipe, now.side, spot, rounds + 1)
      == after_rounds(recipe, now.side, after_steps(recipe, now.side, spot), rounds)
  } by {
    geometry.rounds_add(recipe, now.side, spot, 1, rounds)
  }
}
