// What it means for planes to have been kneaded, and why that keeps the first two rules. None of
// this is compiled.
import ./canvases { Plane }
import ./geometry { Side, Spot, after_rounds, is_inside }
import ./recipes { Direction, Step }

// Every byte of `start` is in `end`, where these rounds of the recipe put its pixel.
pub spec fn leads_to(
  start: [Plane],
  end: [Plane],
  recipe: [Step],
  side: Side,
  rounds: Int,
) -> Bool {
  start.size == end.size and every channel in 0..start.size {
    every spot: Spot {
      to = after_rounds(recipe, side, spot, rounds)
      if is_inside(spot, side) {
        end[channel].at(to.x, to.y) == start[channel].at(spot.x, spot.y)
      }
    }
  }
}

pub spec fn is_kneaded(
  before: [Plane],
  after: [Plane],
  recipe: [Step],
  side: Side,
  rounds: Int,
  direction: Direction,
) -> Bool {
  match direction {
    :forward => leads_to(before, after, recipe, side, rounds)
    :backward => leads_to(after, before, recipe, side, rounds)
  }
}
