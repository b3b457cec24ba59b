// What it means for planes to have been kneaded, and why kneading never changes a color's count and
// can always be undone. None of this is compiled.
part proofs/kneadings

import ./canvases { Canvas, Plane, Rgb, is_numbered_by }
import ./geometry { Side, Spot, after_rounds, is_inside }
import ./recipes { Direction, Step }

// Every byte of `start` is in `end`, where these rounds of the recipe put its pixel.
pub spec fn leads_to(
  start: [Plane],
  end: [Plane],
  recipe: [Step],
  side: Side,
  rounds: Int,
) -> Bool {
  start.size == end.size and every channel in 0..start.size {
    every spot: Spot {
      to = after_rounds(recipe, side, spot, rounds)
      if is_inside(spot, side) {
        end[channel].at(to.x, to.y) == start[channel].at(spot.x, spot.y)
      }
    }
  }
}

pub spec fn is_kneaded(
  before: [Plane],
  after: [Plane],
  recipe: [Step],
  side: Side,
  rounds: Int,
  direction: Direction,
) -> Bool {
  match direction {
    :forward => leads_to(before, after, recipe, side, rounds)
    :backward => leads_to(after, before, recipe, side, rounds)
  }
}

pub spec fn is_kneading_of(
  after: Canvas,
  before: Canvas,
  recipe: [Step],
  rounds: Int,
  direction: Direction,
) -> Bool {
  after.side == before.side
    and after.palette == before.palette
    and is_kneaded(before.planes, after.planes, recipe, before.side, rounds, direction)
}

// Every spot of a board, row by row.
pub spec fn spots(side: Side) -> List<Spot> {
  opaque

  claim result.size == side * side

  range_list(0, side * side).map(at => Spot { x: at % side, y: at / side })
}

pub spec fn pixels_of_color(canvas: Canvas, color: Rgb) -> Int {
  spots(canvas.side).count(spot => canvas.color(spot.x, spot.y) == color)
}

// Kneading never changes how many pixels of each color a drawing has.
pub proof fn colors_are_kept(
  before: Canvas,
  after: Canvas,
  recipe: [Step],
  rounds: Int,
  direction: Direction,
) {
  require is_kneading_of(after, before, recipe, rounds, direction)

  claim every color: Rgb {
    pixels_of_color(after, color) == pixels_of_color(before, color)
  } by {
    match direction {
      :forward => color_is_kept(before, after, recipe, rounds, color)
      :backward => color_is_kept(after, before, recipe, rounds, color)
    }
  }
}

// Kneading as many rounds in the other direction gives the drawing back.
pub proof fn kneading_is_undone(
  drawing: Canvas,
  mixed: Canvas,
  restored: Canvas,
  recipe: [Step],
  rounds: Int,
  there: Direction,
  back: Direction,
) {
  require is_kneading_of(mixed, drawing, recipe, rounds, there)
  require is_kneading_of(restored, mixed, recipe, rounds, back), back != there

  side = drawing.side
  claim every y in 0..side {
    every x in 0..side { restored.color(x, y) == drawing.color(x, y) }
  } by {
    spot = Spot { x, y }
    from = source_of(recipe, side, rounds, spot)
    prove every channel in 0..drawing.planes.size {
      restored.planes[channel].at(spot.x, spot.y) == drawing.planes[channel].at(spot.x, spot.y)
    }
  }
}
