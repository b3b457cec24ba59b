// Why moving each pixel to a place of its own fills the board, and keeps every count.
part of kneadings

pub proof fn spots_are_the_board(side: Side) {
  claim spots(side).all_distinct(spot => spot)
  claim every spot in spots(side) { is_inside(spot, side) }
  claim every spot: Spot {
    if is_inside(spot, side) { spots(side).has(spot) }
  } by {
    prove spots(side)[spot.y * side + spot.x] == spot
  }
}

// Two lists of one size are permutations, if one has no repeats and the other has all of its items.
proof fn same_spots(some_order: [Spot], other_order: [Spot]) {
  require some_order.all_distinct(spot => spot), some_order.size == other_order.size
  require every spot in some_order { other_order.has(spot) }

  claim is_permutation(some_order, other_order)

  if some_order.last() is some(last) and other_order.find(last) is some(at) {
    same_spots(some_order[..some_order.size - 1], other_order.without(at))
  }
}

pub proof fn spots_are_shuffled(recipe: [Step], side: Side, rounds: Int) {
  moved = spots(side).map(spot => after_rounds(recipe, side, spot, rounds))
  claim is_permutation(moved, spots(side))

  spots_are_the_board(side)
  prove every j in 0..moved.size {
    every i in 0..j { moved[i] != moved[j] }
  } by {
    geometry.rounds_never_collide(recipe, side, spots(side)[i], spots(side)[j], rounds)
  }

  same_spots(moved, spots(side))
}

// Where the pixel that ends at `spot` started.
pub spec fn source_of(recipe: [Step], side: Side, rounds: Int, spot: Spot) -> Spot {
  opaque

  require is_inside(spot, side)

  claim is_inside(result, side) and after_rounds(recipe, side, result, rounds) == spot by {
    spots_are_the_board(side)
    spots_are_shuffled(recipe, side, rounds)
    permutation_has_same_items(
      spots(side),
      spots(side).map(from => after_rounds(recipe, side, from, rounds)),
    )
  }

  spots(side).first_where(from => after_rounds(recipe, side, from, rounds) == spot) else spot
}

proof fn color_is_kept(start: Canvas, end: Canvas, recipe: [Step], rounds: Int, color: Rgb) {
  require is_kneading_of(end, start, recipe, rounds, :forward)

  claim pixels_of_color(end, color) == pixels_of_color(start, color)

  side = start.side
  spots_are_the_board(side)
  spots_are_shuffled(recipe, side, rounds)
  moved = spots(side).map(spot => after_rounds(recipe, side, spot, rounds))
  prove every i, spot in spots(side) {
    end.color(moved[i].x, moved[i].y) == start.color(spot.x, spot.y)
  }

  prove moved.count(spot => end.color(spot.x, spot.y) == color) == pixels_of_color(start, color)
}

// Kneaded planes still suit their palette.
pub proof fn numbers_are_kept(
  before: Canvas,
  after: [Plane],
  recipe: [Step],
  rounds: Int,
  direction: Direction,
) {
  require is_kneaded(before.planes, after, recipe, before.side, rounds, direction)
  require every plane in after { plane.side == before.side }

  claim if before.palette is some(colors) { after.size == 1 and is_numbered_by(after[0], colors) }

  if before.palette is some(colors) {
    prove every y in 0..before.side {
      every x in 0..before.side { after[0].at(x, y) < colors.size }
    } by {
      spot = Spot { x, y }
      other = if direction is :forward {
        source_of(recipe, before.side, rounds, spot)
      } else {
        after_rounds(recipe, before.side, spot, rounds)
      }

      prove after[0].at(spot.x, spot.y) == before.planes[0].at(other.x, other.y)
    }
  }
}
