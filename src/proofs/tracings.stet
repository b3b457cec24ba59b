// Why a rectangle of a board's picture has the pixels of the patches that store it.
part of tracings

pub proof fn row_splits(tracing: Tracing, y: Int, left: Int, middle: Int, right: Int, color: Int) {
  require left <= middle <= right
  decreases right - middle

  claim tracing.in_row(y, left, right, color)
    == tracing.in_row(y, left, middle, color) + tracing.in_row(y, middle, right, color)

  if middle < right { row_splits(tracing, y, left, middle, right - 1, color) }
}

pub proof fn rows_split(
  tracing: Tracing,
  top: Int,
  middle: Int,
  bottom: Int,
  left: Int,
  right: Int,
  color: Int,
) {
  require top <= middle <= bottom
  decreases bottom - middle

  claim tracing.in_rows(top, bottom, left, right, color)
    == tracing.in_rows(top, middle, left, right, color)
      + tracing.in_rows(middle, bottom, left, right, color)

  if middle < bottom {
    rows_split(tracing, top, middle, bottom - 1, left, right, color)
  }
}

pub proof fn no_columns_no_pixels(
  tracing: Tracing,
  top: Int,
  bottom: Int,
  left: Int,
  right: Int,
  color: Int,
) {
  require right <= left
  decreases bottom - top

  claim tracing.in_rows(top, bottom, left, right, color) == 0

  if top < bottom {
    no_columns_no_pixels(tracing, top, bottom - 1, left, right, color)
  }
}

// The picture read through two axes.
spec fn viewed(stored: Tracing, x_axis: Axis, y_axis: Axis, side: Side) -> Tracing {
  opaque

  claim every y in 0..side {
    every x in 0..side {
      result.at(x, y) == stored.at(x_axis.stored_at(x, side), y_axis.stored_at(y, side))
    }
  }

  Tracing {
    rows: range_list(0, side).map(
      y => range_list(0, side)
        .map(x => stored.at(x_axis.stored_at(x, side), y_axis.stored_at(y, side)))
    ),
  }
}

proof fn row_is_in_spans(
  seen: Tracing,
  y: Int,
  stored: Tracing,
  stored_y: Int,
  axis: Axis,
  side: Side,
  from: Int,
  to: Int,
  color: Int,
) {
  require axis.fits(side), 0 <= from < to <= side
  require every x in 0..side {
    seen.at(x, y) == stored.at(axis.stored_at(x, side), stored_y)
  }

  decreases to - from

  (start, end, wrapped) =
    (axis.span_start(from, to, side), axis.span_end(from, to, side), axis.wrapped(from, to, side))
  claim seen.in_row(y, from, to, color)
    == stored.in_row(stored_y, start, end, color) + stored.in_row(stored_y, 0, wrapped, color)

  // Leave out the pixel that's stored last.
  if to - from > 1 and axis.is_reversed {
    row_is_in_spans(seen, y, stored, stored_y, axis, side, from + 1, to, color)
    row_splits(seen, y, from, from + 1, to, color)
  } else if to - from > 1 {
    row_is_in_spans(seen, y, stored, stored_y, axis, side, from, to - 1, color)
  }
}

spec fn in_spans(
  stored: Tracing,
  top: Int,
  bottom: Int,
  axis: Axis,
  side: Side,
  from: Int,
  to: Int,
  color: Int,
) -> Int {
  stored.in_rows(top, bottom, axis.span_start(from, to, side), axis.span_end(from, to, side), color)
    + stored.in_rows(top, bottom, 0, axis.wrapped(from, to, side), color)
}

proof fn rows_are_in_spans(
  seen: Tracing,
  stored: Tracing,
  along: Axis,
  across: Axis,
  side: Side,
  top: Int,
  bottom: Int,
  left: Int,
  right: Int,
  color: Int,
) {
  require along.fits(side), across.fits(side), 0 <= left < right <= side, 0 <= top < bottom <= side
  require every y in 0..side {
    every x in 0..side {
      seen.at(x, y) == stored.at(along.stored_at(x, side), across.stored_at(y, side))
    }
  }

  decreases bottom - top

  claim seen.in_rows(top, bottom, left, right, color)
    == in_spans(
      stored,
      across.span_start(top, bottom, side),
      across.span_end(top, bottom, side),
      along,
      side,
      left,
      right,
      color,
    ) + in_spans(stored, 0, across.wrapped(top, bottom, side), along, side, left, right, color)

  y = if across.is_reversed { top } else { bottom - 1 }
  row_is_in_spans(seen, y, stored, across.stored_at(y, side), along, side, left, right, color)
  if bottom - top > 1 and across.is_reversed {
    rows_are_in_spans(seen, stored, along, across, side, top + 1, bottom, left, right, color)
    rows_split(seen, top, top + 1, bottom, left, right, color)
  } else if bottom - top > 1 {
    rows_are_in_spans(seen, stored, along, across, side, top, bottom - 1, left, right, color)
  }
}

// A rectangle with one more column has that column's pixels too.
proof fn column_is_a_row(
  one: Tracing,
  other: Tracing,
  top: Int,
  bottom: Int,
  left: Int,
  right: Int,
  color: Int,
) {
  require left < right, every y in top..bottom { one.at(right - 1, y) == other.at(y, right - 1) }
  decreases bottom - top

  claim one.in_rows(top, bottom, left, right, color)
    == one.in_rows(top, bottom, left, right - 1, color)
      + other.in_row(right - 1, top, bottom, color)

  if top < bottom {
    column_is_a_row(one, other, top, bottom - 1, left, right, color)
  }
}

proof fn transposing_keeps_counts(
  one: Tracing,
  other: Tracing,
  top: Int,
  bottom: Int,
  left: Int,
  right: Int,
  color: Int,
) {
  require every y in top..bottom {
    every x in left..right { one.at(x, y) == other.at(y, x) }
  }

  decreases right - left

  claim one.in_rows(top, bottom, left, right, color)
    == other.in_rows(left, right, top, bottom, color)

  if left < right {
    transposing_keeps_counts(one, other, top, bottom, left, right - 1, color)
    column_is_a_row(one, other, top, bottom, left, right, color)
  }
}

pub proof fn board_shows_its_planes(board: Board) {
  (side, layout) = (board.side, board.layout)
  claim every y in 0..side {
    every x in 0..side {
      (column, row) = (layout.x.stored_at(x, side), layout.y.stored_at(y, side))
      of_board(board).at(x, y)
        == if layout.is_transposed {
          of_planes(board.planes, side).at(row, column)
        } else {
          of_planes(board.planes, side).at(column, row)
        }
    }
  } by {
    (column, row) = (layout.x.stored_at(x, side), layout.y.stored_at(y, side))
    prove range_list(0, board.planes.size).map(channel => board.at(channel, Spot { x, y }))
      == board.planes.map(plane => if layout.is_transposed {
        plane.at(row, column)
      } else {
        plane.at(column, row)
      })
  }
}

pub proof fn patches_hold_the_part(board: Board, part: Patch, patches: [Patch; 4], color: Int) {
  require part.is_on(board.side), not part.is_empty(), board.stores(part, patches)

  stored = of_planes(board.planes, board.side)
  claim of_board(board).count(part, color)
    == stored.count(patches[0], color)
      + stored.count(patches[1], color)
      + stored.count(patches[2], color)
      + stored.count(patches[3], color)

  (side, layout) = (board.side, board.layout)
  board_shows_its_planes(board)
  if layout.is_transposed {
    columns = viewed(stored, layout.y, layout.x, side)
    transposing_keeps_counts(
      of_board(board),
      columns,
      part.top,
      part.bottom,
      part.left,
      part.right,
      color,
    )
    rows_are_in_spans(
      columns, stored, layout.y, layout.x, side, part.left, part.right, part.top, part.bottom,
      color,
    )
  } else {
    rows_are_in_spans(
      of_board(board),
      stored,
      layout.x,
      layout.y,
      side,
      part.top,
      part.bottom,
      part.left,
      part.right,
      color,
    )
  }
}

proof fn same_bytes_same_number(one: Board, from: Spot, other: Board, to: Spot) {
  require other.has_shape_of(one),
    geometry.is_inside(from, one.side),
    geometry.is_inside(to, one.side)
  require every channel in 0..one.planes.size { other.at(channel, to) == one.at(channel, from) }

  claim of_board(other).at(to.x, to.y) == of_board(one).at(from.x, from.y)
}

pub proof fn board_is_kneaded(before: Board, now: Board, recipe: [Step]) {
  require now.has_shape_of(before), before.leads_to(now, recipe)

  side = now.side
  claim of_board(now) == of_board(before).kneaded_once(recipe, side)

  prove every y in 0..side {
    every x in 0..side {
      of_board(now).at(x, y) == of_board(before).at_source(recipe, side, x, y)
    }
  } by {
    same_bytes_same_number(before, source_of(recipe, side, 1, Spot { x, y }), now, Spot { x, y })
  }
}

pub proof fn board_is_unmoved(before: Board, now: Board) {
  require now.has_shape_of(before), before.leads_to(now, [])

  claim of_board(now) == of_board(before)

  prove every y in 0..now.side {
    every x in 0..now.side { of_board(now).at(x, y) == of_board(before).at(x, y) }
  } by {
    same_bytes_same_number(before, Spot { x, y }, now, Spot { x, y })
  }
}

pub proof fn settled_board_is_its_planes(board: Board) {
  require board.layout == boards.Layout {}

  claim of_board(board) == of_planes(board.planes, board.side)

  board_shows_its_planes(board)
}

pub proof fn planes_have_its_colors(board: Board, colors: Int) {
  (side, layout) = (board.side, board.layout)

  require of_board(board).is_below(colors, side)

  claim of_planes(board.planes, side).is_below(colors, side)

  board_shows_its_planes(board)
  prove every row in 0..side {
    every column in 0..side { 0 <= of_planes(board.planes, side).at(column, row) < colors }
  } by {
    (x, y) = if layout.is_transposed { (row, column) } else { (column, row) }
    prove 0 <= of_board(board).at(index_at(layout.x, x, side), index_at(layout.y, y, side)) < colors
  }
}

// Which pixel of a line is stored at a position.
spec fn index_at(axis: Axis, position: Int, side: Int) -> Int {
  claim if axis.fits(side) and 0 <= position < side {
    0 <= result < side and axis.stored_at(result, side) == position
  }

  distance = if axis.is_reversed { axis.start - position } else { position - axis.start }
  if distance < 0 { distance + side } else { distance }
}

pub proof fn kneading_adds_no_color(tracing: Tracing, recipe: [Step], side: Side, colors: Int) {
  require tracing.is_below(colors, side)

  claim tracing.kneaded_once(recipe, side).is_below(colors, side)
}

pub proof fn laps_repeat(start: Tracing, recipe: [Step], side: Side, lap: Int, rounds: Int) {
  require lap > 0, rounds >= 0, start.kneaded(recipe, side, lap) == start
  decreases rounds

  claim start.kneaded(recipe, side, rounds) == start.kneaded(recipe, side, rounds % lap)

  if rounds >= lap { laps_repeat(start, recipe, side, lap, rounds - lap) }
}
