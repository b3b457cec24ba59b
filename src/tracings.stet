// A picture as numbers, for claims about how they're counted. None of this is compiled.
part proofs/tracings

import ./boards { Board, Patch }
import ./canvases { Plane }
import ./geometry { Side, Spot }
import ./kneadings { source_of }
import ./recipes { Step }
import ./strands { Axis }

// The number of each pixel's color, row by row.
pub spec data Tracing { rows: List<List<Int>> }

pub spec fn Tracing.at(self, x: Int, y: Int) -> Int {
  opaque

  if @rows.get(y) is some(row) { row.get(x) else 0 } else { 0 }
}

pub spec fn Tracing.is_square(self, side: Int) -> Bool {
  opaque

  @rows.size == side and every row in @rows { row.size == side }
}

// Every number is from 0 up to `colors`.
pub spec fn Tracing.is_below(self, colors: Int, side: Int) -> Bool {
  every y in 0..side {
    every x in 0..side { 0 <= @at(x, y) < colors }
  }
}

// The number whose bytes the planes have for a pixel, with the highest first.
pub spec fn number_in(planes: [Plane], x: Int, y: Int) -> Int {
  opaque

  big_endian(planes.map(plane => plane.at(x, y)))
}

// The planes as they're stored.
pub spec fn of_planes(planes: [Plane], side: Side) -> Tracing {
  opaque

  claim result.is_square(side)
  claim every y in 0..side {
    every x in 0..side { result.at(x, y) == number_in(planes, x, y) }
  }

  Tracing {
    rows: range_list(0, side).map(y => range_list(0, side).map(x => number_in(planes, x, y))),
  }
}

spec fn number_on(board: Board, x: Int, y: Int) -> Int {
  opaque

  if not (0 <= x < board.side and 0 <= y < board.side) { return 0 }
  big_endian(range_list(0, board.planes.size).map(channel => board.at(channel, Spot { x, y })))
}

// The picture that a board shows.
pub spec fn of_board(board: Board) -> Tracing {
  opaque

  claim result.is_square(board.side)
  claim every y in 0..board.side {
    every x in 0..board.side { result.at(x, y) == number_on(board, x, y) }
  }

  Tracing {
    rows: range_list(0, board.side)
      .map(y => range_list(0, board.side).map(x => number_on(board, x, y))),
  }
}

// How many pixels of a color a row has, from `left` up to `right`.
pub spec fn Tracing.in_row(self, y: Int, left: Int, right: Int, color: Int) -> Int {
  decreases right - left
  claim 0 <= result <= max(right - left, 0)

  if right <= left {
    0
  } else {
    @in_row(y, left, right - 1, color) + Int(@at(right - 1, y) == color)
  }
}

pub spec fn Tracing.in_rows(self, top: Int, bottom: Int, left: Int, right: Int, color: Int) -> Int {
  decreases bottom - top
  claim result >= 0

  if bottom <= top {
    0
  } else {
    @in_rows(top, bottom - 1, left, right, color) + @in_row(bottom - 1, left, right, color)
  }
}

// How many pixels of a color a rectangle has.
pub spec fn Tracing.count(self, patch: Patch, color: Int) -> Int {
  @in_rows(patch.top, patch.bottom, patch.left, patch.right, color)
}

// The picture after one round.
pub spec fn Tracing.kneaded_once(self, recipe: [Step], side: Side) -> Tracing {
  opaque

  claim result.is_square(side)
  claim every y in 0..side {
    every x in 0..side { result.at(x, y) == @at_source(recipe, side, x, y) }
  }

  Tracing {
    rows: range_list(0, side)
      .map(y => range_list(0, side).map(x => @at_source(recipe, side, x, y))),
  }
}

spec fn Tracing.at_source(self, recipe: [Step], side: Side, x: Int, y: Int) -> Int {
  opaque

  if not (0 <= x < side and 0 <= y < side) { return 0 }
  from = source_of(recipe, side, 1, Spot { x, y })
  @at(from.x, from.y)
}

pub spec fn Tracing.kneaded(self, recipe: [Step], side: Side, rounds: Int) -> Tracing {
  if rounds <= 0 {
    self
  } else {
    @kneaded(recipe, side, rounds - 1).kneaded_once(recipe, side)
  }
}
