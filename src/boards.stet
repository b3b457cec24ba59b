// Performs a recipe's steps on planes of bytes.
//
// A cut, a flip or a turn only changes how the planes are to be read, which the axes record. A fold
// or a stack reads them that way as it interleaves, so it's the only step that costs a pass.
part proofs/boards

import parallel
import ./shuffles { Crossing, pixel_in }
import ./canvases { Plane, band_height }
import ./geometry { Side, Spot, after_rounds, after_step, after_steps, is_inside }
import ./kneadings { is_kneaded }
import ./recipes { Direction, Step }
import ./strands { Axis, Strand }
import ./tracings

pub type Board {
  pub readonly side: Side,
  pub readonly planes: List<Plane>,
  pub readonly layout: Layout = Layout {},
  spare: Plane? = none,  // Each pass writes a plane to this, and swaps them.
}
  where 1 <= planes.size <= 4,
    planes.all(plane => plane.side == side),
    (spare?.side else side) == side,
    0 <= layout.x.start < side and 0 <= layout.y.start < side

// Where each pixel is stored. If it's transposed, a plane's rows hold the picture's columns.
pub data Layout { x: Axis = Axis {}, y: Axis = Axis {}, is_transposed: Bool = false }

// Which row of a plane holds each line of the picture.
pub fn Layout.across(self) -> Axis {
  if @is_transposed { @x } else { @y }
}

// Where each pixel of a line is in that row.
pub fn Layout.along(self) -> Axis {
  if @is_transposed { @y } else { @x }
}

// What a board means: one plane's byte for the pixel at a spot of the picture.
pub spec fn Board.at(self, channel: Int, spot: Spot) -> u8 {
  opaque

  plane = @planes.get(channel) else return 0
  (x, y) = (@layout.x.stored_at(spot.x, @side), @layout.y.stored_at(spot.y, @side))
  if @layout.is_transposed { plane.at(y, x) } else { plane.at(x, y) }
}

// Every byte of this board's picture is in the other's, where these steps put its pixel.
pub spec fn Board.leads_to(self, other: Board, steps: [Step]) -> Bool {
  every channel in 0..@planes.size {
    every spot: Spot {
      if is_inside(spot, @side) {
        other.at(channel, after_steps(steps, @side, spot)) == @at(channel, spot)
      }
    }
  }
}

pub spec fn Board.has_shape_of(self, other: Board) -> Bool {
  @side == other.side and @planes.size == other.planes.size
}

pub fn Board.new(take planes: List<Plane>) -> Board { Board { side: planes[0].side, planes } }

// Copies planes to a board, on all cores.
pub fn Board.copy_of(planes: [Plane]) -> Board {
  claim result.planes == planes and result.layout == Layout {}

  Board(planes.map(plane => copy_plane(plane)))
}

fn copy_plane(plane: Plane) -> Plane {
  claim result == plane

  Plane {
    side: plane.side,
    bands: parallel.filled_by(plane.bands.size, band => copy plane.bands[band]),
  }
}

// Performs one round of a recipe, or undoes one.
pub fn Board.knead(edit self, recipe: [Step], direction: Direction = :forward) {
  claim @has_shape_of(old self)
  claim match direction {
    :forward => (old self).leads_to(self, recipe)
    :backward => @leads_to(old self, recipe)
  }

  match direction {
    :forward => for step in recipe { @perform(step, direction) }
    :backward => for left, step in reverse recipe {
      @perform(step, direction)
      prove every spot: Spot {
        after_steps(recipe[left..], @side, spot)
          == after_steps(recipe[left + 1..], @side, after_step(step, @side, spot))
      } by {
        geometry.first_step_comes_first(recipe[left..], @side, spot)
      }
    }
  }
}

// A rectangle, of the picture or of its planes.
pub data Patch { left: Int, right: Int, top: Int, bottom: Int }

pub fn Patch.width(self) -> Int { @right - @left }

pub fn Patch.height(self) -> Int { @bottom - @top }

pub inline fn Patch.is_empty(self) -> Bool { @right <= @left or @bottom <= @top }

pub spec fn Patch.is_on(self, side: Int) -> Bool {
  0 <= @left <= @right <= side and 0 <= @top <= @bottom <= side
}

// The patches are where the spans of the part's lines cross those of the pixels along them.
pub spec fn Board.stores(self, part: Patch, patches: [Patch; 4]) -> Bool {
  (along, across) = (@layout.along(), @layout.across())
  (first, last) = if @layout.is_transposed {
    (part.top, part.bottom)
  } else {
    (part.left, part.right)
  }

  (first_line, last_line) = if @layout.is_transposed {
    (part.left, part.right)
  } else {
    (part.top, part.bottom)
  }

  every i, patch in patches {
    patch.left == (if i % 2 == 0 { along.span_start(first, last, @side) } else { 0 })
      and patch.right
        == (if i % 2 == 0 {
          along.span_end(first, last, @side)
        } else {
          along.wrapped(first, last, @side)
        })
      and patch.top == (if i < 2 { across.span_start(first_line, last_line, @side) } else { 0 })
      and patch.bottom
        == (if i < 2 {
          across.span_end(first_line, last_line, @side)
        } else {
          across.wrapped(first_line, last_line, @side)
        })
  }
}

// Returns the patches of the planes that hold a part of the picture. Three are usually empty.
pub inline fn Board.patches(self, part: Patch) -> [Patch; 4] {
  proved require part.is_on(@side), not part.is_empty()
  claim every patch in result { patch.is_on(@side) }
  claim every color: Int {
    stored = tracings.of_planes(@planes, @side)
    tracings.of_board(self).count(part, color)
      == stored.count(result[0], color)
        + stored.count(result[1], color)
        + stored.count(result[2], color)
        + stored.count(result[3], color)
  } by {
    tracings.patches_hold_the_part(self, part, result, color)
  }

  (xs, ys) =
    (@layout.x.spans(part.left, part.right, @side), @layout.y.spans(part.top, part.bottom, @side))
  (columns, rows) = if @layout.is_transposed { (ys, xs) } else { (xs, ys) }
  [
    crossing(columns[0], rows[0]),
    crossing(columns[1], rows[0]),
    crossing(columns[0], rows[1]),
    crossing(columns[1], rows[1]),
  ]
}

inline fn crossing(columns: (Int, Int), rows: (Int, Int)) -> Patch {
  Patch { left: columns.0, right: columns.1, top: rows.0, bottom: rows.1 }
}

fn Board.perform(edit self, step: Step, direction: Direction) {
  claim @has_shape_of(old self)
  claim every channel in 0..@planes.size {
    every spot: Spot {
      to = after_step(step, @side, spot)
      if is_inside(spot, @side) {
        match direction {
          :forward => @at(channel, to) == (old self).at(channel, spot)
          :backward => @at(channel, spot) == (old self).at(channel, to)
        }
      }
    }
  }

  side = @side
  is_forward = direction is :forward
  Layout { x, y, is_transposed } = @layout
  match step {
    :stack | :fold => if side > 1 {
      @rewrite(if is_forward { :layer(step is :fold) } else { :unlayer(step is :fold) })
      proof layering_is_undone(step, side)
    }
    :cut(at) => {
      left_width = side * at.part / at.whole
      @layout.x = x.skipping(if is_forward { left_width } else { side - left_width }, side)
    }
    :flip => @layout.x = x.reversing(side, side)
    :turn => @layout = Layout {
      x: if is_forward { y.reversing(side, side) } else { y },
      y: if is_forward { x } else { x.reversing(side, side) },
      is_transposed: not is_transposed,
    }
  }
}

// A pass over the planes. The Bool says that it's for a fold, and not for a stack.
type Pass = layer(Bool) | unlayer(Bool) | straighten

// Where in the picture a pass gets the pixel that it puts at `spot`.
spec fn Pass.source(self, side: Side, spot: Spot) -> Spot {
  match self {
    :layer(is_folded) => before_layering(is_folded, side, spot)
    :unlayer(is_folded) => after_step(if is_folded { :fold } else { :stack }, side, spot)
    :straighten => spot
  }
}

// A plane as it's to be read: as the picture's rows, or as its columns if it's transposed.
type Lines { plane: read Plane, across: Axis, along: Axis }

spec fn Lines.pixel(self, line: Int, index: Int) -> u8 {
  @plane.at(@along.stored_at(index, @plane.side), @across.stored_at(line, @plane.side))
}

spec fn Lines.can_make(self, line: Int, size: Int) -> Bool {
  size == @plane.side and 0 <= line < size and @across.fits(size) and @along.fits(size)
}

// The byte that a pass puts at an index of a line.
spec fn Lines.made_by(self, pass: Pass, is_transposed: Bool, line: Int, index: Int) -> u8 {
  opaque

  if not (0 <= line < @plane.side and 0 <= index < @plane.side) { return 0 }
  if is_transposed {
    from = pass.source(@plane.side, Spot { x: line, y: index })
    @pixel(from.x, from.y)
  } else {
    from = pass.source(@plane.side, Spot { x: index, y: line })
    @pixel(from.y, from.x)
  }
}

inline fn Lines.at(self, index: Int) -> Strand {
  Strand { line: @plane.row(@across.position(index, @plane.side)), axis: @along }
}

fn Board.rewrite(edit self, pass: Pass) {
  proved require @side > 1 or pass is :straighten
  proved require not (pass is :straighten and @layout.is_transposed)
  claim @has_shape_of(old self) and @layout == Layout { is_transposed: old @layout.is_transposed }
  claim every channel in 0..@planes.size {
    every spot: Spot {
      if is_inside(spot, @side) {
        @at(channel, spot) == (old self).at(channel, pass.source(@side, spot))
      }
    }
  }

  side = @side
  (across, along, is_transposed) = (@layout.across(), @layout.along(), @layout.is_transposed)
  spec before = @planes
  var spare = @take_spare()
  for channel, edit plane in @planes {
    invariant every other in 0..channel {
      lines = Lines { plane: before[other], across, along }
      @planes[other].side == side and every y in 0..side {
        every x in 0..side {
          @planes[other].at(x, y) == lines.made_by(pass, is_transposed, y, x)
        }
      }
    }

    write_plane(Lines { plane, across, along }, pass, is_transposed, edit spare)
    swap(edit plane, edit spare)
  }

  @spare = spare
  @layout = Layout { is_transposed }
}

inline fn Board.take_spare(edit self) -> Plane {
  claim result.side == @side

  @spare.take() else Plane.blank(@side)
}

inline fn write_plane(lines: Lines, pass: Pass, is_transposed: Bool, edit to: Plane) {
  proved require lines.can_make(0, to.side), to.side > 1 or pass is :straighten
  proved require not (pass is :straighten and is_transposed)
  claim to.side == old to.side
  claim every y in 0..to.side {
    every x in 0..to.side { to.at(x, y) == lines.made_by(pass, is_transposed, y, x) }
  }

  side = to.side
  to.bands.parallel_each((number, edit band) => {
    invariant every other, bytes in to.bands { bytes.size == canvases.band_size(side, other) }

    write_band(lines, pass, is_transposed, number * band_height, edit band)
  })
}

fn write_band(lines: Lines, pass: Pass, is_transposed: Bool, top: Int, edit band: [u8]) {
  spec height = min(band_height, lines.plane.side - top)
  proved require lines.can_make(top, lines.plane.side), band.size == lines.plane.side * height
  proved require lines.plane.side > 1 or pass is :straighten
  proved require not (pass is :straighten and is_transposed)
  claim every y in 0..height {
    every x in 0..lines.plane.side {
      pixel_in(band, lines.plane.side, x, y) == lines.made_by(pass, is_transposed, top + y, x)
    }
  }

  side = lines.plane.side
  for index in 0..min(band_height, side - top) {
    write_line(lines, pass, is_transposed, top + index, edit band.chunk(index, side))
  }
}

inline fn write_line(lines: Lines, pass: Pass, is_transposed: Bool, line: Int, edit to: [u8]) {
  proved require lines.can_make(line, to.size), to.size > 1 or pass is :straighten
  proved require not (pass is :straighten and is_transposed)
  claim every i in 0..to.size { to[i] == lines.made_by(pass, is_transposed, line, i) }

  match (pass, is_transposed) {
    (:layer(is_folded), false) => layered_row(lines, line, is_folded, edit to)
    (:layer(is_folded), true) => layered_column(lines, line, is_folded, edit to)
    (:unlayer(is_folded), false) => unlayered_row(lines, line, is_folded, edit to)
    (:unlayer(is_folded), true) => unlayered_column(lines, line, is_folded, edit to)
    (:straighten, _) => lines.at(line).copy_to(edit to)
  }
}

// Stretching merges each pair of rows into one that's twice as long, whose left half goes in the
// lower layer and whose right half goes in the upper. An odd side's bottom row goes between them.

fn layered_row(rows: Lines, y: Int, is_folded: Bool, edit to: [u8]) {
  proved require rows.can_make(y, to.size), to.size > 1
  claim every i in 0..to.size { to[i] == rows.made_by(:layer(is_folded), false, y, i) }

  side = to.size
  height = side / 2
  if y >= side - height {
    pair = y - (side - height)
    strands.interleave(rows.at(2 * pair), rows.at(2 * pair + 1), edit to)
  } else if y == height {
    rows.at(side - 1).copy_to(edit to)
  } else if is_folded {
    pair = height - 1 - y
    strands.interleave(
      rows.at(2 * pair + 1).reversing(side),
      rows.at(2 * pair).reversing(side),
      edit to,
    )
  } else {
    odd = side % 2
    strands.interleave(
      rows.at(2 * y + odd).skipping(height),
      rows.at(2 * y + 1 - odd).skipping(height + odd),
      edit to,
    )
  }
}

fn unlayered_row(rows: Lines, y: Int, is_folded: Bool, edit to: [u8]) {
  proved require rows.can_make(y, to.size), to.size > 1
  claim every i in 0..to.size { to[i] == rows.made_by(:unlayer(is_folded), false, y, i) }

  side = to.size
  height = side / 2
  (pair, parity) = (y / 2, y % 2)
  if pair == height { return rows.at(height).copy_to(edit to) }
  left_width = (side - parity + 1) / 2
  upper = if is_folded { rows.at(height - 1 - pair).reversing(side) } else { rows.at(pair) }
  rows.at(side - height + pair).skipping(parity).copy_alternate_to(edit to[..left_width])
  upper.skipping((side + parity) % 2).copy_alternate_to(edit to[left_width..])
}

// Column 2x of the stretched dough is the even pixels of column x, and column 2x + 1 the odd ones.

fn layered_column(columns: Lines, x: Int, is_folded: Bool, edit to: [u8]) {
  proved require columns.can_make(x, to.size), to.size > 1
  claim every i in 0..to.size { to[i] == columns.made_by(:layer(is_folded), true, x, i) }

  side = to.size
  height = side / 2
  right = if is_folded { 2 * side - 1 - x } else { side + x }
  upper = columns.at(right / 2).skipping(right % 2)
  (if is_folded { upper.reversing(2 * height - 1) } else { upper }).copy_alternate_to(
    edit to[..height]
  )
  columns.at(x / 2).skipping(x % 2).copy_alternate_to(edit to[side - height..])
  if side % 2 == 1 { to[height] = columns.at(x).at(side - 1) }
}

fn unlayered_column(columns: Lines, x: Int, is_folded: Bool, edit to: [u8]) {
  proved require columns.can_make(x, to.size), to.size > 1
  claim every i in 0..to.size { to[i] == columns.made_by(:unlayer(is_folded), true, x, i) }

  side = to.size
  height = side / 2
  strands.interleave(
    stretched_column(columns, 2 * x, is_folded),
    stretched_column(columns, 2 * x + 1, is_folded),
    edit to[..2 * height],
  )

  if side % 2 == 1 { to[side - 1] = columns.at(x).at(height) }
}

// Finds a column of the stretched dough, once that's in layers.
inline fn stretched_column(columns: Lines, x: Int, is_folded: Bool) -> Strand {
  side = columns.plane.side
  if x < side { return columns.at(x).skipping(side - side / 2) }
  if is_folded { columns.at(2 * side - 1 - x).reversing(side / 2) } else { columns.at(x - side) }
}

// Moves the pixels so that the planes can be read as they are.
pub fn Board.settle(edit self) {
  claim @has_shape_of(old self) and @layout == Layout {}
  claim (old self).leads_to(self, [])

  if @layout.is_transposed { @transpose() }
  if @layout != Layout {} { @rewrite(:straighten) }
}

fn Board.transpose(edit self) {
  proved require @layout.is_transposed
  claim @has_shape_of(old self) and not @layout.is_transposed
  claim every channel in 0..@planes.size {
    every spot: Spot {
      if is_inside(spot, @side) { @at(channel, spot) == (old self).at(channel, spot) }
    }
  }

  spec (side, before) = (@side, @planes)
  var spare = @take_spare()
  for channel, edit plane in @planes {
    invariant every other in 0..channel {
      @planes[other].side == side and every y in 0..side {
        every x in 0..side { @planes[other].at(x, y) == before[other].at(y, x) }
      }
    }

    transpose_plane(plane, edit spare)
    swap(edit plane, edit spare)
  }

  @spare = spare
  @layout.is_transposed = false
}

inline fn transpose_plane(from: Plane, edit to: Plane) {
  proved require to.side == from.side
  claim to.side == from.side
  claim every y in 0..to.side {
    every x in 0..to.side { to.at(x, y) == from.at(y, x) }
  }

  spec side = to.side
  to.bands.parallel_each((number, edit band) => {
    invariant every y in 0..min(number * band_height, side) {
      every x in 0..side {
        pixel_in(to.bands[y / band_height], side, x, y % band_height) == from.at(y, x)
      }
    }

    transpose_band(from, number * band_height, edit band)
  })
}

// Makes a band's rows from the columns that begin with `top`.
fn transpose_band(plane: Plane, top: Size, edit band: [u8]) {
  spec height = min(band_height, plane.side - top)
  proved require top < plane.side
  claim every y in 0..height {
    every x in 0..plane.side { pixel_in(band, plane.side, x, y) == plane.at(top + y, x) }
  }

  side = plane.side
  for number, from in plane.bands {
    invariant every y in 0..height {
      every x in 0..min(number * band_height, side) {
        pixel_in(band, side, x, y) == plane.at(top + y, x)
      }
    }

    left = number * band_height
    shuffles.transpose(
      from,
      edit band,
      Crossing { side, top, left },
      min(band_height, side - top),
      min(band_height, side - left),
    )
  }
}

// The board's picture is `start`, kneaded for this many rounds.
pub spec fn Board.shows(
  self,
  start: [Plane],
  recipe: [Step],
  rounds: Int,
  direction: Direction,
) -> Bool {
  start.size == @planes.size and every channel in 0..start.size {
    every spot: Spot {
      to = after_rounds(recipe, @side, spot, rounds)
      if is_inside(spot, @side) {
        match direction {
          :forward => @at(channel, to) == start[channel].at(spot.x, spot.y)
          :backward => @at(channel, spot) == start[channel].at(to.x, to.y)
        }
      }
    }
  }
}

pub fn knead(
  take planes: List<Plane>,
  recipe: [Step],
  rounds: Size,
  direction: Direction = :forward,
) -> List<Plane> {
  claim is_kneaded(old planes, result, recipe, (old planes)[0].side, rounds, direction)
  claim every plane in result { plane.side == (old planes)[0].side }

  spec start = planes
  var board = Board(planes)
  for round in 0..rounds {
    invariant board.side == start[0].side and board.shows(start, recipe, round, direction)

    spec before = board
    board.knead(recipe, direction)
    proof one_more_round(start, before, board, recipe, round, direction)
  }

  board.settle()
  take board.planes
}
