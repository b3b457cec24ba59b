// Performs a recipe's steps on planes of bytes.
//
// A cut, a flip or a turn only changes how the planes are to be read, which the axes record. A fold
// or a stack reads them that way as it interleaves, so it's the only step that costs a pass.
import ./shuffles
import ./canvases { Plane, band_height }
import ./geometry { Side }
import ./plain_kneading
import ./recipes { Direction, Step }
import ./strands { Axis, Strand }

pub type Board {
  pub readonly side: Side,
  pub readonly planes: List<Plane>,
  pub readonly layout: Layout = Layout {},
  spare: Plane? = none,  // Each pass writes a plane to this, and swaps them.
}
  where 1 <= planes.size <= 4,
    planes.all(plane => plane.side == side),
    (spare?.side else side) == side,
    0 <= layout.x.start < side and 0 <= layout.y.start < side

// Where each pixel is stored. If it's transposed, a plane's rows hold the picture's columns.
pub data Layout { x: Axis = Axis {}, y: Axis = Axis {}, is_transposed: Bool = false }

// Which row of a plane holds each line of the picture.
pub fn Layout.across(self) -> Axis {
  if @is_transposed { @x } else { @y }
}

// Where each pixel of a line is in that row.
pub fn Layout.along(self) -> Axis {
  if @is_transposed { @y } else { @x }
}

pub fn Board.new(take planes: List<Plane>) -> Board { Board { side: planes[0].side, planes } }

// Copies planes to a board, on all cores.
pub fn Board.copy_of(planes: [Plane]) -> Board {
  Board(planes.map(plane => {
    Plane.filled_by(plane.side, (band, edit bytes) => bytes.copy_from(plane.bands[band]))
  }))
}

// Performs one round of a recipe, or undoes one.
pub fn Board.knead(edit self, recipe: [Step], direction: Direction = :forward) {
  match direction {
    :forward => for step in recipe { @perform(step, direction) }
    :backward => for step in reverse recipe { @perform(step, direction) }
  }
}

// A rectangle, of the picture or of its planes.
pub data Patch { left: Int, right: Int, top: Int, bottom: Int }

pub fn Patch.width(self) -> Int { @right - @left }

pub fn Patch.height(self) -> Int { @bottom - @top }

// Calls `visit` with each of the patches of the planes that hold a part of the picture.
pub inline fn Board.each_patch(self, part: Patch, visit: fn(Patch)) {
  @layout.x.each_span(part.left, part.right, @side, (left, right) => {
    @layout.y.each_span(part.top, part.bottom, @side, (top, bottom) => {
      visit(
        if @layout.is_transposed {
          Patch { left: top, right: bottom, top: left, bottom: right }
        } else {
          Patch { left, right, top, bottom }
        }
      )
    })
  })
}

// Returns each pixel's number, row by row. This is what a board means, and it's only for checking.
fn Board.numbers(self) -> List<u32> {
  List.filled_by(@side * @side, at => {
    x = @layout.x.position(at % @side, @side)
    y = @layout.y.position(at / @side, @side)
    if @layout.is_transposed {
      canvases.number_at(@planes, y, x)
    } else {
      canvases.number_at(@planes, x, y)
    }
  })
}

fn Board.perform(edit self, step: Step, direction: Direction) {
  tested claim match direction {
    :forward => plain_kneading.is_moved_by(step, @side, (old self).numbers(), @numbers())
    :backward => plain_kneading.is_moved_by(step, @side, @numbers(), (old self).numbers())
  }

  side = @side
  is_forward = direction is :forward
  Layout { x, y, is_transposed } = @layout
  match step {
    :stack | :fold => if side > 1 { @layer(step is :fold, is_forward) }
    :cut(at) => {
      left_width = side * at.part / at.whole
      @layout.x = x.skipping(if is_forward { left_width } else { side - left_width }, side)
    }
    :flip => @layout.x = x.reversing(side, side)
    :turn => @layout = Layout {
      x: if is_forward { y.reversing(side, side) } else { y },
      y: if is_forward { x } else { x.reversing(side, side) },
      is_transposed: not is_transposed,
    }
  }
}

fn Board.layer(edit self, is_folded: Bool, is_forward: Bool) {
  match (is_forward, @layout.is_transposed) {
    (true, false) => @rewrite((from, y, edit to) => layered_row(from, y, is_folded, edit to))
    (true, true) => @rewrite((from, x, edit to) => layered_column(from, x, is_folded, edit to))
    (false, false) => @rewrite((from, y, edit to) => unlayered_row(from, y, is_folded, edit to))
    (false, true) => @rewrite((from, x, edit to) => unlayered_column(from, x, is_folded, edit to))
  }
}

// A plane as it's to be read: as the picture's rows, or as its columns if it's transposed.
type Lines { plane: read Plane, across: Axis, along: Axis }

inline fn Lines.at(self, index: Int) -> Strand {
  Strand { line: @plane.row(@across.position(index, @plane.side)), axis: @along }
}

// Replaces each line of each plane by what `write` makes, given the old lines and its number.
inline fn Board.rewrite(edit self, write: pure fn(Lines, Int, edit [u8])) {
  side = @side
  (across, along) = (@layout.across(), @layout.along())
  @replace_bands((plane, top, edit band) => {
    lines = Lines { plane, across, along }
    for index in 0..band.size / side { write(lines, top + index, edit band.chunk(index, side)) }
  })

  @layout = Layout { is_transposed: @layout.is_transposed }
}

// Replaces each band of each plane by what `write` makes, given the old plane and the band's top.
inline fn Board.replace_bands(edit self, write: pure fn(Plane, Int, edit [u8])) {
  var spare = @spare.take() else Plane.filled_by(@side, (_, edit _) => {})
  for edit plane in @planes {
    spare.write_bands((number, edit band) => write(plane, number * band_height, edit band))
    swap(edit plane, edit spare)
  }

  @spare = spare
}

// Stretching merges each pair of rows into one that's twice as long, whose left half goes in the
// lower layer and whose right half goes in the upper. An odd side's bottom row goes between them.

fn layered_row(rows: Lines, y: Int, is_folded: Bool, edit to: [u8]) {
  side = to.size
  height = side / 2
  if y >= side - height {
    pair = y - (side - height)
    strands.interleave(rows.at(2 * pair), rows.at(2 * pair + 1), edit to)
  } else if y == height {
    rows.at(side - 1).copy_to(edit to)
  } else if is_folded {
    pair = height - 1 - y
    strands.interleave(
      rows.at(2 * pair + 1).reversing(side),
      rows.at(2 * pair).reversing(side),
      edit to,
    )
  } else {
    odd = side % 2
    strands.interleave(
      rows.at(2 * y + odd).skipping(height),
      rows.at(2 * y + 1 - odd).skipping(height + odd),
      edit to,
    )
  }
}

fn unlayered_row(rows: Lines, y: Int, is_folded: Bool, edit to: [u8]) {
  side = to.size
  height = side / 2
  (pair, parity) = (y / 2, y % 2)
  if pair == height { return rows.at(height).copy_to(edit to) }
  left_width = (side - parity + 1) / 2
  upper = if is_folded { rows.at(height - 1 - pair).reversing(side) } else { rows.at(pair) }
  rows.at(side - height + pair).skipping(parity).copy_alternate_to(edit to[..left_width])
  upper.skipping((side + parity) % 2).copy_alternate_to(edit to[left_width..])
}

// Column 2x of the stretched dough is the even pixels of column x, and column 2x + 1 the odd ones.

fn layered_column(columns: Lines, x: Int, is_folded: Bool, edit to: [u8]) {
  side = to.size
  height = side / 2
  right = if is_folded { 2 * side - 1 - x } else { side + x }
  upper = columns.at(right / 2).skipping(right % 2)
  (if is_folded { upper.reversing(2 * height - 1) } else { upper }).copy_alternate_to(
    edit to[..height]
  )
  columns.at(x / 2).skipping(x % 2).copy_alternate_to(edit to[side - height..])
  if side % 2 == 1 { to[height] = columns.at(x).at(side - 1) }
}

fn unlayered_column(columns: Lines, x: Int, is_folded: Bool, edit to: [u8]) {
  side = to.size
  height = side / 2
  strands.interleave(
    stretched_column(columns, 2 * x, is_folded),
    stretched_column(columns, 2 * x + 1, is_folded),
    edit to[..2 * height],
  )

  if side % 2 == 1 { to[side - 1] = columns.at(x).at(height) }
}

// Finds a column of the stretched dough, once that's in layers.
inline fn stretched_column(columns: Lines, x: Int, is_folded: Bool) -> Strand {
  side = columns.plane.side
  if x < side { return columns.at(x).skipping(side - side / 2) }
  if is_folded { columns.at(2 * side - 1 - x).reversing(side / 2) } else { columns.at(x - side) }
}

// Moves the pixels so that the planes can be read as they are.
pub fn Board.settle(edit self) {
  tested claim @numbers() == (old self).numbers() and @layout == Layout {}

  side = @side
  if @layout.is_transposed {
    @replace_bands((plane, top, edit band) => {
      for number, from in plane.bands {
        shuffles.transpose(
          from[top..],
          edit band[number * band_height..],
          side,
          band.size / side,
          from.size / side,
        )
      }
    })

    @layout.is_transposed = false
  }

  if @layout != Layout {} { @rewrite((rows, y, edit to) => rows.at(y).copy_to(edit to)) }
}

pub fn knead(
  take planes: List<Plane>,
  recipe: [Step],
  rounds: Size,
  direction: Direction = :forward,
) -> List<Plane> {
  var board = Board(planes)
  for _ in 0..rounds { board.knead(recipe, direction) }
  board.settle()
  take board.planes
}
