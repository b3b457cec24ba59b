// Performs a recipe's steps on a square of pixels, a row or a block at a time.
import ./geometry { Side, Spot }
import ./recipes { Step }
import ./shuffles

// The pixels go row by row from the top. Each is a color, or any other number to be carried along.
pub data Dough { side: Side, pixels: List<u32> } where pixels.size == side * side

// Returns dough in which each pixel holds its own position.
pub fn Dough.numbered(side: Side) -> Dough {
  Dough { side, pixels: List.filled_by(side * side, at => u32(at)) }
}

pub type Direction = forward | backward

// Dough with room to work on it, so that a step allocates nothing. Each step writes `pixels` to
// `spare` and swaps them. `strip` holds one stretched row, and stays in the cache.
pub type Board {
  pub readonly side: Side,
  pub readonly pixels: List<u32>,
  spare: List<u32>,
  strip: List<u32>,
} where pixels.size == side * side, spare.size == pixels.size, strip.size == 2 * side

pub fn Board.new(take dough: Dough) -> Board {
  Dough { side, pixels } = take dough
  Board {
    side,
    pixels,
    spare: List.filled(side * side, u32(0)),
    strip: List.filled(2 * side, u32(0)),
  }
}

pub fn Board.into_dough(take self) -> Dough { Dough { side: @side, pixels: take @pixels } }

// Performs one round of a recipe, or undoes one.
pub fn Board.knead(edit self, recipe: [Step], direction: Direction = :forward) {
  match direction {
    :forward => for step in recipe { @perform(step, direction) }
    :backward => for step in reverse recipe { @perform(step, direction) }
  }
}

pub fn knead(
  take dough: Dough,
  recipe: [Step],
  rounds: Size,
  direction: Direction = :forward,
) -> Dough {
  var board = Board(dough)
  for _ in 0..rounds { board.knead(recipe, direction) }
  board.into_dough()
}

fn Board.perform(edit self, step: Step, direction: Direction) {
  tested claim match direction {
    :forward => is_moved_by(step, @side, old @pixels, @pixels)
    :backward => is_moved_by(step, @side, @pixels, old @pixels)
  }

  side = @side
  is_forward = direction is :forward
  match step {
    :stack | :fold => if is_forward {
      stretch_and_layer(@pixels, edit @spare, edit @strip, side, step is :fold)
    } else {
      unlayer_and_squeeze(@pixels, edit @spare, edit @strip, side, step is :fold)
    }
    :cut(at) => {
      left_width = side * at.part / at.whole
      swap_pieces(
        @pixels,
        edit @spare,
        side,
        if is_forward { left_width } else { side - left_width },
      )
    }
    :turn => shuffles.quarter_turn(@pixels, edit @spare, side, is_forward)
    :flip => for y in 0..side {
      shuffles.copy_reversed(@pixels[y * side..][..side], edit @spare[y * side..][..side])
    }
  }

  swap(edit @pixels, edit @spare)
}

pub fn is_moved_by(step: Step, side: Side, before: [u32], after: [u32]) -> Bool {
  for at, pixel in before {
    to = geometry.destination(step, side, Spot { x: at % side, y: at / side })
    if after[to.y * side + to.x] != pixel { return false }
  }

  true
}

// Returns where the left and the right half of a stretched row start, once they're in layers.
inline fn layer_starts(row: Int, side: Side, is_folded: Bool) -> (Int, Int) {
  height = side / 2
  ((side - height + row) * side, side * if is_folded { height - 1 - row } else { row })
}

simd fn stretch_and_layer(
  from: [u32],
  edit to: [u32],
  edit strip: [u32],
  side: Side,
  is_folded: Bool,
) {
  for row in 0..side / 2 {
    pair = from[2 * row * side..][..2 * side]
    shuffles.interleave(pair[..side], pair[side..], edit strip)
    (lower, upper) = layer_starts(row, side, is_folded)
    to[lower..][..side].copy_from(strip[..side])
    copy_row(strip[side..], edit to[upper..][..side], is_folded)
  }

  if side % 2 == 1 {
    to[side / 2 * side..][..side].copy_from(from[(side - 1) * side..])
  }
}

simd fn unlayer_and_squeeze(
  from: [u32],
  edit to: [u32],
  edit strip: [u32],
  side: Side,
  is_folded: Bool,
) {
  for row in 0..side / 2 {
    (lower, upper) = layer_starts(row, side, is_folded)
    strip[..side].copy_from(from[lower..][..side])
    copy_row(from[upper..][..side], edit strip[side..], is_folded)
    edit pair = to[2 * row * side..][..2 * side]
    shuffles.deinterleave(strip, edit pair[..side], edit pair[side..])
  }

  if side % 2 == 1 {
    to[(side - 1) * side..].copy_from(from[side / 2 * side..][..side])
  }
}

inline fn copy_row(from: [u32], edit to: [u32], is_reversed: Bool) {
  if is_reversed { shuffles.copy_reversed(from, edit to) } else { to.copy_from(from) }
}

fn swap_pieces(from: [u32], edit to: [u32], side: Side, left_width: Int) {
  for y in 0..side {
    row = from[y * side..][..side]
    edit swapped = to[y * side..][..side]
    swapped[..side - left_width].copy_from(row[left_width..])
    swapped[side - left_width..].copy_from(row[..left_width])
  }
}
