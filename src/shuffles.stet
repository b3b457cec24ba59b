// The vector loops that move pixels. Each compiles to unpacks and permutes of 32 or 64 at a time.
import cpu/simd512

// Writes even[0], odd[0], even[1], odd[1] and so on.
pub simd fn interleave(even: [u8], odd: [u8], edit merged: [u8]) {
  require even.size == odd.size, merged.size == 2 * even.size

  claim every i in 0..even.size { merged[2 * i] == even[i] and merged[2 * i + 1] == odd[i] }

  simd512.enable()
  for i in 0..even.size {
    merged[2 * i] = even[i]
    merged[2 * i + 1] = odd[i]
  }
}

// The same, reading both from their ends.
pub simd fn interleave_reversed(even: [u8], odd: [u8], edit merged: [u8]) {
  require even.size == odd.size, merged.size == 2 * even.size

  claim every i in 0..even.size {
    merged[2 * i] == even[even.size - 1 - i] and merged[2 * i + 1] == odd[even.size - 1 - i]
  }

  simd512.enable()
  for i in 0..even.size {
    merged[2 * i] = even[even.size - 1 - i]
    merged[2 * i + 1] = odd[even.size - 1 - i]
  }
}

// Writes from[0], from[2] and so on, to the last.
pub simd fn copy_alternate(from: [u8], edit to: [u8]) {
  require from.size == 2 * to.size - 1

  claim every i in 0..to.size { to[i] == from[2 * i] }

  simd512.enable()
  for i in 0..to.size { to[i] = from[2 * i] }
}

// The same, reading from the end.
pub simd fn copy_alternate_reversed(from: [u8], edit to: [u8]) {
  require from.size == 2 * to.size - 1

  claim every i in 0..to.size { to[i] == from[from.size - 1 - 2 * i] }

  simd512.enable()
  for i in 0..to.size { to[i] = from[from.size - 1 - 2 * i] }
}

pub simd fn copy_reversed(from: [u8], edit to: [u8]) {
  require from.size == to.size

  claim every i in 0..from.size { to[i] == from[from.size - 1 - i] }

  simd512.enable()
  for i in 0..from.size { to[i] = from[from.size - 1 - i] }
}

const lanes = 16

// A square of pixels that fits in the vector registers.
type Block = [[u8; lanes]; lanes]

// Interleaves the top half of a block with the bottom half. That rotates the eight bits of each
// pixel's index by one, so doing it four times swaps its row with its column.
inline fn riffle(block: Block) -> Block {
  claim every row in 0..lanes {
    every k in 0..lanes {
      result[row][k] == block[k % 2 * 8 + row / 2][row % 2 * 8 + k / 2]
    }
  }

  half = lanes / 2
  var riffled = [[u8(0); lanes]; lanes]
  for row in 0..lanes {
    for k in 0..lanes {
      column = row % 2 * half + k / 2
      riffled[row][k] = if k % 2 == 0 {
        block[row / 2][column]
      } else {
        block[half + row / 2][column]
      }
    }
  }

  riffled
}

inline fn transposed(block: Block) -> Block {
  claim every row in 0..lanes {
    every k in 0..lanes { result[row][k] == block[k][row] }
  }

  riffle(riffle(riffle(riffle(block))))
}

// The pixel at a column and a row of some rows that are `side` long.
pub spec fn pixel_in(rows: [u8], side: Int, x: Int, y: Int) -> u8 {
  opaque

  rows.get(y * side + x) else 0
}

// Writes `pixels` to the row `y`, from the column `left` on.
inline fn write_to_row(edit rows: [u8], side: Size, left: Size, y: Size, pixels: [u8]) {
  proved require left + pixels.size <= side
  claim every row in 0..side {
    every x in 0..side {
      pixel_in(rows, side, x, row)
        == if row == y and left <= x < left + pixels.size {
          pixels[x - left]
        } else {
          pixel_in(old rows, side, x, row)
        }
    }
  }

  rows[y * side + left..][..pixels.size].copy_from(pixels)
}

// A band's columns from `top` on become another's rows, from the column `left` on.
pub data Crossing { side: Size, top: Size, left: Size }

// In the first `rows` of `to`, the first `columns` from `left` have been written. The rest are as
// they were `before`.
pub spec fn Crossing.is_written(
  self,
  from: [u8],
  before: [u8],
  to: [u8],
  rows: Int,
  columns: Int,
) -> Bool {
  every y in 0..@side {
    every x in 0..@side {
      pixel_in(to, @side, x, y)
        == if y < rows and @left <= x < @left + columns {
          pixel_in(from, @side, @top + y, x - @left)
        } else {
          pixel_in(before, @side, x, y)
        }
    }
  }
}

// Writes `width` columns of `height` rows as rows.
pub simd fn transpose(from: [u8], edit to: [u8], crossing: Crossing, width: Size, height: Size) {
  proved require crossing.left + height <= crossing.side, width <= crossing.side
  claim crossing.is_written(from, old to, to, width, height)

  Crossing { side, top, left } = crossing
  spec before = to
  if width % lanes != 0 or height % lanes != 0 {
    for x in 0..width {
      for y in 0..height {
        invariant every row in 0..side {
          every column in 0..side {
            pixel_in(to, side, column, row)
              == if row <= x and left <= column < left + (if row < x { height } else { y }) {
                pixel_in(from, side, top + row, column - left)
              } else {
                pixel_in(before, side, column, row)
              }
          }
        }

        write_to_row(edit to, side, left + y, x, [from[y * side + top + x]])
      }
    }

    return
  }

  for across in 0..width / lanes {
    x = across * lanes
    for down in 0..height / lanes {
      invariant every row in 0..side {
        every column in 0..side {
          pixel_in(to, side, column, row)
            == if row < x + lanes
                and left <= column < left + (if row < x { height } else { down * lanes }) {
                  pixel_in(from, side, top + row, column - left)
                } else {
                  pixel_in(before, side, column, row)
                }
        }
      }

      y = down * lanes
      write_block(edit to, side, left + y, x, transposed(read_block(from, side, top + x, y)))
    }
  }
}

inline fn read_block(rows: [u8], side: Size, left: Size, top: Size) -> Block {
  claim every row in 0..lanes {
    every k in 0..lanes { result[row][k] == pixel_in(rows, side, left + k, top + row) }
  }

  var block = [[u8(0); lanes]; lanes]
  for row in 0..lanes {
    line = rows[(top + row) * side + left..][..lanes]
    for k in 0..lanes { block[row][k] = line[k] }
  }

  block
}

inline fn write_block(edit rows: [u8], side: Size, left: Size, top: Size, block: Block) {
  proved require left + lanes <= side
  claim every y in 0..side {
    every x in 0..side {
      pixel_in(rows, side, x, y)
        == if top <= y < top + lanes and left <= x < left + lanes {
          block[y - top][x - left]
        } else {
          pixel_in(old rows, side, x, y)
        }
    }
  }

  spec before = rows
  for row in 0..lanes {
    invariant every y in 0..side {
      every x in 0..side {
        pixel_in(rows, side, x, y)
          == if top <= y < top + row and left <= x < left + lanes {
            block[y - top][x - left]
          } else {
            pixel_in(before, side, x, y)
          }
      }
    }

    write_to_row(edit rows, side, left, top + row, block[row])
  }
}
