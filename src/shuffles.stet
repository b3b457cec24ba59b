// The vector loops. Each compiles to unpacks and permutes that move eight pixels at a time on AVX2.
import ./geometry { Side }

// Writes even[0], odd[0], even[1], odd[1] and so on.
pub simd fn interleave(even: [u32], odd: [u32], edit merged: [u32]) {
  require even.size == odd.size, merged.size == 2 * even.size

  claim every i in 0..even.size { merged[2 * i] == even[i] and merged[2 * i + 1] == odd[i] }

  for i in 0..even.size {
    merged[2 * i] = even[i]
    merged[2 * i + 1] = odd[i]
  }
}

pub simd fn deinterleave(merged: [u32], edit even: [u32], edit odd: [u32]) {
  require even.size == odd.size, merged.size == 2 * even.size

  claim every i in 0..even.size { merged[2 * i] == even[i] and merged[2 * i + 1] == odd[i] }

  for i in 0..even.size {
    even[i] = merged[2 * i]
    odd[i] = merged[2 * i + 1]
  }
}

pub simd fn copy_reversed(from: [u32], edit to: [u32]) {
  require from.size == to.size

  claim every i in 0..from.size { to[i] == from[from.size - 1 - i] }

  for i in 0..from.size { to[i] = from[from.size - 1 - i] }
}

const lanes = 8

// A square of pixels that fits in the vector registers.
type Block = [[u32; lanes]; lanes]

// Interleaves the top half of a block with the bottom half. That rotates the six bits of each
// pixel's index by one, so doing it three times swaps its row with its column.
inline fn riffle(block: Block) -> Block {
  half = lanes / 2
  var riffled = [[u32(0); lanes]; lanes]
  for row in 0..lanes {
    for k in 0..lanes {
      column = row % 2 * half + k / 2
      riffled[row][k] = if k % 2 == 0 {
        block[row / 2][column]
      } else {
        block[half + row / 2][column]
      }
    }
  }

  riffled
}

// A quarter turn is a transposition that reads the rows from the bottom up, if it's clockwise, and
// otherwise writes them so.
pub simd fn quarter_turn(from: [u32], edit to: [u32], side: Side, is_clockwise: Bool) {
  require from.size == side * side, to.size == from.size

  blocked = side - side % lanes
  for x in 0..blocked by lanes {
    for y in 0..blocked by lanes {
      var block = [[u32(0); lanes]; lanes]
      for row in 0..lanes {
        at = row_start(y + row, side, is_clockwise) + x
        line = from[at..at + lanes]
        for k in 0..lanes { block[row][k] = line[k] }
      }

      block = riffle(riffle(riffle(block)))
      for row in 0..lanes {
        at = row_start(x + row, side, not is_clockwise) + y
        edit line = to[at..at + lanes]
        for k in 0..lanes { line[k] = block[row][k] }
      }
    }
  }

  // The two edges that whole blocks don't cover.
  for y in 0..side {
    first = if y < blocked { blocked } else { 0 }
    for x in first..side {
      to[row_start(x, side, not is_clockwise) + y] = from[row_start(y, side, is_clockwise) + x]
    }
  }
}

inline fn row_start(row: Int, side: Side, is_from_bottom: Bool) -> Int {
  side * if is_from_bottom { side - 1 - row } else { row }
}
