// The vector loops that move pixels. Each compiles to unpacks and permutes of 32 or 64 at a time.
import cpu/simd512

// Writes even[0], odd[0], even[1], odd[1] and so on.
pub simd fn interleave(even: [u8], odd: [u8], edit merged: [u8]) {
  require even.size == odd.size, merged.size == 2 * even.size

  claim every i in 0..even.size { merged[2 * i] == even[i] and merged[2 * i + 1] == odd[i] }

  simd512.enable()
  for i in 0..even.size {
    merged[2 * i] = even[i]
    merged[2 * i + 1] = odd[i]
  }
}

// The same, reading both from their ends.
pub simd fn interleave_reversed(even: [u8], odd: [u8], edit merged: [u8]) {
  require even.size == odd.size, merged.size == 2 * even.size

  claim every i in 0..even.size {
    merged[2 * i] == even[even.size - 1 - i] and merged[2 * i + 1] == odd[even.size - 1 - i]
  }

  simd512.enable()
  for i in 0..even.size {
    merged[2 * i] = even[even.size - 1 - i]
    merged[2 * i + 1] = odd[even.size - 1 - i]
  }
}

// Writes from[0], from[2] and so on, to the last.
pub simd fn copy_alternate(from: [u8], edit to: [u8]) {
  require from.size == 2 * to.size - 1

  claim every i in 0..to.size { to[i] == from[2 * i] }

  simd512.enable()
  for i in 0..to.size { to[i] = from[2 * i] }
}

// The same, reading from the end.
pub simd fn copy_alternate_reversed(from: [u8], edit to: [u8]) {
  require from.size == 2 * to.size - 1

  claim every i in 0..to.size { to[i] == from[from.size - 1 - 2 * i] }

  simd512.enable()
  for i in 0..to.size { to[i] = from[from.size - 1 - 2 * i] }
}

pub simd fn copy_reversed(from: [u8], edit to: [u8]) {
  require from.size == to.size

  claim every i in 0..from.size { to[i] == from[from.size - 1 - i] }

  simd512.enable()
  for i in 0..from.size { to[i] = from[from.size - 1 - i] }
}

const lanes = 16

// A square of pixels that fits in the vector registers.
type Block = [[u8; lanes]; lanes]

// Interleaves the top half of a block with the bottom half. That rotates the eight bits of each
// pixel's index by one, so doing it four times swaps its row with its column.
inline fn riffle(block: Block) -> Block {
  half = lanes / 2
  var riffled = [[u8(0); lanes]; lanes]
  for row in 0..lanes {
    for k in 0..lanes {
      column = row % 2 * half + k / 2
      riffled[row][k] = if k % 2 == 0 {
        block[row / 2][column]
      } else {
        block[half + row / 2][column]
      }
    }
  }

  riffled
}

// Writes the first `width` columns of `height` rows as rows. In both, rows start `stride` apart.
pub simd fn transpose(from: [u8], edit to: [u8], stride: Size, width: Size, height: Size) {
  if width % lanes != 0 or height % lanes != 0 {
    for x in 0..width {
      for y in 0..height { to[x * stride + y] = from[y * stride + x] }
    }

    return
  }

  for x in 0..width by lanes {
    for y in 0..height by lanes {
      var block = [[u8(0); lanes]; lanes]
      for row in 0..lanes {
        line = from[(y + row) * stride + x..][..lanes]
        for k in 0..lanes { block[row][k] = line[k] }
      }

      block = riffle(riffle(riffle(riffle(block))))
      for row in 0..lanes {
        edit line = to[(x + row) * stride + y..][..lanes]
        for k in 0..lanes { line[k] = block[row][k] }
      }
    }
  }
}
