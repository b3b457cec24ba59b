// Counts the pixels of each color in a rectangle of a board's planes.
import cpu/simd512
import ./boards { Patch }
import ./canvases { Plane }

// With more colors than this, it's quicker to count one pixel at a time.
const most_vector_colors = 128

// Adds to `counts`, which has an item for each number that the planes hold.
pub fn add(planes: [Plane], patch: Patch, edit counts: [u32]) {
  if planes is [plane] and counts.size <= most_vector_colors and patch.width() >= block {
    add_by_bits(plane, patch, edit counts)
  } else {
    each_number(planes, patch, number => { counts[number] += 1 })
  }
}

pub inline fn each_number(planes: [Plane], patch: Patch, visit: fn(u32)) {
  for y in patch.top..patch.bottom {
    match planes {
      [plane] => for byte in plane.row(y)[patch.left..patch.right] { visit(byte) }
      [high, low] => {
        (highs, lows) = (high.row(y), low.row(y))
        for x in patch.left..patch.right { visit((u32(highs[x]) << 8) | u32(lows[x])) }
      }
      else => for x in patch.left..patch.right { visit(canvases.number_at(planes, x, y)) }
    }
  }
}

// A vector holds a block of pixels from one row, as words.
const block = 64
const words = block / 8
type Vector = [u64; words]

// The colors that are counted in one pass, whose numbers differ only in their low four bits.
const batch = 16

fn add_by_bits(plane: Plane, patch: Patch, edit counts: [u32]) {
  var unaccounted = patch.width() * patch.height()
  for first in 0..counts.size by batch {
    found = if counts.size <= batch {
      count_only_batch(plane, patch)
    } else {
      count_one_batch(plane, patch, first)
    }

    // A block is padded with zeros, so that color is counted as what's left.
    for color in max(first, 1)..min(first + batch, counts.size) {
      counts[color] += u32(found[color - first])
      unaccounted -= Int(found[color - first])
    }
  }

  counts[0] += u32(unaccounted)
}

simd fn count_only_batch(plane: Plane, patch: Patch) -> [u64; batch] {
  simd512.enable()
  count_batch(plane, patch, 0, true)
}

simd fn count_one_batch(plane: Plane, patch: Patch, first: Int) -> [u64; batch] {
  simd512.enable()
  count_batch(plane, patch, first, false)
}

// From any index, these bytes keep the last that many of a block.
const tail_masks: List<u8> = List.filled(block, u8(0)) + List.filled(block, u8(0xff))

const no_pixels: List<u8> = List.filled(32_768, u8(0))

// Takes a block from each of eight rows, and regroups their bits so that a vector holds one bit of
// all 512 pixels. A few logical operations then pick out a color's pixels, to be counted at once.
inline fn count_batch(plane: Plane, patch: Patch, first: Int, is_only: Bool) -> [u64; batch] {
  width = patch.width()
  var sums = [[u64(0); words]; batch]
  for top in patch.top..patch.bottom by 8 {
    var rows = [no_pixels[..width]; 8]
    for row in 0..min(8, patch.bottom - top) {
      rows[row] = plane.row(top + row)[patch.left..][..width]
    }

    for left in 0..width by block {
      // The last block overlaps the one before it.
      at = min(left, width - block)
      mask = tail_masks[block - (left - at)..][..block]
      var bits = [[u64(0); words]; 8]
      for row in 0..8 {
        pixels = rows[row][at..][..block]
        for k in 0..words {
          bits[row][k] = pixels.load_le64(8 * k) & mask.load_le64(8 * k)
        }
      }

      bits = exchange(
        exchange(exchange(bits, 4, 0x0f0f_0f0f_0f0f_0f0f), 2, 0x3333_3333_3333_3333),
        1,
        0x5555_5555_5555_5555,
      )
      var in_batch = [~u64(0); words]
      if not is_only {
        for bit in 4..8 {
          for k in 0..words { in_batch[k] &= matching(bits[bit][k], first, bit) }
        }
      }

      for color in 0..batch {
        for k in 0..words {
          low = matching(bits[0][k], color, 0) & matching(bits[1][k], color, 1)
          high = matching(bits[2][k], color, 2) & matching(bits[3][k], color, 3)
          sums[color][k] += u64((low & high & in_batch[k]).count_ones())
        }
      }
    }
  }

  var totals = [u64(0); batch]
  for color in 0..batch { totals[color] = sums[color].sum() }
  totals
}

// `bits` has one bit of many pixels. Returns the pixels that agree with `color` in it.
inline fn matching(bits: u64, color: Int, bit: Int) -> u64 {
  if (color >> bit) & 1 == 1 { bits } else { ~bits }
}

// One of the three stages that transpose each 8 x 8 square of bits, across eight vectors.
inline fn exchange(rows: [Vector; 8], distance: Int, low_bits: u64) -> [Vector; 8] {
  var exchanged = [[u64(0); words]; 8]
  for row in 0..8 {
    for k in 0..words {
      (own, other) = (rows[row][k], rows[row ^ distance][k])
      exchanged[row][k] = if row & distance == 0 {
        (own & low_bits) | ((other <<% distance) & ~low_bits)
      } else {
        (own & ~low_bits) | ((other >> distance) & low_bits)
      }
    }
  }

  exchanged
}
