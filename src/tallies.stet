// Counts the pixels of each color in a rectangle of a board's planes.
import cpu/simd512
import ./boards { Patch }
import ./canvases { Plane, band_height }
import ./geometry { Side }

// With more colors than this, it's quicker to count one pixel at a time.
const most_vector_colors = 128

// Adds to `counts`, which has an item for each number that the planes hold.
pub fn add(planes: [Plane], patch: Patch, edit counts: [u32]) {
  if planes is [plane]
      and counts.size <= most_vector_colors
      and patch.width() >= block
      and patch.height() > 0 {
    add_by_bits(plane, patch, edit counts)
  } else {
    each_number(planes, patch, number => { counts[number] += 1 })
  }
}

pub inline fn each_number(planes: [Plane], patch: Patch, visit: fn(u32)) {
  for y in patch.top..patch.bottom {
    match planes {
      [plane] => for byte in plane.row(y)[patch.left..patch.right] { visit(byte) }
      [high, low] => {
        (highs, lows) = (high.row(y), low.row(y))
        for x in patch.left..patch.right { visit((u32(highs[x]) << 8) | u32(lows[x])) }
      }
      [high, middle, low] => {
        (highs, middles, lows) = (high.row(y), middle.row(y), low.row(y))
        for x in patch.left..patch.right {
          visit((u32(highs[x]) << 16) | (u32(middles[x]) << 8) | u32(lows[x]))
        }
      }
      else => for x in patch.left..patch.right { visit(canvases.number_at(planes, x, y)) }
    }
  }
}

// A vector holds a block of pixels from one row, as words.
const block = 64
const words = block / 8
type Vector = [u64; words]

// The colors that are counted in one pass, whose numbers differ only in their low four bits.
const batch = 16

fn add_by_bits(plane: Plane, patch: Patch, edit counts: [u32]) {
  var unaccounted = patch.width() * patch.height()
  for first in 0..counts.size by batch {
    found = if counts.size <= batch {
      count_only_batch(plane, patch)
    } else {
      count_one_batch(plane, patch, first)
    }

    // A block is padded with zeros, so that color is counted as what's left.
    for color in max(first, 1)..min(first + batch, counts.size) {
      counts[color] += u32(found[color - first])
      unaccounted -= found[color - first]
    }
  }

  counts[0] += u32(unaccounted)
}

simd fn count_only_batch(plane: Plane, patch: Patch) -> [Int; batch] {
  simd512.enable()
  count_batch(plane, patch, 0, true)
}

simd fn count_one_batch(plane: Plane, patch: Patch, first: Int) -> [Int; batch] {
  simd512.enable()
  count_batch(plane, patch, first, false)
}

// From any index, these bytes keep the last that many of a block.
const tail_masks: List<u8> = List.filled(block, u8(0)) + List.filled(block, u8(0xff))

// Takes a block from each of eight rows, and regroups their bits so that a vector holds one bit of
// all 512 pixels. It then counts the pixels that have all the bits of each color, and perhaps more.
inline fn count_batch(plane: Plane, patch: Patch, first: Int, is_only: Bool) -> [Int; batch] {
  require patch.width() >= block

  side = plane.side
  width: Side = patch.width()
  blocks = width.ceil_div(block)
  eights: Side = patch.bottom.ceil_div(8) - patch.top / 8

  // The invariants remove the guards from the inner loop, where they'd be half of its instructions.
  var sums = [u64(0); batch * words]
  for eight in 0..eights {
    invariant every i in 0..batch * words { sums[i] <= eight * 32_768 }

    // Rows that are outside the patch are masked, and read from its nearest row.
    top = (patch.top / 8 + eight) * 8
    band = plane.bands[top / band_height][..]
    next_band = (plane.bands.get((top + 8) / band_height) else band)[..]
    next_start = (top + 8) % band_height * side + patch.left
    var rows = [band[..width]; 8], row_masks = [u64(0); 8]
    for row in 0..8 {
      invariant every other in 0..8 { rows[other].size == width }

      y = min(max(top + row, patch.top), patch.bottom - 1)
      rows[row] = band[y % band_height * side + patch.left..][..width]
      row_masks[row] = if y == top + row { ~u64(0) } else { 0 }
    }

    for number in 0..blocks {
      invariant every i in 0..batch * words { sums[i] <= eight * 32_768 + number * 64 }

      // The last block overlaps the one before it.
      at = min(number * block, width - block)
      mask = tail_masks[block - (number * block - at)..][..block]
      var bits = [[u64(0); words]; 8]
      for row in 0..8 {
        next_band.prefetch(next_start + row * side + at)
        pixels = rows[row][at..][..block]
        for k in 0..words {
          bits[row][k] = pixels.load_le64(8 * k) & mask.load_le64(8 * k) & row_masks[row]
        }
      }

      bits = exchange(bits, 4, 0x0f0f_0f0f_0f0f_0f0f)
      bits = exchange(bits, 2, 0x3333_3333_3333_3333)
      bits = exchange(bits, 1, 0x5555_5555_5555_5555)
      var in_batch = [~u64(0); words]
      if not is_only {
        for bit in 4..8 {
          wanted = if has_bit(first, bit) { u64(0) } else { ~u64(0) }
          for k in 0..words { in_batch[k] &= bits[bit][k] ^ wanted }
        }
      }

      for color in 0..batch {
        invariant every i in 0..batch * words {
          sums[i] <= eight * 32_768 + 64 * (number + Int(i < color * words))
        }

        var having = copy in_batch
        for bit in 0..4 {
          for k in 0..words {
            having[k] &= if has_bit(color, bit) { bits[bit][k] } else { ~u64(0) }
          }
        }

        for k in 0..words {
          invariant every i in 0..batch * words {
            sums[i] <= eight * 32_768 + 64 * (number + Int(i < color * words + k))
          }

          sums[color * words + k] += u64(having[k].count_ones())
        }
      }
    }
  }

  // Take away the pixels that have more bits, one bit at a time.
  var counts = [0; batch]
  for color in 0..batch {
    counts[color] = sums[color * words..][..words].sum(sum => Int(sum))
  }

  for bit in 0..4 {
    for color in 0..batch {
      if not has_bit(color, bit) { counts[color] -= counts[color | (1 << bit)] }
    }
  }

  counts
}

inline fn has_bit(number: Int, bit: Int) -> Bool { (number >> bit) & 1 == 1 }

// One of the three stages that transpose each 8 x 8 square of bits, across eight vectors.
inline fn exchange(rows: [Vector; 8], distance: Int, low_bits: u64) -> [Vector; 8] {
  var exchanged = [[u64(0); words]; 8]
  for row in 0..8 {
    for k in 0..words {
      (own, other) = (rows[row][k], rows[row ^ distance][k])
      exchanged[row][k] = if row & distance == 0 {
        (own & low_bits) | ((other <<% distance) & ~low_bits)
      } else {
        (own & ~low_bits) | ((other >> distance) & low_bits)
      }
    }
  }

  exchanged
}
