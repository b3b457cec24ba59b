// Counts the pixels of 16 colors in a rectangle of a plane, 512 pixels at a time.
//
// It takes a block from each of eight rows, and regroups their bits so that a vector holds one bit
// of all 512 pixels. It then counts the pixels that have all the bits of each color, and perhaps
// more.
part proofs/bit_tallies

import cpu/simd512
import ./boards { Patch }
import ./canvases { Plane, band_height }
import ./geometry { Side }
import ./tracings

// A vector holds a block of pixels from one row, as words.
pub const block = 64
const words = block / 8
type Vector = [u64; words]

// The colors that are counted in one pass, whose numbers differ only in their low four bits.
pub const batch = 16

// These are the counts of the colors from `first` on, apart from color 0.
pub spec fn are_counts(counts: [Int; batch], first: Int, plane: Plane, patch: Patch) -> Bool {
  every color in 0..batch {
    first + color == 0
      or counts[color] == tracings.of_planes([plane], plane.side).count(patch, first + color)
  }
}

pub simd fn count_only_batch(plane: Plane, patch: Patch) -> [Int; batch] {
  proved require patch.is_on(plane.side), patch.height() > 0
  proved require tracings.of_planes([plane], plane.side).is_below(batch, plane.side)
  claim are_counts(result, 0, plane, patch)

  simd512.enable()
  count_batch(plane, patch, Batch { first: 0, is_only: true })
}

pub simd fn count_one_batch(plane: Plane, patch: Patch, first: Int) -> [Int; batch] {
  proved require patch.is_on(plane.side), patch.height() > 0, first % batch == 0
  claim are_counts(result, first, plane, patch)

  simd512.enable()
  count_batch(plane, patch, Batch { first: u8(first), is_only: false })
}

// If it's the only batch, the high four bits of a pixel needn't be looked at.
data Batch { first: u8, is_only: Bool }

// A sum for each word of a vector, for each color.
type Sums = [u64; batch * words]

inline fn count_batch(plane: Plane, patch: Patch, colors: Batch) -> [Int; batch] {
  require patch.width() >= block

  proved require patch.is_on(plane.side), patch.height() > 0, colors.is_sound()
  proved require not colors.is_only
    or tracings.of_planes([plane], plane.side).is_below(batch, plane.side)
  claim are_counts(result, colors.first, plane, patch)

  eights = patch.bottom.ceil_div(8) - patch.top / 8
  var sums = [u64(0); batch * words]
  for eight in 0..eights {
    invariant every sum in sums { sum <= eight * 32_768 }
    invariant every color in colors.least()..batch {
      total(sums, color)
        == in_rows(plane, patch, (patch.top / 8 + eight) * 8, colors.pattern(color, 0))
    }

    top = (patch.top / 8 + eight) * 8
    add_eight_rows(edit sums, plane, patch, top, colors)
    prove every color in 0..batch {
      in_rows(plane, patch, top + 8, colors.pattern(color, 0))
        == in_rows(plane, patch, top, colors.pattern(color, 0))
          + in_eight_rows(plane, patch, top, patch.right, colors.pattern(color, 0))
    } by {
      eight_more_rows(plane, patch, top, colors.pattern(color, 0))
    }
  }

  var counts = [0; batch]
  for color in 0..batch { counts[color] = sum_words(sums, color) }

  // Take away the pixels that have more bits, one bit at a time.
  spec end = (patch.top / 8 + eights) * 8
  for bit in 0..4 {
    for color in 0..batch {
      invariant every other in colors.least()..batch {
        counts[other] == in_rows(
          plane,
          patch,
          end,
          colors.pattern(other, if other < color { bit + 1 } else { bit }),
        )
      }

      proof one_more_bit_is_exact(plane, patch, end, colors, color, bit)
      if not is_set(color, bit) { counts[color] -= counts[color + (1 << bit)] }
    }
  }

  prove every color in 0..batch {
    in_rows(plane, patch, end, colors.pattern(color, 4))
      == tracings.of_planes([plane], plane.side).count(patch, colors.first + color)
  } by {
    exact_pattern_counts_its_color(plane, patch, end, colors, color)
  }

  counts
}

inline fn sum_words(sums: Sums, color: Int) -> Int {
  require 0 <= color < batch

  claim result == total(sums, color)

  var sum = 0
  for k in 0..words { sum += Int(sums[color * words + k]) }
  sum
}

// From any index, these bytes keep the last that many of a block.
const tail_masks: List<u8> = List.filled(block, u8(0)) + List.filled(block, u8(0xff))

inline fn add_eight_rows(edit sums: Sums, plane: Plane, patch: Patch, top: Size, colors: Batch) {
  require patch.width() >= block

  proved require patch.is_on(plane.side),
    top % 8 == 0,
    patch.top - 8 < top < patch.bottom,
    patch.height() > 0
  proved require colors.is_sound(), every sum in sums { sum < 1 << 40 }
  claim every i, sum in sums { sum <= (old sums)[i] + 32_768 }
  claim every color in colors.least()..batch {
    total(sums, color)
      == total(old sums, color)
        + in_eight_rows(plane, patch, top, patch.right, colors.pattern(color, 0))
  }

  side = plane.side
  width: Side = patch.width()
  band = plane.bands[top / band_height][..]
  next_band = (plane.bands.get((top + 8) / band_height) else band)[..]
  next_start = (top + 8) % band_height * side + patch.left

  // Rows that are outside the patch are masked, and read from its nearest row.
  var rows = [band[..width]; 8], row_masks = [u64(0); 8]
  for row in 0..8 {
    invariant every other in 0..8 { rows[other].size == width }
    invariant every done in 0..row {
      is_row(rows[done], row_masks[done], plane, patch, top + done)
    }

    y = min(max(top + row, patch.top), patch.bottom - 1)
    rows[row] = band[y % band_height * side + patch.left..][..width]
    row_masks[row] = if y == top + row { ~u64(0) } else { 0 }
  }

  spec start = sums
  for number in 0..width.ceil_div(block) {
    invariant every i, sum in sums { sum <= start[i] + number * 64 }
    invariant every color in colors.least()..batch {
      total(sums, color)
        == total(start, color) + in_eight_rows(
          plane,
          patch,
          top,
          patch.left + min(number * block, width),
          colors.pattern(color, 0),
        )
    }

    // The last block overlaps the one before it.
    at = min(number * block, width - block)
    mask = tail_masks[block - (number * block - at)..][..block]
    prove every x in 0..block { (mask[x] != 0) == (at + x >= number * block) }
    var pixels = [[u64(0); words]; 8]
    for row in 0..8 {
      next_band.prefetch(next_start + row * side + at)
      pixels[row] = load(rows[row][at..][..block], mask, row_masks[row])
    }

    add_block(edit sums, pixels, colors)
    prove every color in colors.least()..batch {
      pattern = colors.pattern(color, 0)
      in_block(pixels, pattern)
        == in_eight_rows(plane, patch, top, patch.left + at + block, pattern)
          - in_eight_rows(plane, patch, top, patch.left + number * block, pattern)
    } by {
      block_has_its_pixels(
        pixels,
        plane,
        patch,
        top,
        patch.left + at,
        patch.left + number * block,
        colors.pattern(color, 0),
      )
    }
  }
}

inline fn load(bytes: [u8], mask: [u8], row_mask: u64) -> Vector {
  require bytes.size == block, mask.size == block

  proved require row_mask == 0 or row_mask == ~u64(0),
    every byte in mask { byte == 0 or byte == 0xff }
  claim every x in 0..block {
    byte_of(result[x / 8], x % 8) == if row_mask != 0 and mask[x] != 0 { bytes[x] } else { 0 }
  } by {
    word_is_masked(bytes, mask, row_mask, x / 8 * 8, x % 8)
  }

  var vector = [u64(0); words]
  for k in 0..words {
    vector[k] = bytes.load_le64(8 * k) & mask.load_le64(8 * k) & row_mask
  }

  vector
}

inline fn add_block(edit sums: Sums, pixels: [Vector; 8], colors: Batch) {
  proved require colors.is_sound(), every sum in sums { sum < 1 << 41 }
  claim every i, sum in sums { sum <= (old sums)[i] + 64 }
  claim every color in 0..batch {
    total(sums, color) == total(old sums, color) + in_block(pixels, colors.pattern(color, 0))
  }

  spec start = sums
  bits = by_bit(pixels)
  in_batch = those_in_batch(bits, colors)
  for color in 0..batch {
    invariant every i in color * words..batch * words { sums[i] == start[i] }
    invariant every done in 0..color {
      total(sums, done) == total(start, done) + in_block(pixels, colors.pattern(done, 0))
    }

    having = those_having(bits, in_batch, color)
    prove every k in 0..words {
      having[k].count_ones() == in_column(pixels, k, colors.pattern(color, 0))
    } by {
      ones_are_the_matches(pixels, bits, k, in_batch[k], having[k], colors, color)
    }

    add_ones(edit sums, color, having)
  }
}

// The sums are too small to wrap, and a guard here would be half of the inner loop.
inline fn add_ones(edit sums: Sums, color: Int, having: Vector) {
  require 0 <= color < batch

  proved require every k in 0..words { sums[color * words + k] < 1 << 41 }
  claim every i, sum in sums {
    sum == (old sums)[i] + if i / words == color { having[i % words].count_ones() } else { 0 }
  }

  for k in 0..words { sums[color * words + k] +%= u64(having[k].count_ones()) }
}

inline fn those_in_batch(bits: [Vector; 8], colors: Batch) -> Vector {
  claim every k in 0..words { result[k] == batch_word(bits, k, colors) }

  var in_batch = [~u64(0); words]
  if colors.is_only { return in_batch }
  for k in 0..words {
    for bit in 4..8 {
      in_batch[k] &= bits[bit][k] ^ if is_set(colors.first, bit) { u64(0) } else { ~u64(0) }
    }
  }

  in_batch
}

inline fn those_having(bits: [Vector; 8], in_batch: Vector, color: Int) -> Vector {
  require 0 <= color < batch

  claim every k in 0..words { result[k] == having_word(bits, k, in_batch[k], color) }

  var having = copy in_batch
  for k in 0..words {
    for bit in 0..4 {
      having[k] &= if is_set(color, bit) { bits[bit][k] } else { ~u64(0) }
    }
  }

  having
}

inline fn is_set(number: Int, bit: Int) -> Bool { (number >> bit) & 1 == 1 }

// Transposes each 8 x 8 square of bits, across eight vectors.
inline fn by_bit(pixels: [Vector; 8]) -> [Vector; 8] {
  claim every k in 0..words { is_by_bit(result, pixels, k) }

  halves = exchange(pixels, 4, 0x0f0f_0f0f_0f0f_0f0f)
  quarters = exchange(halves, 2, 0x3333_3333_3333_3333)
  bits = exchange(quarters, 1, 0x5555_5555_5555_5555)
  prove every k in 0..words { is_by_bit(bits, pixels, k) } by {
    exchanges_transpose(pixels, halves, quarters, bits, k)
  }

  bits
}

inline fn exchange(rows: [Vector; 8], distance: Int, low_bits: u64) -> [Vector; 8] {
  require distance is 1 | 2 | 4

  claim is_exchanged(result, rows, distance, low_bits)

  var exchanged = [[u64(0); words]; 8]
  for row in 0..8 {
    for k in 0..words {
      exchanged[row][k] = exchanged_word(
        rows[row][k],
        rows[row ^ distance][k],
        row & distance == 0,
        distance,
        low_bits,
      )
    }
  }

  exchanged
}

inline fn exchanged_word(
  own: u64,
  other: u64,
  is_upper: Bool,
  distance: Int,
  low_bits: u64,
) -> u64 {
  require distance is 1 | 2 | 4

  if is_upper {
    (own & low_bits) | ((other <<% distance) & ~low_bits)
  } else {
    (own & ~low_bits) | ((other >> distance) & low_bits)
  }
}
