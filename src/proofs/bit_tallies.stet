// Why counting the set bits of regrouped words counts pixels.
part of bit_tallies

// The bytes whose `cared` bits are `wanted`.
spec data Pattern { wanted: u8, cared: u8 }

spec fn Pattern.matches(self, byte: u8) -> Bool { byte & @cared == @wanted }

spec fn Batch.is_sound(self) -> Bool { @first % 16 == 0 and (@first == 0 or not @is_only) }

// Color 0 isn't counted.
spec fn Batch.least(self) -> Int { Int(@first == 0) }

// The pixels of the batch that have all the bits of a color, and no others among their `exact`
// lowest.
spec fn Batch.pattern(self, color: Int, exact: Int) -> Pattern {
  opaque

  bits = u8(color.clamp(0, 15))
  high: u8 = if @is_only { 0 } else { 0xf0 }
  Pattern { wanted: @first | bits, cared: high | bits | u8((1 << exact.clamp(0, 4)) - 1) }
}

spec fn sum_of_eight(term: fn(Int) -> Int) -> Int {
  term(0) + term(1) + term(2) + term(3) + term(4) + term(5) + term(6) + term(7)
}

spec fn total(sums: Sums, color: Int) -> Int {
  sum_of_eight(k => sums.get(color * words + k) else 0)
}

// How many pixels of a row match, before the column `end`.
spec fn before(plane: Plane, y: Int, end: Int, pattern: Pattern) -> Int {
  decreases end

  if end <= 0 {
    0
  } else {
    before(plane, y, end - 1, pattern) + Int(pattern.matches(plane.at(end - 1, y)))
  }
}

spec fn in_row(plane: Plane, patch: Patch, y: Int, end: Int, pattern: Pattern) -> Int {
  if patch.top <= y < patch.bottom {
    before(plane, y, end, pattern) - before(plane, y, patch.left, pattern)
  } else {
    0
  }
}

spec fn in_eight_rows(plane: Plane, patch: Patch, top: Int, end: Int, pattern: Pattern) -> Int {
  opaque

  claim if end == patch.left { result == 0 }

  sum_of_eight(row => in_row(plane, patch, top + row, end, pattern))
}

// How many pixels of the patch match, above the row `end`.
spec fn in_rows(plane: Plane, patch: Patch, end: Int, pattern: Pattern) -> Int {
  decreases end - patch.top

  if end <= patch.top {
    0
  } else {
    in_rows(plane, patch, end - 1, pattern) + in_row(plane, patch, end - 1, patch.right, pattern)
  }
}

proof fn eight_more_rows(plane: Plane, patch: Patch, top: Int, pattern: Pattern) {
  claim in_rows(plane, patch, top + 8, pattern)
    == in_rows(plane, patch, top, pattern) + in_eight_rows(plane, patch, top, patch.right, pattern)
}

// The bytes that match `whole` are those that match just one of the others.
spec fn is_split(whole: Pattern, one: Pattern, other: Pattern) -> Bool {
  every byte: u8 {
    Int(whole.matches(byte)) == Int(one.matches(byte)) + Int(other.matches(byte))
  }
}

proof fn row_is_split(
  plane: Plane,
  y: Int,
  end: Int,
  whole: Pattern,
  one: Pattern,
  other: Pattern,
) {
  require is_split(whole, one, other)
  decreases end

  claim before(plane, y, end, whole) == before(plane, y, end, one) + before(plane, y, end, other)

  if end > 0 { row_is_split(plane, y, end - 1, whole, one, other) }
}

proof fn rows_are_split(
  plane: Plane,
  patch: Patch,
  end: Int,
  whole: Pattern,
  one: Pattern,
  other: Pattern,
) {
  require is_split(whole, one, other)
  decreases end - patch.top

  claim in_rows(plane, patch, end, whole)
    == in_rows(plane, patch, end, one) + in_rows(plane, patch, end, other)

  if end > patch.top {
    rows_are_split(plane, patch, end - 1, whole, one, other)
    row_is_split(plane, end - 1, patch.left, whole, one, other)
    row_is_split(plane, end - 1, patch.right, whole, one, other)
  }
}

proof fn one_more_bit_is_exact(
  plane: Plane,
  patch: Patch,
  end: Int,
  colors: Batch,
  color: Int,
  bit: Int,
) {
  require colors.is_sound(), 0 <= color < batch, 0 <= bit < 4

  (loose, exact, more) = (
    colors.pattern(color, bit),
    colors.pattern(color, bit + 1),
    colors.pattern(color + (1 << bit), bit),
  )
  claim if is_set(color, bit) {
    exact == loose
  } else {
    color + (1 << bit) < batch
      and in_rows(plane, patch, end, loose)
        == in_rows(plane, patch, end, exact) + in_rows(plane, patch, end, more)
  }

  if not is_set(color, bit) { rows_are_split(plane, patch, end, loose, exact, more) }
}

proof fn row_has_the_color(
  plane: Plane,
  y: Int,
  left: Int,
  right: Int,
  pattern: Pattern,
  color: Int,
) {
  stored = tracings.of_planes([plane], plane.side)

  require 0 <= left <= right,
    every x in left..right {
      pattern.matches(plane.at(x, y)) == (stored.at(x, y) == color)
    }

  decreases right - left

  claim before(plane, y, right, pattern) - before(plane, y, left, pattern)
    == stored.in_row(y, left, right, color)

  if left < right { row_has_the_color(plane, y, left, right - 1, pattern, color) }
}

proof fn exact_pattern_counts_its_color(
  plane: Plane,
  patch: Patch,
  end: Int,
  colors: Batch,
  color: Int,
) {
  stored = tracings.of_planes([plane], plane.side)

  require colors.is_sound(), 0 <= color < batch, patch.is_on(plane.side)
  require not colors.is_only or stored.is_below(batch, plane.side)
  decreases end - patch.top

  pattern = colors.pattern(color, 4)
  claim in_rows(plane, patch, end, pattern) == stored.in_rows(
    patch.top,
    min(end, patch.bottom),
    patch.left,
    patch.right,
    colors.first + color,
  )

  if end > patch.top {
    exact_pattern_counts_its_color(plane, patch, end - 1, colors, color)
    if end <= patch.bottom {
      prove every byte: u8 {
        if byte < batch or not colors.is_only {
          pattern.matches(byte) == (byte == colors.first + color)
        }
      }

      row_has_the_color(plane, end - 1, patch.left, patch.right, pattern, colors.first + color)
    }
  }
}

spec fn byte_of(word: u64, index: Int) -> u8 {
  opaque

  u8.wrap(word >> (8 * index.clamp(0, 7)))
}

proof fn word_is_masked(bytes: [u8], mask: [u8], row_mask: u64, at: Int, index: Int) {
  require 0 <= at, at + 8 <= bytes.size, at + 8 <= mask.size, 0 <= index < 8
  require row_mask == 0 or row_mask == ~u64(0), mask[at + index] == 0 or mask[at + index] == 0xff

  (word, kept) = (bytes.load_le64(at), mask.load_le64(at))
  claim byte_of(word & kept & row_mask, index)
    == if row_mask != 0 and mask[at + index] != 0 { bytes[at + index] } else { 0 }

  prove byte_of(word, index) == bytes[at + index] and byte_of(kept, index) == mask[at + index]

  prove byte_of(word & kept & row_mask, index)
    == byte_of(word, index) & byte_of(kept, index) & byte_of(row_mask, index)
}

spec fn is_row(bytes: [u8], mask: u64, plane: Plane, patch: Patch, y: Int) -> Bool {
  if patch.top <= y < patch.bottom {
    mask == ~u64(0) and every x, byte in bytes { byte == plane.at(patch.left + x, y) }
  } else {
    mask == 0
  }
}

// The vector has a row's pixels from `left` on, with zeros for those before `from` or off the
// patch.
spec fn is_loaded(
  vector: Vector,
  plane: Plane,
  patch: Patch,
  y: Int,
  left: Int,
  from: Int,
) -> Bool {
  opaque

  every x in 0..block {
    byte_of(vector[x / 8], x % 8)
      == if patch.top <= y < patch.bottom and left + x >= from { plane.at(left + x, y) } else { 0 }
  }
}

// How many of a word's first bytes match.
spec fn in_word(word: u64, bytes: Int, pattern: Pattern) -> Int {
  decreases bytes

  if bytes <= 0 {
    0
  } else {
    in_word(word, bytes - 1, pattern) + Int(pattern.matches(byte_of(word, bytes - 1)))
  }
}

spec fn in_whole_word(word: u64, pattern: Pattern) -> Int {
  opaque

  in_word(word, 8, pattern)
}

spec fn word_at(vectors: [Vector; 8], row: Int, k: Int) -> u64 {
  vectors[row.clamp(0, 7)][k.clamp(0, 7)]
}

spec fn in_column(pixels: [Vector; 8], k: Int, pattern: Pattern) -> Int {
  opaque

  sum_of_eight(row => in_whole_word(word_at(pixels, row, k), pattern))
}

spec fn in_block(pixels: [Vector; 8], pattern: Pattern) -> Int {
  sum_of_eight(k => in_column(pixels, k, pattern))
}

proof fn word_has_its_pixels(
  vector: Vector,
  k: Int,
  bytes: Int,
  plane: Plane,
  patch: Patch,
  y: Int,
  left: Int,
  from: Int,
  pattern: Pattern,
) {
  require is_loaded(vector, plane, patch, y, left, from),
    not pattern.matches(0),
    0 <= k < words,
    0 <= bytes <= 8,
    left >= 0
  decreases bytes

  claim in_word(vector[k], bytes, pattern)
    == in_row(plane, patch, y, max(left + 8 * k + bytes, from), pattern)
      - in_row(plane, patch, y, max(left + 8 * k, from), pattern)

  if bytes > 0 {
    word_has_its_pixels(vector, k, bytes - 1, plane, patch, y, left, from, pattern)
    x = 8 * k + bytes - 1
    prove byte_of(vector[x / 8], x % 8) == byte_of(vector[k], bytes - 1)
  }
}

proof fn column_has_its_pixels(
  pixels: [Vector; 8],
  k: Int,
  plane: Plane,
  patch: Patch,
  top: Int,
  left: Int,
  from: Int,
  pattern: Pattern,
) {
  require every row in 0..8 { is_loaded(pixels[row], plane, patch, top + row, left, from) }
  require not pattern.matches(0), 0 <= k < words, left >= 0

  (start, end) = (max(left + 8 * k, from), max(left + 8 * k + 8, from))
  claim in_column(pixels, k, pattern)
    == in_eight_rows(plane, patch, top, end, pattern)
      - in_eight_rows(plane, patch, top, start, pattern)

  prove every row in 0..8 {
    in_whole_word(word_at(pixels, row, k), pattern)
      == in_row(plane, patch, top + row, end, pattern)
        - in_row(plane, patch, top + row, start, pattern)
  } by {
    word_has_its_pixels(pixels[row], k, 8, plane, patch, top + row, left, from, pattern)
  }
}

proof fn block_has_its_pixels(
  pixels: [Vector; 8],
  plane: Plane,
  patch: Patch,
  top: Int,
  left: Int,
  from: Int,
  pattern: Pattern,
) {
  require every row in 0..8 { is_loaded(pixels[row], plane, patch, top + row, left, from) }
  require not pattern.matches(0), 0 <= left <= from <= left + block

  claim in_block(pixels, pattern)
    == in_eight_rows(plane, patch, top, left + block, pattern)
      - in_eight_rows(plane, patch, top, from, pattern)

  prove every k in 0..words {
    in_column(pixels, k, pattern)
      == in_eight_rows(plane, patch, top, max(left + 8 * k + 8, from), pattern)
        - in_eight_rows(plane, patch, top, max(left + 8 * k, from), pattern)
  } by {
    column_has_its_pixels(pixels, k, plane, patch, top, left, from, pattern)
  }
}

spec fn is_exchanged(now: [Vector; 8], was: [Vector; 8], distance: Int, low_bits: u64) -> Bool {
  require distance is 1 | 2 | 4

  every row in 0..8 {
    every k in 0..words {
      now[row][k] == exchanged_word(
        was[row][k],
        was[row ^ distance][k],
        row & distance == 0,
        distance,
        low_bits,
      )
    }
  }
}

// Vector `bit` has that bit of every pixel. In a word, each byte has one for each row.
spec fn is_by_bit(bits: [Vector; 8], pixels: [Vector; 8], k: Int) -> Bool {
  opaque

  every bit in 0..8 {
    every at in 0..64 {
      has_bit(word_at(bits, bit, k), at) == has_bit(word_at(pixels, at % 8, k), at / 8 * 8 + bit)
    }
  }
}

// `number`, with its bit for `distance` taken from `other`.
spec fn with_bit_of(number: Int, other: Int, distance: Int) -> Int {
  require distance > 0

  number + (other / distance % 2 - number / distance % 2) * distance
}

proof fn exchange_swaps_a_bit(
  now: [Vector; 8],
  was: [Vector; 8],
  distance: Int,
  low_bits: u64,
  row: Int,
  k: Int,
  at: Int,
) {
  require (distance, low_bits) is (4, 0x0f0f_0f0f_0f0f_0f0f)
    | (2, 0x3333_3333_3333_3333)
    | (1, 0x5555_5555_5555_5555)
  require is_exchanged(now, was, distance, low_bits), 0 <= row < 8, 0 <= k < words, 0 <= at < 64

  claim has_bit(word_at(now, row, k), at)
    == has_bit(word_at(was, with_bit_of(row, at, distance), k), with_bit_of(at, row, distance))

  word_swaps_a_bit(was[row][k], was[row ^ distance][k], distance, low_bits, at)
  prove (row & distance == 0) == (row / distance % 2 == 0)
    and row ^ distance == if row / distance % 2 == 0 { row + distance } else { row - distance }
}

proof fn word_swaps_a_bit(own: u64, other: u64, distance: Int, low_bits: u64, at: Int) {
  require (distance, low_bits) is (4, 0x0f0f_0f0f_0f0f_0f0f)
    | (2, 0x3333_3333_3333_3333)
    | (1, 0x5555_5555_5555_5555)
  require 0 <= at < 64

  is_low = at / distance % 2 == 0
  claim has_bit(exchanged_word(own, other, true, distance, low_bits), at)
    == if is_low { has_bit(own, at) } else { has_bit(other, at - distance) }
  claim has_bit(exchanged_word(own, other, false, distance, low_bits), at)
    == if is_low { has_bit(other, at + distance) } else { has_bit(own, at) }

  prove has_bit(low_bits, at) == is_low
  prove has_bit(other >> distance, at) == has_bit(other, at + distance)
  prove has_bit(other <<% distance, at) == has_bit(other, at - distance)
  bit_is_chosen(own, other <<% distance, low_bits, at)
  bit_is_chosen(other >> distance, own, low_bits, at)
}

proof fn bit_is_chosen(one: u64, other: u64, mask: u64, at: Int) {
  require 0 <= at < 64

  chosen = if has_bit(mask, at) { has_bit(one, at) } else { has_bit(other, at) }
  claim has_bit((one & mask) | (other & ~mask), at) == chosen
  claim has_bit((other & ~mask) | (one & mask), at) == chosen
}

proof fn exchanges_transpose(
  pixels: [Vector; 8],
  halves: [Vector; 8],
  quarters: [Vector; 8],
  bits: [Vector; 8],
  k: Int,
) {
  require is_exchanged(halves, pixels, 4, 0x0f0f_0f0f_0f0f_0f0f),
    is_exchanged(quarters, halves, 2, 0x3333_3333_3333_3333)
  require is_exchanged(bits, quarters, 1, 0x5555_5555_5555_5555), 0 <= k < words

  claim is_by_bit(bits, pixels, k)

  prove every bit in 0..8 {
    every at in 0..64 {
      has_bit(word_at(bits, bit, k), at) == has_bit(word_at(pixels, at % 8, k), at / 8 * 8 + bit)
    }
  } by {
    (row_1, at_1) = (bit / 2 * 2 + at % 2, at / 2 * 2 + bit % 2)
    (row_2, at_2) = (bit / 4 * 4 + at % 4, at / 4 * 4 + bit % 4)
    prove with_bit_of(row_1, at_1, 2) == row_2 and with_bit_of(at_1, row_1, 2) == at_2
    prove with_bit_of(row_2, at_2, 4) == at % 8 and with_bit_of(at_2, row_2, 4) == at / 8 * 8 + bit
    exchange_swaps_a_bit(bits, quarters, 1, 0x5555_5555_5555_5555, bit, k, at)
    exchange_swaps_a_bit(quarters, halves, 2, 0x3333_3333_3333_3333, row_1, k, at_1)
    exchange_swaps_a_bit(halves, pixels, 4, 0x0f0f_0f0f_0f0f_0f0f, row_2, k, at_2)
  }
}

spec fn batch_word(bits: [Vector; 8], k: Int, colors: Batch) -> u64 {
  if colors.is_only { return ~u64(0) }
  like(bits, k, colors.first, 4)
    & like(bits, k, colors.first, 5)
    & like(bits, k, colors.first, 6)
    & like(bits, k, colors.first, 7)
}

// The pixels whose bit is the same as the number's.
spec fn like(bits: [Vector; 8], k: Int, number: u8, bit: Int) -> u64 {
  require 0 <= bit < 8

  word_at(bits, bit, k) ^ if is_set(number, bit) { u64(0) } else { ~u64(0) }
}

spec fn having_word(bits: [Vector; 8], k: Int, in_batch: u64, color: Int) -> u64 {
  in_batch
    & at_least(bits, k, color, 0)
    & at_least(bits, k, color, 1)
    & at_least(bits, k, color, 2)
    & at_least(bits, k, color, 3)
}

// The pixels that have the bit, if the color does.
spec fn at_least(bits: [Vector; 8], k: Int, color: Int, bit: Int) -> u64 {
  require 0 <= bit < 8

  if is_set(color.clamp(0, 15), bit) { word_at(bits, bit, k) } else { ~u64(0) }
}

proof fn bits_make_a_match(
  bits: [Vector; 8],
  k: Int,
  at: Int,
  byte: u8,
  colors: Batch,
  color: Int,
) {
  require colors.is_sound(), 0 <= color < batch, 0 <= at < 64
  require every bit in 0..8 { has_bit(word_at(bits, bit, k), at) == has_bit(byte, bit) }

  claim has_bit(having_word(bits, k, batch_word(bits, k, colors), color), at)
    == colors.pattern(color, 0).matches(byte)

  prove every bit in 4..8 {
    has_bit(like(bits, k, colors.first, bit), at)
      == (has_bit(byte, bit) == has_bit(colors.first, bit))
  }

  prove every bit in 0..4 {
    has_bit(at_least(bits, k, color, bit), at) == (has_bit(byte, bit) or not is_set(color, bit))
  }

  is_in_batch = colors.is_only or byte & 0xf0 == colors.first
  prove has_bit(batch_word(bits, k, colors), at) == is_in_batch
  pattern_is_bits(byte, colors.first, u8(color), if colors.is_only { 0 } else { 0xf0 })
}

proof fn pattern_is_bits(byte: u8, first: u8, color: u8, high: u8) {
  require color < 16, first % 16 == 0, high == 0xf0 or (high == 0 and first == 0)

  claim (byte & (high | color) == first | color)
    == (byte & high == first
      and (has_bit(byte, 0) or not has_bit(color, 0))
      and (has_bit(byte, 1) or not has_bit(color, 1))
      and (has_bit(byte, 2) or not has_bit(color, 2))
      and (has_bit(byte, 3) or not has_bit(color, 3))) by bits
}

// How many of the pixels that a word's lowest bits stand for are in a row, and match.
spec fn in_first_bits(pixels: [Vector; 8], k: Int, row: Int, count: Int, pattern: Pattern) -> Int {
  in_word(word_at(pixels, row, k), (count + 7 - row) / 8, pattern)
}

proof fn low_ones_are_matches(
  pixels: [Vector; 8],
  k: Int,
  having: u64,
  count: Int,
  pattern: Pattern,
) {
  require 0 <= count <= 64
  require every at in 0..64 {
    has_bit(having, at) == pattern.matches(byte_of(word_at(pixels, at % 8, k), at / 8))
  }

  decreases count

  claim count_ones(having, count)
    == sum_of_eight(row => in_first_bits(pixels, k, row, count, pattern))

  if count > 0 {
    at = count - 1
    low_ones_are_matches(pixels, k, having, at, pattern)
  }
}

proof fn ones_are_the_matches(
  pixels: [Vector; 8],
  bits: [Vector; 8],
  k: Int,
  in_batch: u64,
  having: u64,
  colors: Batch,
  color: Int,
) {
  require colors.is_sound(), 0 <= color < batch, is_by_bit(bits, pixels, k)
  require in_batch == batch_word(bits, k, colors), having == having_word(bits, k, in_batch, color)

  pattern = colors.pattern(color, 0)
  claim having.count_ones() == in_column(pixels, k, pattern)

  prove every at in 0..64 {
    has_bit(having, at) == pattern.matches(byte_of(word_at(pixels, at % 8, k), at / 8))
  } by {
    word = word_at(pixels, at % 8, k)

    bits_make_a_match(bits, k, at, byte_of(word, at / 8), colors, color)
  }

  low_ones_are_matches(pixels, k, having, 64, pattern)
}
