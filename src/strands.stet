// Reads a line of pixels from any point and in either direction, wrapping around at its ends. That
// lets a cut or a flip be noted, and left for the next step that has to move the pixels anyway.
import ./shuffles

// Where the pixels of a row or a column are stored: the first at `start`, and the rest after it,
// or before it if it's reversed.
pub data Axis { start: Int = 0, is_reversed: Bool = false }

pub spec fn Axis.fits(self, size: Int) -> Bool { 0 <= @start < size }

// What an axis means: where the pixel at `index` is stored, if the line has `size` of them.
pub spec fn Axis.stored_at(self, index: Int, size: Int) -> Int {
  unwrapped = if @is_reversed { @start - index } else { @start + index }
  if unwrapped < 0 {
    unwrapped + size
  } else if unwrapped >= size {
    unwrapped - size
  } else {
    unwrapped
  }
}

// Returns where a pixel is stored, if the line has `size` of them.
pub inline fn Axis.position(self, index: Int, size: Int) -> Int {
  require 0 <= index <= size

  if @is_reversed {
    if index > @start { @start - index + size } else { @start - index }
  } else {
    if @start + index >= size { @start + index - size } else { @start + index }
  }
}

pub inline fn Axis.skipping(self, count: Int, size: Int) -> Axis {
  Axis { start: @position(count, size), is_reversed: @is_reversed }
}

// Returns the axis that reads the first `count` pixels from last to first.
pub inline fn Axis.reversing(self, count: Int, size: Int) -> Axis {
  Axis { start: @position(count - 1, size), is_reversed: not @is_reversed }
}

// Some pixels are stored from `span_start` to `span_end`. If they wrap around, the rest are from 0
// up to `wrapped`.
pub spec fn Axis.span_start(self, from: Int, to: Int, size: Int) -> Int {
  @stored_at(if @is_reversed { to - 1 } else { from }, size)
}

pub spec fn Axis.span_end(self, from: Int, to: Int, size: Int) -> Int {
  min(@span_start(from, to, size) + to - from, size)
}

pub spec fn Axis.wrapped(self, from: Int, to: Int, size: Int) -> Int {
  max(@span_start(from, to, size) + to - from - size, 0)
}

// Returns the start and the end of where some pixels are stored, and of where the rest are if they
// wrap around.
pub inline fn Axis.spans(self, from: Int, to: Int, size: Int) -> [(Int, Int); 2] {
  require from < to

  start = @position(if @is_reversed { to - 1 } else { from }, size)
  end = start + to - from
  [(start, min(end, size)), (0, max(end - size, 0))]
}

pub data Strand { line: [u8], axis: Axis }

pub spec fn Strand.pixel(self, index: Int) -> u8 {
  @line.get(@axis.stored_at(index, @line.size)) else 0
}

pub spec fn Strand.has_room_for(self, count: Int) -> Bool {
  @axis.fits(@line.size) and count <= @line.size
}

pub inline fn Strand.at(self, index: Int) -> u8 { @line[@axis.position(index, @line.size)] }

pub inline fn Strand.skipping(self, count: Int) -> Strand {
  Strand { line: @line, axis: @axis.skipping(count, @line.size) }
}

pub inline fn Strand.reversing(self, count: Int) -> Strand {
  Strand { line: @line, axis: @axis.reversing(count, @line.size) }
}

// Returns how many pixels can be read before wrapping around.
inline fn Strand.unbroken(self) -> Int {
  if @axis.is_reversed { @axis.start + 1 } else { @line.size - @axis.start }
}

// Returns the first `count` pixels, in the order that they're stored.
inline fn Strand.stored(self, count: Int) -> [u8] {
  @line[if @axis.is_reversed { @axis.start + 1 - count } else { @axis.start }..][..count]
}

// Fills `to` with the strand's first pixels.
pub fn Strand.copy_to(self, edit to: [u8]) {
  proved require @has_room_for(to.size)
  claim every i in 0..to.size { to[i] == @pixel(i) }

  var done = 0
  while done < to.size {
    rest = @skipping(done)
    count = min(to.size - done, rest.unbroken())
    if @axis.is_reversed {
      shuffles.copy_reversed(rest.stored(count), edit to[done..][..count])
    } else {
      to[done..][..count].copy_from(rest.stored(count))
    }

    done += count
  }
}

// Fills `to` with the strand's first pixel, its third, and so on.
pub inline fn Strand.copy_alternate_to(self, edit to: [u8]) {
  proved require @has_room_for(2 * to.size - 1)
  claim every i in 0..to.size { to[i] == @pixel(2 * i) }

  var done = 0
  while done < to.size {
    rest = @skipping(2 * done)
    count = min(to.size - done, (rest.unbroken() + 1) / 2)
    if @axis.is_reversed {
      shuffles.copy_alternate_reversed(rest.stored(2 * count - 1), edit to[done..][..count])
    } else {
      shuffles.copy_alternate(rest.stored(2 * count - 1), edit to[done..][..count])
    }

    done += count
  }
}

pub spec fn alternating(even: Strand, odd: Strand, index: Int) -> u8 {
  if index % 2 == 0 { even.pixel(index / 2) } else { odd.pixel(index / 2) }
}

// Fills `to` with pixels from each strand in turn.
pub inline fn interleave(even: Strand, odd: Strand, edit to: [u8]) {
  proved require even.has_room_for((to.size + 1) / 2), odd.has_room_for(to.size / 2)
  claim every i in 0..to.size { to[i] == alternating(even, odd, i) }

  pairs = to.size / 2
  if to.size % 2 == 1 { to[2 * pairs] = even.at(pairs) }

  // At most one line of a picture is made from strands that go opposite ways.
  if even.axis.is_reversed != odd.axis.is_reversed {
    for i in 0..pairs { (to[2 * i], to[2 * i + 1]) = (even.at(i), odd.at(i)) }

    return
  }

  var done = 0
  while done < pairs {
    invariant every at in 0..to.size {
      if at < 2 * done or at >= 2 * pairs { to[at] == alternating(even, odd, at) }
    }

    (evens, odds) = (even.skipping(done), odd.skipping(done))
    count = min(pairs - done, min(evens.unbroken(), odds.unbroken()))
    edit merged = to[2 * done..][..2 * count]
    if even.axis.is_reversed {
      shuffles.interleave_reversed(evens.stored(count), odds.stored(count), edit merged)
    } else {
      shuffles.interleave(evens.stored(count), odds.stored(count), edit merged)
    }

    done += count
  }
}
