// Numbers what's to spread, from 0 up, so that it can be counted in a list.
part proofs/tracers

import parallel
import ./canvases { Canvas, Plane, band_count, band_height, band_size, code_of, color_among }
import ./gauges { region }
import ./geometry { Side, Spot, is_inside }
import ./shuffles { pixel_in }
import ./tallies { are_square }
import ./tracings { Tracing, number_in, of_planes }

// Two pixels have the same number just if they have the same color.
pub spec fn traces_colors(tracing: Tracing, drawing: Canvas) -> Bool {
  every one: Spot {
    every other: Spot {
      if is_inside(one, drawing.side) and is_inside(other, drawing.side) {
        (tracing.at(one.x, one.y) == tracing.at(other.x, other.y))
          == (drawing.color(one.x, one.y) == drawing.color(other.x, other.y))
      }
    }
  }
}

// Each pixel has its region's number.
pub spec fn traces_regions(tracing: Tracing, side: Side, grid: Side) -> Bool {
  every number in 0..grid * grid {
    part = region(number, side, grid)
    every y in part.top..part.bottom {
      every x in part.left..part.right { tracing.at(x, y) == number }
    }
  }
}

type Depth = Int where 1 <= it <= 4

// Returns how many planes can hold numbers from 0 up to `count`.
fn planes_for(count: Int) -> Depth {
  require count <= 1 << 32

  claim count <= 1 << (8 * result)

  if count <= 1 << 8 { 1 } else if count <= 1 << 16 { 2 } else if count <= 1 << 24 { 3 } else { 4 }
}

// Also returns how many colors there are.
pub fn number_colors(drawing: Canvas) -> (List<Plane>, Size) {
  spec side = drawing.side
  claim are_square(result.0, side) and of_planes(result.0, side).is_below(result.1, side)
  claim traces_colors(of_planes(result.0, side), drawing)

  var numbers = Map<u32, u32>(), bands = List<List<u8>>()
  for band in 0..band_count(drawing.side) {
    invariant is_numbering(numbers) and bands.size == band
    invariant every y in 0..min(band * band_height, side) {
      every x in 0..side {
        gives(numbers, code_of(drawing.color(x, y)), code_at(bands, side, x, y))
      }
    }

    var levels = List.filled(3 * band_size(drawing.side, band), u8(0))
    drawing.write_levels(band, edit levels)
    renumber(edit levels, edit numbers)
    bands.push(levels)
  }

  depth = planes_for(numbers.size)
  planes = List.filled_by(depth, plane => plane_of(bands, drawing.side, 3 - depth + plane))
  prove every y in 0..side {
    every x in 0..side { number_in(planes, x, y) == code_at(bands, side, x, y) }
  } by {
    levels_make_the_number(
      planes,
      x,
      y,
      color_among(bands[y / band_height], y % band_height * side + x),
    )
  }

  (planes, numbers.size)
}

// The numbers are from 0 up, and no two colors share one.
spec fn is_numbering(numbers: Map<u32, u32>) -> Bool {
  every code, number in numbers {
    number < numbers.size
      and every other_code, other in numbers { other != number or other_code == code }
  }
}

spec fn gives(numbers: Map<u32, u32>, code: Int, number: Int) -> Bool {
  0 <= code < 1 << 24 and numbers.get(u32(code)) is some(given) and given == number
}

spec fn code_at(bands: [List<u8>], side: Side, x: Int, y: Int) -> Int {
  if y >= 0 and bands.get(y / band_height) is some(levels) {
    code_of(color_among(levels, y % band_height * side + x))
  } else {
    0
  }
}

// Replaces each pixel's three bytes by its color's number, and numbers any new colors.
fn renumber(edit levels: [u8], edit numbers: Map<u32, u32>) {
  proved require is_numbering(numbers)
  claim is_numbering(numbers) and every code, number in old numbers { numbers.get(code) == number }
  claim every pixel in 0..levels.size / 3 {
    gives(numbers, code_of(color_among(old levels, pixel)), code_of(color_among(levels, pixel)))
  }

  spec (colors, known) = (levels, numbers)
  for pixel in 0..levels.size / 3 {
    invariant every at in 3 * pixel..levels.size { levels[at] == colors[at] }
    invariant every done in 0..pixel {
      gives(numbers, code_of(color_among(colors, done)), code_of(color_among(levels, done)))
    }

    at = 3 * pixel
    color = u32(levels[at]) * 65_536 + u32(levels[at + 1]) * 256 + u32(levels[at + 2])
    unused = u32(numbers.size)
    number = numbers.get_or_insert(color, unused)
    (levels[at], levels[at + 1], levels[at + 2]) =
      (u8(number >> 16), u8.wrap(number >> 8), u8.wrap(number))
  }
}

// Returns one of each pixel's three bytes.
fn plane_of(bands: [List<u8>], side: Side, channel: Int) -> Plane {
  require 0 <= channel < 3

  claim result.side == side and every y in 0..side {
    every x in 0..side {
      result.at(x, y) == color_among(bands[y / band_height], y % band_height * side + x)[channel]
    }
  }

  Plane {
    side,
    bands: parallel.filled_by(
      band_count(side),
      band => channel_of(bands[band], band_size(side, band), channel),
    ),
  }
}

fn channel_of(levels: [u8], pixels: Size, channel: Int) -> List<u8> {
  require 0 <= channel < 3

  claim result.size == pixels
    and every pixel, byte in result { byte == color_among(levels, pixel)[channel] }

  List.filled_by(pixels, pixel => levels[3 * pixel + channel])
}

pub fn number_regions(side: Side, grid: Side) -> List<Plane> {
  proved require grid <= side
  claim are_square(result, side) and of_planes(result, side).is_below(grid * grid, side)
  claim traces_regions(of_planes(result, side), side, grid)

  depth = planes_for(grid * grid)
  planes = List.filled_by(depth, plane => region_plane(side, grid, depth - 1 - plane))
  prove every y in 0..side {
    every x in 0..side { number_in(planes, x, y) == region_of(x, y, side, grid) }
  } by {
    bytes_make_the_number(planes, x, y, region_of(x, y, side, grid))
  }

  proof regions_are_traced(of_planes(planes, side), side, grid)
  planes
}

// Returns one byte of each pixel's region, counting from the lowest.
fn region_plane(side: Side, grid: Side, byte: Int) -> Plane {
  require 0 <= byte < 4

  claim result.side == side and every y in 0..side {
    every x in 0..side {
      result.at(x, y) == byte_of(region_of(x, y, side, grid), byte)
    }
  }

  Plane {
    side,
    bands: parallel.filled_by(band_count(side), band => region_band(side, grid, byte, band)),
  }
}

fn region_band(side: Side, grid: Side, byte: Int, band: Size) -> List<u8> {
  require 0 <= byte < 4

  claim every row in 0..min(band_height, side - band * band_height) {
    every x in 0..side {
      pixel_in(result, side, x, row)
        == byte_of(region_of(x, band * band_height + row, side, grid), byte)
    }
  }

  top = band * band_height
  var bytes = List.filled(band_size(side, band), u8(0))
  for row in 0..min(band_height, side - top) {
    invariant every done in 0..row {
      every x in 0..side {
        pixel_in(bytes, side, x, done) == byte_of(region_of(x, top + done, side, grid), byte)
      }
    }

    write_regions(top + row, side, grid, byte, edit bytes.chunk(row, side))
  }

  bytes
}

inline fn write_regions(y: Size, side: Side, grid: Side, byte: Int, edit line: [u8]) {
  require 0 <= byte < 4

  proved require line.size == side, y < side
  claim every x in 0..side { line[x] == byte_of(region_of(x, y, side, grid), byte) }

  row = ((y + 1) * grid - 1) / side
  for column in 0..grid {
    invariant every x in 0..side * column / grid {
      line[x] == byte_of(region_of(x, y, side, grid), byte)
    }

    proof strip_is_between_edges(side, grid, column)
    line[side * column / grid..side * (column + 1) / grid].fill(byte_of(row * grid + column, byte))
  }
}

inline fn byte_of(number: Int, byte: Int) -> u8 {
  require 0 <= byte < 4

  u8.wrap(number >> (8 * byte))
}
