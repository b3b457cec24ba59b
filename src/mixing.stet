// Measures how evenly the colors are spread over a grid of regions, round by round.
//
// A region's surplus is the pixels that it has beyond its fair share of each color. Its unevenness
// is that surplus, as a part of what it would have on average if every region were all one color.
// The mean over the regions is the multigroup dissimilarity index, and evenness is 1 minus that.
import parallel
import ./boards { Board, Patch }
import ./canvases { Canvas, Plane, band_height, pixels_per_part }
import ./geometry { Side }
import ./recipes { Step }
import ./tallies

// What should spread: the drawing's own colors, or a different color for each region of the start.
pub type Tracer = colors | origins

pub type Percent = Int where 0 <= it <= 100

// There are `grid` regions on a side, and one is mixed if its unevenness is at most `tolerance`.
pub data Measure { tracer: Tracer, grid: Side, tolerance: Percent }

// `is_mixed` has the regions row by row. `is_back` says that the tracer looks as it did at first.
pub data Reading { evenness: Percent, is_mixed: List<Bool>, is_back: Bool }

pub fn Reading.unmixed_count(self) -> Int { @is_mixed.count(is_mixed => not is_mixed) }

// Returns a reading of the drawing as it is, and then one after each round.
pub fn survey(drawing: Canvas, recipe: [Step], rounds: Size, measure: Measure) -> List<Reading> {
  require measure.grid <= drawing.side

  if measure.tracer is :colors and drawing.palette is some(palette) {
    return follow(drawing.planes, palette.size, recipe, rounds, measure)
  }

  (start, colors) = match measure.tracer {
    :colors => number_colors(drawing)
    :origins => (number_regions(drawing.side, measure.grid), measure.grid * measure.grid)
  }

  follow(start, colors, recipe, rounds, measure)
}

// `start` holds numbers from 0 up to `colors`.
fn follow(
  start: [Plane],
  colors: Size,
  recipe: [Step],
  rounds: Size,
  measure: Measure,
) -> List<Reading> {
  var board = Board.copy_of(start), meter = Meter(board, colors, measure)
  (first, first_surplus) = meter.read(board)
  var readings: List<Reading> = [first]
  for _ in 0..rounds {
    board.knead(recipe)
    (reading, surplus) = meter.read(board)
    if surplus == first_surplus {
      board.settle()
      if board.planes == start { return repeated(readings, rounds) }
    }

    readings.push(reading)
  }

  readings
}

// Once the start is back, every reading repeats an earlier one.
fn repeated(lap: [Reading], rounds: Size) -> List<Reading> {
  List.filled_by(rounds + 1, round => {
    Reading { ..lap[round % lap.size], is_back: round > 0 and round % lap.size == 0 }
  })
}

// Returns how many planes can hold numbers from 0 up to `count`.
fn planes_for(count: Int) -> Int { max((count - 1).bit_width().ceil_div(8), 1) }

// Replaces the colors by numbers from 0 up, so that they can be counted in a list. Also returns how
// many there are.
fn number_colors(drawing: Canvas) -> (List<Plane>, Int) {
  side = drawing.side
  var numbers = Map<u32, u32>()
  bands = List.filled_by(canvases.band_count(side), band => {
    var levels = List.filled(3 * canvases.band_size(side, band), u8(0))
    drawing.write_levels(band, edit levels)
    for at in 0..levels.size by 3 {
      color = (u32(levels[at]) << 16) | u32(levels.load_be16(at + 1))
      unused = u32(numbers.size)
      number = numbers.get_or_insert(color, unused)
      levels[at] = u8(number >> 16)
      levels.store_be16(at + 1, u16.wrap(number))
    }

    levels
  })

  depth = planes_for(numbers.size)
  planes = List.filled_by(depth, plane => Plane.filled_by(side, (band, edit bytes) => {
    for i in 0..bytes.size { bytes[i] = bands[band][3 * i + 3 - depth + plane] }
  }))

  (planes, numbers.size)
}

fn number_regions(side: Side, grid: Side) -> List<Plane> {
  depth = planes_for(grid * grid)
  List.filled_by(depth, plane => Plane.filled_by(side, (band, edit bytes) => {
    for index in 0..bytes.size / side {
      row = ((band * band_height + index + 1) * grid - 1) / side
      edit line = bytes.chunk(index, side)
      for column in 0..grid {
        byte = u8.wrap((row * grid + column) >> (8 * (depth - 1 - plane)))
        line[side * column / grid..side * (column + 1) / grid].fill(byte)
      }
    }
  }))
}

// If the grid doesn't divide the side, regions differ by a pixel in width or height.
fn region_at(number: Int, side: Side, grid: Side) -> Patch {
  (row, column) = (number / grid, number % grid)
  Patch {
    left: side * column / grid,
    right: side * (column + 1) / grid,
    top: side * row / grid,
    bottom: side * (row + 1) / grid,
  }
}

// The regions are shared out in at most this many parts. Each needs a count for every color, and
// has to be worth handing to a core.
const most_parts = 16
const most_counts = 1 << 22

type Meter {
  measure: Measure,
  parts: Size,
  totals: List<u32>,        // The pixels of each color in the whole picture.
  unlike_pairs: Int,        // The ordered pairs of pixels whose colors differ.
  counts: List<List<u32>>,  // For each part. They're all zero between regions.
}

fn Meter.new(board: Board, colors: Size, measure: Measure) -> Meter {
  side = board.side
  parts = min(side * side / pixels_per_part, max(most_counts / colors, 4)).clamp(1, most_parts)
  var counts = List.filled(parts, List.filled(colors, u32(0))), totals = List.filled(colors, u32(0))
  counts.parallel_each((part, edit own) => {
    rows = Patch {
      left: 0,
      right: side,
      top: side * part / parts,
      bottom: side * (part + 1) / parts,
    }

    tallies.add(board.planes, rows, edit own)
  })

  for edit own in counts {
    for color in 0..colors { totals[color] += replace(edit own[color], 0) }
  }

  unlike_pairs = totals.sum(total => Int(total) * (side * side - total))
  Meter { measure, parts, totals, unlike_pairs, counts }
}

// Returns a reading that isn't marked as back, and the sum of the scaled surpluses. The arithmetic
// is exact, so a region that's right at the tolerance is mixed on every machine.
fn Meter.read(edit self, board: Board) -> (Reading, Int) {
  Measure { grid, tolerance, .. } = @measure
  (side, parts, unlike_pairs) = (board.side, @parts, @unlike_pairs)
  totals = @totals[..]
  edit counts = @counts[..]
  var found = List.filled(parts, (List<Bool>(), 0))
  parallel.each_index(parts, part => {
    var is_mixed = List<Bool>(), sum = 0
    for number in grid * grid * part / parts..grid * grid * (part + 1) / parts {
      region = region_at(number, side, grid)
      surplus = scaled_surplus(board, region, totals, edit counts[part])
      allowed = i128(unlike_pairs) * (region.width() * region.height()) * tolerance
      is_mixed.push(i128(surplus) * (side * side) * 100 <= allowed)
      sum += surplus
    }

    found[part] = (is_mixed, sum)
  })

  surplus = found.sum(own => own.1)

  // One color is as even as can be.
  evenness = if unlike_pairs == 0 {
    100
  } else {
    Int(i128(unlike_pairs - surplus) * 100 / unlike_pairs)
  }

  (Reading { evenness, is_mixed: found.flat_map(own => own.0), is_back: false }, surplus)
}

// Returns a region's surplus times the picture's size, which makes it a whole number.
fn scaled_surplus(board: Board, region: Patch, totals: [u32], edit counts: [u32]) -> Int {
  patches = board.patches(region)
  for patch in patches {
    if not patch.is_empty() { tallies.add(board.planes, patch, edit counts) }
  }

  (size, area) = (board.side * board.side, region.width() * region.height())

  // Visit the colors or the region's pixels, whichever are fewer.
  var surplus = 0
  if totals.size <= area {
    for color in 0..totals.size {
      surplus += take_surplus(edit counts[color], totals[color], size, area)
    }
  } else {
    for patch in patches {
      for y in patch.top..patch.bottom {
        tallies.each_number(board.planes, y, patch.left, patch.right, (_, color) => {
          surplus += take_surplus(edit counts[color], totals[color], size, area)
        })
      }
    }
  }

  surplus
}

// Clears a color's count, so a second call for it returns 0.
inline fn take_surplus(edit count: u32, total: Int, size: Int, area: Int) -> Int {
  max(Int(replace(edit count, 0)) * size - total * area, 0)
}
