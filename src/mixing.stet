// Measures how evenly the colors are spread over a grid of regions, round by round.
//
// A region's surplus is the pixels that it has beyond its fair share of each color. Its unevenness
// is that surplus, as a part of what it would have on average if every region were all one color.
// The mean over the regions is the multigroup dissimilarity index, and evenness is 1 minus that.
import ./geometry { Side }
import ./kneading { Board, Dough }
import ./recipes { Step }

// What should spread: the drawing's own colors, or a different color for each region of the start.
pub type Tracer = colors | origins

pub type Percent = Int where 0 <= it <= 100

// There are `grid` regions on a side, and one is mixed if its unevenness is at most `tolerance`.
pub data Measure { tracer: Tracer, grid: Side, tolerance: Percent }

// `is_mixed` has the regions row by row. `is_back` says that the tracer looks as it did at first.
pub data Reading { evenness: Percent, is_mixed: List<Bool>, is_back: Bool }

pub fn Reading.unmixed_count(self) -> Int { @is_mixed.count(is_mixed => not is_mixed) }

// Returns a reading of the drawing as it is, and then one after each round.
pub fn survey(drawing: Dough, recipe: [Step], rounds: Size, measure: Measure) -> List<Reading> {
  require measure.grid <= drawing.side

  start = match measure.tracer {
    :colors => number_colors(drawing)
    :origins => number_regions(drawing.side, measure.grid)
  }

  var meter = Meter(start, measure), board = Board(start), readings = List<Reading>()
  for round in 0..=rounds {
    if round > 0 { board.knead(recipe) }
    (evenness, is_mixed) = meter.read(board.pixels)
    readings.push(Reading {
      evenness,
      is_mixed,
      is_back: round > 0 and board.pixels == start.pixels,
    })
  }

  readings
}

// Replaces the colors by numbers from 0 up, so that they can be counted in a list.
fn number_colors(drawing: Dough) -> Dough {
  var numbers = Map<u32, u32>(), pixels = List<u32>()
  pixels.reserve(drawing.pixels.size)
  for run in drawing.pixels.chunks_by(color => color) {
    unused = u32(numbers.size)
    pixels.grow_by(run.size, numbers.get_or_insert(run[0], unused))
  }

  Dough { side: drawing.side, pixels }
}

fn number_regions(side: Side, grid: Side) -> Dough {
  var pixels = List.filled(side * side, u32(0))
  for number in 0..grid * grid {
    region = Region(number, side, grid)
    for y in region.top..region.bottom {
      pixels[y * side..][region.left..region.right].fill(u32(number))
    }
  }

  Dough { side, pixels }
}

data Region { left: Int, right: Int, top: Int, bottom: Int }

// If the grid doesn't divide the side, regions differ by a pixel in width or height.
fn Region.new(number: Int, side: Side, grid: Side) -> Region {
  (row, column) = (number / grid, number % grid)
  Region {
    left: side * column / grid,
    right: side * (column + 1) / grid,
    top: side * row / grid,
    bottom: side * (row + 1) / grid,
  }
}

fn Region.area(self) -> Int { (@right - @left) * (@bottom - @top) }

// Neighboring pixels are counted in different counters, so that in a run of one color each addition
// needn't wait for the last.
const counters = 4

type Meter {
  side: Side,
  measure: Measure,
  totals: List<Int>,               // The pixels of each color in the whole picture.
  unlike_pairs: Int,               // The ordered pairs of pixels whose colors differ.
  tallies: List<[u32; counters]>,  // One for each color. They're all zero between regions.
}

fn Meter.new(numbered: Dough, measure: Measure) -> Meter {
  highest = numbered.pixels.max() else panic("dough is never empty")
  var totals = List.filled(Int(highest) + 1, 0)
  for color in numbered.pixels { totals[color] += 1 }
  unlike_pairs = totals.sum(total => total * (numbered.pixels.size - total))
  tallies = List.filled(totals.size, [u32(0); counters])
  Meter { side: numbered.side, measure, totals, unlike_pairs, tallies }
}

// Returns the evenness, rounded down, and whether each region is mixed. The arithmetic is exact, so
// a region that's right at the tolerance is mixed on every machine.
fn Meter.read(edit self, pixels: [u32]) -> (Percent, List<Bool>) {
  var is_mixed = List<Bool>(), total_surplus = 0
  for number in 0..@measure.grid * @measure.grid {
    region = Region(number, @side, @measure.grid)
    surplus = @scaled_surplus(pixels, region)
    allowed = i128(@unlike_pairs) * region.area() * @measure.tolerance
    is_mixed.push(i128(surplus) * pixels.size * 100 <= allowed)
    total_surplus += surplus
  }

  if @unlike_pairs == 0 { return (100, is_mixed) }  // One color is as even as can be.
  (Int(i128(@unlike_pairs - total_surplus) * 100 / @unlike_pairs), is_mixed)
}

// Returns a region's surplus times the picture's size, which makes it a whole number.
fn Meter.scaled_surplus(edit self, pixels: [u32], region: Region) -> Int {
  side = @side
  area = region.area()
  for y in region.top..region.bottom {
    tally(pixels[y * side..][region.left..region.right], edit @tallies)
  }

  // Visit the colors or the region's pixels, whichever are fewer.
  var surplus = 0
  if @totals.size <= area {
    for color in 0..@totals.size { surplus += @take_surplus(color, area) }
  } else {
    for y in region.top..region.bottom {
      for color in pixels[y * side..][region.left..region.right] {
        surplus += @take_surplus(color, area)
      }
    }
  }

  surplus
}

// Clears the color's tally, so a second call for it returns 0.
fn Meter.take_surplus(edit self, color: Int, area: Int) -> Int {
  count = Int(replace(edit @tallies[color], [0; counters]).sum())
  max(count * @side * @side - @totals[color] * area, 0)
}

fn tally(row: [u32], edit tallies: [[u32; counters]]) {
  whole = row.size - row.size % counters
  for at in 0..whole by counters {
    for k in 0..counters { tallies[row[at + k]][k] += 1 }
  }

  for color in row[whole..] { tallies[color][0] += 1 }
}
