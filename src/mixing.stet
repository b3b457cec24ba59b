// Measures how evenly the colors are spread over a grid of regions, round by round. src/gauges.stet
// defines the measure.
import ./boards { Board }
import ./canvases { Canvas, Plane, band_height }
import ./gauges { Gauge }
import ./geometry { Side }
import ./meters { Meter }
import ./recipes { Step }
import ./tallies
import ./tracings

// What should spread: the drawing's own colors, or a different color for each region of the start.
pub type Tracer = colors | origins

pub type Percent = Int where 0 <= it <= 100

// There are `grid` regions on a side, and one is mixed if its unevenness is at most `tolerance`.
pub data Measure { tracer: Tracer, grid: Side, tolerance: Percent }

// `is_mixed` has the regions row by row. `is_back` says that the tracer looks as it did at first.
pub data Reading { evenness: Percent, is_mixed: List<Bool>, is_back: Bool }

pub fn Reading.unmixed_count(self) -> Int { @is_mixed.count(is_mixed => not is_mixed) }

// Returns a reading of the drawing as it is, and then one after each round.
pub fn survey(drawing: Canvas, recipe: [Step], rounds: Size, measure: Measure) -> List<Reading> {
  require measure.grid <= drawing.side

  if measure.tracer is :colors and drawing.palette is some(palette) {
    return follow(drawing.planes, palette.size, recipe, rounds, measure)
  }

  (start, colors) = match measure.tracer {
    :colors => number_colors(drawing)
    :origins => (number_regions(drawing.side, measure.grid), measure.grid * measure.grid)
  }

  follow(start, colors, recipe, rounds, measure)
}

// Each reading is the gauge's, of the picture after that many rounds. One is only marked as back if
// the picture is.
pub spec fn are_readings(readings: [Reading], gauge: Gauge, recipe: [Step]) -> Bool {
  every round, reading in readings {
    now = gauge.start.kneaded(recipe, gauge.side, round)
    gauge.gives(reading.evenness, reading.is_mixed, now)
      and (not reading.is_back or (round > 0 and now == gauge.start))
  }
}

// `start` holds numbers from 0 up to `colors`.
fn follow(
  start: [Plane],
  colors: Size,
  recipe: [Step],
  rounds: Size,
  measure: Measure,
) -> List<Reading> {
  proved require start.size > 0
  spec side = start[0].side
  spec gauge = Gauge { start: tracings.of_planes(start, side), side, colors, measure }
  proved require tallies.are_square(start, side),
    measure.grid <= side,
    gauge.start.is_below(colors, side)
  claim result.size == rounds + 1 and are_readings(result, gauge, recipe)

  var board = Board.copy_of(start), meter = Meter(start, colors, measure)
  proof tracings.settled_board_is_its_planes(board)
  (first, first_surplus) = meter.read(board)
  var readings: List<Reading> = [first]
  for done in 0..rounds {
    invariant meter.gauge() == gauge and board.side == side
    invariant tracings.of_board(board) == gauge.start.kneaded(recipe, side, done)
    invariant tracings.of_board(board).is_below(colors, side)
    invariant readings.size == done + 1 and are_readings(readings, gauge, recipe)

    spec before = board
    board.knead(recipe)
    proof tracings.board_is_kneaded(before, board, recipe)
    proof tracings.kneading_adds_no_color(tracings.of_board(before), recipe, side, colors)
    (reading, surplus) = meter.read(board)
    if surplus == first_surplus {
      spec unsettled = board
      board.settle()
      proof tracings.board_is_unmoved(unsettled, board)
      proof tracings.settled_board_is_its_planes(board)
      if board.planes == start {
        all = repeated(readings, rounds)
        prove are_readings(all, gauge, recipe) by {
          prove every round in 0..all.size {
            gauge.start.kneaded(recipe, side, round)
              == gauge.start.kneaded(recipe, side, round % readings.size)
          } by {
            tracings.laps_repeat(gauge.start, recipe, side, readings.size, round)
          }
        }

        return all
      }
    }

    readings.push(reading)
  }

  readings
}

// Once the start is back, every reading repeats an earlier one.
fn repeated(lap: [Reading], rounds: Size) -> List<Reading> {
  List.filled_by(rounds + 1, round => {
    Reading { ..lap[round % lap.size], is_back: round > 0 and round % lap.size == 0 }
  })
}

// Returns how many planes can hold numbers from 0 up to `count`.
fn planes_for(count: Int) -> Int { max((count - 1).bit_width().ceil_div(8), 1) }

// Replaces the colors by numbers from 0 up, so that they can be counted in a list. Also returns how
// many there are.
fn number_colors(drawing: Canvas) -> (List<Plane>, Int) {
  side = drawing.side
  var numbers = Map<u32, u32>()
  bands = List.filled_by(canvases.band_count(side), band => {
    var levels = List.filled(3 * canvases.band_size(side, band), u8(0))
    drawing.write_levels(band, edit levels)
    for at in 0..levels.size by 3 {
      color = (u32(levels[at]) << 16) | u32(levels.load_be16(at + 1))
      unused = u32(numbers.size)
      number = numbers.get_or_insert(color, unused)
      levels[at] = u8(number >> 16)
      levels.store_be16(at + 1, u16.wrap(number))
    }

    levels
  })

  depth = planes_for(numbers.size)
  planes = List.filled_by(depth, plane => Plane.filled_by(side, (band, edit bytes) => {
    for i in 0..bytes.size { bytes[i] = bands[band][3 * i + 3 - depth + plane] }
  }))

  (planes, numbers.size)
}

fn number_regions(side: Side, grid: Side) -> List<Plane> {
  depth = planes_for(grid * grid)
  List.filled_by(depth, plane => Plane.filled_by(side, (band, edit bytes) => {
    for index in 0..bytes.size / side {
      row = ((band * band_height + index + 1) * grid - 1) / side
      edit line = bytes.chunk(index, side)
      for column in 0..grid {
        byte = u8.wrap((row * grid + column) >> (8 * (depth - 1 - plane)))
        line[side * column / grid..side * (column + 1) / grid].fill(byte)
      }
    }
  }))
}
