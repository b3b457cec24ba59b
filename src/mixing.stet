// Measures how evenly the colors are spread over a grid of regions, round by round. src/gauges.stet
// defines the measure.
import ./boards { Board }
import ./canvases { Canvas, Plane }
import ./gauges { Gauge }
import ./geometry { Side }
import ./meters { Meter }
import ./recipes { Step }
import ./tallies
import ./tracers
import ./tracings

// What should spread: the drawing's own colors, or a different color for each region of the start.
pub type Tracer = colors | origins

pub type Percent = Int where 0 <= it <= 100

// There are `grid` regions on a side, and one is mixed if its unevenness is at most `tolerance`.
pub data Measure { tracer: Tracer, grid: Side, tolerance: Percent }

// `is_mixed` has the regions row by row. `repeats_start` says that the tracer looks as it did at
// first. If that's the origins, the drawing itself may still be scrambled.
pub data Reading { evenness: Percent, is_mixed: List<Bool>, repeats_start: Bool }

pub fn Reading.unmixed_count(self) -> Int { @is_mixed.count(is_mixed => not is_mixed) }

// The gauge has this measure, and starts with the drawing's colors or regions as numbers.
pub spec fn is_gauge_for(gauge: Gauge, drawing: Canvas, measure: Measure) -> Bool {
  gauge.side == drawing.side
    and gauge.measure == measure
    and gauge.start.is_below(gauge.colors, gauge.side)
    and match measure.tracer {
      :colors => tracers.traces_colors(gauge.start, drawing)
      :origins => tracers.traces_regions(gauge.start, drawing.side, measure.grid)
    }
}

pub spec fn is_survey(
  readings: [Reading],
  drawing: Canvas,
  recipe: [Step],
  measure: Measure,
) -> Bool {
  opaque

  any gauge: Gauge {
    is_gauge_for(gauge, drawing, measure) and are_readings(readings, gauge, recipe)
  }
}

// Returns a reading of the drawing as it is, and then one after each round.
pub fn survey(drawing: Canvas, recipe: [Step], rounds: Size, measure: Measure) -> List<Reading> {
  require measure.grid <= drawing.side

  claim result.size == rounds + 1 and is_survey(result, drawing, recipe, measure)

  side = drawing.side
  if measure.tracer is :colors and drawing.palette is some(palette) {
    proof tracers.palette_traces_colors(drawing)
    return follow(drawing.planes, palette.size, recipe, rounds, measure)
  }

  (start, colors) = match measure.tracer {
    :colors => tracers.number_colors(drawing)
    :origins => (tracers.number_regions(side, measure.grid), measure.grid * measure.grid)
  }

  follow(start, colors, recipe, rounds, measure)
}

// Each reading is the gauge's, of the picture after that many rounds. One is only said to repeat
// the start if the picture does.
pub spec fn are_readings(readings: [Reading], gauge: Gauge, recipe: [Step]) -> Bool {
  every round, reading in readings {
    now = gauge.start.kneaded(recipe, gauge.side, round)
    gauge.gives(reading.evenness, reading.is_mixed, now)
      and (not reading.repeats_start or (round > 0 and now == gauge.start))
  }
}

// `start` holds numbers from 0 up to `colors`.
fn follow(
  start: [Plane],
  colors: Size,
  recipe: [Step],
  rounds: Size,
  measure: Measure,
) -> List<Reading> {
  proved require start.size > 0
  spec side = start[0].side
  spec gauge = Gauge { start: tracings.of_planes(start, side), side, colors, measure }
  proved require tallies.are_square(start, side),
    measure.grid <= side,
    gauge.start.is_below(colors, side)
  claim result.size == rounds + 1 and are_readings(result, gauge, recipe)

  var board = Board.copy_of(start), meter = Meter(start, colors, measure)
  proof tracings.settled_board_is_its_planes(board)
  (first, first_surplus) = meter.read(board)
  var readings: List<Reading> = [first]
  for done in 0..rounds {
    invariant tracings.of_board(board) == gauge.start.kneaded(recipe, side, done)
    invariant readings.size == done + 1 and are_readings(readings, gauge, recipe)

    spec before = board
    board.knead(recipe)
    proof tracings.board_is_kneaded(before, board, recipe)
    proof tracings.kneading_adds_no_color(tracings.of_board(before), recipe, side, colors)
    (reading, surplus) = meter.read(board)
    if surplus == first_surplus {
      spec unsettled = board
      board.settle()
      proof tracings.board_is_unmoved(unsettled, board)
      if board.planes == start {
        all = repeated(readings, rounds)
        prove are_readings(all, gauge, recipe) by {
          prove every round in 0..all.size {
            gauge.start.kneaded(recipe, side, round)
              == gauge.start.kneaded(recipe, side, round % readings.size)
          } by {
            tracings.laps_repeat(gauge.start, recipe, side, readings.size, round)
          }
        }

        return all
      }
    }

    readings.push(reading)
  }

  readings
}

// Once a round repeats the start, every reading repeats an earlier one.
fn repeated(lap: [Reading], rounds: Size) -> List<Reading> {
  List.filled_by(rounds + 1, round => {
    Reading { ..lap[round % lap.size], repeats_start: round > 0 and round % lap.size == 0 }
  })
}
