import sim
import ./plain_kneading { Dough }

type SmallSide = Int where 1 <= it <= 10

fn left_and_right(side: Side) -> Dough {
  Dough { side, pixels: List.filled_by(side * side, at => u32(Int(at % side < side / 2))) }
}

test "stripes are even once they're thinner than the regions, until they thicken again" {
  measure = Measure { tracer: :colors, grid: 2, tolerance: 0 }
  readings = survey(Canvas.of(left_and_right(4)), [:stack], 8, measure)
  expect readings.map(reading => reading.evenness) == [0, 0, 100, 100, 0, 0, 100, 100, 0]
  expect readings.map(reading => reading.unmixed_count()) == [4, 4, 0, 0, 4, 4, 0, 0, 4]
  expect readings.find_where(reading => reading.repeats_start) == 8
}

test "a region that's right at the tolerance is mixed" {
  // Each quarter has three pixels of one color and one of the other, which is halfway to unmixed.
  drawing = Dough { side: 4, pixels: [0, 0, 1, 1, 0, 1, 1, 0, 0, 0, 1, 1, 0, 1, 1, 0] }
  (tolerance, unmixed) = each((49, 4), (50, 0))
  reading = survey(Canvas.of(drawing), [], 0, Measure { tracer: :colors, grid: 2, tolerance })[0]
  expect reading.evenness == 50 and reading.unmixed_count() == unmixed
}

fn plain_region_of(at: Int, side: Int, grid: Int) -> Int {
  ((at / side + 1) * grid - 1) / side * grid + ((at % side + 1) * grid - 1) / side
}

// The textbook form of the index: half the absolute differences from the fair shares, over the
// chance that two pixels differ.
fn plain_reading(pixels: [u32], side: Int, measure: Measure) -> (Int, List<Bool>) {
  size = pixels.size
  unlike = pixels.sum(one => pixels.count(other => other != one))
  var is_mixed = List<Bool>(), total = 0
  for region in 0..measure.grid * measure.grid {
    var inside = List<u32>()
    for at, pixel in pixels {
      if plain_region_of(at, side, measure.grid) == region { inside.push(pixel) }
    }

    difference = Set.of(pixels).keys().sum(color => {
      (
        inside.count(pixel => pixel == color) * size
          - pixels.count(pixel => pixel == color) * inside.size
      ).abs()
    })

    is_mixed.push(50 * difference * size <= measure.tolerance * inside.size * unlike)
    total += difference
  }

  (if unlike == 0 { 100 } else { 100 - (50 * total).ceil_div(unlike) }, is_mixed)
}

test "each reading matches a plain count" (
  side: SmallSide,
  step: Step,
  tracer: Tracer,
  tolerance: Percent,
) {
  measure = Measure { tracer, grid: 1 + Sim.below(side), tolerance }
  palette_size = sim.one_of([1, 2, 3, 40])
  drawing = Dough {
    side,
    pixels: List.filled_by(side * side, _ => u32(1000 * Sim.below(palette_size))),
  }

  origins = List.filled_by(side * side, at => u32(plain_region_of(at, side, measure.grid)))
  start = if tracer is :colors { drawing } else { Dough { side, pixels: origins } }
  readings = survey(Canvas.of(drawing), [step], 2, measure)
  expect readings.size == 3
  for round, reading in readings {
    kneaded = plain_kneading.knead(start, [step], round)
    (evenness, is_mixed) = plain_reading(kneaded.pixels, side, measure)
    expect reading == Reading { evenness, is_mixed, repeats_start: round > 0 and kneaded == start }
  }
}

test "numbers that need two planes are counted, on a board that's turned and cut" {
  side = 18
  measure = Measure { tracer: each(Tracer.all), grid: each(2, 17), tolerance: 70 }
  recipe = recipes.parse("fold,cut:1/3,turn,cut:1/5")
  drawing = Dough { side, pixels: List.filled_by(side * side, at => u32(at % 300 * 4099)) }
  origins = List.filled_by(side * side, at => u32(plain_region_of(at, side, measure.grid)))
  start = if measure.tracer is :colors { drawing } else { Dough { side, pixels: origins } }
  reading = survey(Canvas.of(drawing), recipe, 1, measure)[1]
  expect (reading.evenness, reading.is_mixed)
    == plain_reading(plain_kneading.knead(start, recipe, 1).pixels, side, measure)
}
