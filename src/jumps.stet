// Kneads any number of rounds at once, by rotating each cycle.
//
// A core may only write to its own part of the picture, but a cycle goes all over it. So pixels are
// moved in waves: first each core walks some runs and sorts their pixels into bins by where they're
// going, and then each empties the bins of its own rows.
import big { Nat }
import cpu/simd512
import ./boards
import ./canvases { Canvas, band_count, band_height }
import ./cycles { Cycles }
import ./kneading { Direction }
import ./multiples { remainder }
import ./recipes { Step }
import ./runs { Run }
import ./walkers { LaneCount, Place, Route, Walkers, lanes }

// Kneads step by step or by the cycles, whichever is quicker.
pub fn knead_far(take canvas: Canvas, recipe: [Step], rounds: Nat, direction: Direction) -> Canvas {
  if few_enough(rounds, recipe, canvas) is some(few) {
    return knead(canvas, recipe, few, direction)
  }

  found = Cycles.of(recipe, canvas.side)
  laps = rounds.div_rem(found.return_count()) else panic("the return count isn't 0")
  if few_enough(laps.remainder, recipe, canvas) is some(few) {
    return knead(canvas, recipe, few, direction)
  }

  jump(edit canvas, found, laps.remainder, direction)
  canvas
}

fn knead(take canvas: Canvas, recipe: [Step], rounds: Size, direction: Direction) -> Canvas {
  Canvas { side, planes, palette } = take canvas
  Canvas { side, planes: boards.knead(planes, recipe, rounds, direction), palette }
}

// A jump costs about as much as this many passes over one plane, and as two more for each step.
const passes_per_jump = 64

// A step that makes no pass costs about as much as moving this many pixels.
const pixels_per_step = 256

// Returns the rounds if kneading them one by one is quicker than a jump.
fn few_enough(rounds: Nat, recipe: [Step], canvas: Canvas) -> Size? {
  count = try u32.of(try rounds.to_u64())
  area = i128(canvas.side * canvas.side)
  passes = recipe.count(step => step is :fold | :stack) * canvas.planes.size
  round_cost = area * passes + pixels_per_step * recipe.size
  if round_cost * count <= area * (passes_per_jump + 2 * recipe.size) { Int(count) } else { none }
}

// A pixel on its way. Its low bytes are for the planes, in order.
data Parcel { to: Place, bytes: u32 }

// Each bin's rows should fit in a core's cache.
const most_bins = 32

// A wave has this many jobs, each of about this many pixels.
const jobs_per_wave = 8
const pixels_per_job = 1 << 17

fn jump(edit canvas: Canvas, found: Cycles, rounds: Nat, direction: Direction) {
  var all_runs = List<Run>()
  for family in found.families {
    ahead = remainder(rounds, family.length)
    if ahead == 0 { continue }
    all_runs.append(
      runs.of(family, if direction is :forward { ahead } else { family.length - ahead })
    )
  }

  // Runs of about the same length keep all of the lanes busy.
  all_runs.sort_by_int(run => run.length)
  before = Snapshot.of(canvas)
  bin_shift = (band_count(canvas.side).ceil_div(most_bins) * band_height - 1).bit_width()
  var bins =
    List.filled(jobs_per_wave, List.filled(canvas.side.ceil_div(1 << bin_shift), List<Parcel>()))
  for wave in jobs_of(all_runs).chunks(jobs_per_wave) {
    bins[..wave.size].parallel_each((job, edit own) => {
      collect(found.route, wave[job], before, bin_shift, edit own)
    })

    for channel, edit plane in canvas.planes {
      plane.bands.parallel_chunks((1 << bin_shift) / band_height, (first, edit bands) => {
        top = first * band_height
        for own in bins[..wave.size] {
          deliver(own[top >> bin_shift], 8 * channel, found.route.side, top, edit bands)
        }
      })
    }
  }
}

fn jobs_of(all_runs: [Run]) -> List<[Run]> {
  var jobs = List<[Run]>(), first = 0, pixels = 0
  for index, run in all_runs {
    pixels += run.length
    if pixels >= pixels_per_job or index == all_runs.size - 1 {
      jobs.push(all_runs[first..index + 1])
      (first, pixels) = (index + 1, 0)
    }
  }

  jobs
}

// A copy of a picture, with each pixel's bytes side by side so that one read gets them all.
type Snapshot { side: u32, depth: u32, bytes: List<u8> }

fn Snapshot.of(canvas: Canvas) -> Snapshot {
  depth = canvas.planes.size
  size = depth * canvas.side * canvas.side
  var bytes = List.filled(size + 3, u8(0))  // Each read takes four bytes.
  bytes[..size].parallel_chunks(depth * canvas.side * band_height, (start, edit own) => {
    band = start / (depth * canvas.side * band_height)
    if depth == 1 {
      own.copy_from(canvas.planes[0].bands[band])
    } else {
      canvas.write_levels(band, edit own)
    }
  })

  Snapshot { side: u32(canvas.side), depth: u32(depth), bytes }
}

simd fn collect(
  route: Route,
  job: [Run],
  before: Snapshot,
  bin_shift: Int,
  edit bins: [List<Parcel>],
) {
  simd512.enable()
  for edit bin in bins { bin.clear() }
  var offsets = [u32(0); lanes], waiting = [u32(0); lanes], targets = Walkers {}, waiting_count = 0
  bytes = before.bytes[..]
  _ = runs.walk(route, job, (from, to, count) => {
    for lane in 0..count {
      offsets[lane] = (u32(from.ys[lane]) * before.side + u32(from.xs[lane])) * before.depth
    }

    for lane in 0..max(count, waiting_count) {
      bytes.prefetch(offsets[lane])
      if lane < waiting_count {
        place = targets.place(lane)
        bins[place.y >> bin_shift].push(Parcel { to: place, bytes: bytes.load_le32(waiting[lane]) })
      }
    }

    (waiting, targets, waiting_count) = (offsets, to, count)
    true
  })

  for lane in 0..waiting_count {
    place = targets.place(lane)
    bins[place.y >> bin_shift].push(Parcel { to: place, bytes: bytes.load_le32(waiting[lane]) })
  }
}

// Writes one byte of each parcel to the bands that begin at row `top`.
fn deliver(parcels: [Parcel], bit: Int, side: Int, top: Int, edit bands: [List<u8>]) {
  for parcel in parcels {
    y = Int(parcel.to.y) - top
    bands[y / band_height][y % band_height * side + parcel.to.x] = u8.wrap(parcel.bytes >> bit)
  }
}
