// Kneads any number of rounds at once, by rotating each cycle.
//
// A core may only write to its own part of the picture, but a cycle goes all over it. So pixels are
// moved in waves: first each core walks some runs and sorts their pixels into bins by where they're
// going, and then each empties the bins of its own rows.
import big { Nat }
import cpu/simd512
import ./boards
import ./canvases { Canvas, Plane, band_count, band_height }
import ./cycles { Cycles }
import ./kneadings { is_kneading_of }
import ./multiples { AnyCount, remainder }
import ./recipes { Direction, Step }
import ./runs { Run, Walk }
import ./snapshots { Depth, Snapshot, strip }
import ./walkers { Route, group, lanes }

// Kneads step by step or by the cycles, whichever is quicker.
pub fn knead_far(take canvas: Canvas, recipe: [Step], rounds: Nat, direction: Direction) -> Canvas {
  if few_enough(rounds, recipe, canvas) is some(few) {
    return knead(canvas, recipe, few, direction)
  }

  found = Cycles.of(recipe, canvas.side)
  laps = rounds.div_rem(found.return_count()) else panic("the return count isn't 0")
  if few_enough(laps.remainder, recipe, canvas) is some(few) {
    return knead(canvas, recipe, few, direction)
  }

  jump(canvas, found, laps.remainder, direction)
}

fn knead(take canvas: Canvas, recipe: [Step], rounds: Size, direction: Direction) -> Canvas {
  claim is_kneading_of(result, old canvas, recipe, rounds, direction)

  spec before = canvas
  side = canvas.side
  (planes, palette) = canvas.into_parts()
  kneaded = boards.knead(planes, recipe, rounds, direction)
  proof kneadings.numbers_are_kept(before, kneaded, recipe, rounds, direction)
  Canvas(side, kneaded, palette)
}

// A jump costs about as much as this many passes over one plane, and as two more for each step.
const passes_per_jump = 128

// A step that makes no pass costs about as much as moving this many pixels.
const pixels_per_step = 256

// Returns the rounds if kneading them one by one is quicker than a jump.
fn few_enough(rounds: Nat, recipe: [Step], canvas: Canvas) -> Size? {
  count = try u32.of(try rounds.to_u64())
  area = i128(canvas.side * canvas.side)
  passes = recipe.count(step => step is :fold | :stack) * canvas.planes.size
  round_cost = area * passes + pixels_per_step * recipe.size
  if round_cost * count <= area * (passes_per_jump + 2 * recipe.size) { Int(count) } else { none }
}

// Each bin's bands should fit in a core's cache.
const most_bins = 32

// A wave has this many jobs, each of about this many pixels.
const jobs_per_wave = 8
const pixels_per_job = 1 << 17

fn jump(take canvas: Canvas, found: Cycles, rounds: Nat, direction: Direction) -> Canvas {
  before = Snapshot.of(canvas)
  side = canvas.side
  (planes, palette) = canvas.into_parts()
  depth = planes.size

  // The planes' bands are dealt together, so that a bin's are all in one stretch.
  var bands = List.filled(depth * band_count(side), List<u8>())
  for channel, plane in take planes {
    for number, band in take plane.bands { bands[number * depth + channel] = band }
  }

  if before.background is some(number) { bands.parallel_each((_, edit band) => band.fill(number)) }
  bin_shift = (band_count(side).ceil_div(most_bins) - 1).bit_width()
  bin_count = band_count(side).ceil_div(1 << bin_shift)
  var bins = List.filled(jobs_per_wave, List.filled(bin_count, List<Parcel>()))
  all_runs = runs_to_move(found, rounds, direction, before.background is not none)
  for wave in jobs_of(all_runs).chunks(jobs_per_wave) {
    bins[..wave.size].parallel_each((job, edit own) => {
      collect(found.route, wave[job], before, bin_shift, edit own)
    })

    bands.parallel_chunks(depth << bin_shift, (start, edit part) => {
      first = start / depth
      for channel in 0..depth {
        for own in bins[..wave.size] {
          deliver(own[first >> bin_shift], first, depth, channel, edit part)
        }
      }
    })
  }

  moved = List.filled_by(depth, channel => Plane {
    side,
    bands: List.filled_by(band_count(side), number => bands[number * depth + channel].take()),
  })

  Canvas(side, moved, palette)
}

// A cycle that has gone whole laps is left out, unless its pixels were erased.
fn runs_to_move(found: Cycles, rounds: Nat, direction: Direction, is_erased: Bool) -> List<Run> {
  var all_runs = List<Run>(), uneven = 0
  for family in found.families {
    ahead = remainder(rounds, family.length)
    if ahead == 0 and not is_erased { continue }
    shift = if direction is :forward { ahead } else { (family.length - ahead) % family.length }
    all_runs.append(runs.of(found.route, family, shift))
    if not family.long.is_empty() { uneven = all_runs.size }
  }

  // Runs of about the same length keep all of the lanes busy. Those of short cycles are in order.
  all_runs[..uneven].sort_by_int(run => run.length)
  all_runs
}

fn jobs_of(all_runs: [Run]) -> List<[Run]> {
  var jobs = List<[Run]>(), first = 0, pixels = 0
  for index, run in all_runs {
    pixels += run.length
    if pixels >= pixels_per_job or index == all_runs.size - 1 {
      jobs.push(all_runs[first..index + 1])
      (first, pixels) = (index + 1, 0)
    }
  }

  jobs
}

// A pixel on its way. The high half is its band and its offset there. The low half is first its
// position in the snapshot, and then a byte for each plane.
type Parcel = u64

const offset_bits = 20

// How many parcels are gathered before their pixels are read, and how far ahead those are fetched.
const parcels_per_read = 2048
const fetch_distance = 24

simd fn collect(
  route: Route,
  job: [Run],
  before: Snapshot,
  bin_shift: Int,
  edit bins: [List<Parcel>],
) {
  simd512.enable()
  share = min(pixels_per_job, route.side * route.side) / bins.size
  for edit bin in bins {
    bin.clear()

    // Runs seldom spread evenly, and a bin that had to grow would double.
    if before.background is none { bin.reserve_exact(share + share / 2) }
  }

  var parcels = [u64(0); parcels_per_read + lanes + fetch_distance], size = 0
  side = u32(route.side)
  var walk = Walk(route, job, proof_only(AnyCount { count: 0 }))
  while walk.busy > 0 {
    (from, to, count) = (walk.behind, walk.ahead, walk.busy)
    edit added = parcels[size..][..lanes]
    for first in 0..count by group {
      var sources = [u32(0); group], targets = [u32(0); group]
      for k in 0..group {
        sources[k] = u32(from.ys[first + k]) * side + u32(from.xs[first + k])
        y = u32(to.ys[first + k])
        targets[k] =
          ((y / band_height) << offset_bits) | (y % band_height * side + u32(to.xs[first + k]))
      }

      for k in 0..group { added[first + k] = (u64(targets[k]) << 32) | u64(sources[k]) }
    }

    size += if before.background is none {
      count
    } else {
      keep_painted(edit added[..count], before.is_painted)
    }

    if size >= parcels_per_read {
      post(parcels[..size + fetch_distance], before, bin_shift, edit bins)
      size = 0
    }

    walk.advance()
  }

  post(parcels[..size + fetch_distance], before, bin_shift, edit bins)
}

// Moves the parcels that aren't background to the front, and returns how many there are.
fn keep_painted(edit parcels: [Parcel], is_painted: [Bool]) -> Int {
  var kept = 0
  for index in 0..parcels.size {
    parcel = parcels[index]
    parcels[kept] = parcel
    kept += Int(is_painted[u32.wrap(parcel) / strip])
  }

  kept
}

// Reads each parcel's pixel, and puts it in its bin. The last few are only there to be fetched.
fn post(parcels: [Parcel], before: Snapshot, bin_shift: Int, edit bins: [List<Parcel>]) {
  require 0 <= bin_shift <= 10

  (bytes, depth) = (before.bytes[..], before.depth)
  for index in 0..parcels.size - fetch_distance {
    bytes.prefetch(depth * Int(u32.wrap(parcels[index + fetch_distance])))
    target = parcels[index] >> 32
    pixel = bytes.load_le32(depth * Int(u32.wrap(parcels[index])))
    bins[Int(target >> (offset_bits + bin_shift))].push((target << 32) | u64(pixel))
  }
}

// Writes one byte of each parcel. `bands` has every plane's bands from number `first` on.
fn deliver(parcels: [Parcel], first: Size, depth: Depth, channel: Int, edit bands: [List<u8>]) {
  require 0 <= channel < 3

  for parcel in parcels {
    number = Int(parcel >> (32 + offset_bits)) - first
    bands[number * depth + channel][Int(parcel >> 32) % (1 << offset_bits)] =
      u8.wrap(parcel >> (8 * channel))
  }
}
