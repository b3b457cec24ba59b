// Kneads any number of rounds at once, by rotating each cycle.
part proofs/jumps

import big { Nat }
import ./boards
import ./canvases { Canvas, Plane, band_count }
import ./cycles { Cycles, Family }
import ./geometry { Side, Spot, after_rounds, are_all_home }
import ./kneadings { is_kneaded, is_kneading_of }
import ./multiples { AnyCount, remainder }
import ./orbits
import ./parcels { Delivery, Parcel, pixels_per_job }
import ./recipes { Direction, Step }
import ./runs { Run, cover }
import ./snapshots { Snapshot }
import ./walkers { Place, Route }

// Kneads step by step or by the cycles, whichever is quicker.
pub fn knead_far(take canvas: Canvas, recipe: [Step], rounds: Nat, direction: Direction) -> Canvas {
  claim is_kneading_of(result, old canvas, recipe, rounds.value(), direction)

  if few_enough(rounds, recipe, canvas) is some(few) {
    return knead(canvas, recipe, few, direction)
  }

  found = Cycles.of(recipe, canvas.side)
  home = found.return_count()
  laps = rounds.div_rem(home) else panic("the return count isn't 0")
  proof whole_returns_cancel(recipe, canvas.side, home.value(), rounds.value())
  if few_enough(laps.remainder, recipe, canvas) is some(few) {
    return knead(canvas, recipe, few, direction)
  }

  jump(canvas, found, laps.remainder, direction)
}

pub fn knead(take canvas: Canvas, recipe: [Step], rounds: Size, direction: Direction) -> Canvas {
  claim is_kneading_of(result, old canvas, recipe, rounds, direction)

  spec before = canvas
  side = canvas.side
  (planes, palette) = canvas.into_parts()
  kneaded = boards.knead(planes, recipe, rounds, direction)
  proof kneadings.numbers_are_kept(before, kneaded, recipe, rounds, direction)
  Canvas(side, kneaded, palette)
}

// A jump costs about as much as this many passes over one plane, and as two more for each step.
const passes_per_jump = 128

// A step that makes no pass costs about as much as moving this many pixels.
const pixels_per_step = 256

// Returns the rounds if kneading them one by one is quicker than a jump.
fn few_enough(rounds: Nat, recipe: [Step], canvas: Canvas) -> Size? {
  claim if result is some(few) { few == rounds.value() }

  count = try u32.of(try rounds.to_u64())
  area = i128(canvas.side * canvas.side)
  passes = recipe.count(step => step is :fold | :stack) * canvas.planes.size
  round_cost = area * passes + pixels_per_step * recipe.size
  if round_cost * count <= area * (passes_per_jump + 2 * recipe.size) { Int(count) } else { none }
}

// Each bin's bands should fit in a core's cache.
const most_bins = 32

const jobs_per_wave = 8

fn jump(take canvas: Canvas, found: Cycles, rounds: Nat, direction: Direction) -> Canvas {
  proved require canvas.side == found.route.side
  claim is_kneading_of(result, old canvas, found.route.recipe, rounds.value(), direction)

  spec start = canvas
  before = Snapshot.of(canvas)
  side = canvas.side
  var (planes, palette) = canvas.into_parts()
  if before.background is some(number) { erase(edit planes[0], number) }

  bin_shift = (band_count(side).ceil_div(most_bins) - 1).bit_width()
  shift: ProofOnly<AnyCount> =
    proof_only(AnyCount { count: forward_rounds(found, rounds.value(), direction) })
  delivery = Delivery { route: found.route, before, bin_shift, shift }
  all_runs = runs_to_move(found, rounds, direction, before.background is not none)
  send_all(delivery, all_runs, edit planes)

  // A pixel that wasn't sent is background, which is everywhere, or on a cycle that stays put.
  prove every channel, plane in planes {
    every from: Place {
      if found.route.has(from) { delivery.is_placed(plane, channel, from) }
    }
  }

  proof jump_is_kneading(start.planes, planes, found, rounds.value(), direction)
  proof kneadings.numbers_are_kept(start, planes, found.route.recipe, rounds.value(), direction)
  Canvas(side, planes, palette)
}

fn erase(edit plane: Plane, background: u8) {
  claim plane.side == old plane.side
  claim every y in 0..plane.side {
    every x in 0..plane.side { plane.at(x, y) == background }
  }

  plane.bands.parallel_each((number, edit band) => {
    invariant every done in 0..number {
      every byte in plane.bands[done] { byte == background }
    }

    band.fill(background)
  })
}

// `planes` has every pixel that was in place at the start, and every one on these runs that isn't
// background.
spec fn has_arrived(planes: [Plane], start: [Plane], delivery: Delivery, sent: [[Run]]) -> Bool {
  planes.size == start.size and every channel, plane in planes {
    plane.side == delivery.route.side and every from: Place {
      is_sent = not delivery.is_background(from)
        and any job in sent { cover(job, delivery.route, from) }
      if delivery.route.has(from)
          and (is_sent or delivery.is_placed(start[channel], channel, from)) {
        delivery.is_placed(plane, channel, from)
      }
    }
  }
}

fn send_all(delivery: Delivery, all_runs: [Run], edit planes: [Plane]) {
  proved require delivery.can_walk(all_runs), planes.size == delivery.before.depth
  proved require every plane in planes { plane.side == delivery.route.side }
  claim has_arrived(planes, old planes, delivery, [all_runs])

  spec start = planes
  bin_count = band_count(delivery.route.side).ceil_div(1 << delivery.bin_shift)
  var bins = List.filled(jobs_per_wave, List.filled(bin_count, List<Parcel>()))
  jobs = jobs_of(all_runs)
  for number in 0..jobs.size.ceil_div(jobs_per_wave) {
    invariant has_arrived(planes, start, delivery, jobs[..min(number * jobs_per_wave, jobs.size)])

    wave = jobs[number * jobs_per_wave..].first_items(jobs_per_wave)
    delivery.send(wave, edit bins[..wave.size], edit planes)
  }
}

// A cycle that has gone whole laps is left out, unless its pixels were erased.
fn runs_to_move(found: Cycles, rounds: Nat, direction: Direction, is_erased: Bool) -> List<Run> {
  spec route = found.route
  spec forward = forward_rounds(found, rounds.value(), direction)
  claim every run in result { run.looks_ahead(route, forward) }
  claim every place: Place {
    if route.has(place) {
      cover(result, route, place) or (not is_erased and route.after(place, forward) == place)
    }
  }

  var all_runs = List<Run>(), uneven = 0
  for done, family in found.families {
    invariant every place: Place {
      if any earlier in found.families[..done] { earlier.covers(route, place) } {
        cover(all_runs, route, place) or (not is_erased and route.after(place, forward) == place)
      }
    }

    ahead = remainder(rounds, family.length)
    shift = if direction is :forward { ahead } else { (family.length - ahead) % family.length }
    proof shift_will_do(found, family, rounds.value(), direction, shift)
    if shift == 0 and not is_erased { continue }
    all_runs.append(runs.of(found.route, family, shift))
    if not family.long.is_empty() { uneven = all_runs.size }
  }

  // Runs of about the same length keep all of the lanes busy. Those of short cycles are in order.
  spec unsorted = all_runs
  all_runs[..uneven].sort_by_int(run => run.length)
  proof runs.order_is_ignored(route, all_runs, unsorted)
  all_runs
}

fn jobs_of(all_runs: [Run]) -> List<[Run]> {
  claim every job in result {
    every run in job { all_runs.has(run) }
  }

  claim every run in all_runs {
    any job in result { job.has(run) }
  }

  var jobs = List<[Run]>(), first = 0, pixels = 0
  for index, run in all_runs {
    invariant first <= index and (index < all_runs.size or first == index)

    pixels += run.length
    if pixels >= pixels_per_job or index == all_runs.size - 1 {
      jobs.push(all_runs[first..index + 1])
      (first, pixels) = (index + 1, 0)
    }
  }

  jobs
}
