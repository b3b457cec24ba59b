// Visits every place of some cycles, along with the place that's some rounds ahead of it. The
// cycles are cut into runs, which can be walked side by side.
part proofs/runs

import ./cycles { Family, hops_per_run }
import ./markers { Post, are_posts }
import ./multiples { AnyCount }
import ./orbits { has_period }
import ./walkers { LaneCount, Place, Route, Walkers, lanes }

// `length` places of a cycle, which begin at `start`. The place that's ahead of `start` is `lead`
// rounds on from `base`.
pub data Run { start: Place, length: u32, base: Place, lead: u32 }

pub spec fn Run.looks_ahead(self, route: Route, shift: Int) -> Bool {
  @length > 0
    and route.has(@start)
    and route.has(@base)
    and route.after(@base, @lead) == route.after(@start, shift)
}

pub spec fn is_within(route: Route, start: Place, length: Int, place: Place) -> Bool {
  opaque

  any rounds in 0..length { route.after(start, rounds) == place }
}

pub spec fn cover(runs: [Run], route: Route, place: Place) -> Bool {
  any run in runs { is_within(route, run.start, run.length, place) }
}

// The runs are all on cycles of this length, and look `shift` rounds ahead.
pub spec fn are_sound(runs: [Run], route: Route, length: Int, shift: Int) -> Bool {
  every run in runs {
    run.looks_ahead(route, shift) and has_period(route, run.start, length)
  }
}

pub spec fn is_short_of(count: Int, limit: Size?) -> Bool { count < (limit else count + 1) }

// Returns the runs that cover a family's cycles, looking `shift` rounds ahead. If there are more
// than `limit`, it returns the first of them.
pub fn of(route: Route, family: Family, shift: Size, limit: Size? = none) -> List<Run> {
  require shift < family.length

  proved require family.is_sound(route)
  claim are_sound(result, route, family.length, shift)
  claim if is_short_of(result.size, limit) {
    every place: Place {
      if family.covers(route, place) { cover(result, route, place) }
    }
  }

  var runs = family.short.first_items(limit else family.short.size).map(place => {
    Run { start: place, length: u32(family.length), base: place, lead: u32(shift) }
  })

  for number, posts in family.long {
    invariant if is_short_of(runs.size, limit) {
      every start in family.starts()[..family.short.size + number] {
        every place: Place {
          if is_within(route, start, family.length, place) { cover(runs, route, place) }
        }
      }
    }

    if runs.size == limit { return runs }
    add_long(edit runs, route, posts, family.length, shift, limit)
  }

  runs
}

fn add_long(
  edit runs: List<Run>,
  route: Route,
  posts: [Post],
  length: Size,
  shift: Size,
  limit: Size?,
) {
  proved require are_posts(route, posts, length), are_sound(runs, route, length, shift)
  claim are_sound(runs, route, length, shift) and (old runs).is_prefix_of(runs)
  claim if is_short_of(runs.size, limit) {
    every place: Place {
      if is_within(route, posts[0].place, length, place) { cover(runs, route, place) }
    }
  }

  var base = 0
  for number in 0..posts.size.ceil_div(hops_per_run) {
    invariant every rounds in 0..rank_at(posts, number * hops_per_run, length) {
      cover(runs, route, route.after(posts[0].place, rounds))
    }

    if runs.size == limit { return }
    index = number * hops_per_run
    Post { place, rank } = posts[index]
    end = Int(posts.get(index + hops_per_run)?.rank else u32(length))
    ahead = (shift + rank) % length
    base = last_post_up_to(ahead, posts, base)
    run = Run {
      start: place,
      length: u32(end - rank),
      base: posts[base].place,
      lead: u32(ahead - posts[base].rank),
    }

    proof run_between_posts(route, posts[0].place, length, shift, rank, posts[base].rank, run)
    runs.push(run)
  }
}

spec fn rank_at(posts: [Post], index: Int, length: Int) -> Int {
  if posts.get(index) is some(post) { post.rank } else { length }
}

// The answer is usually a little way past the last one, which is `guess`.
fn last_post_up_to(rank: Int, posts: [Post], guess: Int) -> Int {
  var index = if posts[guess].rank <= rank { guess } else { 0 }
  while index + 1 < posts.size and posts[index + 1].rank <= rank { index += 1 }
  index
}

// A walk along some runs. Each of the first `busy` lanes has a place in `behind`, and the place
// that's `shift` rounds on from it in `ahead`. It's over when none is busy.
pub type Walk {
  pub readonly route: read Route,
  pub readonly runs: [Run],
  pub readonly shift: ProofOnly<AnyCount>,
  pub readonly behind: Walkers = Walkers {},
  pub readonly ahead: Walkers = Walkers {},
  pub readonly busy: LaneCount = 0,
  started: Size = 0,  // How many runs have been given a lane.
  // With the longest first, the lanes that are busy are always the first ones.
  batch: List<Run> = [],
  round: u32 = 0,
}
  claim @shift.count >= 0 and every run in @runs { run.looks_ahead(@route, @shift.count) }
  claim @started <= @runs.size and @busy <= @batch.size <= lanes
  claim every j, run in @batch {
    every i in 0..j { @batch[i].length >= run.length }
  }
  claim every lane, run in @batch { (lane < @busy) == (@round < run.length) }
  claim every place: Place {
    if cover(@batch, @route, place) { cover(@runs, @route, place) }
  }
  claim every lane in 0..@busy {
    @behind.place(lane) == @route.after(@batch[lane].start, @round)
      and @route.has(@behind.place(lane))
      and @ahead.place(lane) == @route.after(@behind.place(lane), @shift.count)
  }

// The place is in a busy lane, or is still to come.
pub spec fn Walk.awaits(self, place: Place) -> Bool {
  opaque

  cover(@runs[@started..], @route, place) or any run in @batch {
    any rounds in Int(@round)..Int(run.length) { @route.after(run.start, rounds) == place }
  }
}

pub spec fn Walk.is_at(self, place: Place) -> Bool {
  any lane in 0..@busy { @behind.place(lane) == place }
}

// The busy lanes are on the runs, and some are busy for as long as any place is awaited.
pub spec fn Walk.is_going(self) -> Bool {
  (every lane in 0..@busy { cover(@runs, @route, @behind.place(lane)) })
    and (@busy > 0 or every place: Place { not @awaits(place) })
}

pub inline fn Walk.new(route: Route, runs: [Run], shift: ProofOnly<AnyCount>) -> Walk {
  proved require shift.count >= 0, every run in runs { run.looks_ahead(route, shift.count) }
  claim result.route == route
    and result.runs == runs
    and result.shift == shift
    and result.is_going()
  claim every place: Place {
    if cover(runs, route, place) { result.awaits(place) }
  }

  var walk = Walk { route, runs, shift }
  walk.start_batch()
  walk
}

// Moves on from the places in the busy lanes, and from no others.
pub inline fn Walk.advance(edit self) {
  claim @route == old @route and @runs == old @runs and @shift == old @shift and @is_going()
  claim every place: Place {
    if (old self).awaits(place) { @awaits(place) or (old self).is_at(place) }
  }

  @move_lanes()
  if @busy == 0 { @start_batch() }
}

inline fn Walk.move_lanes(edit self) {
  claim @route == old @route and @runs == old @runs and @shift == old @shift
  claim every lane in 0..@busy { cover(@runs, @route, @behind.place(lane)) }
  claim every place: Place {
    if (old self).awaits(place) { @awaits(place) or (old self).is_at(place) }
  }

  round = @round + 1
  var busy = @busy
  while busy > 0 and @batch[busy - 1].length <= round { busy -= 1 }

  advance_both(@route, edit @behind, edit @ahead, busy, @shift)
  (@busy, @round) = (busy, round)
  prove every lane in 0..busy {
    is_within(@route, @batch[lane].start, @batch[lane].length, @behind.place(lane))
  } by {
    prove @behind.place(lane) == @route.after(@batch[lane].start, round)
  }
}

spec fn are_paired(
  route: Route,
  behind: Walkers,
  ahead: Walkers,
  count: LaneCount,
  shift: Int,
) -> Bool {
  every lane in 0..count {
    route.has(behind.place(lane)) and ahead.place(lane) == route.after(behind.place(lane), shift)
  }
}

inline fn advance_both(
  route: Route,
  edit behind: Walkers,
  edit ahead: Walkers,
  count: LaneCount,
  shift: ProofOnly<AnyCount>,
) {
  proved require shift.count >= 0, are_paired(route, behind, ahead, count, shift.count)
  claim are_paired(route, behind, ahead, count, shift.count)
  claim every lane in 0..count { behind.place(lane) == route.next((old behind).place(lane)) }

  spec before = behind
  prove every lane in 0..count {
    route.after(route.next(before.place(lane)), shift.count) == route.next(ahead.place(lane))
  } by {
    next_commutes(route, before.place(lane), shift.count)
  }

  behind.advance(route, count)
  ahead.advance(route, count)
}

fn Walk.start_batch(edit self) {
  proved require @busy == 0
  claim @route == old @route and @runs == old @runs and @shift == old @shift and @is_going()
  claim every place: Place {
    if (old self).awaits(place) { @awaits(place) }
  }

  next = @runs[@started..].first_items(lanes)
  @batch.clear()
  @batch.extend(next)
  take_leads(@route, edit @batch, @shift)
  spec unsorted = @batch
  @batch.sort_by_int(run => -Int(run.length))
  proof order_is_ignored(@route, @batch, unsorted)
  for lane, run in @batch {
    @behind.put(lane, run.start)
    @ahead.put(lane, run.base)
  }

  (@started, @busy, @round) = (@started + next.size, next.size, 0)
}

// Moves each run's base on by its lead.
fn take_leads(route: Route, edit batch: [Run], shift: ProofOnly<AnyCount>) {
  proved require every run in batch { run.looks_ahead(route, shift.count) }
  claim every run in batch { run.lead == 0 and run.looks_ahead(route, shift.count) }
  claim every place: Place { cover(batch, route, place) == cover(old batch, route, place) }

  batch.sort_by_int(run => -Int(run.lead))
  spec sorted = batch
  var walkers = Walkers {}, round: u32 = 0
  for lane, run in batch { walkers.put(lane, run.base) }

  for lane in reverse 0..batch.size {
    invariant every other in 0..lane {
      batch[other] == sorted[other]
        and round <= sorted[other].lead
        and walkers.place(other) == route.after(sorted[other].base, round)
    }

    invariant every other in lane..batch.size {
      batch[other] == Run {
        ..sorted[other],
        base: route.after(sorted[other].base, sorted[other].lead),
        lead: 0,
      }
    }

    while round < batch[lane].lead {
      invariant every other in 0..lane + 1 {
        walkers.place(other) == route.after(sorted[other].base, round)
      }

      walkers.advance(route, lane + 1)
      round += 1
    }

    (batch[lane].base, batch[lane].lead) = (walkers.place(lane), 0)
  }
}
