// Visits every place of some cycles, along with the place that's some rounds ahead of it. The
// cycles are cut into runs, which can be walked side by side.
import ./cycles { Family, hops_per_run }
import ./markers { Post }
import ./walkers { LaneCount, Place, Route, Walkers, lanes }

// `length` places of a cycle, which begin at `start`. The place that's ahead of `start` is `lead`
// rounds on from `base`.
pub data Run { start: Place, length: u32, base: Place, lead: u32 }

// Returns the runs that cover a family's cycles, looking `shift` rounds ahead. If there are more
// than `limit`, it returns the first of them.
pub fn of(family: Family, shift: Size, limit: Size = Size.max_items()) -> List<Run> {
  require shift < family.length

  var runs = family.short.first_items(limit).map(place => {
    Run { start: place, length: u32(family.length), base: place, lead: u32(shift) }
  })

  for posts in family.long {
    var base = 0
    for index in 0..posts.size by hops_per_run {
      if runs.size == limit { return runs }
      Post { place, rank } = posts[index]
      end = Int(posts.get(index + hops_per_run)?.rank else u32(family.length))
      ahead = (shift + rank) % family.length
      base = last_post_up_to(ahead, posts, base)
      runs.push(Run {
        start: place,
        length: u32(end - rank),
        base: posts[base].place,
        lead: u32(ahead - posts[base].rank),
      })
    }
  }

  runs
}

// The answer is usually a little way past the last one, which is `guess`.
fn last_post_up_to(rank: Int, posts: [Post], guess: Int) -> Int {
  var index = if posts[guess].rank <= rank { guess } else { 0 }
  while index + 1 < posts.size and posts[index + 1].rank <= rank { index += 1 }
  index
}

// Calls `visit` with some places, the places ahead of them, and how many there are, until it has
// had them all or returns false. Returns false if it did.
pub inline fn walk(
  route: Route,
  runs: [Run],
  visit: fn(Walkers, Walkers, LaneCount) -> Bool,
) -> Bool {
  var behind = Walkers {}, ahead = Walkers {}, batch = List<Run>()
  for next in runs.chunks(lanes) {
    batch.clear()
    batch.extend(next)
    take_leads(route, edit batch)

    // With the longest first, the lanes that are still busy are always the first ones.
    batch.sort_by_int(run => -Int(run.length))
    for lane, run in batch {
      behind.put(lane, run.start)
      ahead.put(lane, run.base)
    }

    var busy: LaneCount = batch.size
    for round in 0..batch[0].length {
      while batch[busy - 1].length <= round { busy -= 1 }
      if not visit(behind, ahead, busy) { return false }
      behind.advance(route, busy)
      ahead.advance(route, busy)
    }
  }

  true
}

// Moves each run's base on by its lead.
fn take_leads(route: Route, edit batch: [Run]) {
  batch.sort_by_int(run => -Int(run.lead))
  var walkers = Walkers {}, round: u32 = 0
  for lane, run in batch { walkers.put(lane, run.base) }
  for lane in reverse 0..batch.size {
    while round < batch[lane].lead {
      walkers.advance(route, lane + 1)
      round += 1
    }

    (batch[lane].base, batch[lane].lead) = (walkers.place(lane), 0)
  }
}
