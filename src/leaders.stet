// Finds the cycles that have no marker, which are short. A cycle's leader is its first place in
// reading order. So a walk from the leader comes home without passing an earlier place, and a walk
// from anywhere else soon does pass one, and can stop.
import masks
import parallel
import cpu/simd512
import ./markers { Sparseness, is_marker }
import ./walkers { LaneCount, Place, Route, Walkers, busy_mask, group, lanes }

// The leaders of the cycles of each length, with the length as the index.
pub type ByLength = List<List<Place>>

// Each part needs enough places to keep the lanes full, and has a count for every row.
const places_per_part = 1 << 17
const most_parts = 64

// Returns the leaders, in several parts. `unvisited` is how many places in each row have a cycle
// with no marker. Some recipes leave a few of the shortest cycles in every row, and searching every
// row for longer ones as well would be slow. So those up to the length `common` are found first.
pub fn find(
  route: Route,
  sparseness: Sparseness,
  take unvisited: List<u32>,
  common: Size,
) -> List<ByLength> {
  if common == 0 {
    return search(route, sparseness, unvisited, 1, route.side * route.side)
  }

  found = search(route, sparseness, unvisited, 1, common)
  if found.sum(part => place_count(part)) == unvisited.sum(count => Int(count)) { return found }
  for visits in parallel.map(found, part => visits_by_row(route, part)) {
    for y, count in visits { unvisited[y] -= count }
  }

  found + search(route, sparseness, unvisited, common + 1, route.side * route.side)
}

fn place_count(found: ByLength) -> Int {
  var count = 0
  for length, places in found { count += length * places.size }
  count
}

fn visits_by_row(route: Route, found: ByLength) -> List<u32> {
  var visits = List.filled(route.side, u32(0)), walkers = Walkers {}
  for length, places in found {
    for batch in places.chunks(lanes) {
      for lane, place in batch { walkers.put(lane, place) }
      for _ in 0..length {
        walkers.advance(route, batch.size)
        for y in walkers.ys[..batch.size] { visits[y] += 1 }
      }
    }
  }

  visits
}

fn search(
  route: Route,
  sparseness: Sparseness,
  unvisited: [u32],
  shortest: Int,
  longest: Int,
) -> List<ByLength> {
  var rows = List<u16>()
  for y, count in unvisited {
    if count > 0 { rows.push(u16(y)) }
  }

  // Walks from the top rows last longest, so each part gets some of those.
  part_count = min((rows.size * route.side).ceil_div(places_per_part), most_parts)
  parallel.filled_by(part_count, part => {
    var own = Search { route, sparseness, shortest, longest }
    for index in part..rows.size by part_count { own.start_row(rows[index]) }
    own.finish()
    take own.found
  })
}

// A walk that hasn't stopped yet.
data Seeker { home: Place, at: Place }

type Search {
  route: read Route,
  sparseness: Sparseness,
  shortest: Int,  // These are the lengths of the cycles that are wanted.
  longest: Int,
  homes: Walkers = Walkers {},
  walkers: Walkers = Walkers {},
  waiting: List<Seeker> = [],  // These have all gone the same number of rounds.
  found: ByLength = [],
}

// About one walk in n lasts for n rounds. So the lanes are packed again after this many, and then
// each time that the number has grown by `growth`.
const first_rounds = 8
const growth = 2

simd fn Search.start_row(edit self, y: u16) {
  simd512.enable()
  side = @route.side
  for left in 0..side by lanes {
    for lane in 0..lanes {
      @homes.put(lane, Place { x: min(u16(left) + u16(lane), u16(side - 1)), y })
    }

    @walkers = @homes
    @sift(min(side - left, lanes), 0, first_rounds)
  }
}

fn Search.finish(edit self) {
  var done = first_rounds
  while not @waiting.is_empty() {
    seekers = @waiting.take()
    for batch in seekers.chunks(lanes) {
      for lane, seeker in batch {
        @homes.put(lane, seeker.home)
        @walkers.put(lane, seeker.at)
      }

      @sift(batch.size, done, done * growth)
    }

    done *= growth
  }
}

// Takes the first `count` lanes on from round `done` to round `until`. Those that come home are
// added to `found`, and those that are still going to `waiting`.
simd fn Search.sift(edit self, count: LaneCount, done: Int, until: Int) {
  simd512.enable()
  groups = count.ceil_div(group)
  sparseness = @sparseness
  var going = [u32(0); lanes / group]
  for number in 0..groups { going[number] = busy_mask(number * group, count) }
  for round in done + 1..=min(until, @longest) {
    @walkers.advance(@route, count)
    var any_going: u32 = 0
    for number in 0..groups {
      first = number * group
      (xs, ys) = (@walkers.xs[first..first + group], @walkers.ys[first..first + group])
      (home_xs, home_ys) = (@homes.xs[first..first + group], @homes.ys[first..first + group])
      unmarked = going[number] & ~masks.bitmask_x32(k => is_marker(xs[k], ys[k], sparseness))
      is_level = masks.bitmask_x32(k => ys[k] == home_ys[k])
      is_below = masks.bitmask_x32(k => ys[k] > home_ys[k])
      going[number] =
        unmarked & (is_below | (is_level & masks.bitmask_x32(k => xs[k] > home_xs[k])))
      any_going |= going[number]
      home = unmarked & is_level & masks.bitmask_x32(k => xs[k] == home_xs[k])
      if home != 0 and round >= @shortest {
        @found.grow_to(round + 1, [])
        each_lane(first, home, lane => @found[round].push(@homes.place(lane)))
      }
    }

    if any_going == 0 or round == @longest { return }
  }

  for number in 0..groups {
    each_lane(number * group, going[number], lane => {
      @waiting.push(Seeker { home: @homes.place(lane), at: @walkers.place(lane) })
    })
  }
}

inline fn each_lane(first: Int, mask: u32, visit: fn(Int)) {
  var left = u64(mask)
  while left != 0 {
    visit(first + masks.first_set_bit(left))
    left = masks.clear_first_set_bit(left)
  }
}
