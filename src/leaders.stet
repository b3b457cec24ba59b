// Finds the cycles that have no marker, which are short. A cycle's leader is its first place in
// reading order. So a walk from the leader comes home without passing an earlier place, and a walk
// from anywhere else soon does pass one, and can stop.
part proofs/leaders

import masks
import parallel
import cpu/simd512
import ./markers { Sparseness, is_marked }
import ./multiples { AnyCount }
import ./orbits { are_apart, has_period }
import ./walkers { LaneCount, Place, Route, Walkers, busy_mask, group, lanes }

// The leaders of the cycles of each length, with the length as the index.
pub type ByLength = List<List<Place>>

// Places that come later in reading order have a higher number.
spec fn order(place: Place) -> Int { place.y * 65_536 + place.x }

// In this many rounds, the pixel from `home` meets only later places, and no marker.
spec fn is_still_going(route: Route, sparseness: Sparseness, home: Place, rounds: Int) -> Bool {
  route.has(home) and every k in 1..=rounds {
    order(route.after(home, k)) > order(home) and not is_marked(route.after(home, k), sparseness)
  }
}

// The place is the first of a cycle that has this length, and no marker.
pub spec fn is_leader(route: Route, sparseness: Sparseness, place: Place, length: Int) -> Bool {
  opaque

  length > 0
    and is_still_going(route, sparseness, place, length - 1)
    and route.after(place, length) == place
    and not is_marked(place, sparseness)
}

pub spec fn lists(part: ByLength, length: Int, place: Place) -> Bool {
  0 <= length < part.size and part[length].has(place)
}

// The part has nothing but leaders, and none of them twice.
pub spec fn has_only_leaders(route: Route, sparseness: Sparseness, part: ByLength) -> Bool {
  every length, places in part {
    places.all_distinct(place => place)
      and every place in places { is_leader(route, sparseness, place, length) }
  }
}

pub spec fn share_none(one: ByLength, other: ByLength) -> Bool {
  every length, places in one {
    every place in places { not lists(other, length, place) }
  }
}

pub spec fn are_separate_leaders(route: Route, sparseness: Sparseness, parts: [ByLength]) -> Bool {
  every j, part in parts {
    has_only_leaders(route, sparseness, part) and every i in 0..j { share_none(parts[i], part) }
  }
}

// Each part needs enough places to keep the lanes full, and has a count for every row.
const places_per_part = 1 << 17
const most_parts = 64

// Returns the leaders, in several parts. `unvisited` is how many places in each row have a cycle
// with no marker. Some recipes leave a few of the shortest cycles in every row, and searching every
// row for longer ones as well would be slow. So those up to the length `common` are found first.
pub fn find(
  route: Route,
  sparseness: Sparseness,
  take unvisited: List<u32>,
  common: Size,
) -> List<ByLength> {
  proved require unvisited.size == route.side
  claim are_separate_leaders(route, sparseness, result)

  if common == 0 {
    return search(route, sparseness, unvisited, 1, route.side * route.side)
  }

  found = search(route, sparseness, unvisited, 1, common)
  if found.sum(part => place_count(part)) == unvisited.sum(count => Int(count)) { return found }
  for visits in parallel.map(found, part => visits_by_row(route, part)) {
    for y, count in visits { unvisited[y] -= count }
  }

  found + search(route, sparseness, unvisited, common + 1, route.side * route.side)
}

fn place_count(found: ByLength) -> Int {
  var count = 0
  for length, places in found { count += length * places.size }
  count
}

fn visits_by_row(route: Route, found: ByLength) -> List<u32> {
  var visits = List.filled(route.side, u32(0)), walkers = Walkers {}
  for length, places in found {
    for batch in places.chunks(lanes) {
      for lane, place in batch { walkers.put(lane, place) }
      for _ in 0..length {
        walkers.advance(route, batch.size)
        for y in walkers.ys[..batch.size] { visits[y] += 1 }
      }
    }
  }

  visits
}

fn search(
  route: Route,
  sparseness: Sparseness,
  unvisited: [u32],
  shortest: Int,
  longest: Int,
) -> List<ByLength> {
  proved require unvisited.size == route.side, longest >= 1
  claim are_separate_leaders(route, sparseness, result)
  claim every part in result {
    every length, places in part { places.is_empty() or shortest <= length <= longest }
  }

  var rows = List<u16>()
  spec var index_of = List<Int>()
  for y, count in unvisited {
    invariant index_of.size == y and every index, row in rows { row < y and index_of[row] == index }

    spec index_of = index_of + [rows.size]
    if count > 0 { rows.push(u16(y)) }
  }

  // Walks from the top rows last longest, so each part gets some of those.
  part_count = min((rows.size * route.side).ceil_div(places_per_part), most_parts)
  owners: ProofOnly<List<Int>> = proof_only(index_of.map(index => index % max(part_count, 1)))
  parallel.filled_by(part_count, part => {
    search_part(Goal { route, sparseness, shortest, longest, owners, part }, rows, part_count)
  })
}

// What one part of a search is looking for.
type Goal {
  route: read Route,
  sparseness: Sparseness,
  shortest: Int,  // These are the lengths of the cycles that are wanted.
  longest: Int,
  owners: ProofOnly<List<Int>>,  // Which part searches each row.
  part: Int,
}

spec fn Goal.owns(self, place: Place) -> Bool {
  @route.has(place) and @owners.get(place.y) == @part
}

// The places are leaders that are wanted, in reading order, and all before `limit` in that order.
spec fn Goal.is_met_by(self, places: [Place], length: Int, limit: Int) -> Bool {
  (every place in places {
    is_leader(@route, @sparseness, place, length)
      and @owns(place)
      and @shortest <= length <= @longest
      and order(place) < limit
  })
    and every j in 0..places.size {
      every i in 0..j { order(places[i]) < order(places[j]) }
    }
}

// A limit that's after every place.
const no_limit = 1 << 32

fn search_part(goal: Goal, rows: [u16], part_count: Int) -> ByLength {
  proved require goal.longest >= 1, 0 <= goal.part < part_count
  proved require every index, y in rows {
    y < goal.route.side and goal.owners.get(y) == index % part_count
  }

  proved require every j in 0..rows.size {
    every i in 0..j { rows[i] < rows[j] }
  }

  claim has_only_leaders(goal.route, goal.sparseness, result)
  claim every length, places in result { goal.is_met_by(places, length, no_limit) }

  var own = Search { goal }
  for index in goal.part..rows.size by part_count { own.start_row(rows[index]) }

  own.finish()
  take own.found
}

// A walk that hasn't stopped yet.
data Seeker { home: Place, at: Place }

// The seekers have all gone this many rounds. Their homes are in reading order, and before `limit`.
spec fn Goal.is_sought_by(self, seekers: [Seeker], rounds: Int, limit: Int) -> Bool {
  (every seeker in seekers {
    is_still_going(@route, @sparseness, seeker.home, rounds)
      and seeker.at == @route.after(seeker.home, rounds)
      and @owns(seeker.home)
      and rounds < @longest
      and order(seeker.home) < limit
  })
    and every j in 0..seekers.size {
      every i in 0..j { order(seekers[i].home) < order(seekers[j].home) }
    }
}

type Search {
  goal: Goal,
  homes: Walkers = Walkers {},
  walkers: Walkers = Walkers {},
  waiting: List<Seeker> = [],  // These have all gone the same number of rounds.
  found: ByLength = [],
}

// Every walk has gone `done` rounds, and those from before `limit` have gone on to `until`. Each
// list grows in reading order, which is why no leader is found twice.
spec fn Search.has_reached(self, done: Int, until: Int, limit: Int) -> Bool {
  @goal.is_sought_by(@waiting, until, limit) and every length, places in @found {
    @goal.is_met_by(
      places,
      length,
      if length <= done { no_limit } else if length <= until { limit } else { 0 },
    )
  }
}

// About one walk in n lasts for n rounds. So the lanes are packed again after this many, and then
// each time that the number has grown by `growth`.
const first_rounds = 8
const growth = 2

simd fn Search.start_row(edit self, y: u16) {
  proved require @goal.longest >= 1, @goal.owns(Place { x: 0, y })
  proved require @has_reached(0, first_rounds, y * 65_536)
  claim @has_reached(0, first_rounds, (y + 1) * 65_536)

  simd512.enable()
  side = @goal.route.side
  for left in 0..side by lanes {
    invariant @has_reached(0, first_rounds, y * 65_536 + min(left, side))

    for lane in 0..lanes {
      @homes.put(lane, Place { x: min(u16(left) + u16(lane), u16(side - 1)), y })
    }

    @walkers = @homes
    @sift(min(side - left, lanes), 0, first_rounds)
  }
}

fn Search.finish(edit self) {
  proved require @has_reached(0, first_rounds, no_limit)
  claim every length, places in @found { @goal.is_met_by(places, length, no_limit) }

  var done = first_rounds
  while not @waiting.is_empty() {
    invariant done > 0 and @has_reached(0, done, no_limit)

    seekers = @waiting.take()
    for first in 0..seekers.size by lanes {
      invariant @has_reached(
        done,
        done * growth,
        if first < seekers.size { order(seekers[first].home) } else { no_limit },
      )

      batch = seekers[first..].first_items(lanes)
      for lane, seeker in batch {
        @homes.put(lane, seeker.home)
        @walkers.put(lane, seeker.at)
      }

      @sift(batch.size, done, done * growth)
    }

    done *= growth
  }
}

// The first `count` lanes have homes of this part's, in reading order.
spec fn Goal.has_homes(self, homes: Walkers, count: LaneCount) -> Bool {
  count > 0 and every j in 0..count {
    @owns(homes.place(j)) and every i in 0..j { order(homes.place(i)) < order(homes.place(j)) }
  }
}

// A limit that's after the homes before this lane, and no others.
spec fn limit_at(homes: Walkers, lane: Int, count: LaneCount) -> Int {
  if 0 <= lane < count {
    order(homes.place(lane))
  } else {
    order(homes.place(max(count - 1, 0))) + 1
  }
}

// Each bit that's set is for a busy lane of the group at `first`, whose walk has lasted this long.
spec fn Goal.are_going(
  self,
  mask: u32,
  homes: Walkers,
  first: Int,
  count: LaneCount,
  rounds: Int,
) -> Bool {
  first >= 0 and every k in 0..group {
    if has_bit(mask, k) {
      first + k < count and is_still_going(@route, @sparseness, homes.place(first + k), rounds)
    }
  }
}

// Takes the first `count` lanes on from round `done` to round `until`. Those that come home are
// added to `found`, and those that are still going to `waiting`.
simd fn Search.sift(edit self, count: LaneCount, done: Int, until: Int) {
  proved require 0 <= done < until, done < @goal.longest, @goal.has_homes(@homes, count)
  proved require every lane in 0..count {
    is_still_going(@goal.route, @goal.sparseness, @homes.place(lane), done)
      and @walkers.place(lane) == @goal.route.after(@homes.place(lane), done)
  }

  proved require @has_reached(done, until, limit_at(@homes, 0, count))
  claim @has_reached(done, until, limit_at(@homes, count, count))

  simd512.enable()
  groups = count.ceil_div(group)
  sparseness = @goal.sparseness
  spec start = limit_at(@homes, 0, count)
  spec end = limit_at(@homes, count, count)
  var going = [u32(0); lanes / group]
  for number in 0..groups { going[number] = busy_mask(number * group, count) }

  for round in done + 1..until + 1 {
    // A lane's bit stays set only while its walk has met no marker, and no earlier place.
    invariant every other in 0..groups {
      @goal.are_going(going[other], @homes, other * group, count, round - 1)
    }

    @walkers.advance(@goal.route, count)
    prove every lane in 0..count {
      @walkers.place(lane) == @goal.route.after(@homes.place(lane), round)
    }

    var any_going: u32 = 0
    for number in 0..groups {
      invariant every other in 0..groups {
        @goal.are_going(
          going[other],
          @homes,
          other * group,
          count,
          if other < number { round } else { round - 1 },
        )
      }

      invariant every length, places in @found {
        @goal.is_met_by(
          places,
          length,
          if length <= done {
            no_limit
          } else if length < round {
            end
          } else if length == round {
            limit_at(@homes, number * group, count)
          } else if length <= until {
            start
          } else {
            0
          },
        )
      }

      first = number * group
      (still_going, home) = compare_with_homes(@walkers, @homes, first, going[number], sparseness)
      prove @goal.are_going(still_going, @homes, first, count, round)

      going[number] = still_going
      any_going |= still_going
      if home != 0 and round >= @goal.shortest {
        @found.grow_to(round + 1, [])
        @goal.add_leaders(edit @found[round], round, @homes, first, home, count)
      }
    }

    if any_going == 0 or round == @goal.longest { return }
  }

  for number in 0..groups {
    @goal.add_seekers(edit @waiting, until, @homes, @walkers, number * group, going[number], count)
  }
}

// Of the lanes that were `going` in the group at `first`, returns those that still are, and those
// that have come home.
inline fn compare_with_homes(
  walkers: Walkers,
  homes: Walkers,
  first: Int,
  going: u32,
  sparseness: Sparseness,
) -> (u32, u32) {
  require 0 <= first <= lanes - group

  claim every k in 0..group {
    (at, home) = (walkers.place(first + k), homes.place(first + k))
    is_candidate = has_bit(going, k) and not is_marked(at, sparseness)
    has_bit(result.0, k) == (is_candidate and order(at) > order(home))
      and has_bit(result.1, k) == (is_candidate and at == home)
  }

  (xs, ys) = (walkers.xs[first..first + group], walkers.ys[first..first + group])
  (home_xs, home_ys) = (homes.xs[first..first + group], homes.ys[first..first + group])
  unmarked = going & ~markers.marked_lanes(walkers, first, sparseness)
  is_level = masks.bitmask_x32(k => ys[k] == home_ys[k])
  is_below = masks.bitmask_x32(k => ys[k] > home_ys[k])
  is_right = masks.bitmask_x32(k => xs[k] > home_xs[k])
  (
    unmarked & (is_below | (is_level & is_right)),
    unmarked & is_level & masks.bitmask_x32(k => xs[k] == home_xs[k]),
  )
}

inline fn Goal.add_leaders(
  self,
  edit places: List<Place>,
  length: Int,
  homes: Walkers,
  first: Int,
  mask: u32,
  count: LaneCount,
) {
  proved require @has_homes(homes, count), @shortest <= length <= @longest, 0 <= first < count
  proved require every k in 0..group {
    if has_bit(mask, k) {
      first + k < count and is_leader(@route, @sparseness, homes.place(first + k), length)
    }
  }

  proved require @is_met_by(places, length, limit_at(homes, first, count))
  claim @is_met_by(places, length, limit_at(homes, first + group, count))

  var left = u64(mask)
  spec var seen = 0
  while left != 0 {
    invariant 0 <= seen <= group
      and every k in 0..64 { has_bit(left, k) == (k >= seen and has_bit(mask, k)) }
    invariant @is_met_by(places, length, limit_at(homes, first + seen, count))

    k = masks.first_set_bit(left)
    places.push(homes.place(first + k))
    left = masks.clear_first_set_bit(left)
    spec seen = k + 1
  }
}

inline fn Goal.add_seekers(
  self,
  edit seekers: List<Seeker>,
  rounds: Int,
  homes: Walkers,
  walkers: Walkers,
  first: Int,
  mask: u32,
  count: LaneCount,
) {
  proved require @has_homes(homes, count), rounds < @longest, 0 <= first < count
  proved require @are_going(mask, homes, first, count, rounds)
  proved require every lane in 0..count {
    walkers.place(lane) == @route.after(homes.place(lane), rounds)
  }

  proved require @is_sought_by(seekers, rounds, limit_at(homes, first, count))
  claim @is_sought_by(seekers, rounds, limit_at(homes, first + group, count))

  var left = u64(mask)
  spec var seen = 0
  while left != 0 {
    invariant 0 <= seen <= group
      and every k in 0..64 { has_bit(left, k) == (k >= seen and has_bit(mask, k)) }
    invariant @is_sought_by(seekers, rounds, limit_at(homes, first + seen, count))

    k = masks.first_set_bit(left)
    seekers.push(Seeker { home: homes.place(first + k), at: walkers.place(first + k) })
    left = masks.clear_first_set_bit(left)
    spec seen = k + 1
  }
}
