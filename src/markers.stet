// Finds the long cycles. A few places, scattered over the board, are markers. A walk from each
// marker to the next needs nothing from the others, so thousands can go at once, and the walks are
// then joined end to end.
part proofs/markers

import masks
import parallel
import cpu/simd512
import ./geometry { Side }
import ./multiples { AnyCount }
import ./orbits { are_apart, has_period }
import ./walkers { LaneCount, Place, Route, Walkers, busy_mask, group, lanes }

// Each row is divided into cells of 2^n places, and each cell has one marker.
pub type Sparseness = Int where 0 <= it <= 8

// The marker's place in its cell is a hash, so that no regular motion keeps missing them.
inline fn marker_column(x: u16, y: u16, cell_mask: u16) -> u16 {
  hash = ((x | cell_mask) *% 0x5bd1 +% y *% 0x9e37) >> 8
  (x & ~cell_mask) | (hash & cell_mask)
}

pub inline fn is_marker(x: u16, y: u16, sparseness: Sparseness) -> Bool {
  x == marker_column(x, y, u16((1 << sparseness) - 1))
}

pub spec fn is_marked(place: Place, sparseness: Sparseness) -> Bool {
  opaque

  is_marker(place.x, place.y, sparseness)
}

// The cells are numbered row by row.
spec fn cell_of(place: Place, side: Side, sparseness: Sparseness) -> Int {
  opaque

  place.y * side.ceil_div(1 << sparseness) + (place.x >> sparseness)
}

const corner = Place { x: 0, y: 0 }

// The walk from one marker to the next. Its length is 0 if the marker is off the board's edge, or
// once its cycle has been taken.
data Hop { from: ProofOnly<Place> = proof_only(corner), to: Place = corner, length: u32 = 0 }

// `from` is the marker of `cell`, and its pixel meets no other in this many rounds.
spec fn is_under_way(
  route: Route,
  sparseness: Sparseness,
  cell: Int,
  from: Place,
  rounds: Int,
) -> Bool {
  route.has(from)
    and is_marked(from, sparseness)
    and cell_of(from, route.side, sparseness) == cell
    and every k in 1..=rounds { not is_marked(route.after(from, k), sparseness) }
}

spec fn Hop.is_right(self, route: Route, sparseness: Sparseness, cell: Int) -> Bool {
  @length == 0
    or (is_under_way(route, sparseness, cell, @from, @length - 1)
      and @to == route.after(@from, @length)
      and is_marked(@to, sparseness))
}

// A marker, and how many rounds it is from its cycle's first.
pub data Post { place: Place, rank: u32 }

// The posts are in order around a cycle of this length.
pub spec fn are_posts(route: Route, posts: [Post], length: Int) -> Bool {
  posts.size > 0
    and posts[0].rank == 0
    and has_period(route, posts[0].place, length)
    and (every post in posts {
      post.rank < length and post.place == route.after(posts[0].place, post.rank)
    })
    and every j in 0..posts.size {
      every i in 0..j { posts[i].rank < posts[j].rank }
    }
}

pub type Hops {
  pub readonly route: ProofOnly<Route>,
  pub readonly sparseness: Sparseness,
  cells_per_row: Size,
  hops: List<Hop>,
  pub readonly unvisited: List<u32>,  // How many places in each row have a cycle with no marker.
}
  claim @cells_per_row == @route.side.ceil_div(1 << @sparseness)
  claim @unvisited.size == @route.side
  claim every cell, hop in @hops { hop.is_right(@route, @sparseness, cell) }

// A share of the work, which is large enough to keep the lanes full.
const rows_per_part = 128

pub fn Hops.of(route: Route, sparseness: Sparseness) -> Hops {
  claim result.route == route and result.sparseness == sparseness

  side = route.side
  cells_per_row = side.ceil_div(1 << sparseness)
  part_count = side.ceil_div(rows_per_part)
  var hops = List.filled(side * cells_per_row, Hop {})
  bounds = List.filled_by(part_count + 1, part => side * part / part_count * cells_per_row)
  visits = parallel.map_parts(edit hops, bounds, (part, edit own) => {
    walk(route, sparseness, bounds[part] / cells_per_row, edit own)
  })

  var unvisited = List.filled(side, u32(side))
  for counts in visits {
    for y in 0..side { unvisited[y] -= counts[y] }
  }

  Hops { route: proof_only(route), sparseness, cells_per_row, hops, unvisited }
}

// Hands out the markers of some rows, in order.
type Starts { side: Int, sparseness: Sparseness, y: Int, cells: Size, x: Int = 0, cell: Size = 0 }

spec fn Starts.is_in_step(self, top: Int) -> Bool {
  0 <= @x < @side <= geometry.max_side
    and @x % (1 << @sparseness) == 0
    and (@y - top) * @side.ceil_div(1 << @sparseness) + (@x >> @sparseness) == @cell
}

// Returns the next marker, and the number of its cell, counting from the row `top`.
inline fn Starts.next(edit self, top: ProofOnly<Int>) -> (Place, Size)? {
  proved require @is_in_step(top)
  claim @is_in_step(top)
  claim if result is some((place, cell)) {
    place.x < @side
      and cell < @cells
      and is_marked(place, @sparseness)
      and cell_of(place, @side, @sparseness) == top * @side.ceil_div(1 << @sparseness) + cell
  }

  while @cell < @cells {
    place = Place { x: marker_column(u16(@x), u16(@y), u16((1 << @sparseness) - 1)), y: u16(@y) }
    proof marker_is_in_cell(u16(@x), u16(@y), @sparseness)
    proof next_cell(@x, @side, @sparseness)
    @cell += 1
    @x += 1 << @sparseness
    if @x >= @side { (@x, @y) = (0, @y + 1) }
    if place.x < @side { return (place, @cell - 1) }
  }

  none
}

// Which hop a lane is on, and the round in which it set out.
data Errand { cell: Size = 0, start: Int = 0, from: ProofOnly<Place> = proof_only(corner) }

// The lane is at `place` in this round, and met no marker up to round `checked`.
spec fn Errand.is_at(
  self,
  place: Place,
  round: Int,
  checked: Int,
  route: Route,
  sparseness: Sparseness,
  first_cell: Int,
) -> Bool {
  @start <= checked
    and place == route.after(@from, round - @start)
    and is_under_way(route, sparseness, first_cell + @cell, @from, checked - @start)
}

// Fills in the hops from the rows that begin with `top`. Returns how many places they pass in each
// row of the board.
simd fn walk(route: Route, sparseness: Sparseness, top: Int, edit hops: [Hop]) -> List<u32> {
  spec first_cell = top * route.side.ceil_div(1 << sparseness)
  proved require first_cell + hops.size <= route.side * route.side.ceil_div(1 << sparseness)
  claim every cell, hop in hops {
    hop == (old hops)[cell] or hop.is_right(route, sparseness, first_cell + cell)
  }

  simd512.enable()
  spec before = hops
  var starts = Starts { side: route.side, sparseness, y: top, cells: hops.size }
  var walkers = Walkers {}, errands = [Errand {}; lanes], busy: LaneCount = 0, round = 0
  var visits = List.filled(route.side, u32(0))
  loop {
    invariant every cell, hop in hops {
      hop == before[cell] or hop.is_right(route, sparseness, first_cell + cell)
    }

    invariant every lane in 0..busy {
      errands[lane].is_at(walkers.place(lane), round, round, route, sparseness, first_cell)
    }

    while busy < lanes and starts.next(proof_only(top)) is some((place, cell)) {
      invariant every lane in 0..busy {
        errands[lane].is_at(walkers.place(lane), round, round, route, sparseness, first_cell)
      }

      walkers.put(busy, place)
      errands[busy] = Errand { cell, start: round, from: proof_only(place) }
      busy += 1
    }

    if busy == 0 { return visits }
    walkers.advance(route, busy)
    round += 1
    for y in walkers.ys[..busy] { visits[y] += 1 }

    // The last busy lane takes the place of one that arrives, so the lanes are seen from the end.
    for number in reverse 0..busy.ceil_div(group) {
      first = number * group
      var arrived = busy_mask(first, busy) & marked_lanes(walkers, first, sparseness)
      spec var seen = group

      while arrived != 0 {
        invariant 0 <= seen <= group and busy >= first
        invariant every k in 0..group {
          has_bit(arrived, k)
            == (k < seen and first + k < busy and is_marked(walkers.place(first + k), sparseness))
        }

        invariant every lane in 0..busy {
          errands[lane].is_at(
            walkers.place(lane),
            round,
            if lane < first + seen { round - 1 } else { round },
            route,
            sparseness,
            first_cell,
          )
        }

        k = take_last_bit(edit arrived)
        lane = first + k
        errand = errands[lane]
        hops[errand.cell] = Hop {
          from: errand.from,
          to: walkers.place(lane),
          length: u32(round - errand.start),
        }

        busy -= 1
        walkers.put(lane, walkers.place(busy))
        errands[lane] = errands[busy]
        spec seen = k
      }
    }
  }
}

// Returns a bit for each lane of the group at `first`, set if it's at a marker.
pub inline fn marked_lanes(walkers: Walkers, first: Int, sparseness: Sparseness) -> u32 {
  require 0 <= first <= lanes - group

  claim every k in 0..group {
    has_bit(result, k) == is_marked(walkers.place(first + k), sparseness)
  }

  masks.bitmask_x32(k => is_marker(walkers.xs[first + k], walkers.ys[first + k], sparseness))
}

inline fn take_last_bit(edit mask: u32) -> Int {
  require mask != 0

  claim 0 <= result < 32 and has_bit(old mask, result)
  claim every k in result + 1..32 { not has_bit(old mask, k) }
  claim every k in 0..32 { has_bit(mask, k) == (k < result and has_bit(old mask, k)) }

  last = mask.bit_width() - 1
  mask ^= u32(1) << last
  last
}

pub fn Hops.cell_count(self) -> Size { @hops.size }

// The place is a marker whose cycle hasn't been taken yet.
spec fn is_left(hops: [Hop], side: Side, sparseness: Sparseness, place: Place) -> Bool {
  is_marked(place, sparseness)
    and hops.get(cell_of(place, side, sparseness)) is some(hop)
    and hop.length > 0
}

// No marker is left on this place's cycle.
pub spec fn Hops.has_taken(self, place: Place) -> Bool {
  opaque

  every k: AnyCount {
    not is_left(@hops, @route.side, @sparseness, @route.after(place, k.count))
  }
}

// Joins the hops of the cycle that goes through a cell's marker, and returns its length. Returns
// none if it has been taken already.
pub inline fn Hops.take_cycle(edit self, first: Size, edit posts: List<Post>) -> Size? {
  claim @route == old @route and @sparseness == old @sparseness
  claim if result is none { self == old self }
  claim if result is some(length) {
    are_posts(@route, posts, length)
      and is_marked(posts[0].place, @sparseness)
      and @has_taken(posts[0].place)
  }

  // No cycle is taken twice.
  claim if result is not none {
    every other: Place {
      if (old self).has_taken(other) {
        @has_taken(other) and are_apart(@route, other, posts[0].place)
      }
    }
  }

  first_length = @hops[first].length
  if first_length == 0 { return none }
  spec before = self
  spec route = @route
  spec home: Place = @hops[first].from
  var cell = first, length: u32 = 0
  posts.clear()
  loop {
    invariant cell == cell_of(route.after(home, length), route.side, @sparseness)
    invariant every k in 1..=length { route.after(home, k) != home }
    invariant every k in 0..length {
      not is_left(@hops, route.side, @sparseness, route.after(home, k))
    }

    invariant if length == 0 {
      posts.is_empty() and @hops[first].length == first_length
    } else {
      posts.size > 0 and posts[0].rank == 0 and is_marked(posts[0].place, @sparseness)
    }

    invariant every post in posts {
      post.rank + first_length <= length
        and post.place == route.after(home, post.rank + first_length)
    }

    hop = replace(edit @hops[cell], Hop {})
    if hop.length == 0 { panic("a recipe sent two pixels to one place") }
    proof hop_goes_on(route, @sparseness, home, length, hop)
    length += hop.length
    posts.push(Post { place: hop.to, rank: length - first_length })
    cell = Int(hop.to.y) * @cells_per_row + (hop.to.x >> @sparseness)
    prove cell == cell_of(hop.to, route.side, @sparseness)
    if cell == first { break }
  }

  proof one_marker_per_cell(home, route.after(home, length), route.side, @sparseness)

  // The walk is back at its first marker, and wasn't there in between.
  prove has_period(route, home, length)
  proof cycle_is_taken(before, self, home, length, first_length)
  proof orbits.period_is_shared(route, home, length, first_length)
  prove every post in posts { post.place == route.after(posts[0].place, post.rank) } by {
    orbits.rounds_add(route, home, first_length, post.rank)
  }

  Size(length)
}
