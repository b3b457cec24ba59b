// Finds the long cycles. A few places, scattered over the board, are markers. A walk from each
// marker to the next needs nothing from the others, so thousands can go at once, and the walks are
// then joined end to end.
import masks
import parallel
import cpu/simd512
import ./walkers { LaneCount, Place, Route, Walkers, busy_mask, group, lanes }

// Each row is divided into cells of 2^n places, and each cell has one marker.
pub type Sparseness = Int where 0 <= it <= 8

// The marker's place in its cell is a hash, so that no regular motion keeps missing them.
inline fn marker_column(x: u16, y: u16, cell_mask: u16) -> u16 {
  hash = ((x | cell_mask) *% 0x5bd1 +% y *% 0x9e37) >> 8
  (x & ~cell_mask) | (hash & cell_mask)
}

pub inline fn is_marker(x: u16, y: u16, sparseness: Sparseness) -> Bool {
  x == marker_column(x, y, u16((1 << sparseness) - 1))
}

// The walk from one marker to the next. Its length is 0 if the marker is off the board's edge.
data Hop { to: Place = Place { x: 0, y: 0 }, length: u32 = 0 }

// A marker, and how many rounds it is from its cycle's first.
pub data Post { place: Place, rank: u32 }

pub type Hops {
  sparseness: Sparseness,
  cells_per_row: Size,
  hops: List<Hop>,
  pub readonly unvisited: List<u32>,  // How many places in each row have a cycle with no marker.
}

// A share of the work, which is large enough to keep the lanes full.
const rows_per_part = 128

pub fn Hops.of(route: Route, sparseness: Sparseness) -> Hops {
  side = route.side
  cells_per_row = side.ceil_div(1 << sparseness)
  part_count = side.ceil_div(rows_per_part)
  var hops = List.filled(side * cells_per_row, Hop {})
  bounds = List.filled_by(part_count + 1, part => side * part / part_count * cells_per_row)
  visits = parallel.map_parts(edit hops, bounds, (part, edit own) => {
    walk(route, sparseness, bounds[part] / cells_per_row, edit own)
  })

  var unvisited = List.filled(side, u32(side))
  for counts in visits {
    for y in 0..side { unvisited[y] -= counts[y] }
  }

  Hops { sparseness, cells_per_row, hops, unvisited }
}

// Hands out the markers of some rows, in order.
type Starts { side: Int, sparseness: Sparseness, y: Int, cells: Size, x: Int = 0, cell: Size = 0 }

// Returns the next marker, and the number of its cell.
inline fn Starts.next(edit self) -> (Place, Size)? {
  while @cell < @cells {
    place = Place { x: marker_column(u16(@x), u16(@y), u16((1 << @sparseness) - 1)), y: u16(@y) }
    @cell += 1
    @x += 1 << @sparseness
    if @x >= @side { (@x, @y) = (0, @y + 1) }
    if place.x < @side { return (place, @cell - 1) }
  }

  none
}

// Which hop a lane is on, and the round in which it set out.
data Errand { cell: Size = 0, start: Int = 0 }

// Fills in the hops from the rows that begin with `top`. Returns how many places they pass in each
// row of the board.
simd fn walk(route: Route, sparseness: Sparseness, top: Int, edit hops: [Hop]) -> List<u32> {
  simd512.enable()
  var starts = Starts { side: route.side, sparseness, y: top, cells: hops.size }
  var walkers = Walkers {}, errands = [Errand {}; lanes], busy: LaneCount = 0, round = 0
  var visits = List.filled(route.side, u32(0))
  loop {
    while busy < lanes and starts.next() is some((place, cell)) {
      walkers.put(busy, place)
      errands[busy] = Errand { cell, start: round }
      busy += 1
    }

    if busy == 0 { return visits }
    walkers.advance(route, busy)
    round += 1
    for y in walkers.ys[..busy] { visits[y] += 1 }

    // The last busy lane takes the place of one that arrives, so the lanes are seen from the end.
    for number in reverse 0..busy.ceil_div(group) {
      first = number * group
      var arrived = busy_mask(first, busy) & masks.bitmask_x32(
        k => is_marker(walkers.xs[first + k], walkers.ys[first + k], sparseness)
      )
      while arrived != 0 {
        k = arrived.bit_width() - 1
        arrived ^= u32(1) << k
        lane = first + k
        errand = errands[lane]
        hops[errand.cell] = Hop { to: walkers.place(lane), length: u32(round - errand.start) }
        busy -= 1
        walkers.put(lane, walkers.place(busy))
        errands[lane] = errands[busy]
      }
    }
  }
}

// Passes each cycle that has a marker to `found`, as its posts in order and its length.
pub fn Hops.join(take self, found: fn([Post], Int)) {
  var hops = take @hops, posts = List<Post>()
  for first in 0..hops.size {
    first_length = hops[first].length
    if first_length == 0 { continue }
    var cell = first, length: u32 = 0
    posts.clear()
    loop {
      hop = replace(edit hops[cell], Hop {})
      if hop.length == 0 { panic("a recipe sent two pixels to one place") }
      length += hop.length
      posts.push(Post { place: hop.to, rank: length - first_length })
      cell = Int(hop.to.y) * @cells_per_row + (hop.to.x >> @sparseness)
      if cell == first { break }
    }

    found(posts, length)
  }
}
