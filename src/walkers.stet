// Follows many pixels through a recipe at once, one in each vector lane. It works out where they go
// from their coordinates, which is far quicker than looking them up in a table as big as the
// picture.
import cpu/simd512
import ./geometry { Side }
import ./recipes { Step }

pub data Place { x: u16, y: u16 }

// A step, with a cut's position in pixels.
type Move = stack | fold | cut(knife: u16) | turn | flip

// A recipe on a board of some size.
pub type Route { pub readonly side: Side, moves: List<Move> }

pub fn Route.new(recipe: [Step], side: Side) -> Route {
  moves: List<Move> = recipe.map(step => match step {
    :stack => :stack
    :fold => :fold
    :cut(at) => :cut(u16(side * at.part / at.whole))
    :turn => :turn
    :flip => :flip
  })

  Route { side, moves }
}

// There are enough lanes to hide the time that it takes to choose each step's loop.
pub const lanes = 256

// The lanes that move together.
pub const group = 32

pub type LaneCount = Int where 0 <= it <= lanes

// A lane that's idle still holds a place on the board, and may be moved with the others.
pub data Walkers { xs: [u16; lanes] = [0; lanes], ys: [u16; lanes] = [0; lanes] }

pub inline fn Walkers.place(self, lane: Int) -> Place { Place { x: @xs[lane], y: @ys[lane] } }

pub inline fn Walkers.put(edit self, lane: Int, place: Place) {
  (@xs[lane], @ys[lane]) = (place.x, place.y)
}

// Returns a bit for each lane of the group at `first`, set if it's one of the first `count` lanes.
pub inline fn busy_mask(first: Int, count: LaneCount) -> u32 {
  u32((1 << min(count - first, group)) - 1)
}

// Moves the first `count` lanes through one round.
pub simd fn Walkers.advance(edit self, route: Route, count: LaneCount) {
  simd512.enable()
  side = u16(route.side)
  last = side - 1
  for move in route.moves {
    match move {
      :stack => @move_each(count, (x, y) => layered(x, y, side, false))
      :fold => @move_each(count, (x, y) => layered(x, y, side, true))
      :cut(knife) =>
        @move_each(count, (x, y) => (if x < knife { side - (knife - x) } else { x - knife }, y))
      :turn => @move_each(count, (x, y) => (last - y, x))
      :flip => @move_each(count, (x, y) => (last - x, y))
    }
  }
}

inline fn Walkers.move_each(edit self, count: LaneCount, moved: fn(u16, u16) -> (u16, u16)) {
  for first in 0..count by group {
    var xs = [u16(0); group], ys = [u16(0); group]
    for k in 0..group { (xs[k], ys[k]) = moved(@xs[first + k], @ys[first + k]) }
    for k in 0..group { (@xs[first + k], @ys[first + k]) = (xs[k], ys[k]) }
  }
}

// An odd side's bottom row has no pair, and goes between the two layers.
inline fn layered(x: u16, y: u16, side: u16, is_folded: Bool) -> (u16, u16) {
  height = side >> 1
  along = (x << 1) | (y & 1)
  pair = y >> 1
  if pair == height { return (x, height) }
  if along < side { return (along, side - height + pair) }
  if is_folded { (side - 1 - (along - side), height - 1 - pair) } else { (along - side, pair) }
}
