// Follows many pixels through a recipe at once, one in each vector lane. It works out where they go
// from their coordinates, which is far quicker than looking them up in a table as big as the
// picture.
import cpu/simd512
import ./geometry { Side, Spot, after_rounds, after_step, after_steps, is_inside }
import ./recipes { Step }

pub data Place { x: u16, y: u16 }

pub spec fn Place.spot(self) -> Spot { Spot { x: @x, y: @y } }

// A step, with a cut's position in pixels.
type Move = stack | fold | cut(knife: u16) | turn | flip

spec fn Move.performs(self, step: Step, side: Side) -> Bool {
  match step {
    :stack => self is :stack
    :fold => self is :fold
    :cut(at) => self is :cut(knife) and knife == side * at.part / at.whole
    :turn => self is :turn
    :flip => self is :flip
  }
}

// A recipe on a board of some size.
pub type Route {
  pub readonly side: Side,
  moves: List<Move>,
  pub readonly recipe: ProofOnly<List<Step>>,
}
  claim @moves.size == @recipe.size
  claim every i, move in @moves { move.performs(@recipe[i], @side) }

pub fn Route.new(recipe: [Step], side: Side) -> Route {
  claim result.recipe == recipe and result.side == side

  moves: List<Move> = recipe.map(step => match step {
    :stack => :stack
    :fold => :fold
    :cut(at) => :cut(u16(side * at.part / at.whole))
    :turn => :turn
    :flip => :flip
  })

  Route { side, moves, recipe: proof_only(recipe) }
}

pub spec fn Route.has(self, place: Place) -> Bool { place.x < @side and place.y < @side }

// Where the definition puts a pixel in one round.
pub spec fn Route.next(self, place: Place) -> Place {
  opaque

  claim if @has(place) { @has(result) }

  if not @has(place) { return place }
  spot = after_steps(@recipe, @side, place.spot())
  Place { x: u16(spot.x), y: u16(spot.y) }
}

pub spec fn Route.after(self, place: Place, rounds: Int) -> Place {
  claim if @has(place) { @has(result) }

  if rounds <= 0 { place } else { @next(@after(place, rounds - 1)) }
}

pub proof fn after_is_defined(route: Route, place: Place, rounds: Int) {
  require route.has(place)
  decreases rounds

  claim route.after(place, rounds).spot()
    == after_rounds(route.recipe, route.side, place.spot(), rounds)

  if rounds > 0 { after_is_defined(route, place, rounds - 1) }
}

// There are enough lanes to hide the time that it takes to choose each step's loop.
pub const lanes = 256

// The lanes that move together.
pub const group = 32

pub type LaneCount = Int where 0 <= it <= lanes

// A lane that's idle still holds a place on the board, and may be moved with the others.
pub data Walkers { xs: [u16; lanes] = [0; lanes], ys: [u16; lanes] = [0; lanes] }

pub inline fn Walkers.place(self, lane: Int) -> Place { Place { x: @xs[lane], y: @ys[lane] } }

pub inline fn Walkers.put(edit self, lane: Int, place: Place) {
  (@xs[lane], @ys[lane]) = (place.x, place.y)
}

// Returns a bit for each lane of the group at `first`, set if it's one of the first `count` lanes.
pub inline fn busy_mask(first: Int, count: LaneCount) -> u32 {
  claim every k in 0..group { has_bit(result, k) == (first + k < count) }

  u32((1 << min(count - first, group)) - 1)
}

// Moves the first `count` lanes through one round.
pub simd fn Walkers.advance(edit self, route: Route, count: LaneCount) {
  claim every lane in 0..count {
    if route.has((old self).place(lane)) { @place(lane) == route.next((old self).place(lane)) }
  }

  simd512.enable()
  for done, move in route.moves {
    @make(move, route.side, count, proof_only(route.recipe[done]))
  }
}

inline fn Walkers.make(
  edit self,
  move: Move,
  board_side: Side,
  count: LaneCount,
  step: ProofOnly<Step>,
) {
  proved require move.performs(step, board_side)
  claim every lane in 0..count {
    if is_inside((old self).place(lane).spot(), board_side) {
      @place(lane).spot() == after_step(step, board_side, (old self).place(lane).spot())
    }
  }

  side = u16(board_side)
  last = side - 1
  match move {
    :stack => @move_each(count, (x, y) => layered(x, y, side, false))
    :fold => @move_each(count, (x, y) => layered(x, y, side, true))
    :cut(knife) =>
      @move_each(count, (x, y) => (if x < knife { side - (knife - x) } else { x - knife }, y))
    :turn => @move_each(count, (x, y) => (last - y, x))
    :flip => @move_each(count, (x, y) => (last - x, y))
  }
}

inline fn Walkers.move_each(edit self, count: LaneCount, moved: fn(u16, u16) -> (u16, u16)) {
  claim every lane in 0..count {
    (@xs[lane], @ys[lane]) == moved((old @xs)[lane], (old @ys)[lane])
  }

  spec start = self
  for first in 0..count by group {
    invariant every lane in 0..min(first, lanes) {
      (@xs[lane], @ys[lane]) == moved(start.xs[lane], start.ys[lane])
    }

    invariant every lane in first..lanes {
      @xs[lane] == start.xs[lane] and @ys[lane] == start.ys[lane]
    }

    var xs = [u16(0); group], ys = [u16(0); group]
    for k in 0..group { (xs[k], ys[k]) = moved(@xs[first + k], @ys[first + k]) }
    for k in 0..group { (@xs[first + k], @ys[first + k]) = (xs[k], ys[k]) }
  }
}

// An odd side's bottom row has no pair, and goes between the two layers.
inline fn layered(x: u16, y: u16, side: u16, is_folded: Bool) -> (u16, u16) {
  claim if x < side and y < side and side <= geometry.max_side {
    Place { x: result.0, y: result.1 }.spot()
      == after_step(if is_folded { :fold } else { :stack }, side, Spot { x, y })
  }

  height = side >> 1
  along = (x << 1) | (y & 1)
  pair = y >> 1
  if pair == height { return (x, height) }
  if along < side { return (along, side - height + pair) }
  if is_folded { (side - 1 - (along - side), height - 1 - pair) } else { (along - side, pair) }
}
