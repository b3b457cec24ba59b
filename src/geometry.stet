// What each step means, one pixel at a time. This is the definition that the vector code is held
// to, so that code must never call these functions.
import ./multiples { AnyCount }
import ./recipes { Step }

// With this many pixels on a side, twice a coordinate fits in 16 bits, a pixel's number in 32, and
// a product of two numbers in 64.
pub const max_side = 32_768

pub type Side = Int where 1 <= it <= max_side

// x counts from the left, and y from the top.
pub data Spot { x: Int, y: Int }

pub fn is_inside(spot: Spot, side: Side) -> Bool { 0 <= spot.x < side and 0 <= spot.y < side }

// Returns where a step puts the pixel that's at `spot`.
pub fn destination(step: Step, side: Side, spot: Spot) -> Spot {
  require is_inside(spot, side)

  // No pixel falls off the board.
  claim is_inside(result, side)

  Spot { x, y } = spot
  last = side - 1
  match step {
    :turn => Spot { x: last - y, y: x }
    :flip => Spot { x: last - x, y }
    :cut(at) => {
      knife = side * at.part / at.whole
      Spot { x: if x < knife { x + side - knife } else { x - knife }, y }
    }
    :stack | :fold => {
      // An odd side's bottom row has no partner, and goes between the two layers as it is.
      layer = side / 2
      if y == 2 * layer { return Spot { x, y: layer } }

      // Stretching merges each pair of rows into one that's twice as long.
      long = Spot { x: 2 * x + y % 2, y: y / 2 }
      if long.x < side {
        Spot { x: long.x, y: side - layer + long.y }
      } else if step is :stack {
        Spot { x: long.x - side, y: long.y }
      } else {
        Spot { x: 2 * side - 1 - long.x, y: layer - 1 - long.y }
      }
    }
  }
}

// No pixel lands on another. As none falls off either, a step only rearranges them.
pub proof fn pixels_never_collide(step: Step, side: Side, one: Spot, other: Spot) {
  require is_inside(one, side), is_inside(other, side), one != other

  claim destination(step, side, one) != destination(step, side, other)
}

// `destination`, for claims. A spot that's off the board stays where it is.
pub spec fn after_step(step: Step, side: Side, spot: Spot) -> Spot {
  opaque

  claim is_inside(result, side) == is_inside(spot, side)

  if is_inside(spot, side) { destination(step, side, spot) } else { spot }
}

// Where the pixel that starts at `spot` is after some steps, such as one round of a recipe.
pub spec fn after_steps(steps: [Step], side: Side, spot: Spot) -> Spot {
  claim is_inside(result, side) == is_inside(spot, side)

  last = steps.last() else return spot
  after_step(last, side, after_steps(steps[..steps.size - 1], side, spot))
}

pub spec fn after_rounds(recipe: [Step], side: Side, spot: Spot, rounds: Int) -> Spot {
  claim is_inside(result, side) == is_inside(spot, side)

  if rounds <= 0 { return spot }
  after_steps(recipe, side, after_rounds(recipe, side, spot, rounds - 1))
}

pub spec fn are_all_home(recipe: [Step], side: Side, rounds: Int) -> Bool {
  every spot: Spot {
    if is_inside(spot, side) { after_rounds(recipe, side, spot, rounds) == spot }
  }
}

// Every pixel is home after this many rounds, and after no earlier round.
pub spec fn is_first_return(recipe: [Step], side: Side, rounds: Int) -> Bool {
  rounds > 0 and are_all_home(recipe, side, rounds) and every k: AnyCount {
    if 0 < k.count < rounds { not are_all_home(recipe, side, k.count) }
  }
}

pub proof fn first_step_comes_first(steps: [Step], side: Side, spot: Spot) {
  require steps.size > 0

  claim after_steps(steps, side, spot)
    == after_steps(steps[1..], side, after_step(steps[0], side, spot))

  if steps.size > 1 { first_step_comes_first(steps[..steps.size - 1], side, spot) }
}

pub proof fn steps_never_collide(steps: [Step], side: Side, one: Spot, other: Spot) {
  require is_inside(one, side), is_inside(other, side), one != other

  claim after_steps(steps, side, one) != after_steps(steps, side, other)

  if steps.last() is some(last) {
    earlier = steps[..steps.size - 1]
    steps_never_collide(earlier, side, one, other)
  }
}

pub proof fn rounds_never_collide(recipe: [Step], side: Side, one: Spot, other: Spot, rounds: Int) {
  require is_inside(one, side), is_inside(other, side), one != other
  decreases rounds

  claim after_rounds(recipe, side, one, rounds) != after_rounds(recipe, side, other, rounds)

  if rounds > 0 {
    rounds_never_collide(recipe, side, one, other, rounds - 1)
    steps_never_collide(
      recipe,
      side,
      after_rounds(recipe, side, one, rounds - 1),
      after_rounds(recipe, side, other, rounds - 1),
    )
  }
}

pub proof fn rounds_add(recipe: [Step], side: Side, spot: Spot, first: Int, more: Int) {
  require first >= 0, more >= 0
  decreases more

  claim after_rounds(recipe, side, after_rounds(recipe, side, spot, first), more)
    == after_rounds(recipe, side, spot, first + more)

  if more > 0 { rounds_add(recipe, side, spot, first, more - 1) }
}
