// Why a cycle's pixels are home after just the multiples of its length.
part of plain_cycles

proof fn rounds_add(sources: [u32], at: Int, first: Int, more: Int) {
  require first >= 0, more >= 0
  decreases more

  claim source_after(sources, source_after(sources, at, first), more)
    == source_after(sources, at, first + more)

  if more > 0 { rounds_add(sources, at, first, more - 1) }
}

// Whenever one pixel is home, so is the next in its cycle.
proof fn neighbor_is_home(sources: [u32], at: Int) {
  require 0 <= at < sources.size

  claim every k: AnyCount {
    if is_home(sources, at, k.count) { is_home(sources, sources[at], k.count) }
  } by {
    rounds_add(sources, at, 1, k.count)
  }
}

proof fn laps_cancel(sources: [u32], at: Int, length: Int, rounds: Int) {
  require length > 0, rounds >= 0, is_home(sources, at, length)
  decreases rounds

  claim source_after(sources, at, rounds) == source_after(sources, at, rounds % length)

  if rounds >= length { laps_cancel(sources, at, length, rounds - length) }
}

proof fn home_after_whole_laps(sources: [u32], at: Int, length: Int) {
  require length > 0, is_home(sources, at, length)
  require every rounds in 1..length { source_after(sources, at, rounds) != at }

  claim every k: AnyCount {
    is_home(sources, at, k.count) == is_multiple(k.count, length)
  } by {
    if k.count >= 0 { laps_cancel(sources, at, length, k.count) }
  }
}

// No other spot has this one's position, before a round or after it.
proof fn position_is_its_own(recipe: [Step], side: Side, spot: Spot) {
  require is_inside(spot, side)

  to = after_steps(recipe, side, spot)
  claim every other: Spot {
    if is_inside(other, side) and other != spot {
      position_of(other, side) != position_of(spot, side)
        and position_of(after_steps(recipe, side, other), side) != position_of(to, side)
    }
  } by {
    geometry.steps_never_collide(recipe, side, spot, other)
  }
}
