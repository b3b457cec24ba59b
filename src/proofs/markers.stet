// Why each cell has one marker, and why joining hops takes each marked cycle once.
part of markers

// Whatever the hash is, only the bits within the cell come from it.
proof fn cell_bits_are_kept(x: u16, hash: u16, sparseness: Sparseness) {
  mask = u16((1 << sparseness) - 1)
  column = (x & ~mask) | (hash & mask)
  claim column >> sparseness == x >> sparseness by bits
  claim column | mask == x | mask and column & ~mask == x & ~mask by bits
}

proof fn marker_is_in_cell(x: u16, y: u16, sparseness: Sparseness) {
  mask = u16((1 << sparseness) - 1)
  column = marker_column(x, y, mask)
  claim column >> sparseness == x >> sparseness and is_marker(column, y, sparseness)

  cell_bits_are_kept(x, ((x | mask) *% 0x5bd1 +% y *% 0x9e37) >> 8, sparseness)
}

proof fn next_cell(x: Int, side: Int, sparseness: Sparseness) {
  require 0 <= x < side, x % (1 << sparseness) == 0

  next = x + (1 << sparseness)
  claim next % (1 << sparseness) == 0 and next >> sparseness == (x >> sparseness) + 1

  claim if next >= side { side.ceil_div(1 << sparseness) == (x >> sparseness) + 1 }
}

proof fn same_cell_same_marker(one: u16, other: u16, y: u16, sparseness: Sparseness) {
  claim if one >> sparseness == other >> sparseness
      and is_marker(one, y, sparseness)
      and is_marker(other, y, sparseness) {
    one == other
  }

  mask = u16((1 << sparseness) - 1)
  prove if one >> sparseness == other >> sparseness {
    one | mask == other | mask and one & ~mask == other & ~mask
  } by bits
}

proof fn one_marker_per_cell(one: Place, other: Place, side: Side, sparseness: Sparseness) {
  require one.x < side, other.x < side, is_marked(one, sparseness), is_marked(other, sparseness)
  require cell_of(one, side, sparseness) == cell_of(other, side, sparseness)

  claim one == other

  cells = side.ceil_div(1 << sparseness)
  prove one.x >> sparseness < cells and other.x >> sparseness < cells
  same_cell_same_marker(one.x, other.x, one.y, sparseness)
}

// The hop in a marker's cell carries on the walk that got there.
proof fn hop_goes_on(route: Route, sparseness: Sparseness, home: Place, rounds: Int, hop: Hop) {
  require rounds >= 0, route.has(home), is_marked(route.after(home, rounds), sparseness)
  require hop.length > 0,
    hop.is_right(route, sparseness, cell_of(route.after(home, rounds), route.side, sparseness))

  claim hop.to == route.after(home, rounds + hop.length), is_marked(hop.to, sparseness)
  claim every k in rounds + 1..rounds + hop.length {
    not is_marked(route.after(home, k), sparseness)
  }

  one_marker_per_cell(hop.from, route.after(home, rounds), route.side, sparseness)
  orbits.rounds_add(route, home, rounds, hop.length)
  prove every k in rounds + 1..rounds + hop.length {
    not is_marked(route.after(home, k), sparseness)
  } by {
    orbits.rounds_add(route, home, rounds, k - rounds)
  }
}

// `home` was left before, so it isn't on a cycle that had been taken.
proof fn cycle_is_taken(before: Hops, now: Hops, home: Place, length: Int, lead: Int) {
  route = now.route

  require before.route == route, before.sparseness == now.sparseness, lead >= 0
  require has_period(route, home, length), is_left(before.hops, route.side, now.sparseness, home)
  require now.hops.size == before.hops.size
  require every cell, hop in now.hops { hop.length == 0 or hop == before.hops[cell] }
  require every k in 0..length {
    not is_left(now.hops, route.side, now.sparseness, route.after(home, k))
  }

  start = route.after(home, lead)
  claim now.has_taken(start)
  claim every other: Place {
    if before.has_taken(other) { now.has_taken(other) and are_apart(route, other, start) }
  }

  prove every k: AnyCount {
    not is_left(now.hops, route.side, now.sparseness, route.after(start, k.count))
  } by {
    orbits.rounds_add(route, home, lead, max(k.count, 0))
    orbits.laps_cancel(route, home, length, lead + max(k.count, 0))
  }

  prove every other: Place {
    if before.has_taken(other) { are_apart(route, other, start) }
  } by {
    orbits.never_reached(route, other, home, length)
  }
}
