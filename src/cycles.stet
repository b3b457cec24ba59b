// A recipe moves every pixel around a cycle of places. Their lengths say when the pixels come home,
// however far off that is.
//
// The search is proved to find only true cycles, and none twice. So once their lengths add up to
// the picture's size, which is checked as it runs, it has found them all.
part proofs/cycles

import big { Nat }
import ./geometry { Side, Spot, are_all_home, is_first_return }
import ./leaders { ByLength }
import ./markers { Hops, Post, Sparseness, are_posts, is_marked }
import ./multiples { AnyCount, is_multiple, least_common_multiple }
import ./orbits { are_apart, has_period }
import ./plain_cycles
import ./recipes { Step }
import ./walkers { Place, Route }

// The cycles of one length. A short one is kept as any one of its places, and a long one as posts,
// so that no part of it is far from a known place.
pub data Family { length: Size, short: List<Place> = [], long: List<List<Post>> = [] }
  where length > 0

pub fn Family.count(self) -> Int { @short.size + @long.size }

// Returns one place of each cycle.
pub spec fn Family.starts(self) -> List<Place> {
  opaque

  claim result.size == @short.size + @long.size
  claim every i, place in @short { result[i] == place }
  claim every i, posts in @long {
    posts.is_empty() or result[@short.size + i] == posts[0].place
  }

  @short + @long.map(posts => if posts.is_empty() { Place { x: 0, y: 0 } } else { posts[0].place })
}

// It has at least one cycle. Each is one of the route's, has the right length, and is there once.
pub spec fn Family.is_sound(self, route: Route) -> Bool {
  starts = @starts()
  starts.size > 0
    and (every posts in @long { are_posts(route, posts, @length) })
    and every j, start in starts {
      has_period(route, start, @length) and every i in 0..j { are_apart(route, starts[i], start) }
    }
}

pub spec fn Family.covers(self, route: Route, place: Place) -> Bool {
  any start in @starts() {
    any rounds in 0..@length { route.after(start, rounds) == place }
  }
}

pub type Cycles {
  pub readonly route: Route,
  pub readonly families: List<Family>,  // The longest come first.
}
  claim every family in @families { family.is_sound(@route) }
  claim @families.all_distinct(family => family.length)
  claim every place: Place {
    if @route.has(place) {
      any family in @families { family.covers(@route, place) }
    }
  }

pub fn Cycles.of(recipe: [Step], side: Side) -> Cycles {
  claim result.route.recipe == recipe and result.route.side == side

  // More markers take longer to join, and fewer leave more rows to search for leaders.
  follow(recipe, side, (side / 16).bit_width().clamp(4, 8))
}

// How many hops are walked in one go, when a whole cycle is visited.
pub const hops_per_run = 4

// The families that have been found so far, by their length.
type Families = Map<Int, Family>

spec fn are_sound(families: Families, route: Route) -> Bool {
  every length, family in families { family.length == length and family.is_sound(route) }
}

pub fn follow(recipe: [Step], side: Side, sparseness: Sparseness) -> Cycles {
  claim result.route.recipe == recipe and result.route.side == side
  tested claim result.census() == plain_cycles.Cycles.of(recipe, side).census

  route = Route(recipe, side)
  hops = Hops.of(route, sparseness)
  unvisited = hops.unvisited
  var families = marked_families(hops)
  common = common_length(families, side, sparseness)
  add_unmarked(edit families, leaders.find(route, sparseness, unvisited, common), route, sparseness)

  var longest_first = List<Family>()
  spec entries = families.entry_list()
  for _, family in take families {
    invariant longest_first.size <= entries.size
    invariant every i, done in longest_first { done == entries[i].value }

    longest_first.push(family)
  }

  prove longest_first.all_distinct(family => family.length)
  longest_first.sort_by_int(family => -family.length)
  if longest_first.sum(family => family.length * family.count()) != side * side {
    panic("the cycles don't add up to the picture")
  }

  proof none_is_missing(route, longest_first)
  Cycles { route, families: longest_first }
}

fn marked_families(take all_hops: Hops) -> Families {
  spec route = (old all_hops).route
  spec sparseness = (old all_hops).sparseness
  claim are_sound(result, route)
  claim every _, family in result {
    every start in family.starts() { is_marked(start, sparseness) }
  }

  var hops = all_hops, posts = List<Post>(), families = Families()
  for cell in 0..hops.cell_count() {
    invariant hops.route == route and hops.sparseness == sparseness and are_sound(families, route)
    invariant every _, family in families {
      every start in family.starts() { is_marked(start, sparseness) and hops.has_taken(start) }
    }

    length = hops.take_cycle(cell, edit posts) else continue
    families.get_or_insert_by(length, () => Family { length }).add_marked(posts, hops.route)
  }

  families
}

inline fn Family.add_marked(edit self, posts: [Post], route: ProofOnly<Route>) {
  proved require @starts().is_empty() or @is_sound(route)
  proved require are_posts(route, posts, @length)
  proved require every start in @starts() { are_apart(route, start, posts[0].place) }
  claim @is_sound(route) and @length == old @length
  claim every start in @starts() { start == posts[0].place or (old self).starts().has(start) }

  if posts.size <= hops_per_run { @short.push(posts[0].place) } else { @long.push(copy posts) }
}

fn add_unmarked(edit families: Families, parts: [ByLength], route: Route, sparseness: Sparseness) {
  proved require are_sound(families, route), leaders.are_separate_leaders(route, sparseness, parts)
  proved require every _, family in families {
    every start in family.starts() { is_marked(start, sparseness) }
  }

  claim are_sound(families, route)

  for number, part in parts {
    invariant every length, family in families {
      every start in family.starts() {
        is_other_than(parts[number..], start, length, route, sparseness)
      }
    }

    for length, places in part {
      invariant are_sound(families, route)
      invariant every other, family in families {
        every start in family.starts() {
          is_other_than(parts[number + 1..], start, other, route, sparseness)
            and (other < length
              or is_marked(start, sparseness)
              or not leaders.lists(part, other, start))
        }
      }

      if places.is_empty() { continue }
      families
        .get_or_insert_by(length, () => Family { length })
        .add_leaders(places, route, sparseness)
    }
  }
}

// The place is a marker, or a leader that these parts don't list.
spec fn is_other_than(
  parts: [ByLength],
  place: Place,
  length: Int,
  route: Route,
  sparseness: Sparseness,
) -> Bool {
  is_marked(place, sparseness)
    or (leaders.is_leader(route, sparseness, place, length)
      and every part in parts { not leaders.lists(part, length, place) })
}

fn Family.add_leaders(edit self, places: [Place], route: Route, sparseness: Sparseness) {
  proved require @starts().is_empty() or @is_sound(route)
  proved require places.size > 0, places.all_distinct(place => place)
  proved require every place in places { leaders.is_leader(route, sparseness, place, @length) }
  proved require every start in @starts() {
    is_marked(start, sparseness)
      or (leaders.is_leader(route, sparseness, start, @length) and not places.has(start))
  }

  claim @is_sound(route) and @length == old @length
  claim every start in @starts() { places.has(start) or (old self).starts().has(start) }

  spec before = self
  @short.extend(places)
  proof leaders_are_apart(route, sparseness, places, before.starts(), @length)
}

// Guesses a length that almost all the cycles with no marker are within, or returns 0. The short
// cycles that do have a marker are a sample of them, and each stands for about a cell of places.
fn common_length(marked: Map<Int, Family>, side: Side, sparseness: Sparseness) -> Size {
  cell = 1 << sparseness
  var longer_places = 0
  for length in reverse 1..=2 * cell {
    longer_places += cell * (marked.get(length)?.count() else 0)
    if longer_places > side / 2 {
      return if length <= cell / 2 { length } else { 0 }
    }
  }

  0
}

// Returns how many cycles there are of each length.
pub fn Cycles.census(self) -> Map<Int, Int> {
  claim every length, count in result {
    any family in @families { family.length == length and count == family.starts().size }
  }

  claim every family in @families { result.has(family.length) }

  Map.of(@families, family => (Int(family.length), family.count()))
}

pub fn Cycles.return_count(self) -> Nat {
  // Every pixel is home after this many rounds, and after no earlier round.
  claim is_first_return(@route.recipe, @route.side, result.value())

  // Every cycle has gone whole laps after the multiples of this count, and at no other time.
  claim result.value() > 0
  claim every k: AnyCount {
    is_multiple(k.count, result.value())
      == (k.count >= 0 and every family in @families { is_multiple(k.count, family.length) })
  }

  count = least_common_multiple(@families.map(family => Int(family.length)))
  proof least_multiple_is_first_return(self, count.value())
  count
}
