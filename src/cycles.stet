// A recipe moves every pixel around a cycle of places. Their lengths say when the pixels come home,
// however far off that is.
import big { Nat }
import ./geometry { Side }
import ./leaders
import ./markers { Hops, Post, Sparseness }
import ./multiples { AnyCount, is_multiple, least_common_multiple }
import ./plain_cycles
import ./recipes { Step }
import ./walkers { Place, Route }

// The cycles of one length. A short one is kept as any one of its places, and a long one as posts,
// so that no part of it is far from a known place.
pub data Family { length: Size, short: List<Place> = [], long: List<List<Post>> = [] }
  where length > 0

pub fn Family.count(self) -> Int { @short.size + @long.size }

pub type Cycles {
  pub readonly route: Route,
  pub readonly families: List<Family>,  // The longest come first.
}

pub fn Cycles.of(recipe: [Step], side: Side) -> Cycles {
  // More markers take longer to join, and fewer leave more rows to search for leaders.
  follow(recipe, side, (side / 16).bit_width().clamp(4, 8))
}

// How many hops are walked in one go, when a whole cycle is visited.
pub const hops_per_run = 4

pub fn follow(recipe: [Step], side: Side, sparseness: Sparseness) -> Cycles {
  tested claim result.census() == plain_cycles.Cycles.of(recipe, side).census

  route = Route(recipe, side)
  var hops = Hops.of(route, sparseness), posts = List<Post>()
  var families = Map<Int, Family>()
  unvisited = hops.unvisited
  for cell in 0..hops.cell_count() {
    length = hops.take_cycle(cell, edit posts) else continue
    edit family = families.get_or_insert_by(length, () => Family { length })
    if posts.size <= hops_per_run {
      family.short.push(posts[0].place)
    } else {
      family.long.push(copy posts)
    }
  }

  common = common_length(families, side, sparseness)
  for part in leaders.find(route, sparseness, unvisited, common) {
    for length, places in part {
      if places.is_empty() { continue }
      families.get_or_insert_by(length, () => Family { length }).short.extend(places)
    }
  }

  var longest_first = List<Family>()
  for _, family in take families { longest_first.push(family) }
  longest_first.sort_by_int(family => -family.length)
  if longest_first.sum(family => family.length * family.count()) != side * side {
    panic("the cycles don't add up to the picture")
  }

  Cycles { route, families: longest_first }
}

// Guesses a length that almost all the cycles with no marker are within, or returns 0. The short
// cycles that do have a marker are a sample of them, and each stands for about a cell of places.
fn common_length(marked: Map<Int, Family>, side: Side, sparseness: Sparseness) -> Size {
  cell = 1 << sparseness
  var longer_places = 0
  for length in reverse 1..=2 * cell {
    longer_places += cell * (marked.get(length)?.count() else 0)
    if longer_places > side / 2 {
      return if length <= cell / 2 { length } else { 0 }
    }
  }

  0
}

// Returns how many cycles there are of each length.
pub fn Cycles.census(self) -> Map<Int, Int> {
  Map.of(@families, family => (Int(family.length), family.count()))
}

pub fn Cycles.return_count(self) -> Nat {
  // Every cycle has gone whole laps after the multiples of this count, and at no other time.
  claim result.value() > 0
  claim every k: AnyCount {
    is_multiple(k.count, result.value())
      == (k.count >= 0 and every family in @families { is_multiple(k.count, family.length) })
  }

  least_common_multiple(@families.map(family => Int(family.length)))
}
