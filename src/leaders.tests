import ./markers { Hops }
import ./recipes { Step }

type SmallSide = Int where 1 <= it <= 16

fn lengths_found(route: Route, sparseness: Sparseness, common: Size) -> List<Int> {
  var lengths = List<Int>()
  for part in find(route, sparseness, Hops.of(route, sparseness).unvisited, common) {
    for length, places in part { lengths.grow_by(places.size, length) }
  }

  lengths.sorted()
}

test "any guess at the common length finds the same cycles" (
  side: SmallSide,
  a: Step,
  b: Step,
  sparseness: Sparseness,
  common: u8,
) {
  route = Route([a, b], side)
  expect lengths_found(route, sparseness, common % 20) == lengths_found(route, sparseness, 0)
}
