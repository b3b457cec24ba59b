import sim
import ./geometry { Spot }

fn any_coordinate(side: Side) -> u16 {
  u16(sim.one_of([0, side / 2, side - 1, Sim.below(side), Sim.below(side)]))
}

fn spot_of(place: Place) -> Spot { Spot { x: place.x, y: place.y } }

test "walkers go where the definition says" (any_side: Side, recipe: List<Step>, count: LaneCount) {
  side: Side = sim.one_of([any_side, 1, 2, 3, geometry.max_side - 1, geometry.max_side])
  places = List.filled_by(count, _ => Place { x: any_coordinate(side), y: any_coordinate(side) })
  var walkers = Walkers {}
  for lane, place in places { walkers.put(lane, place) }
  walkers.advance(Route(recipe, side), count)
  for lane, place in places {
    var expected = spot_of(place)
    for step in recipe { expected = geometry.destination(step, side, expected) }
    expect spot_of(walkers.place(lane)) == expected
  }
}
