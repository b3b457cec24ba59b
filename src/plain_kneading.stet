// Kneads one pixel at a time, straight from the definition. The commands never do this: it's what
// the vector code is compared with.
import ./geometry { Side, Spot }
import ./recipes { Direction, Step }

// The pixels go row by row from the top. Each is a color, or any other number to be carried along.
pub data Dough { side: Side, pixels: List<u32> } where pixels.size == side * side

// Returns dough in which each pixel holds its own position.
pub fn Dough.numbered(side: Side) -> Dough {
  Dough { side, pixels: List.filled_by(side * side, at => u32(at)) }
}

pub fn knead(dough: Dough, recipe: [Step], rounds: Size, direction: Direction = :forward) -> Dough {
  side = dough.side
  destinations = List.filled_by(side * side, start => {
    var at = start
    for step in recipe { at = destination(step, side, at) }
    at
  })

  var pixels = copy dough.pixels
  for _ in 0..rounds {
    before = copy pixels
    for from, to in destinations {
      if direction is :forward { pixels[to] = before[from] } else { pixels[from] = before[to] }
    }
  }

  Dough { side, pixels }
}

pub fn is_moved_by(step: Step, side: Side, before: [u32], after: [u32]) -> Bool {
  for at, pixel in before {
    if after[destination(step, side, at)] != pixel { return false }
  }

  true
}

fn destination(step: Step, side: Side, at: Int) -> Int {
  to = geometry.destination(step, side, Spot { x: at % side, y: at / side })
  to.y * side + to.x
}
