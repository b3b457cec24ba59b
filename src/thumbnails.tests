import sim
import ./canvases { Canvas }
import ./plain_kneading { Dough }
import ./recipes { Step }

type SmallSide = Int where 1 <= it <= 24

fn plain_shrink(dough: Dough, width: Int, brightest: Level) -> List<List<Rgb>> {
  side = dough.side
  List.filled_by(width, row => List.filled_by(width, column => {
    var sums = [0; 3], count = 0
    for y in row * side / width..(row + 1) * side / width {
      for pixel in dough.pixels[y * side..][column * side / width..(column + 1) * side / width] {
        for k in 0..3 { sums[k] += u8.wrap(pixel >> (16 - 8 * k)) }
        count += 1
      }
    }

    var average: Rgb = [0; 3]
    for k, sum in sums { average[k] = u8(sum * 255 / (count * brightest)) }
    average
  }))
}

test "a thumbnail matches a plain average" (side: SmallSide, recipe: List<Step>) {
  steps = recipe.first_items(4)
  colors = sim.one_of([2, 16, 17, 1000])
  dough = Dough { side, pixels: List.filled_by(side * side, _ => u32(Sim.below(colors) * 16_001)) }
  canvas = Canvas.of(dough)
  var board = Board(canvas.planes)
  board.knead(steps)
  width = 1 + Sim.below(side)
  expect shrink(board, canvas.palette, width, 255)
    == plain_shrink(plain_kneading.knead(dough, steps, 1), width, 255)
}

test "a cell can be too tall for one sum" {
  white = Canvas.of_levels(260, List.filled(3 * 260 * 260, u8(255)))
  expect shrink(Board(white.planes), white.palette, 1, 255) == [[[255, 255, 255]]]
}
