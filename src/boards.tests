import ./canvases { Canvas }
import ./kneading { Dough }

type SmallSide = Int where 1 <= it <= 20

fn kneaded(dough: Dough, recipe: [Step], rounds: Size, direction: Direction) -> Dough {
  var canvas = Canvas.of(dough)
  canvas.planes = knead(canvas.planes, recipe, rounds, direction)
  canvas.dough()
}

test "a board agrees with plain kneading" (
  side: SmallSide,
  recipe: List<Step>,
  direction: Direction,
) {
  start = Dough.numbered(side)
  steps = recipe.first_items(8)
  expect kneaded(start, steps, 2, direction) == kneading.knead(start, steps, 2, direction)
}

test "each step reads every layout, with and without pixels left over" {
  start = Dough.numbered(each(1, 2, 3, 7, 8))
  layout = each("flip,flip", "cut:2/7,flip", "turn", "cut:1/3,turn,cut:3/4,flip", "turn,turn,cut")
  step = each("stack", "fold", "cut", "cut:2/7", "turn", "flip")
  direction = each(Direction.all)
  recipe = recipes.parse(if direction is :forward { "{layout},{step}" } else { "{step},{layout}" })
  expect kneaded(start, recipe, 1, direction) == kneading.knead(start, recipe, 1, direction)
}

test "a board can have several bands, and a short one last" {
  start = Dough.numbered(each(33, 48, 70))
  recipe = recipes.parse("fold,cut:1/3,stack,turn,fold,flip,stack")
  direction = each(Direction.all)
  expect kneaded(start, recipe, 1, direction) == kneading.knead(start, recipe, 1, direction)
}
