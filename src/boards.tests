import ./canvases { Canvas }
import ./plain_kneading { Dough }

type SmallSide = Int where 1 <= it <= 20

fn kneaded(dough: Dough, recipe: [Step], rounds: Size, direction: Direction) -> Dough {
  canvas = Canvas.of(dough)
  Canvas(dough.side, knead(canvas.planes, recipe, rounds, direction), canvas.palette).dough()
}

test "a board agrees with plain kneading" (
  side: SmallSide,
  recipe: List<Step>,
  direction: Direction,
) {
  start = Dough.numbered(side)
  steps = recipe.first_items(8)
  expect kneaded(start, steps, 2, direction) == plain_kneading.knead(start, steps, 2, direction)
}

test "each step reads every layout" {
  start = Dough.numbered(each(1, 2, 3, 7, 8))
  layout = each("flip,flip", "cut:2/7,flip", "turn", "cut:1/3,turn,cut:3/4,flip", "turn,turn,cut")
  step = each("stack", "fold", "cut", "cut:2/7", "turn", "flip")
  direction = each(Direction.all)
  recipe = recipes.parse(if direction is :forward { "{layout},{step}" } else { "{step},{layout}" })
  expect kneaded(start, recipe, 1, direction) == plain_kneading.knead(start, recipe, 1, direction)
}

test "a board can have several bands, and a short one last" {
  start = Dough.numbered(each(33, 48, 70))
  recipe = recipes.parse("fold,cut:1/3,stack,turn,fold,flip,stack")
  direction = each(Direction.all)
  expect kneaded(start, recipe, 1, direction) == plain_kneading.knead(start, recipe, 1, direction)
}

// Kneads a square of letters once. Its rows have spaces between them.
fn kneaded_letters(rows: Str, recipe: Str) -> Text {
  side = rows.count(" ") + 1
  dough = Dough { side, pixels: rows.replace(" ", "").bytes.map(letter => u32(letter)) }
  letters = kneaded(dough, recipes.parse(recipe), 1, :forward).pixels.map(pixel => u8(pixel))
  letters.chunks(side).map(row => row.utf8_lossy()).join(" ")
}

test "each step, worked out by hand" {
  square = "abcd efgh ijkl mnop"
  expect kneaded_letters(square, "stack") == "cgdh kolp aebf imjn"
  expect kneaded_letters(square, "fold") == "plok hdgc aebf imjn"
  expect kneaded_letters(square, "cut") == "cdab ghef klij opmn"
  expect kneaded_letters(square, "cut:1/3") == "bcda fghe jkli nopm"
  expect kneaded_letters(square, "turn") == "miea njfb okgc plhd"
  expect kneaded_letters(square, "flip") == "dcba hgfe lkji ponm"
  expect kneaded_letters(square, "turn,flip") == "aeim bfjn cgko dhlp"
  expect kneaded_letters("abc def ghi", "stack") == "ecf ghi adb"
  expect kneaded_letters("abc def ghi", "fold") == "fce ghi adb"
}

test "the vector code agrees with the definition, with and without pixels left over" {
  side = each(1, 2, 3, 7, 8, 9, 16, 23, 33, 70)
  [step] =
    recipes.parse(each("stack", "fold", "cut", "cut:2/7", "turn", "flip")) else panic("one step")
  start = Dough.numbered(side)
  (forward, backward) = (kneaded(start, [step], 1, :forward), kneaded(start, [step], 1, :backward))
  expect plain_kneading.is_moved_by(step, side, start.pixels, forward.pixels)
  expect plain_kneading.is_moved_by(step, side, backward.pixels, start.pixels)
}

test "no pixel is lost or doubled" (side: SmallSide, recipe: List<Step>, direction: Direction) {
  start = Dough.numbered(side)
  expect kneaded(start, recipe, 2, direction).pixels.sorted() == start.pixels
}

test "kneading backward restores the dough" (side: SmallSide, recipe: List<Step>) {
  start = Dough.numbered(side)
  expect kneaded(kneaded(start, recipe, 2, :forward), recipe, 2, :backward) == start
}
