type SmallSide = Int where 1 <= it <= 20

// Kneads a square of letters once. Its rows have spaces between them.
fn kneaded(rows: Str, recipe: Str) -> Text {
  side = rows.count(" ") + 1
  dough = Dough { side, pixels: rows.replace(" ", "").bytes.map(letter => u32(letter)) }
  letters = knead(dough, recipes.parse(recipe), 1).pixels.map(pixel => u8(pixel))
  letters.chunks(side).map(row => row.utf8_lossy()).join(" ")
}

test "each step, worked out by hand" {
  square = "abcd efgh ijkl mnop"
  expect kneaded(square, "stack") == "cgdh kolp aebf imjn"
  expect kneaded(square, "fold") == "plok hdgc aebf imjn"
  expect kneaded(square, "cut") == "cdab ghef klij opmn"
  expect kneaded(square, "cut:1/3") == "bcda fghe jkli nopm"
  expect kneaded(square, "turn") == "miea njfb okgc plhd"
  expect kneaded(square, "flip") == "dcba hgfe lkji ponm"
  expect kneaded(square, "turn,flip") == "aeim bfjn cgko dhlp"
  expect kneaded("abc def ghi", "stack") == "ecf ghi adb"
  expect kneaded("abc def ghi", "fold") == "fce ghi adb"
}

test "the vector code agrees with the definition, with and without pixels left over" {
  side = each(1, 2, 3, 7, 8, 9, 16, 23, 33, 70)
  [step] =
    recipes.parse(each("stack", "fold", "cut", "cut:2/7", "turn", "flip")) else panic("one step")
  start = Dough.numbered(side)
  expect is_moved_by(step, side, start.pixels, knead(start, [step], 1).pixels)
  expect is_moved_by(step, side, knead(start, [step], 1, :backward).pixels, start.pixels)
}

test "no pixel is lost or doubled" (side: SmallSide, recipe: List<Step>, direction: Direction) {
  start = Dough.numbered(side)
  expect knead(start, recipe, 2, direction).pixels.sorted() == start.pixels
}

test "kneading backward restores the dough" (side: SmallSide, recipe: List<Step>) {
  start = Dough.numbered(side)
  expect knead(knead(start, recipe, 2), recipe, 2, :backward) == start
}
