fn colors_for(file: [u8]) -> List<u32> { recolor(pictures.decode(file)).dough().pixels }

const white: u32 = 0xffffff

test "a PPM's levels are stretched to 255" {
  expect colors_for("P3 2 2 15  15 0 0  15 0 0  0 7 15  1 7 14")
    == [0xff0000, 0xff0000, 0x0077ff, 0x1177ee]
  expect colors_for("P3 1 1 255  1 128 254") == [0x0180fe]
  expect colors_for("P3 1 1 2  0 1 2") == [0x0080ff]
  expect colors_for("P3 1 1 6  1 3 5") == [0x2b80d5]  // 42.5, 127.5 and 212.5 all go up.
}

test "every level goes to the nearest" {
  for brightest in 1..=255 {
    for level in 0..=brightest {
      exact = F64(level * 255) / F64(brightest)
      expect F64(stretch(u8(level), brightest)) == exact.round()
    }
  }
}

test "the commonest character is white, and on a tie the first in reading order" {
  (drawing, expected) = each(
    ("x", [0]),
    ("#.\n..", [1, 2, 3]),
    ("za\naz", [0, 3]),
    ("az\nza", [0, 3]),
    ("#o.\n.o.\no+🟥", [1, 4, 6]),
  )

  colors = colors_for(drawing)
  expect List.filled_by(colors.size, at => at).filter(at => colors[at] == white) == expected
}

test "each character has a color of its own, however many there are" {
  // With 17, there are too many for a canvas's palette.
  (side, kinds) = each((4, 10), (4, 11), (17, 280), (100, 9000))
  letters = List.filled_by(side * side, at => u32(0x4e00 + at % kinds))
  colors = colors_for(letters.chunks(side).map(row => pictures.letters_of(row)).join("\n"))
  expect Set.of(colors).size == kinds
  expect colors[kinds..] == colors[..side * side - kinds]
}

test "any two of the first ten colors are far apart" {
  colors = different_colors(10)
  for index, one in colors {
    for other in colors[..index] {
      expect [0, 1, 2].any(channel => (Int(one[channel]) - other[channel]).abs() >= 100)
    }
  }
}
