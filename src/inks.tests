import ./color_lists

fn colors_for(file: [u8], list: Str? = none) -> List<u32> {
  choices = if list is some(text) { color_lists.parse(text) } else { Choices() }
  recolor(pictures.decode(file), choices).dough().pixels
}

const white: u32 = 0xffffff
const black: u32 = 0x000000
const red: u32 = 0xd20000
const blue: u32 = 0x0050f0

test "a PPM's levels are stretched to 255" {
  expect colors_for("P3 2 2 15  15 0 0  15 0 0  0 7 15  1 7 14")
    == [0xff0000, 0xff0000, 0x0077ff, 0x1177ee]
  expect colors_for("P3 1 1 255  1 128 254") == [0x0180fe]
  expect colors_for("P3 1 1 2  0 1 2") == [0x0080ff]
  expect colors_for("P3 1 1 6  1 3 5") == [0x2b80d5]  // 42.5, 127.5 and 212.5 all go up.
}

test "every level goes to the nearest" {
  for brightest in 1..=255 {
    for level in 0..=brightest {
      exact = F64(level * 255) / F64(brightest)
      expect F64(stretch(u8(level), brightest)) == exact.round()
    }
  }
}

test "the commonest character is white, and on a tie the first in reading order" {
  (drawing, expected) = each(
    ("x", [0]),
    ("#.\n..", [1, 2, 3]),
    ("za\naz", [0, 3]),
    ("az\nza", [0, 3]),
    ("#o.\n.o.\no+🟥", [1, 4, 6]),
  )

  colors = colors_for(drawing)
  expect List.filled_by(colors.size, at => at).filter(at => colors[at] == white) == expected
}

test "each character has a color of its own, however many there are" {
  // With 17, there are too many for a canvas's palette.
  (side, kinds) = each((4, 10), (4, 11), (17, 280), (100, 9000))
  letters = List.filled_by(side * side, at => u32(0x4e00 + at % kinds))
  colors = colors_for(letters.chunks(side).map(row => pictures.letters_of(row)).join("\n"))
  expect Set.of(colors).size == kinds
  expect colors[kinds..] == colors[..side * side - kinds]
}

test "any two of the first ten colors are far apart" {
  colors = different_colors(10)
  for index, one in colors {
    for other in colors[..index] {
      expect [0, 1, 2].any(channel => (Int(one[channel]) - other[channel]).abs() >= 100)
    }
  }
}

test "a character that isn't listed keeps its usual color, or else gets the first that's free" {
  expect colors_for("ab\ncd") == [white, black, red, blue]
  expect colors_for("ab\ncd", "a=123456") == [0x123456, black, red, blue]
  expect colors_for("ab\ncd", "c=red") == [white, black, red, blue]
  expect colors_for("ab\ncd", "d=white") == [blue, black, red, white]
  expect colors_for("ab\ncd", "c=000000,d=ffffff") == [red, blue, black, white]
}

test "a color that looks like a chosen one isn't given to another character" {
  expect colors_for("ab\ncd", "d=fefefe") == [blue, black, red, 0xfefefe]
  expect colors_for("ab\ncd", "a=ff0000") == [0xff0000, black, white, blue]
  expect colors_for("ab\ncd", "d=313131") == [white, blue, red, 0x313131]
  expect colors_for("ab\ncd", "d=313132") == [white, black, red, 0x313132]
}

test "with ten characters, the rest get plain colors that are unlike the chosen ones" (
  chosen: Map<Few, Rgb>,
) {
  letters = List.filled_by(10, at => u32('a' + at))
  choices = Map.of_pairs(chosen.map((letter, color) => (u32('a' + letter), color)))
  wanted = letters.filter_map(letter => choices.get(letter))
  if Set.of(wanted).size < wanted.size { return }

  for letter, color in letter_colors(letters, choices) {
    if choices.has(letter) { continue }
    expect plain_colors.has(color)
    for other in wanted {
      expect [0, 1, 2].any(channel => (Int(color[channel]) - other[channel]).abs() >= 50)
    }
  }
}

test "a listed character that isn't in the drawing takes no color, and clashes with none" {
  expect colors_for("ab\ncd", "x=white,y=white,z=123456,d=123456") == [white, black, red, 0x123456]
}

test "two characters of the drawing can't be given one color" {
  expect colors_for("ab\ncd", "d=red,b=D20000") fails :shared_color("b", "d")
  expect colors_for("ab\ncd", "a=000001,b=black") == [1, black, red, blue]
}

// There are few of each, so that they often meet. Some are beyond the ten plain colors.
type Few = u8 where it < 14

test "whatever is chosen, listed characters have their colors, and no two become one" (
  pixels: [Few; 16],
  chosen: Map<Few, Few>,
) {
  letters = pixels.map(pixel => u32('a' + pixel))
  colors = different_colors(14)
  choices = Map.of_pairs(chosen.map((letter, color) => (u32('a' + letter), colors[color])))
  picture = pictures.decode(letters.chunks(4).map(row => pictures.letters_of(row)).join("\n"))
  wanted = Set.of(letters).keys().filter_map(letter => choices.get(letter))
  if Set.of(wanted).size < wanted.size {
    expect recolor(picture, choices) fails :shared_color(_, _)
    return
  }

  filmed = recolor(picture, choices).dough().pixels
  for at, letter in letters {
    if choices.get(letter) is some(color) { expect rgb(filmed[at]) == color }
    for before in 0..at {
      expect (filmed[before] == filmed[at]) == (letters[before] == letter)
    }
  }
}
