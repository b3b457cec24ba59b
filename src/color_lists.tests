import codec

fn choices_of(entries: [(Char, u32)]) -> Choices {
  Map.of(entries, ((letter, code)) => (u32(Int(letter)), rgb(code)))
}

test "a color is six hexadecimal digits, in either case" {
  expect parse("+=FF8FB0,.=cdeaff,x=00aB01")
    == choices_of([('+', 0xff8fb0), ('.', 0xcdeaff), ('x', 0x00ab01)])
}

test "the ten names are the colors that films use" {
  (name, code) = each(
    ("white", 0xffffff),
    ("black", 0x000000),
    ("red", 0xd20000),
    ("blue", 0x0050f0),
    ("yellow", 0xfff000),
    ("green", 0x009628),
    ("magenta", 0xf032e6),
    ("cyan", 0x32e6f0),
    ("orange", 0xff8000),
    ("gray", 0x8c8c8c),
  )

  expect parse("o={name}") == choices_of([('o', u32(code))])
}

test "any two characters can be listed, even a space, a comma or =" {
  letters = " ,=-aAé🟥".char_list()
  for one in letters {
    for other in letters {
      list = "{one}=123456,{other}=black"
      if one == other {
        expect parse(list) fails :listed_twice(_)
      } else {
        expect parse(list) == choices_of([(one, 0x123456), (other, 0)])
      }
    }
  }
}

test "a list is read to its entries, unless it has a character that no drawing can" (
  colors: Map<Char, Rgb>,
) {
  list = colors.map((letter, color) => "{letter}={codec.hex(color)}").join(",")
  if colors.is_empty() or colors.any((letter, _) => not is_drawing("{letter}")) {
    expect parse(list) fails :malformed
  } else {
    expect parse(list) == Map.of_pairs(colors.map((letter, color) => (u32(Int(letter)), color)))
  }
}

fn is_drawing(file: Str) -> Bool {
  _ = pictures.decode(file) catch _ { return false }
  true
}

test "a malformed list is refused" {
  expect parse(each("", ",", "o", "=red", "oo=red", "o =red", "o:red")) fails :malformed
  expect parse(each("o=red,", ",o=red", "o=red,,x=blue", "o=red, x=blue")) fails :malformed
  expect parse(each("\t=red", "\u{301}=red", "e\u{301}=red")) fails :malformed
  expect parse(system.decode_file_name([0xe9]) + "=red") fails :malformed
}

test "an unknown color is refused, with the ten names" {
  word = each("teal", "Red", "grey", "", "red ", "fff", "1234567", "#12345", "+12345", "0x1234")
  expect parse("o={word}") fails :unknown_color(_)
  expect "{Problem.unknown_color(word)}".ends_with(
    "white, black, red, blue, yellow, green, magenta, cyan, orange, gray"
  )
}

test "a character can't be listed twice, even with one color" {
  expect parse("o=red,#=cyan,o=red") fails :listed_twice("o")
}
