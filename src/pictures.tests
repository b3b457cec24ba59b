import sim
import unicode
import ./plain_kneading { Dough }

type SmallSide = Int where 1 <= it <= 6

test "text, with any line endings" {
  expected = Picture {
    format: :text,
    canvas: Canvas.of(Dough { side: 2, pixels: [97, 32, 233, 98] }),
  }

  expect decode(each("a \néb\n", "a \r\néb", "\u{feff}a \néb\n")) == expected
  expect encode(expected) == "a \néb\n".bytes
}

test "both kinds of PPM" {
  expected = Picture {
    format: :ppm(99),
    canvas: Canvas.of(Dough { side: 1, pixels: [0x0a_23_20] }),
  }

  expect decode(each("P3 # hi\n1 1\n99\n10 35 32\n# bye", "P6#a\n#b\n 1\t1 99\n\n# ")) == expected
  expect encode(expected) == "P6\n1 1\n99\n\n# ".bytes
}

expect decode("P3\n1 \n").format == :text

test "each kind of damage" {
  expect decode("") fails :empty
  expect decode([0x89, 'P', 'N', 'G']) fails :unknown_format
  expect decode("ab\nc\n") fails :uneven_line(2, 1, 2)
  expect decode("ab\nc\t\n") fails :control_character(2)
  expect decode("ab\nc\u{feff}\n") fails :control_character(2)
  expect decode("P6 2 1 255 abcdef") fails :not_square(2, 1)
  expect decode("P6 0 0 255 ") fails :empty
  expect decode("P6 32769 32769 255 abc") fails :too_large
  expect decode("P6 32768 32768 255 abc") fails :cut_short
  expect decode("P6 1 99999999999999999999 255 abc") fails :bad_header
  expect decode("P6 1 1 255xabc") fails :bad_header
  expect decode("P6 1 1 65535 aabbcc") fails :too_deep
  expect decode("P6 1 1 98 abc") fails :bad_level
  expect decode("P3 1 1 255 1 2 256") fails :bad_level
  expect decode("P3 1 1 255 1 2 -3") fails :bad_level
  expect decode("P3 1 1 255 1 2") fails :cut_short
  expect decode("P6 1 1 255 abcd") fails :left_over
}

type Width = Int where 0 <= it <= 4

test "a text that isn't square is refused for its first empty line, or else its first uneven one" (
  widths: List<Width>,
  has_crlf: Bool,
) {
  (letter, ending) = (each("#", " ", "é"), if has_crlf { "\r\n" } else { "\n" })
  text = widths.map(width => letter.repeat(width) + ending).join("")
  if widths.find(0) is some(y) {
    expect refusal_of(text) == "line {y + 1} is empty"
  } else if widths.find_where(width => width != widths.size) is some(y) {
    expect refusal_of(text) == "{Problem.uneven_line(y + 1, widths[y], widths.size)}"
  } else if not widths.is_empty() {
    expect decode(text).canvas.side == widths.size
  }
}

fn refusal_of(text: Str) -> Text? {
  _ = decode(text) catch problem { return "{problem}" }
  none
}

test "an empty line changes no other refusal" {
  expect decode("a\t\n\n") fails :control_character(1)
  expect decode("a\u{301}\n\n") fails :joining_character(1)
  expect decode("\n".repeat(32_769)) fails :too_large
  expect decode("P3\n\n2 1\n1\n0 0 0  1 1 1\n") fails :not_square(2, 1)
}

test "a bad character is named only if it's in or above the first uneven line" {
  expect decode("abc\na\t\nabc\n") fails :control_character(2)
  expect decode("abc\nab\na\tc\n") fails :uneven_line(2, 2, 3)
}

test "what's written reads back the same" (side: SmallSide, is_text: Bool) {
  letters = "P36 1#é🥨".char_list()
  pixels = List.filled_by(
    side * side,
    _ => u32(if is_text { Int(letters[Sim.below(letters.size)]) } else { Sim.below(1 << 24) }),
  )
  picture = Picture {
    format: if is_text { :text } else { :ppm(255) },
    canvas: Canvas.of(Dough { side, pixels }),
  }

  expect decode(encode(picture)) == picture
}

// Accents, vowel signs, jamo, joiners, selectors, flags and skin tones, with their neighbors.
const tricky_blocks = [0x300, 0x900, 0xe00, 0x1100, 0x2000, 0xfe00, 0x1f1c0, 0x1f3c0]

test "wherever they're kneaded to, the characters that are accepted can be seen apart" (
  other: Char,
) {
  first = each(tricky_blocks)
  block = List.filled_by(128, at => Char.of(u32(first + at)) else panic("it's no surrogate"))
  for letter in block + [other] {
    _ = decode("{letter}a\naa\n") catch _ { continue }
    for neighbor in ['a', '👍', '❤', '한', letter] {
      expect unicode.grapheme_count("{neighbor}{letter}{neighbor}") == 3
      expect unicode.display_width("{neighbor}{letter}") > unicode.display_width("{neighbor}")
    }
  }
}

test "a character can be a pixel just if a drawing may have it" (other: Char) {
  for letter in List.filled_by(256, code => Char(u8(code))) + [other] {
    expect can_be_pixel(letter) == (refusal_of("a{letter}a\naaa\naaa\n") is none)
  }
}

test "letters, blocks and emoji are accepted" {
  letter = each("é", "ß", "й", "中", "한", "█", "░", "⣿", "❤", "⬛", "🟥", "👍", "\u{3000}")
  expect decode("{letter}.\n.{letter}\n").format == :text
}

test "a damaged file is refused, or read as a drawing that can be saved" (
  position: u8,
  new_byte: u8?,
) {
  var file = copy each("P3 #c\n1 1 9 1 2 3\n", "P6 2 2 255\nabcdefghijkl", "aé\ncd\n").bytes
  at = Int(position) % file.size
  if new_byte is some(byte) { file[at] = byte } else { file.truncate(at) }
  picture = decode(file) catch _ { return }
  expect decode(encode(picture)) == picture
}

test "a raster is found only in a file that decodes to the same picture" (
  position: u8,
  new_byte: u8?,
  head_size: u8,
) {
  var file = copy "P6\n#c\n3 3 122\nabcdefghijklmnopqrstuvwxyza".bytes
  at = Int(position) % file.size
  if new_byte is some(byte) { file[at] = byte } else { file.truncate(at) }
  raster = Raster.find(file.first_items(head_size), file.size) else return
  (offset, size) = raster.extent(0)
  band = raster.decode_band(file[offset..][..size]) catch problem {
    expect problem == :bad_level
    expect decode(file) fails :bad_level
    return
  }

  expect raster.picture([band]) == decode(file)
}

expect Raster.find("P6\n9 9\n255\nab", 11 + 243) == Raster { side: 9, brightest: 255, start: 11 }

test "a square of text that's also a sound PPM has no raster" {
  ppm = "P6 8 8 255   \n" + "aaaaaaaaaaaaa\n".repeat(11) + "aaaaa" + "🥨".repeat(7) + "a\n"
  expect decode(ppm).format == :text
  expect ppm.size == 11 + 3 * 8 * 8 and Raster.find(ppm, ppm.size) is none
}
