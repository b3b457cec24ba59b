// Reads and writes drawings: squares of text, where each character is a color, and PPM pictures.
import ./geometry { Side }
import ./kneading { Dough }

pub type Level = Int where 1 <= it <= 255

// A pixel of text is a code point. A pixel of a PPM is 0xRRGGBB, with each part up to `brightest`.
pub type Format = text | ppm(brightest: Level)

pub data Picture { format: Format, dough: Dough }

pub type Problem =
  | empty
  | unknown_format
  | uneven_line(line: Int, width: Int, height: Int)
  | control_character(line: Int)
  | not_square(width: Int, height: Int)
  | too_large
  | bad_header
  | too_deep
  | bad_level
  | cut_short
  | left_over

pub Problem is Shown {
  fn text(self) -> LogLine {
    match self {
      :empty => "the drawing is empty"
      :unknown_format => "a drawing has to be a square of UTF-8 text, or a PPM picture"
      :uneven_line(line, width, height) =>
        "the drawing isn't square: it's {height} high, but line {line} is {width} wide"
      :control_character(line) => "line {line} has a tab or another control character"
      :not_square(width, height) => "the drawing isn't square: it's {width} x {height}"
      :too_large => "the drawing is more than {geometry.max_side} pixels on a side"
      :bad_header => "the PPM header is damaged"
      :too_deep => "the PPM's brightest level has to be from 1 to 255"
      :bad_level => "a pixel isn't a number from 0 to the PPM's brightest level"
      :cut_short => "the file ends before its last pixel"
      :left_over => "the file goes on after its last pixel"
    }
  }
}

// A square of text is always read as text, since kneading could bring a P and a 3 to its start.
pub fn decode(file: [u8]) -> Picture {
  if file.starts_with("P3") or file.starts_with("P6") {
    return decode_text(file) catch _ { decode_ppm(file[2..], file[1] == '6') }
  }

  decode_text(file)
}

// This would vanish from a file if it were kneaded to the top left corner.
const byte_order_mark = '\u{feff}'

fn decode_text(file: [u8]) -> Picture {
  text = file.utf8() else fail Problem.unknown_format

  // A dark PPM can be nothing but line feeds, and a list of its lines would dwarf the file.
  if file.count(byte => byte == '\n') > geometry.max_side { fail Problem.too_large }
  lines = text.lines()
  side = checked_side(lines.size)
  var pixels = List<u32>()
  for y, line in lines {
    width = line.char_count()
    if width != side { fail Problem.uneven_line(y + 1, width, side) }
    for letter in line.chars {
      if letter.is_unsafe_to_print() or letter == byte_order_mark {
        fail Problem.control_character(y + 1)
      }

      pixels.push(u32(Int(letter)))
    }
  }

  Picture { format: :text, dough: Dough { side, pixels } }
}

fn checked_side(pixels: Int) -> Side {
  if pixels == 0 { fail Problem.empty }
  Side.of(pixels) else fail Problem.too_large
}

fn decode_ppm(after_magic: [u8], is_binary: Bool) -> Picture {
  var fields = Fields { rest: after_magic }
  width = fields.number() else fail Problem.bad_header
  height = fields.number() else fail Problem.bad_header
  depth = fields.number() else fail Problem.bad_header
  if width != height { fail Problem.not_square(width, height) }
  side = checked_side(width)
  brightest = Level.of(depth) else fail Problem.too_deep
  pixels = if is_binary {
    pack_levels(fields.binary_levels(), side, brightest)
  } else {
    pack_levels(fields.decimal_levels(), side, brightest)
  }

  Picture { format: :ppm(brightest), dough: Dough { side, pixels } }
}

simd fn pack_levels(levels: [u8], side: Side, brightest: Level) -> List<u32> {
  count = side * side
  if levels.size < 3 * count { fail Problem.cut_short }
  if levels.size > 3 * count { fail Problem.left_over }
  if brightest < 255 and levels.any(level => level > brightest) { fail Problem.bad_level }
  List.filled_by(
    count,
    i => (u32(levels[3 * i]) << 16) | (u32(levels[3 * i + 1]) << 8) | u32(levels[3 * i + 2]),
  )
}

// What's left to read of a PPM.
type Fields { rest: [u8] }

const blanks = ascii_set(" \t\r\n\u{b}\u{c}")
const digits = ascii_set("0123456789")
const line_ends = ascii_set("\r\n")

fn Fields.skip_comment(edit self) {
  if @rest.starts_with("#") { @rest = @rest[(@rest.find_in(line_ends) else @rest.size)..] }
}

fn Fields.skip_to_field(edit self) {
  @skip_comment()
  while @rest.first() is some(byte) and blanks.has(byte) {
    @rest = @rest[1..]
    @skip_comment()
  }
}

fn Fields.number(edit self) -> Int? {
  @skip_to_field()
  end = @rest.skip(0, digits)
  number = @rest[..end].to_int()
  @rest = @rest[end..]
  number
}

// Just one blank follows the header, as the first pixel's bytes may look like more.
fn Fields.binary_levels(edit self) -> [u8] {
  @skip_comment()
  separator = @rest.first() else fail Problem.cut_short
  if not blanks.has(separator) { fail Problem.bad_header }
  @rest[1..]
}

fn Fields.decimal_levels(edit self) -> List<u8> {
  var levels = List<u8>()
  loop {
    @skip_to_field()
    if @rest.is_empty() { return levels }
    number = @number() else fail Problem.bad_level
    levels.push(u8.of(number) else fail Problem.bad_level)
  }
}

// Writes a picture in the format that it was read in. A PPM is always written as binary.
pub fn encode(picture: Picture) -> List<u8> {
  match picture.format {
    :text => encode_text(picture.dough)
    :ppm(brightest) => encode_ppm(picture.dough, brightest)
  }
}

pub fn letters_of(row: [u32]) -> Text {
  var letters = ""
  for pixel in row {
    letters.push_char(Char.of(pixel) else panic("a pixel of text is a character"))
  }

  letters
}

// Returns a PPM pixel's red, green and blue.
pub fn levels_of(pixel: u32) -> [u8; 3] {
  [u8.wrap(pixel >> 16), u8.wrap(pixel >> 8), u8.wrap(pixel)]
}

fn encode_text(dough: Dough) -> List<u8> {
  var text = ""
  for row in dough.pixels.chunks(dough.side) { text.add("{letters_of(row)}\n") }
  text.into_bytes()
}

simd fn encode_ppm(dough: Dough, brightest: Level) -> List<u8> {
  var file = "P6\n{dough.side} {dough.side}\n{brightest}\n".into_bytes()
  header_size = file.size
  file.grow_by(3 * dough.pixels.size, 0)
  edit levels = file[header_size..]
  for i, pixel in dough.pixels {
    for k, level in levels_of(pixel) { levels[3 * i + k] = level }
  }

  file
}
