// Reads and writes drawings: squares of text, where each character is a color, and PPM pictures.
import unicode
import ./canvases { Band, Canvas, band_height, code_of, color_among }
import ./geometry { Side }

pub type Level = Int where 1 <= it <= 255

// The three bytes of a pixel of text are its code point. A PPM's levels go up to `brightest`.
pub type Format = text | ppm(brightest: Level)

pub data Picture { format: Format, canvas: Canvas }

pub type Problem =
  | empty
  | unknown_format
  | empty_line(line: Int)
  | uneven_line(line: Int, width: Int, height: Int)
  | control_character(line: Int)
  | joining_character(line: Int)
  | not_square(width: Int, height: Int)
  | too_large
  | bad_header
  | too_deep
  | bad_level
  | cut_short
  | left_over

pub Problem is Shown {
  fn text(self) -> LogLine {
    match self {
      :empty => "the drawing is empty"
      :unknown_format => "a drawing has to be a square of UTF-8 text, or a PPM picture"
      :empty_line(line) => "line {line} is empty"
      :uneven_line(line, width, height) =>
        "the drawing isn't square: it's {height} high, but line {line} is {width} wide"
      :control_character(line) => "line {line} has a tab or another control character"
      :joining_character(line) => "line {line} has a character that's invisible or joins another, as a loose accent or a part of an emoji does"
      :not_square(width, height) => "the drawing isn't square: it's {width} x {height}"
      :too_large => "the drawing is more than {geometry.max_side} pixels on a side"
      :bad_header => "the PPM header is damaged"
      :too_deep => "the PPM's brightest level has to be from 1 to 255"
      :bad_level => "a pixel isn't a number from 0 to the PPM's brightest level"
      :cut_short => "the file ends before its last pixel"
      :left_over => "the file goes on after its last pixel"
    }
  }
}

// `levels` is the red, green and blue of each of the canvas's pixels, row by row.
pub spec fn has_levels(canvas: Canvas, levels: [u8]) -> Bool {
  levels.size == 3 * canvas.side * canvas.side and every y in 0..canvas.side {
    every x in 0..canvas.side {
      canvas.color(x, y) == color_among(levels, y * canvas.side + x)
    }
  }
}

// The file ends with the canvas's levels, as a binary PPM does.
pub spec fn ends_with_levels(file: [u8], canvas: Canvas) -> Bool {
  start = file.size - 3 * canvas.side * canvas.side
  start >= 0 and has_levels(canvas, file[start..])
}

// Each line is a row of the canvas, with a character for each pixel.
pub spec fn has_lines(canvas: Canvas, lines: [Str]) -> Bool {
  lines.size == canvas.side and every y, line in lines {
    letters = utf8_chars(line)
    letters.size == canvas.side
      and every x, letter in letters { code_of(canvas.color(x, y)) == Int(letter) }
  }
}

// The picture has the file's pixels. This says nothing of a P3's, which are in decimal.
pub spec fn is_decoding_of(picture: Picture, file: [u8]) -> Bool {
  match picture.format {
    :text => file.utf8() is some(text) and has_lines(picture.canvas, text.lines())
    :ppm(_) => file.starts_with("P3") or ends_with_levels(file, picture.canvas)
  }
}

// A square of text is always read as text, since kneading could bring a P and a 3 to its start.
pub fn decode(file: [u8]) -> Picture {
  claim if succeeds { is_decoding_of(result, file) }

  if file.starts_with("P3") or file.starts_with("P6") {
    return decode_text(file) catch _ { decode_ppm(file[2..], file[1] == '6') }
  }

  decode_text(file)
}

fn decode_text(file: [u8]) -> Picture {
  claim if succeeds {
    result.format is :text and file.utf8() is some(text) and has_lines(result.canvas, text.lines())
  }

  text = file.utf8() else fail Problem.unknown_format

  // A dark PPM can be nothing but line feeds, and a list of its lines would dwarf the file.
  if file.count(byte => byte == '\n') > geometry.max_side { fail Problem.too_large }
  lines = text.lines()
  side = checked_side(lines.size)
  check_lines(lines)

  var levels = List<u8>()
  for y, line in lines {
    invariant every done in 0..y {
      letters = utf8_chars(lines[done])
      letters.size == side and every x, letter in letters {
        code_of(color_among(levels, done * side + x)) == Int(letter)
      }
    }

    add_letters(edit levels, line, proof_only(y * side))
  }

  Picture { format: :text, canvas: Canvas.of_levels(side, levels) }
}

// The refusals are in the order that they win. An empty line adds to the height, which makes the
// sound lines look too short, so it's blamed before an uneven one.
fn check_lines(lines: [Str]) {
  claim if succeeds {
    every line in lines { utf8_chars(line).size == lines.size }
  }

  first_uneven = lines.find_where(line => line.char_count() != lines.size)
  check_letters(if first_uneven is some(y) { lines[..y + 1] } else { lines })
  if lines.find_where(line => line.is_empty()) is some(y) { fail Problem.empty_line(y + 1) }
  if first_uneven is some(y) {
    fail Problem.uneven_line(y + 1, lines[y].char_count(), lines.size)
  }
}

// Letters are slow to look up, so printable ASCII never is, and any other only once.
fn check_letters(lines: [Str]) {
  var checked = Set<Char>()
  for y, line in lines {
    for letter in line.chars {
      if letter is ' '..='~' or not checked.add(letter) or can_be_pixel(letter) { continue }
      if is_control(letter) { fail Problem.control_character(y + 1) }
      fail Problem.joining_character(y + 1)
    }
  }
}

pub fn can_be_pixel(letter: Char) -> Bool { not is_control(letter) and stands_alone(letter) }

// This would vanish from a file if it were kneaded to the top left corner.
const byte_order_mark = '\u{feff}'

fn is_control(letter: Char) -> Bool { letter.is_unsafe_to_print() or letter == byte_order_mark }

// Kneading can put any two pixels side by side. Whatever joins its neighbor joins itself too.
fn stands_alone(letter: Char) -> Bool {
  unicode.char_width(letter) > 0 and unicode.grapheme_count("{letter}{letter}") == 2
}

fn add_letters(edit levels: List<u8>, line: Str, first: ProofOnly<Int>) {
  proved require levels.size == 3 * first
  spec letters = utf8_chars(line)
  claim levels.size == 3 * (first + letters.size)
    and (every pixel in 0..first { color_among(levels, pixel) == color_among(old levels, pixel) })
    and every x, letter in letters { code_of(color_among(levels, first + x)) == Int(letter) }

  spec before = levels
  spec var done = 0
  for letter in line.chars {
    invariant 0 <= done <= letters.size and utf8_chars(_rest) == letters[done..]
    invariant levels.size == 3 * (first + done) and before.is_prefix_of(levels)
    invariant every x in 0..done { code_of(color_among(levels, first + x)) == Int(letters[x]) }

    levels.extend(u32(Int(letter)).be_bytes()[1..])
    spec done += 1
  }
}

fn checked_side(pixels: Int) -> Side {
  if pixels == 0 { fail Problem.empty }
  Side.of(pixels) else fail Problem.too_large
}

fn decode_ppm(after_magic: [u8], is_binary: Bool) -> Picture {
  claim if succeeds {
    result.format is :ppm(_) and (not is_binary or ends_with_levels(after_magic, result.canvas))
  }

  var fields = Fields { rest: after_magic }
  (side, brightest) = fields.header()
  canvas = if is_binary {
    canvas_of(fields.binary_levels(), side, brightest)
  } else {
    canvas_of(fields.decimal_levels(), side, brightest)
  }

  Picture { format: :ppm(brightest), canvas }
}

fn canvas_of(levels: [u8], side: Side, brightest: Level) -> Canvas {
  claim if succeeds { has_levels(result, levels) }

  if levels.size < 3 * side * side { fail Problem.cut_short }
  if levels.size > 3 * side * side { fail Problem.left_over }
  check_levels(levels, brightest)
  Canvas.of_levels(side, levels)
}

simd fn check_levels(levels: [u8], brightest: Level) {
  if brightest < 255 and levels.any(level => level > brightest) { fail Problem.bad_level }
}

// Where the pixels are in a binary PPM whose header and size are sound. Its bands can be read in
// any order, without holding the whole file.
pub data Raster { side: Side, brightest: Level, start: Size }

// `head` is the start of a file of `size` bytes. If this returns none, use `decode`, which reads
// the other formats, and says what's wrong with a damaged file.
pub fn Raster.find(head: [u8], size: Int) -> Raster? {
  claim if result is some(raster) { size == raster.start + 3 * raster.side * raster.side }

  // A square of text has as many lines as a line has characters, of up to four bytes each.
  line_size = try head.find('\n')
  if size <= line_size * (4 * line_size + 2) { return none }

  var fields = Fields { rest: try head.strip_prefix("P6") }
  (side, brightest) = fields.header() catch _ { return none }
  levels = fields.binary_levels() catch _ { return none }
  start = head.size - levels.size
  if size - start == 3 * side * side { Raster { side, brightest, start } } else { none }
}

// Returns a band's offset in the file, and its size.
pub fn Raster.extent(self, band: Size) -> (Size, Size) {
  (@start + 3 * band * canvases.band_height * @side, 3 * canvases.band_size(@side, band))
}

// `band` has the colors of this band of the file.
pub spec fn Raster.has_band(self, file: [u8], number: Int, band: Band) -> Bool {
  opaque

  0 <= number < canvases.band_count(@side)
    and @start <= file.size
    and every pixel in 0..canvases.band_size(@side, number) {
      band.color(pixel) == color_among(file[@start..], number * band_height * @side + pixel)
    }
}

pub fn Raster.decode_band(self, levels: [u8]) -> Band {
  claim every file: List<u8> {
    every number in 0..canvases.band_count(@side) {
      offset = @start + 3 * number * band_height * @side
      if succeeds
          and levels.size == 3 * canvases.band_size(@side, number)
          and appears_at(file, levels, offset) {
        @has_band(file, number, result)
      }
    }
  }

  check_levels(levels, @brightest)
  Band.of(levels)
}

pub fn Raster.picture(self, take bands: List<Band>) -> Picture {
  claim every file: List<u8> {
    if file.size == @start + 3 * @side * @side
        and every number, band in old bands { @has_band(file, number, band) } {
      ends_with_levels(file, result.canvas)
    }
  }

  Picture { format: :ppm(@brightest), canvas: Canvas.of_bands(@side, bands) }
}

// What's left to read of a PPM.
type Fields { rest: [u8] }

const blanks = ascii_set(" \t\r\n\u{b}\u{c}")
const digits = ascii_set("0123456789")
const line_ends = ascii_set("\r\n")

spec fn is_end_of(end: [u8], whole: [u8]) -> Bool {
  end.size <= whole.size and end == whole[whole.size - end.size..]
}

fn Fields.skip_comment(edit self) {
  if @rest.starts_with("#") { @rest = @rest[(@rest.find_in(line_ends) else @rest.size)..] }
}

fn Fields.skip_to_field(edit self) {
  claim is_end_of(@rest, old @rest)

  @skip_comment()
  while @rest.first() is some(byte) and blanks.has(byte) {
    @rest = @rest[1..]
    @skip_comment()
  }
}

fn Fields.number(edit self) -> Int? {
  claim is_end_of(@rest, old @rest)

  @skip_to_field()
  end = @rest.skip(0, digits)
  number = @rest[..end].to_int()
  @rest = @rest[end..]
  number
}

fn Fields.header(edit self) -> (Side, Level) {
  claim is_end_of(@rest, old @rest)

  width = @number() else fail Problem.bad_header
  height = @number() else fail Problem.bad_header
  depth = @number() else fail Problem.bad_header
  if width != height { fail Problem.not_square(width, height) }
  side = checked_side(width)
  (side, Level.of(depth) else fail Problem.too_deep)
}

// Just one blank follows the header, as the first pixel's bytes may look like more.
fn Fields.binary_levels(edit self) -> [u8] {
  claim if succeeds { is_end_of(result, old @rest) }

  @skip_comment()
  separator = @rest.first() else fail Problem.cut_short
  if not blanks.has(separator) { fail Problem.bad_header }
  @rest[1..]
}

fn Fields.decimal_levels(edit self) -> List<u8> {
  var levels = List<u8>()
  loop {
    @skip_to_field()
    if @rest.is_empty() { return levels }
    number = @number() else fail Problem.bad_level
    levels.push(u8.of(number) else fail Problem.bad_level)
  }
}

// Returns all that `write` passes on. A claim can't name a function's calls to `add`, so this is
// where they're proved.
pub fn encode(picture: Picture) -> List<u8> {
  claim if picture.format is :ppm(_) { ends_with_levels(result, picture.canvas) }

  var file = List<u8>()
  spec canvas = picture.canvas
  var pieces = 0, start = 0
  write(picture, piece => {
    invariant pieces >= 0 and (pieces > 0 or file.is_empty())
    invariant if pieces > 0 and picture.format is :ppm(_) {
      rows = min((pieces - 1) * band_height, canvas.side)
      start >= 0 and file.size == start + 3 * rows * canvas.side and every y in 0..rows {
        every x in 0..canvas.side {
          canvas.color(x, y) == color_among(file[start..], y * canvas.side + x)
        }
      }
    }

    file.extend(piece)
    if pieces == 0 { start = file.size }
    pieces += 1
  })

  file
}

// Passes a picture to `add` a piece at a time, in the format that it was read in. A PPM is always
// written as binary.
pub fn write<E>(picture: Picture, add: fn([u8]) fails E) {
  side = picture.canvas.side
  match picture.format {
    :text => for y in 0..side { add("{letters_of(picture.canvas.row(y))}\n") }
    :ppm(brightest) => {
      add("P6\n{side} {side}\n{brightest}\n")
      var buffer = List.filled(3 * canvases.band_size(side, 0), u8(0))
      for band in 0..canvases.band_count(side) {
        edit levels = buffer[..3 * canvases.band_size(side, band)]
        picture.canvas.write_levels(band, edit levels)
        add(levels)
      }
    }
  }
}

pub fn letters_of(row: [u32]) -> Text {
  claim utf8_chars(result).map(letter => Int(letter)) == row.map(pixel => Int(pixel))

  var letters = ""
  for done, pixel in row {
    invariant utf8_chars(letters).map(letter => Int(letter)) == row[..done].map(each => Int(each))

    letters.push_char(Char.of(pixel) else panic("a pixel of text is a character"))
  }

  letters
}
