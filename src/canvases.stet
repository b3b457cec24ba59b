// Holds a picture as squares of bytes, so that a vector moves as many pixels as it can. A picture
// of few colors is one square of their numbers, and any other has a square each for red, green and
// blue.
import parallel
import cpu/simd512
import ./geometry { Side }
import ./plain_kneading { Dough }
import ./shuffles { pixel_in }

// The rows that are allocated together, and that one core works on at a time.
pub const band_height = 32

// Fewer pixels than this aren't worth handing to another core.
pub const pixels_per_part = 1 << 16

pub fn band_count(side: Side) -> Size { side.ceil_div(band_height) }

// Returns how many pixels a band has. The last may be short.
pub fn band_size(side: Side, band: Int) -> Size {
  side * min(band_height, side - band * band_height)
}

// One byte of every pixel.
pub data Plane { side: Side, bands: List<List<u8>> }
  where bands.size == band_count(side),
    every number, band in bands { band.size == band_size(side, number) }

// What a plane means: the byte that it has for a pixel.
pub spec fn Plane.at(self, x: Int, y: Int) -> u8 {
  opaque

  if y >= 0 and @bands.get(y / band_height) is some(band) {
    pixel_in(band, @side, x, y % band_height)
  } else {
    0
  }
}

// Returns a plane of zeros, which is made on all cores.
pub fn Plane.blank(side: Side) -> Plane {
  Plane {
    side,
    bands: parallel.filled_by(band_count(side), band => List.filled(band_size(side, band), u8(0))),
  }
}

pub inline fn Plane.row(self, y: Size) -> [u8] {
  claim result.size == @side and every x in 0..@side { result[x] == @at(x, y) }

  @bands[y / band_height][y % band_height * @side..][..@side]
}

// Returns the number whose bytes are in `planes`, with the highest first.
pub inline fn number_at(planes: [Plane], x: Size, y: Size) -> u32 {
  claim result == big_endian(planes.map(plane => plane.at(x, y)))

  var number: u32 = 0
  for plane in planes { number = number * 256 + u32(plane.row(y)[x]) }

  number
}

pub type Rgb = [u8; 3]

// The color of a pixel, in a file's run of reds, greens and blues.
pub spec fn color_among(levels: [u8], pixel: Int) -> Rgb {
  [levels.get(3 * pixel) else 0, levels.get(3 * pixel + 1) else 0, levels.get(3 * pixel + 2) else 0]
}

spec fn color_in(palette: [Rgb], number: u8) -> Rgb { palette.get(number) else [0, 0, 0] }

// Each pixel's number is in the palette, and no color has two numbers.
pub spec fn is_numbered_by(plane: Plane, palette: [Rgb]) -> Bool {
  palette.all_distinct(color => color) and every y in 0..plane.side {
    every x in 0..plane.side { plane.at(x, y) < palette.size }
  }
}

pub type Canvas {
  pub readonly side: Side,
  pub readonly planes: List<Plane>,
  pub readonly palette: List<Rgb>?,
}
  where planes.size == (if palette is none { 3 } else { 1 }),
    planes.all(plane => plane.side == side)
  claim if @palette is some(colors) { is_numbered_by(@planes[0], colors) }

pub fn Canvas.new(side: Side, take planes: List<Plane>, take palette: List<Rgb>?) -> Canvas {
  proved require if palette is some(colors) {
    planes.size == 1 and is_numbered_by(planes[0], colors)
  }

  claim result.side == side and result.planes == old planes and result.palette == old palette

  Canvas { side, planes, palette }
}

pub fn Canvas.into_parts(take self) -> (List<Plane>, List<Rgb>?) {
  claim result.0 == old @planes and result.1 == old @palette

  Canvas { planes, palette, .. } = take self
  (planes, palette)
}

// What a canvas means: the color of the pixel at a column and a row.
pub spec fn Canvas.color(self, x: Int, y: Int) -> Rgb {
  opaque

  if @palette is some(colors) { return color_in(colors, @planes[0].at(x, y)) }
  [@planes[0].at(x, y), @planes[1].at(x, y), @planes[2].at(x, y)]
}

// A band's pixels, as numbers in a palette.
pub type Numbered { numbers: List<u8>, palette: List<Rgb> }
  claim every number in @numbers { number < @palette.size }

// One band of a picture. It has a palette of its own, so that bands can be read in any order.
pub type Band = numbered(Numbered) | split(List<u8>, List<u8>, List<u8>)

// What a band means: the color of each of its pixels, row by row.
pub spec fn Band.color(self, pixel: Int) -> Rgb {
  match self {
    :numbered(own) => if own.numbers.get(pixel) is some(number) {
      color_in(own.palette, number)
    } else {
      [0, 0, 0]
    }
    :split(reds, greens, blues) => [
      reds.get(pixel) else 0,
      greens.get(pixel) else 0,
      blues.get(pixel) else 0,
    ]
  }
}

// This isn't the number of any color, so a palette has at most this many.
const unnumbered: u8 = 255

// How many pixels are numbered at a time, which all stay in the nearest cache.
const stretch = 1024

// `levels` has the red, green and blue of each pixel.
pub fn Band.of(levels: [u8]) -> Band {
  claim every pixel in 0..levels.size / 3 { result.color(pixel) == color_among(levels, pixel) }

  count = levels.size / 3
  var numbers = List.filled(count, u8(0))
  if number_colors(levels, edit numbers) is some(palette) {
    return :numbered(Numbered { numbers, palette })
  }

  var greens = List.filled(count, u8(0)), blues = List.filled(count, u8(0))
  separate(levels, edit numbers, edit greens, edit blues)
  :split(numbers, greens, blues)
}

simd fn separate(levels: [u8], edit reds: [u8], edit greens: [u8], edit blues: [u8]) {
  require levels.size == 3 * reds.size, greens.size == reds.size, blues.size == reds.size

  claim every i in 0..reds.size { color_among(levels, i) == [reds[i], greens[i], blues[i]] }

  simd512.enable()
  for i in 0..reds.size {
    (reds[i], greens[i], blues[i]) = (levels[3 * i], levels[3 * i + 1], levels[3 * i + 2])
  }
}

simd fn combine(reds: [u8], greens: [u8], blues: [u8], edit levels: [u8]) {
  require levels.size == 3 * reds.size, greens.size == reds.size, blues.size == reds.size

  claim every i in 0..reds.size { color_among(levels, i) == [reds[i], greens[i], blues[i]] }

  simd512.enable()
  for i in 0..reds.size {
    (levels[3 * i], levels[3 * i + 1], levels[3 * i + 2]) = (reds[i], greens[i], blues[i])
  }
}

spec fn stands_for(number: u8, palette: [Rgb], color: Rgb) -> Bool {
  number < palette.size and palette[number] == color
}

// Returns the palette, or none if there are too many colors for one.
fn number_colors(levels: [u8], edit numbers: [u8]) -> List<Rgb>? {
  claim if result is some(palette) {
    every i in 0..numbers.size { stands_for(numbers[i], palette, color_among(levels, i)) }
  }

  var palette = List<Rgb>(), scratch = Channels {}
  for part in 0..numbers.size.ceil_div(stretch) {
    start = part * stretch
    count = min(stretch, numbers.size - start)
    piece = levels[3 * start..][..3 * count]
    if not number_stretch(piece, edit numbers[start..][..count], edit palette, edit scratch) {
      return none
    }
  }

  palette
}

type Channels {
  reds: [u8; stretch] = [0; stretch],
  greens: [u8; stretch] = [0; stretch],
  blues: [u8; stretch] = [0; stretch],
}

// Adds any new colors to the palette. Returns false if there's no room for them.
inline fn number_stretch(
  levels: [u8],
  edit numbers: [u8],
  edit palette: List<Rgb>,
  edit scratch: Channels,
) -> Bool {
  proved require levels.size == 3 * numbers.size, palette.size <= unnumbered
  claim (old palette).is_prefix_of(palette) and palette.size <= unnumbered
  claim if result {
    every i in 0..numbers.size { stands_for(numbers[i], palette, color_among(levels, i)) }
  }

  // Much of a painting is flat.
  first: Rgb = [levels[0], levels[1], levels[2]]
  if levels[3..] == levels[..levels.size - 3] and palette.find(first) is some(number) {
    numbers.fill(u8(number))
    return true
  }

  count = numbers.size
  separate(
    levels,
    edit scratch.reds[..count],
    edit scratch.greens[..count],
    edit scratch.blues[..count],
  )
  (reds, greens, blues) = (scratch.reds[..count], scratch.greens[..count], scratch.blues[..count])
  numbers.fill(unnumbered)
  var marked = 0
  loop {
    invariant every i in 0..count {
      numbers[i] == unnumbered or stands_for(numbers[i], palette, color_among(levels, i))
    }

    for number in marked..palette.size {
      mark(reds, greens, blues, palette[number], u8(number), edit numbers)
    }

    marked = palette.size
    at = numbers.find(unnumbered) else return true
    if palette.size == unnumbered { return false }
    palette.push([reds[at], greens[at], blues[at]])
  }
}

// Gives `number` to the pixels of one color.
simd fn mark(reds: [u8], greens: [u8], blues: [u8], color: Rgb, number: u8, edit numbers: [u8]) {
  require reds.size == numbers.size, greens.size == numbers.size, blues.size == numbers.size

  claim every i in 0..numbers.size {
    numbers[i] == if color == [reds[i], greens[i], blues[i]] { number } else { (old numbers)[i] }
  }

  simd512.enable()
  for i in 0..numbers.size {
    difference = (reds[i] ^ color[0]) | (greens[i] ^ color[1]) | (blues[i] ^ color[2])
    numbers[i] = if difference == 0 { number } else { numbers[i] }
  }
}

// A table of up to this many bytes fits in a vector, and is read by one shuffle.
pub const small_table = 16

pub inline fn as_small_table(table: [u8]) -> [u8; small_table] {
  claim every i, entry in table { result[i] == entry }

  var small = [u8(0); small_table]
  small[..table.size].copy_from(table)
  small
}

// Replaces each number by its entry in `table`.
simd fn look_up(table: [u8], edit numbers: [u8]) {
  claim every i, number in old numbers {
    if number < table.size { numbers[i] == table[number] }
  }

  simd512.enable()
  if table.size <= small_table {
    small = as_small_table(table)
    for edit number in numbers { number = small[number % small_table] }
  } else {
    for edit number in numbers { number = table[number] }
  }
}

// Returns the reds, the greens or the blues of a palette.
pub fn channel_of(palette: [Rgb], channel: Int) -> List<u8> { palette.map(color => color[channel]) }

// Joins a picture's bands, from the top down.
pub fn Canvas.of_bands(side: Side, take bands: List<Band>) -> Canvas {
  claim result.side == side and (old bands).size == band_count(side)
  claim every y in 0..side {
    every x in 0..side {
      result.color(x, y) == (old bands)[y / band_height].color(y % band_height * side + x)
    }
  }

  spec given = bands
  palette = shared_palette(bands)
  var joined = bands
  joined.parallel_each((number, edit band) => {
    invariant every other in 0..number { joined[other].is_form_of(given[other], palette) }

    band.adopt(palette)
  })

  spec adopted = joined
  var firsts = List<List<u8>>(), all_greens = List<List<u8>>(), all_blues = List<List<u8>>()
  for number, band in take joined {
    invariant firsts.size == number
      and (palette is not none or (all_greens.size == number and all_blues.size == number))
    invariant every other in 0..number {
      match adopted[other] {
        :numbered(own) => firsts[other] == own.numbers
        :split(reds, greens, blues) =>
          firsts[other] == reds and all_greens[other] == greens and all_blues[other] == blues
      }
    }

    match take band {
      :numbered(own) => firsts.push(own.into_numbers())
      :split(reds, greens, blues) => {
        firsts.push(reds)
        all_greens.push(greens)
        all_blues.push(blues)
      }
    }
  }

  var planes: List<Plane> = [Plane { side, bands: firsts }]
  if palette is none {
    planes.push(Plane { side, bands: all_greens })
    planes.push(Plane { side, bands: all_blues })
  }

  proof pixels_are_in_bands(side)
  Canvas { side, planes, palette }
}

inline fn Numbered.into_numbers(take self) -> List<u8> { take @numbers }

pub proof fn pixels_are_in_bands(side: Side) {
  claim every y in 0..side {
    every x in 0..side {
      y / band_height < band_count(side)
        and 0 <= y % band_height * side + x < band_size(side, y / band_height)
    }
  }
}

// This band has the other's colors, in the form that a canvas with this palette needs.
spec fn Band.is_form_of(self, other: Band, palette: List<Rgb>?) -> Bool {
  (every pixel: Int { @color(pixel) == other.color(pixel) }) and match self {
    :numbered(own) => palette == own.palette
    :split(_, _, _) => palette is none
  }
}

fn Band.adopt(edit self, palette: List<Rgb>?) {
  proved require palette is none or self is :numbered(_)
  claim @is_form_of(old self, palette)

  if edit self is :numbered(own) and palette is some(colors) {
    own.renumber(colors)
  } else if self is :numbered(own) {
    self = :split(own.channel(0), own.channel(1), own.channel(2))
  }
}

fn Numbered.renumber(edit self, colors: [Rgb]) {
  claim @palette == colors and @numbers.size == old @numbers.size
  claim every i, number in @numbers { colors[number] == (old @palette)[(old @numbers)[i]] }

  table = @palette.map(color => u8(colors.find(color) else panic("the palette has every color")))
  if not colors.starts_with(@palette) { look_up(table, edit @numbers) }
  @palette = copy colors
}

fn Numbered.channel(self, channel: Int) -> List<u8> {
  require 0 <= channel < 3

  claim result.size == @numbers.size
    and every i, number in @numbers { result[i] == @palette[number][channel] }

  var levels = copy @numbers
  look_up(channel_of(@palette, channel), edit levels)
  levels
}

fn shared_palette(bands: [Band]) -> List<Rgb>? {
  claim if result is some(palette) {
    palette.all_distinct(color => color) and every band in bands { band is :numbered(_) }
  }

  var colors = Set<Rgb>()
  for band in bands {
    :numbered(own) = band else return none
    colors.extend(own.palette)
    if colors.size > unnumbered { return none }
  }

  colors.keys()
}

// `levels` has the red, green and blue of each pixel, row by row.
pub fn Canvas.of_levels(side: Side, levels: [u8]) -> Canvas {
  require levels.size == 3 * side * side

  claim result.side == side
  claim every y in 0..side {
    every x in 0..side { result.color(x, y) == color_among(levels, y * side + x) }
  }

  bands = parallel.filled_by(band_count(side), band => Band.of(levels_of_band(levels, side, band)))
  prove every y in 0..side {
    every x in 0..side {
      color_among(levels_of_band(levels, side, y / band_height), y % band_height * side + x)
        == color_among(levels, y * side + x)
    }
  }

  Canvas.of_bands(side, bands)
}

inline fn levels_of_band(levels: [u8], side: Side, band: Int) -> [u8] {
  levels[3 * side * band_height * band..][..3 * band_size(side, band)]
}

// Writes the red, green and blue of each pixel in a band.
pub fn Canvas.write_levels(self, band: Size, edit levels: [u8]) {
  claim levels.size == 3 * band_size(@side, band)
  claim every y in band * band_height..min((band + 1) * band_height, @side) {
    every x in 0..@side {
      color_among(levels, y % band_height * @side + x) == @color(x, y)
    }
  }

  first = @planes[0].bands[band]
  some(palette) =
    @palette else return combine(first, @planes[1].bands[band], @planes[2].bands[band], edit levels)

  paint(palette, first, edit levels)
}

simd fn paint(palette: [Rgb], numbers: [u8], edit levels: [u8]) {
  require levels.size == 3 * numbers.size

  claim every i, number in numbers {
    if number < palette.size { color_among(levels, i) == palette[number] }
  }

  simd512.enable()
  if palette.size > small_table {
    for i, number in numbers { levels[3 * i..][..3].copy_from(palette[number]) }
    return
  }

  reds = as_small_table(channel_of(palette, 0))
  greens = as_small_table(channel_of(palette, 1))
  blues = as_small_table(channel_of(palette, 2))
  for i in 0..numbers.size {
    number = numbers[i] % small_table
    (levels[3 * i], levels[3 * i + 1], levels[3 * i + 2]) =
      (reds[number], greens[number], blues[number])
  }
}

pub spec fn code_of(color: Rgb) -> Int { color[0] * 65_536 + color[1] * 256 + color[2] }

pub fn rgb(code: u32) -> Rgb {
  claim code_of(result) == code

  [u8(code / 65_536), u8(code / 256 % 256), u8(code % 256)]
}

// Returns a row's pixels as 0xRRGGBB.
pub fn Canvas.row(self, y: Size) -> List<u32> {
  claim result.size == @side and every x, code in result { code == code_of(@color(x, y)) }

  colors_in_row(@planes, @palette, y)
}

// Returns a row's pixels as 0xRRGGBB, working them out one at a time.
pub fn colors_in_row(planes: [Plane], palette: List<Rgb>?, y: Size) -> List<u32> {
  some(colors) = palette else return List.filled_by(planes[0].side, x => number_at(planes, x, y))
  planes[0].row(y).map(number => {
    [red, green, blue] = colors[number]
    (u32(red) << 16) | (u32(green) << 8) | u32(blue)
  })
}

// Only tests call `Canvas.of` and `Canvas.dough`, to compare a canvas with the slow models' dough.
// They're here because a method in canvases.tests would be hidden from other modules' tests.

// Each of the dough's pixels has to fit in three bytes.
pub fn Canvas.of(dough: Dough) -> Canvas {
  var levels = List<u8>()
  for pixel in dough.pixels {
    levels.extend([u8(pixel >> 16), u8.wrap(pixel >> 8), u8.wrap(pixel)])
  }

  Canvas.of_levels(dough.side, levels)
}

pub fn Canvas.dough(self) -> Dough {
  Dough { side: @side, pixels: List.filled_by(@side, y => @row(y)).flatten() }
}
