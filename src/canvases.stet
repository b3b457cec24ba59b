// Holds a picture as squares of bytes, so that a vector moves as many pixels as it can. A picture
// of few colors is one square of their numbers, and any other has a square each for red, green and
// blue.
import parallel
import cpu/simd512
import ./geometry { Side }
import ./plain_kneading { Dough }
import ./shuffles { pixel_in }

// The rows that are allocated together, and that one core works on at a time.
pub const band_height = 32

// Fewer pixels than this aren't worth handing to another core.
pub const pixels_per_part = 1 << 16

pub fn band_count(side: Side) -> Size { side.ceil_div(band_height) }

// Returns how many pixels a band has. The last may be short.
pub fn band_size(side: Side, band: Int) -> Size {
  side * min(band_height, side - band * band_height)
}

// One byte of every pixel.
pub data Plane { side: Side, bands: List<List<u8>> }
  where bands.size == band_count(side),
    every number, band in bands { band.size == band_size(side, number) }

// What a plane means: the byte that it has for a pixel.
pub spec fn Plane.at(self, x: Int, y: Int) -> u8 {
  opaque

  if y >= 0 and @bands.get(y / band_height) is some(band) {
    pixel_in(band, @side, x, y % band_height)
  } else {
    0
  }
}

// Calls `write` with the number and the bytes of each band, on all cores.
pub inline fn Plane.write_bands(edit self, write: pure fn(Int, edit [u8])) {
  @bands.parallel_each((number, edit band) => write(number, edit band))
}

// Returns a plane whose bands are written by `fill`, which is given each one's number.
pub inline fn Plane.filled_by(side: Side, fill: pure fn(Int, edit [u8])) -> Plane {
  bands = parallel.filled_by(band_count(side), band => {
    var bytes = List.filled(band_size(side, band), u8(0))
    fill(band, edit bytes)
    bytes
  })

  Plane { side, bands }
}

pub inline fn Plane.row(self, y: Size) -> [u8] {
  claim result.size == @side and every x in 0..@side { result[x] == @at(x, y) }

  @bands[y / band_height][y % band_height * @side..][..@side]
}

// Returns the number whose bytes are in `planes`, with the highest first.
pub inline fn number_at(planes: [Plane], x: Size, y: Size) -> u32 {
  var number: u32 = 0
  for plane in planes { number = (number << 8) | u32(plane.row(y)[x]) }
  number
}

pub type Rgb = [u8; 3]

// Each of the palette's colors is different, and is somewhere in the picture.
pub data Canvas { side: Side, planes: List<Plane>, palette: List<Rgb>? }
  where planes.size == (if palette is none { 3 } else { 1 }),
    planes.all(plane => plane.side == side)

// One band of a picture. It has a palette of its own, so that bands can be read in any order.
pub type Band = numbered(List<u8>, List<Rgb>) | split(List<List<u8>>)

// This isn't the number of any color, so a palette has at most this many.
const unnumbered: u8 = 255

// How many pixels are numbered at a time, which all stay in the nearest cache.
const stretch = 1024

// `levels` has the red, green and blue of each pixel.
pub fn Band.of(levels: [u8]) -> Band {
  count = levels.size / 3
  var numbers = List.filled(count, u8(0))
  if number_colors(levels, edit numbers) is some(palette) { return :numbered(numbers, palette) }
  var greens = List.filled(count, u8(0)), blues = List.filled(count, u8(0))
  separate(levels, edit numbers, edit greens, edit blues)
  :split([numbers, greens, blues])
}

simd fn separate(levels: [u8], edit reds: [u8], edit greens: [u8], edit blues: [u8]) {
  require levels.size == 3 * reds.size, greens.size == reds.size, blues.size == reds.size

  simd512.enable()
  for i in 0..reds.size {
    (reds[i], greens[i], blues[i]) = (levels[3 * i], levels[3 * i + 1], levels[3 * i + 2])
  }
}

simd fn combine(reds: [u8], greens: [u8], blues: [u8], edit levels: [u8]) {
  require levels.size == 3 * reds.size, greens.size == reds.size, blues.size == reds.size

  simd512.enable()
  for i in 0..reds.size {
    (levels[3 * i], levels[3 * i + 1], levels[3 * i + 2]) = (reds[i], greens[i], blues[i])
  }
}

// Returns the palette, or none if there are too many colors for one.
fn number_colors(levels: [u8], edit numbers: [u8]) -> List<Rgb>? {
  var palette = List<Rgb>()
  var reds = [u8(0); stretch], greens = [u8(0); stretch], blues = [u8(0); stretch]
  for start in 0..numbers.size by stretch {
    count = min(stretch, numbers.size - start)
    piece = levels[3 * start..][..3 * count]
    edit numbered = numbers[start..][..count]

    // Much of a painting is flat.
    first: Rgb = [piece[0], piece[1], piece[2]]
    if piece[3..] == piece[..piece.size - 3] and palette.find(first) is some(number) {
      numbered.fill(u8(number))
      continue
    }

    separate(piece, edit reds[..count], edit greens[..count], edit blues[..count])
    numbered.fill(unnumbered)
    var marked = 0
    loop {
      for number in marked..palette.size {
        mark(
          reds[..count],
          greens[..count],
          blues[..count],
          palette[number],
          u8(number),
          edit numbered,
        )
      }

      marked = palette.size
      at = numbered.find(unnumbered) else break
      if palette.size == unnumbered { return none }
      palette.push([reds[at], greens[at], blues[at]])
    }
  }

  palette
}

// Gives `number` to the pixels of one color.
simd fn mark(reds: [u8], greens: [u8], blues: [u8], color: Rgb, number: u8, edit numbers: [u8]) {
  require reds.size == numbers.size, greens.size == numbers.size, blues.size == numbers.size

  simd512.enable()
  for i in 0..numbers.size {
    difference = (reds[i] ^ color[0]) | (greens[i] ^ color[1]) | (blues[i] ^ color[2])
    numbers[i] = if difference == 0 { number } else { numbers[i] }
  }
}

// A table of up to this many bytes fits in a vector, and is read by one shuffle.
pub const small_table = 16

pub inline fn as_small_table(table: [u8]) -> [u8; small_table] {
  var small = [u8(0); small_table]
  small[..table.size].copy_from(table)
  small
}

// Replaces each number by its entry in `table`.
simd fn look_up(table: [u8], edit numbers: [u8]) {
  simd512.enable()
  if table.size <= small_table {
    small = as_small_table(table)
    for edit number in numbers { number = small[number % small_table] }
  } else {
    for edit number in numbers { number = table[number] }
  }
}

// Returns the reds, the greens or the blues of a palette.
pub fn channel_of(palette: [Rgb], channel: Int) -> List<u8> { palette.map(color => color[channel]) }

fn looked_up(table: [u8], numbers: [u8]) -> List<u8> {
  var entries = copy numbers
  look_up(table, edit entries)
  entries
}

// Joins a picture's bands, from the top down.
pub fn Canvas.of_bands(side: Side, take bands: List<Band>) -> Canvas {
  palette = shared_palette(bands)
  var joined = bands
  joined.parallel_each((_, edit band) => {
    if edit band is :numbered(numbers, own) and palette is some(colors) {
      table = own.map(color => u8(colors.find(color) else panic("the palette has every color")))
      if not colors.starts_with(own) { look_up(table, edit numbers) }
    } else if band is :numbered(numbers, own) {
      band = :split(List.filled_by(3, channel => looked_up(channel_of(own, channel), numbers)))
    }
  })

  var planes = List.filled(if palette is none { 3 } else { 1 }, List<List<u8>>())
  for band in take joined {
    match take band {
      :numbered(numbers, _) => planes[0].push(numbers)
      :split(channels) => for channel, bytes in take channels { planes[channel].push(bytes) }
    }
  }

  var whole = List<Plane>()
  for plane in take planes { whole.push(Plane { side, bands: plane }) }
  Canvas { side, planes: whole, palette }
}

fn shared_palette(bands: [Band]) -> List<Rgb>? {
  var colors = Set<Rgb>()
  for band in bands {
    :numbered(_, own) = band else return none
    colors.extend(own)
    if colors.size > unnumbered { return none }
  }

  colors.keys()
}

// `levels` has the red, green and blue of each pixel, row by row.
pub fn Canvas.of_levels(side: Side, levels: [u8]) -> Canvas {
  require levels.size == 3 * side * side

  Canvas.of_bands(side, parallel.map(levels.chunks(3 * side * band_height).list(), Band.of))
}

// Writes the red, green and blue of each pixel in a band.
pub fn Canvas.write_levels(self, band: Size, edit levels: [u8]) {
  first = @planes[0].bands[band]
  some(palette) =
    @palette else return combine(first, @planes[1].bands[band], @planes[2].bands[band], edit levels)

  paint(palette, first, edit levels)
}

simd fn paint(palette: [Rgb], numbers: [u8], edit levels: [u8]) {
  require levels.size == 3 * numbers.size

  simd512.enable()
  if palette.size > small_table {
    for i, number in numbers { levels[3 * i..][..3].copy_from(palette[number]) }
    return
  }

  reds = as_small_table(channel_of(palette, 0))
  greens = as_small_table(channel_of(palette, 1))
  blues = as_small_table(channel_of(palette, 2))
  for i in 0..numbers.size {
    number = numbers[i] % small_table
    (levels[3 * i], levels[3 * i + 1], levels[3 * i + 2]) =
      (reds[number], greens[number], blues[number])
  }
}

// Each of the dough's pixels has to fit in three bytes.
pub fn Canvas.of(dough: Dough) -> Canvas {
  var levels = List<u8>()
  for pixel in dough.pixels {
    levels.extend([u8(pixel >> 16), u8.wrap(pixel >> 8), u8.wrap(pixel)])
  }

  Canvas.of_levels(dough.side, levels)
}

// Returns a row's pixels as 0xRRGGBB, working them out one at a time.
pub fn colors_in_row(planes: [Plane], palette: List<Rgb>?, y: Size) -> List<u32> {
  some(colors) = palette else return List.filled_by(planes[0].side, x => number_at(planes, x, y))
  planes[0].row(y).map(number => {
    [red, green, blue] = colors[number]
    (u32(red) << 16) | (u32(green) << 8) | u32(blue)
  })
}

pub fn Canvas.dough(self) -> Dough {
  Dough {
    side: @side,
    pixels: List.filled_by(@side, y => colors_in_row(@planes, @palette, y)).flatten(),
  }
}
