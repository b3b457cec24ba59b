// Gives a drawing the colors that it has in a film.
import arrays
import ./canvases { Canvas, Rgb, rgb }
import ./pictures { Level, Picture }

// How a pixel becomes a color: by stretching a PPM's levels, or by looking up a character.
type Inks = stretched(brightest: Level) | by_letter(Map<u32, Rgb>)

pub fn recolor(picture: Picture) -> Canvas {
  canvas = picture.canvas
  inks: Inks = match picture.format {
    :ppm(brightest) => :stretched(brightest)
    :text => :by_letter(letter_colors(canvas))
  }

  var levels = List<u8>()
  for y in 0..canvas.side {
    for pixel in canvas.row(y) { levels.extend(inks.color_of(pixel)) }
  }

  Canvas.of_levels(canvas.side, levels)
}

fn Inks.color_of(self, pixel: u32) -> Rgb {
  match self {
    :stretched(brightest) => arrays.map(rgb(pixel), level => stretch(level, brightest))
    :by_letter(colors) => colors.get(pixel) else panic("every character has a color")
  }
}

// Rounds to the nearest, with halves going up.
fn stretch(level: u8, brightest: Level) -> u8 {
  u8((2 * 255 * Int(level) + brightest) / (2 * brightest))
}

fn letter_colors(canvas: Canvas) -> Map<u32, Rgb> {
  var counts = Map<u32, Int>()
  for y in 0..canvas.side {
    for letter in canvas.row(y) { counts.increment(letter) }
  }

  // The map is in reading order, and the sort keeps that on a tie.
  commonest_first = counts.entry_list().sorted_by(entry => -entry.value)
  colors = different_colors(commonest_first.size)
  var found = Map<u32, Rgb>()
  for rank, entry in commonest_first { found[entry.key] = colors[rank] }

  found
}

const plain_colors: [Rgb; 10] = [
  [255, 255, 255],  // white
  [0, 0, 0],        // black
  [210, 0, 0],      // red
  [0, 80, 240],     // blue
  [255, 240, 0],    // yellow
  [0, 150, 40],     // green
  [240, 50, 230],   // magenta
  [50, 230, 240],   // cyan
  [255, 128, 0],    // orange
  [140, 140, 140],  // gray
]

// Each step of this size changes all three channels a lot. As it's odd, the steps reach every
// color.
const color_stride: u32 = 0xd1_ab_8d

// Returns at least `count` colors, starting with the plain ones.
fn different_colors(count: Size) -> List<Rgb> {
  var colors = Set.of(plain_colors), code: u32 = 0
  while colors.size < count {
    code = (code + color_stride) % (1 << 24)
    colors.add(rgb(code))
  }

  colors.keys()
}
