// Gives a drawing the colors that it has in a film.
import ./canvases { Canvas, Rgb, code_of, color_among, rgb }
import ./geometry { Spot, is_inside }
import ./pictures { Level, Picture }

// The colors that a visitor chose, by each character's code point.
pub type Choices = Map<u32, Rgb>

pub type Problem = has_own_colors | shared_color(one: Text, other: Text)

pub Problem is Shown {
  fn text(self) -> LogLine {
    match self {
      :has_own_colors => "--colors is for a text drawing, and a PPM has colors of its own"
      :shared_color(one, other) => "--colors gives {one} and {other} the same color, but each character in the drawing needs its own"
    }
  }
}

// How a pixel becomes a color: by stretching a PPM's levels, or by looking up a character.
type Inks = stretched(brightest: Level) | by_letter(Map<u32, Rgb>)

// Each channel of `color` is the nearest to its level's share of 255, with halves going up.
spec fn is_stretched(color: Rgb, levels: Rgb, brightest: Int) -> Bool {
  every channel in 0..3 {
    -brightest <= 2 * (255 * levels[channel] - brightest * color[channel]) < brightest
  }
}

spec fn Inks.gives(self, pixel: Rgb, color: Rgb) -> Bool {
  match self {
    :stretched(brightest) => is_stretched(color, pixel, brightest)
    :by_letter(colors) => any letter, own in colors { letter == code_of(pixel) and own == color }
  }
}

spec fn are_different(colors: Map<u32, Rgb>) -> Bool {
  every one, first in colors {
    every other, second in colors { one == other or first != second }
  }
}

spec fn is_drawn(canvas: Canvas, letter: u32) -> Bool {
  any y in 0..canvas.side {
    any x in 0..canvas.side { code_of(canvas.color(x, y)) == letter }
  }
}

pub fn recolor(picture: Picture, choices: Choices) -> Canvas {
  spec canvas = picture.canvas
  claim if succeeds { result.side == canvas.side }

  // No two colors become one, and none becomes two.
  claim every one: Spot {
    every other: Spot {
      if succeeds and is_inside(one, canvas.side) and is_inside(other, canvas.side) {
        (result.color(one.x, one.y) == result.color(other.x, other.y))
          == (canvas.color(one.x, one.y) == canvas.color(other.x, other.y))
      }
    }
  }

  // A listed character has exactly the color that was chosen.
  claim every y in 0..canvas.side {
    every x in 0..canvas.side {
      every letter, color in choices {
        if succeeds and code_of(canvas.color(x, y)) == letter { result.color(x, y) == color }
      }
    }
  }

  // A text drawing is refused only if two of its own characters would share a color.
  claim fails
    == if picture.format is :ppm(_) {
      not choices.is_empty()
    } else {
      any one, first in choices {
        any other, second in choices {
          one != other and first == second and is_drawn(canvas, one) and is_drawn(canvas, other)
        }
      }
    }

  claim if succeeds and picture.format is :ppm(brightest) {
    every y in 0..canvas.side {
      every x in 0..canvas.side {
        is_stretched(result.color(x, y), canvas.color(x, y), brightest)
      }
    }
  }

  inks: Inks = match picture.format {
    :ppm(brightest) if choices.is_empty() => :stretched(brightest)
    :ppm(_) => fail Problem.has_own_colors
    :text => :by_letter(letter_colors(commonest_first(picture.canvas), choices))
  }

  inks.paint(picture.canvas)
}

fn Inks.paint(self, canvas: Canvas) -> Canvas {
  claim result.side == canvas.side and every y in 0..canvas.side {
    every x in 0..canvas.side { @gives(canvas.color(x, y), result.color(x, y)) }
  }

  side = canvas.side
  var levels = List<u8>()
  for y in 0..side {
    invariant levels.size == 3 * y * side and every done in 0..y {
      every x in 0..side {
        @gives(canvas.color(x, done), color_among(levels, done * side + x))
      }
    }

    spec above = levels
    for next, pixel in canvas.row(y) {
      invariant levels.size == 3 * (y * side + next) and above.is_prefix_of(levels)
      invariant every x in 0..next {
        @gives(canvas.color(x, y), color_among(levels, y * side + x))
      }

      levels.extend(@color_of(pixel))
    }
  }

  Canvas.of_levels(side, levels)
}

fn Inks.color_of(self, pixel: u32) -> Rgb {
  claim every levels: Rgb {
    if code_of(levels) == pixel { @gives(levels, result) }
  }

  match self {
    :stretched(brightest) => {
      [red, green, blue] = rgb(pixel)
      [stretch(red, brightest), stretch(green, brightest), stretch(blue, brightest)]
    }
    :by_letter(colors) => colors.get(pixel) else panic("every character has a color")
  }
}

// Rounds to the nearest, with halves going up.
fn stretch(level: u8, brightest: Level) -> u8 {
  u8((2 * 255 * Int(level) + brightest) / (2 * brightest))
}

fn commonest_first(canvas: Canvas) -> List<u32> {
  claim every letter in result { is_drawn(canvas, letter) }

  var counts = Map<u32, Int>()
  for y in 0..canvas.side {
    invariant every letter, _ in counts { is_drawn(canvas, letter) }

    for letter in canvas.row(y) { counts.increment(letter) }
  }

  // The map is in reading order, and the sort keeps that on a tie.
  counts.entry_list().sorted_by(entry => -entry.value).map(entry => entry.key)
}

spec fn keeps_choices(colors: Map<u32, Rgb>, choices: Choices) -> Bool {
  every letter, color in colors { not choices.has(letter) or choices.get(letter) == color }
}

spec fn has_clash(letters: [u32], choices: Choices) -> Bool {
  any one in letters {
    any other in letters {
      one != other and choices.has(one) and choices.get(one) == choices.get(other)
    }
  }
}

// A letter's usual color goes by its place among `letters`. It keeps that unless it's listed, or a
// choice has taken the color, so that choosing one color doesn't change all the others.
fn letter_colors(letters: [u32], choices: Choices) -> Map<u32, Rgb> {
  claim if succeeds { are_different(result) and keeps_choices(result, choices) }
  claim if fails { has_clash(letters, choices) }

  var found = chosen_colors(letters, choices)
  chosen = found.values()
  var taken = Set.of(chosen)
  taken.extend(plain_colors.filter(plain => chosen.any(color => look_alike(color, plain))))

  usual = different_colors(letters.size + taken.size)
  for rank, letter in letters {
    invariant are_different(found) and every _, color in found { taken.has(color) }
    invariant keeps_choices(found, choices)
    invariant every each in letters { found.has(each) or not choices.has(each) }

    if not found.has(letter) and taken.add(usual[rank]) { found[letter] = usual[rank] }
  }

  var spare = 0
  for letter in letters {
    invariant are_different(found) and every _, color in found { taken.has(color) }
    invariant keeps_choices(found, choices)
    invariant every each in letters { found.has(each) or not choices.has(each) }

    if found.has(letter) { continue }
    while taken.has(usual[spare]) { spare += 1 }
    taken.add(usual[spare])
    found[letter] = usual[spare]
  }

  found
}

// Any two plain colors are 100 apart in some channel, so a chosen color looks like one at most.
// That leaves enough of them for a drawing of up to ten characters.
fn look_alike(one: Rgb, other: Rgb) -> Bool {
  [0, 1, 2].all(channel => (Int(one[channel]) - other[channel]).abs() < 50)
}

// Returns the choices for just these letters. Any others may share a color.
fn chosen_colors(letters: [u32], choices: Choices) -> Map<u32, Rgb> {
  claim if succeeds { are_different(result) and keeps_choices(result, choices) }
  claim if succeeds {
    every letter in letters { result.has(letter) == choices.has(letter) }
  }

  claim if fails { has_clash(letters, choices) }

  var found = Map<u32, Rgb>(), owners = Map<Rgb, u32>()
  for done, letter in letters {
    invariant every each, color in found {
      owners.get(color) == each and choices.get(each) == color
    }

    invariant every color, each in owners { letters.has(each) and choices.get(each) == color }
    invariant every each in letters[..done] { found.has(each) or not choices.has(each) }

    color = choices.get(letter) else continue
    if owners.get(color) is some(owner) and owner != letter {
      fail Problem.shared_color(pictures.letters_of([owner]), pictures.letters_of([letter]))
    }

    owners[color] = letter
    found[letter] = color
  }

  found
}

// These are given out first, in this order.
pub table PlainColor | color: Rgb {
  white              | [255, 255, 255]
  black              | [0, 0, 0]
  red                | [210, 0, 0]
  blue               | [0, 80, 240]
  yellow             | [255, 240, 0]
  green              | [0, 150, 40]
  magenta            | [240, 50, 230]
  cyan               | [50, 230, 240]
  orange             | [255, 128, 0]
  gray               | [140, 140, 140]
}

const plain_colors: List<Rgb> = PlainColor.all.map(plain => plain.color)

// Each step of this size changes all three channels a lot. As it's odd, the steps reach every
// color.
const color_stride: u32 = 0xd1_ab_8d

// Returns at least `count` colors, starting with the plain ones.
fn different_colors(count: Size) -> List<Rgb> {
  claim result.size >= count and result.all_distinct(color => color)

  var colors = Set.of(plain_colors), code: u32 = 0
  while colors.size < count {
    code = (code + color_stride) % (1 << 24)
    colors.add(rgb(code))
  }

  colors.keys()
}
