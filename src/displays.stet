// Draws what `show` prints: a picture after each round, with as many frames in a row as the
// terminal has room for.
import colors { ColorSupport }
import unicode
import extra/tui
import ./boards { Board }
import ./canvases { Canvas, Rgb }
import ./geometry { are_all_home }
import ./pictures { Picture }
import ./recipes { Step }
import ./schedules { Part, Schedule }
import ./thumbnails

pub data Display { columns: Int, palette: ColorSupport } where columns >= 1

const gap = 2

// A larger PPM is shrunk. Text never is.
const widest_frame = 64

fn shown_width(picture: Picture, display: Display) -> Int {
  side = picture.canvas.side
  if picture.format is :text { side } else { min(side, min(widest_frame, display.columns)) }
}

// Returns about how much memory each round takes. A PPM's pixels need codes for their colors.
pub fn frame_bytes(picture: Picture, display: Display) -> Int {
  width = shown_width(picture, display)
  width * width * if picture.format is :text { 4 } else { 64 }
}

// Returns how many columns each pixel gets. They all get two if any is a wide character, so that
// the picture keeps its shape wherever that one goes.
fn pixel_width(picture: Picture) -> Int {
  if picture.format is not :text { return 1 }
  var widest = 1
  for y in 0..picture.canvas.side {
    for letter in pictures.letters_of(picture.canvas.row(y)).chars {
      widest = max(widest, unicode.char_width(letter))
    }
  }

  widest
}

fn text_line(row: [u32], columns_per_pixel: Int) -> Text {
  letters = pictures.letters_of(row)
  if columns_per_pixel == 1 { return letters }
  letters.char_list().map(letter => unicode.pad_end("{letter}", columns_per_pixel)).join("")
}

pub fn draw(take picture: Picture, recipe: [Step], rounds: Size, display: Display) -> Text {
  draw_part(picture, recipe, Part { rounds }, display)
}

pub fn draw_return(picture: Picture, recipe: [Step], schedule: Schedule, display: Display) -> Text {
  proved require are_all_home(recipe, picture.canvas.side, schedule.home())

  schedule.parts
    .map(part => draw_part(picture, recipe, part, display))
    .join("\n{schedule.skip_text()}\n\n")
}

fn draw_part(take picture: Picture, recipe: [Step], part: Part, display: Display) -> Text {
  proved require part.fits(recipe, picture.canvas.side)

  columns_per_pixel = pixel_width(picture)
  width = shown_width(picture, display) * columns_per_pixel
  Picture { format, canvas } = take picture
  side = canvas.side
  (planes, palette) = part.start(canvas, recipe).into_parts()
  var board = Board(planes), frames = List<List<Text>>()
  labels = part.labels()
  frame_width = max(width, schedules.longest(labels))
  for step, label in take labels {
    if step > 0 { board.knead(recipe) }
    lines = match format {
      :text => {
        board.settle()
        List.filled_by(
          side,
          y => text_line(canvases.colors_in_row(board.planes, palette, y), columns_per_pixel),
        )
      }
      :ppm(brightest) =>
        block_lines(thumbnails.shrink(board, palette, width, brightest), display.palette)
    }

    margin = " ".repeat(frame_width - width)
    frames.push([label.pad_end(frame_width)] + lines.map(line => line + margin))
  }

  frames_across = max((display.columns + gap) / (frame_width + gap), 1)
  frames.chunks(frames_across).map(row => side_by_side(row)).join("\n")
}

fn side_by_side(frames: [List<Text>]) -> Text {
  var text = ""
  for y in 0..frames[0].size {
    line = frames.map(frame => frame[y]).join(" ".repeat(gap))
    text.add("{line.trim_end()}\n")
  }

  text
}

// A character is about twice as tall as it's wide, so each shows two pixels. Every line has the
// frame's full width, which is why shades avoid `format_runs`: it drops spaces at a line's end.
fn block_lines(rows: [List<Rgb>], palette: ColorSupport) -> List<Text> {
  rows.chunks(2).map(pair => if palette is :plain | :no_color {
    List.filled_by(rows.size, x => shade(pair.map(row => row[x]))).join("")
  } else {
    tui.format_runs(List.filled_by(rows.size, x => half_block(pair.map(row => row[x]))), palette)
  })
}

const dark_to_light = "@%#*+=-:. "

fn shade(pixels: [Rgb]) -> Text {
  level = pixels.sum(pixel => brightness(pixel)) / pixels.size * dark_to_light.size / 256
  dark_to_light[level..level + 1]
}

// `pixels` has the upper one, and the lower one unless the picture ends first.
fn half_block(pixels: [Rgb]) -> tui.Run {
  background: tui.Color = if pixels.get(1) is some(lower) { color_of(lower) } else { :usual }
  tui.Run { text: "▀", style: tui.Style { color: color_of(pixels[0]), background } }
}

fn color_of(pixel: Rgb) -> tui.Color { :rgb(pixel[0], pixel[1], pixel[2]) }

// The weights are ITU-R BT.601's.
fn brightness(pixel: Rgb) -> Int {
  (299 * Int(pixel[0]) + 587 * Int(pixel[1]) + 114 * Int(pixel[2])) / 1000
}
