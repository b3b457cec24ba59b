// Draws a picture after each round, with as many frames in a row as the terminal has room for.
import colors { ColorSupport }
import extra/tui
import ./kneading { Board }
import ./pictures { Level, Picture }
import ./recipes { Step }

pub data Display { columns: Int, palette: ColorSupport } where columns >= 1

const gap = 2

// A larger PPM is shrunk by averaging, so fine layers blend as they would from across a room. Text
// is always shown as it was typed.
const widest_frame = 64

pub fn draw(picture: Picture, recipe: [Step], rounds: Size, display: Display) -> Text {
  side = picture.canvas.side
  width = if picture.format is :text { side } else { min(side, min(widest_frame, display.columns)) }
  var board = Board(picture.canvas.dough()), frames = List<List<Text>>()
  frame_width = max(width, "round {rounds}".size)
  for round in 0..=rounds {
    if round > 0 { board.knead(recipe) }
    lines = match picture.format {
      :text => board.pixels.chunks(side).map(row => pictures.letters_of(row))
      :ppm(brightest) => block_lines(shrink(board, width, brightest), display.palette)
    }

    margin = " ".repeat(frame_width - width)
    frames.push(["round {round}".pad_end(frame_width)] + lines.map(line => line + margin))
  }

  frames_across = max((display.columns + gap) / (frame_width + gap), 1)
  frames.chunks(frames_across).map(row => side_by_side(row)).join("\n")
}

fn side_by_side(frames: [List<Text>]) -> Text {
  var text = ""
  for y in 0..frames[0].size {
    line = frames.map(frame => frame[y]).join(" ".repeat(gap))
    text.add("{line.trim_end()}\n")
  }

  text
}

type Rgb = [u8; 3]

fn shrink(board: Board, width: Int, brightest: Level) -> List<List<Rgb>> {
  side = board.side
  List.filled_by(width, row => List.filled_by(width, column => {
    var sums = [0; 3], count = 0
    for y in row * side / width..(row + 1) * side / width {
      for pixel in board.pixels[y * side..][column * side / width..(column + 1) * side / width] {
        for k, level in pictures.levels_of(pixel) { sums[k] += level }
        count += 1
      }
    }

    var average: Rgb = [0; 3]
    for k, sum in sums { average[k] = u8(sum * 255 / (count * brightest)) }
    average
  }))
}

// A character is about twice as tall as it's wide, so each shows two pixels.
fn block_lines(rows: [List<Rgb>], palette: ColorSupport) -> List<Text> {
  rows.chunks(2).map(pair => {
    runs = List.filled_by(rows.size, x => cell(pair.map(row => row[x]), palette))
    tui.format_runs(runs, palette)
  })
}

const dark_to_light = "@%#*+=-:. "

// `pixels` has the upper one, and the lower one unless the picture ends first.
fn cell(pixels: [Rgb], palette: ColorSupport) -> tui.Run {
  if palette is :plain | :no_color {
    shade = pixels.sum(pixel => brightness(pixel)) / pixels.size * dark_to_light.size / 256
    return tui.Run { text: dark_to_light[shade..shade + 1] }
  }

  background: tui.Color = if pixels.get(1) is some(lower) { color_of(lower) } else { :usual }
  tui.Run { text: "▀", style: tui.Style { color: color_of(pixels[0]), background } }
}

fn color_of(pixel: Rgb) -> tui.Color { :rgb(pixel[0], pixel[1], pixel[2]) }

// The weights are ITU-R BT.601's.
fn brightness(pixel: Rgb) -> Int {
  (299 * Int(pixel[0]) + 587 * Int(pixel[1]) + 114 * Int(pixel[2])) / 1000
}
