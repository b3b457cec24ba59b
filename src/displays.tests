import sim
import unicode
import ./cycles
import ./jumps
import ./geometry { Side }
import ./plain_kneading { Dough }

test "frames wrap at the terminal's edge" {
  expect draw(pictures.decode("ab\ncd"), [:turn], 2, Display { columns: 16, palette: :plain })
    == """
      round 0  round 1
      ab       ca
      cd       db

      round 2
      dc
      ba

      """
}

const red_over_blue = "P3 2 2 1  1 0 0  1 0 0  0 0 1  0 0 1"

fn first_line(file: Str, display: Display) -> Text {
  draw(pictures.decode(file), [], 0, display).lines()[1]
}

test "a character shows one pixel above another, at full brightness" {
  line = first_line(red_over_blue, Display { columns: 80, palette: :true_color })
  expect line.contains("38;2;255;0;0") and line.contains("48;2;0;0;255") and line.count("▀") == 2
}

test "a picture that's too wide is averaged" {
  line = first_line(red_over_blue, Display { columns: 1, palette: :true_color })
  expect line.contains("38;2;127;0;127") and not line.contains("48;2")
}

test "without color, a pixel is a shade" {
  black_and_white = "P3 2 2 1  0 0 0  1 1 1  0 0 0  0 0 0"
  expect first_line(black_and_white, Display { columns: 80, palette: :plain }) == "@+"
}

test "a drawing with emoji keeps its shape" {
  drawing = pictures.decode("🟥🟥..\n🟥🟥..\n....\n....\n")
  expect draw(drawing, [:turn], 2, Display { columns: 25, palette: :plain }) == """
    round 0   round 1
    🟥🟥. .   . . 🟥🟥
    🟥🟥. .   . . 🟥🟥
    . . . .   . . . .
    . . . .   . . . .

    round 2
    . . . .
    . . . .
    . . 🟥🟥
    . . 🟥🟥

    """
}

type SmallSide = Int where 1 <= it <= 10
type FewRounds = Int where 0 <= it <= 11
type Columns = Int where 20 <= it <= 80

// Returns the terminal's column for each character that isn't a space.
fn starts(line: Str) -> List<Int> {
  var found = List<Int>(), column = 0
  for letter in line.chars {
    if letter != ' ' { found.push(column) }
    column += unicode.char_width(letter)
  }

  found
}

test "whatever the characters, frames fit the terminal, and line up under their headings" (
  side: SmallSide,
  rounds: FewRounds,
  columns: Columns,
) {
  letters = each(["#", "é"], ["🟥", "中"], [".", "🟥"])
  rows = List.filled_by(side, _ => List.filled_by(side, _ => sim.one_of(letters)).join(""))
  strip =
    draw(pictures.decode(rows.join("\n")), [:fold], rounds, Display { columns, palette: :plain })
  for frames in strip.split_text("\n\n") {
    lines = frames.lines()
    expect lines.all(line => unicode.display_width(line) <= columns)
    expect lines[1..].all(line => starts(line) == starts(lines[1]))

    headings = starts(lines[0]).filter(column => lines[0][column] == 'r')
    expect starts(lines[1]).chunks(side).map(frame => frame[0]) == headings
  }
}

// Returns what a terminal shows for the text, with a run for each character, by row and column.
// Spaces are left out.
fn on_screen(text: Str, columns: Columns) -> Map<(Int, Int), tui.Run> {
  lines = text.lines()
  var pane = tui.Pane.new(columns, lines.size, 0), cells = Map<(Int, Int), tui.Run>()
  _ = pane.push(lines.join("\r\n"))
  for y in 0..lines.size {
    var x = 0
    for run in pane.row(y) {
      for letter in run.text.chars {
        if letter is not ' ' | '\n' { cells[(y, x)] = tui.Run { ..run, text: "{letter}" } }
        x += unicode.char_width(letter)
      }
    }
  }

  cells
}

// Most of the drawing is paper, so that frames have blank edges, lines and corners.
fn sketch(side: Side, paper: u32, inks: [u32]) -> Canvas {
  pixels = List.filled_by(side * side, _ => if Sim.below(4) > 0 { paper } else { sim.one_of(inks) })
  Canvas.of(Dough { side, pixels })
}

test "on any terminal, each frame stands whole under its label, as it would by itself" (
  side: SmallSide,
  rounds: FewRounds,
  columns: Columns,
  step: Step,
) {
  picture = each(
    Picture { format: :ppm(255), canvas: sketch(side, 0xffffff, [0, 0xd20000, 0xf0f0f0]) },
    Picture { format: :text, canvas: sketch(side, ' ', ['#', 0xad, 0x3164, 0x1f7e5]) },
  )

  display = Display { columns, palette: sim.one_of(ColorSupport.all) }
  strip = draw(picture, [step], rounds, display)
  expect strip.lines().all(line => not line.ends_with(" "))

  var expected = Map<(Int, Int), tui.Run>(), round = 0
  for top, line in strip.lines() {
    for left in starts(line).filter(column => line.starts_with("round") and line[column] == 'r') {
      canvas = jumps.knead(picture.canvas, [step], round, :forward)
      alone =
        draw(Picture { ..picture, canvas }, [], 0, display).replace("round 0", "round {round}")
      for (y, x), shown in on_screen(alone, columns) { expected[(top + y, left + x)] = shown }
      round += 1
    }
  }

  expect round == rounds + 1
  expect on_screen(strip, columns) == expected
}

test "the frames before home are those that kneading all the way gives" (a: Step, b: Step) {
  levels = List.filled_by(3 * 5 * 5, at => "{at * 37 % 100}").join(" ")
  picture = pictures.decode(each("P3 5 5 99 {levels}", "abcde\nfghij\nklmno\npqrst\nuvwxy"))
  recipe: List<Step> = [a, :fold, b]
  home = cycles.Cycles.of(recipe, 5).return_count()
  display = Display { columns: each(3, 5), palette: :true_color }
  all = draw(picture, recipe, Int(home.to_u64() else panic("home is near")), display)
  shown = draw_return(picture, recipe, Schedule(home, 2), display)
  (opening, closing) = shown.cut_text(" skipped\n\n")
  expect all.ends_with(closing else opening)
}
