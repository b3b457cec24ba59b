// The command line: each command's options, and what it does. Only `sources` reads a file, and only
// `outputs` saves one.
import big { Nat }
import cli
import cores
import io
import system
import terminal
import ./charts
import ./color_lists
import ./cycles { Cycles }
import ./displays
import ./failures { Failure }
import ./films { Film }
import ./geometry { Side, is_first_return }
import ./inks { Choices }
import ./jumps
import ./kneadings { is_kneading_of }
import ./mixing { Measure }
import ./outputs { Target }
import ./pictures { Picture }
import ./predictions { announces_return }
import ./recipes { Direction, Step }
import ./round_limits
import ./schedules { Schedule }
import ./sources

// Nothing else writes a file, so nothing else can leave a part of one.
claim never uses files except [files.read, Target.save]

// Kneads a square drawing like dough, and predicts when it will come back.
//
// A DRAWING is a square of text or a PPM picture, or - for standard input.
// A RECIPE is steps with commas between them, such as fold,cut:1/3,turn:
//   stack    stretch to twice the width, cut in two, and lay the right half on top
//   fold     stretch to twice the width, and fold the right half over on top
//   cut      cut down the middle, and swap the pieces
//   cut:1/3  the same, that far from the left
//   turn     a quarter turn clockwise
//   flip     turn over, left to right
type Command =
  | show(drawing: cli.FileOrDash, recipe: Text, ShowOptions)  // draw each round
  | film(drawing: cli.FileOrDash, recipe: Text, FilmOptions)  // save the return as an animated PNG
  | run(drawing: cli.FileOrDash, recipe: Text, RunOptions)  // write the kneaded drawing
  | predict(drawing: cli.FileOrDash, recipe: Text)  // say when the drawing comes back
  | chart(drawing: cli.FileOrDash, recipe: Text, ChartOptions)  // chart how the colors spread
  | compare(drawing: cli.FileOrDash, recipe: Text?, ChartOptions)  // chart folding beside stacking

Command is cli.Cli

data ShowOptions {
  rounds: Size = 5,   // how many rounds to draw
  with_return: Bool,  // also draw as many rounds before every pixel is home
}

ShowOptions is cli.Cli { rounds as "-n --rounds", with_return as "--return" }

data FilmOptions {
  rounds: films.Rounds = 12,  // how many rounds to show at the start, and before home
  scale: Int?,  // how many times to enlarge the drawing (to 512 pixels or more by default)
  colors: cli.AnyText?,  // choose characters' colors, by name or in hex, as in 'o=orange,+=FF8FB0'
  out: cli.File,  // save to this file
}

FilmOptions is cli.Cli {
  rounds as "-n --rounds", colors as "--colors LIST", out as "-o --out"
}

// A Nat that's an option can only have 5,000 digits, and `predict` announces longer counts.
data Count { number: Nat }

Count is Shown {
  fn text(self) -> Text { @number.decimal() }
}

Count is FromText {
  misfit = "must be a whole number, 0 or more"

  fn read(text: Str) -> Count? {
    // Every count that can be printed is read as itself.
    claim every count: Nat {
      if text == decimal(count.value()) { result?.number == count }
    }

    Count { number: try Nat.parse_decimal(text, system.no_limit) }
  }
}

const once = Count { number: Nat.from_u64(1) }

data RunOptions {
  rounds: Count = once,  // how many times to follow the recipe
  backward: Bool,        // undo the recipe
  out: cli.File?,        // save to this file instead of printing
}

RunOptions is cli.Cli { rounds as "-n --rounds", out as "-o --out" }

data ChartOptions {
  rounds: charts.Rounds = 24,        // how many rounds to chart
  measure: mixing.Tracer = :colors,  // follow the drawing's colors, or where each pixel started
  grid: Side?,                       // the regions on a side (4 by default)
  tolerance: mixing.Percent = 25,    // how uneven a mixed region may be, in percent
}

ChartOptions is cli.Cli { rounds as "-n --rounds", measure as "--measure" }

const default_grid = 4

fn ChartOptions.measure_for(self, side: Side) -> Measure {
  claim if succeeds {
    result.tracer == @measure
      and result.tolerance == @tolerance
      and (@grid is none or @grid == result.grid)
  }

  grid = @grid else min(default_grid, side)
  if grid > side {
    fail Failure.bad_request("--grid can be at most the drawing's side, {side}")
  }

  round_limits.check_from_start(@rounds, grid * grid)
  Measure { tracer: @measure, grid, tolerance: @tolerance }
}

fn read_recipe(text: Str) -> List<Step> {
  recipes.parse(text) catch e { fail Failure.bad_request("{e}") }
}

// The list is an AnyText since it may start with a dash, as `-=red` does.
fn read_colors(option: cli.AnyText?) -> Choices {
  list = option else return Choices()
  color_lists.parse(list.text()) catch e { fail Failure.bad_request("{e}") }
}

// `out` is the file that the command will save, which mustn't be the drawing's own.
fn read_drawing(source: cli.FileOrDash, out: cli.File? = none) -> Picture {
  claim if succeeds {
    any sources.read(_) returned (contents, _) {
      match contents {
        :decoded(picture) => result == picture
        :bytes(bytes) => pictures.is_decoding_of(result, bytes)
      }
    }
  }

  (contents, stat) = sources.read(source.path()) catch e { fail Failure.bad_drawing("{e}") }
  if stat is some(drawing) and out is some(file) { Target(file).refuse_to_overwrite(drawing) }
  match take contents {
    :decoded(picture) => picture
    :bytes(bytes) => pictures.decode(bytes) catch e { fail Failure.bad_drawing("{source}: {e}") }
  }
}

// The schedule has the rounds that were asked for, and ends when every pixel is first home.
spec fn is_way_home(schedule: Schedule, recipe: [Step], side: Side, rounds: Int) -> Bool {
  is_first_return(recipe, side, schedule.home()) and schedule.is_for(schedule.home(), rounds)
}

fn show(drawing: cli.FileOrDash, recipe: [Step], options: ShowOptions) {
  claim before displays.draw_return(shown, steps, schedule, _) {
    any read_drawing(_, _) returned picture {
      (shown, steps) == (picture, recipe)
        and is_way_home(schedule, recipe, picture.canvas.side, options.rounds)
    }
  }

  columns = if Terminal.size(:output) is :ok(width, _) and width > 0 { width } else { 80 }
  display = displays.Display { columns, palette: terminal.palette(:output) }
  picture = read_drawing(drawing)
  frame_bytes = displays.frame_bytes(picture, display)
  if options.with_return {
    home = Cycles.of(recipe, picture.canvas.side).return_count()
    round_limits.check_at_both_ends(home, options.rounds, frame_bytes)
    outputs.print(displays.draw_return(picture, recipe, Schedule(home, options.rounds), display))
  } else {
    round_limits.check_from_start(options.rounds, frame_bytes)
    outputs.print(displays.draw(picture, recipe, options.rounds, display))
  }
}

fn film(drawing: cli.FileOrDash, recipe: [Step], options: FilmOptions) {
  // What's filmed is the drawing that was read, as the options ask for it.
  claim before Film.write(filmed, _, _) {
    any read_drawing(_, _) returned picture {
      filmed.recipe == recipe
        and is_way_home(filmed.schedule, recipe, picture.canvas.side, options.rounds)
        and filmed.scale == (options.scale else 512.ceil_div(picture.canvas.side))
        and any read_colors(list) returned choices {
          any inks.recolor(given, used) returned colored {
            (list, given, used, filmed.drawing) == (options.colors, picture, choices, colored)
          }
        }
    }
  }

  choices = read_colors(options.colors)
  picture = read_drawing(drawing, options.out)
  side = picture.canvas.side
  scale = films.choose_scale(side, options.scale) catch e { fail Failure.bad_request("{e}") }
  colored = inks.recolor(picture, choices) catch e { fail Failure.bad_request("{e}") }
  schedule = Schedule(Cycles.of(recipe, side).return_count(), options.rounds)
  reel = Film(colored, recipe, schedule, scale)

  target = Target(options.out)
  target.save(add => reel.write(add, () => target.stop_if_signaled()))
  target.print_summary("{schedule.frame_count()} frames, {schedule.skip_text()}")
}

fn run(drawing: cli.FileOrDash, recipe: [Step], options: RunOptions) {
  // What's written is the drawing that was read, kneaded as the options ask.
  claim before pictures.write(written, _) {
    any read_drawing(_, _) returned picture {
      written.format == picture.format
        and is_kneading_of(
          written.canvas,
          picture.canvas,
          recipe,
          options.rounds.number.value(),
          if options.backward { :backward } else { :forward },
        )
    }
  }

  Picture { format, canvas } = read_drawing(drawing, options.out)
  direction: Direction = if options.backward { :backward } else { :forward }
  kneaded = Picture {
    format,
    canvas: jumps.knead_far(canvas, recipe, options.rounds.number, direction),
  }

  match options.out {
    some(file) => Target(file).save(add => pictures.write(kneaded, add))
    none => outputs.print_pieces(add => pictures.write(kneaded, add))
  }
}

fn predict(drawing: cli.FileOrDash, recipe: [Step]) {
  claim before outputs.print(text) {
    any read_drawing(_, _) returned picture {
      announces_return(text, recipe, picture.canvas.side)
        and any predictions.report(dough, steps) returned report {
          (dough, steps) == (picture.canvas, recipe) and text == report.bytes
        }
    }
  }

  outputs.print(predictions.report(read_drawing(drawing).canvas, recipe))
}

fn chart(drawing: cli.FileOrDash, recipe: [Step], options: ChartOptions) {
  // What's printed is the chart of the drawing that was read, as the options ask for it.
  claim before outputs.print(text) {
    any read_drawing(_, _) returned picture {
      any ChartOptions.measure_for(asked, _) returned measure {
        any charts.chart(dough, steps, rounds, used) returned report {
          (dough, steps, rounds) == (picture.canvas, recipe, options.rounds)
            and (asked, used) == (options, measure)
            and text == report.bytes
        }
      }
    }
  }

  canvas = read_drawing(drawing).canvas
  outputs.print(charts.chart(canvas, recipe, options.rounds, options.measure_for(canvas.side)))
}

fn compare(drawing: cli.FileOrDash, recipe: [Step], options: ChartOptions) {
  claim before outputs.print(text) {
    any read_drawing(_, _) returned picture {
      announces_return(text, recipes.layered_by(recipe, :fold), picture.canvas.side)
        and announces_return(text, recipes.layered_by(recipe, :stack), picture.canvas.side)
    }
  }

  if not recipe.any(step => step is :fold | :stack) {
    fail Failure.bad_request("the recipe has no fold or stack to compare")
  }

  canvas = read_drawing(drawing).canvas
  outputs.print(charts.comparison(canvas, recipe, options.rounds, options.measure_for(canvas.side)))
}

fn perform(command: Command) {
  match command {
    :show(drawing, recipe, options) => show(drawing, read_recipe(recipe), options)
    :film(drawing, recipe, options) => film(drawing, read_recipe(recipe), options)
    :run(drawing, recipe, options) => run(drawing, read_recipe(recipe), options)
    :predict(drawing, recipe) => predict(drawing, read_recipe(recipe))
    :chart(drawing, recipe, options) => chart(drawing, read_recipe(recipe), options)
    :compare(drawing, recipe, options) => compare(drawing, read_recipe(recipe else "fold"), options)
  }
}

fn report_error(exit_code: u8, message: Str) -> u8 {
  io.report(exit_code, "knead: {system.unquoted_line(message)}")
}

fn main() -> u8 {
  cores.use_huge_pages()  // Bands are small lists, and faulting in their pages is slow.
  command = cli.read<Command>("knead") catch e { return cli.report(e) }
  perform(command) catch failure {
    return match failure {
      :bad_drawing(message) => report_error(1, message)
      :bad_request(message) => report_error(2, message)
      :output_lost(message) => report_error(3, message)
      :interrupted(signal) => {
        Signals.exit_with_signal(signal)
        signal.exit_code()
      }
    }
  }

  0
}
