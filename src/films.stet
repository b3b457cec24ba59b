// Makes an animated PNG of a drawing as it leaves and comes back. It holds one frame at a time.
part proofs/films

import parallel
import ./apng
import ./canvases { Canvas, color_among }
import ./geometry { Side, Spot, after_rounds, after_steps, are_all_home }
import ./jumps
import ./kneadings { is_kneading_of }
import ./recipes { Step }
import ./schedules { Part, Schedule }
import ./strips { Strip }

pub type Rounds = Int where 0 <= it <= 100

const narrowest = 128
const widest = 4096
const usual_width = 512

// The side of the block that each pixel becomes.
pub type Scale = Int where 1 <= it <= widest

pub type Problem = too_large | bad_scale(least: Int, most: Int)

pub Problem is Shown {
  fn text(self) -> LogLine {
    match self {
      :too_large => "a drawing can be at most {widest} pixels on a side to be filmed"
      :bad_scale(least, most) => "a film is {narrowest} to {widest} pixels wide, so --scale has to be from {least} to {most} here"
    }
  }
}

pub fn choose_scale(side: Side, asked: Int?) -> Scale {
  claim if asked is some(given) {
    succeeds == (128 <= side * given <= 4096) and (fails or result == given)
  } else {
    succeeds == (side <= 4096) and (fails or side * (result - 1) < 512 <= side * result <= 4096)
  }

  if side > widest { fail Problem.too_large }
  scale = asked else usual_width.ceil_div(side)
  (least, most) = (narrowest.ceil_div(side), widest / side)
  if scale < least or scale > most { fail Problem.bad_scale(least, most) }
  scale
}

const usual_duration = 400ms

// For the frames at each end of a part: the first, the last, and those on either side of a skip.
const long_duration = 2s

fn duration_of(part: Part, step: Int) -> Duration {
  if step == 0 or step == part.rounds { long_duration } else { usual_duration }
}

// The frame starts with the drawing after these rounds, where each pixel is a block.
spec fn shows(
  rows: [List<u8>],
  drawing: Canvas,
  recipe: [Step],
  rounds: Int,
  scale: Scale,
) -> Bool {
  opaque

  width = drawing.side * scale
  rows.size >= width and every y in 0..width {
    every x in 0..width {
      every from: Spot {
        if after_rounds(recipe, drawing.side, from, rounds) == Spot { x: x / scale, y: y / scale } {
          color_among(rows[y], x) == drawing.color(from.x, from.y)
        }
      }
    }
  }
}

// The drawing has the colors that it's filmed in. If the schedule skips rounds, `after_skip` is the
// drawing in the first round after them. That can take long to work out, and can't be stopped, so
// it's done before anything is written.
pub type Film {
  pub readonly drawing: Canvas,
  pub readonly recipe: List<Step>,
  pub readonly schedule: Schedule,
  pub readonly scale: Scale,
  after_skip: Canvas?,
}
  claim if @schedule.parts.get(1) is some(part) {
    @after_skip is some(canvas)
      and is_kneading_of(canvas, @drawing, @recipe, part.first.value(), :forward)
  }

pub fn Film.new(
  take drawing: Canvas,
  recipe: [Step],
  take schedule: Schedule,
  scale: Scale,
) -> Film {
  proved require are_all_home(recipe, drawing.side, schedule.home())

  after_skip = schedule.parts.get(1).map(part => part.start(drawing, recipe))
  Film { drawing, recipe, schedule, scale, after_skip }
}

// The canvas is the drawing as it is `step` rounds into the part.
spec fn Film.is_at(self, canvas: Canvas, part: Part, step: Int) -> Bool {
  opaque

  step >= 0 and is_kneading_of(canvas, @drawing, @recipe, part.first.value() + step, :forward)
}

spec fn Film.frames_written(self, writer: apng.Writer) -> Int {
  @schedule.frames_before(@schedule.parts.size) - writer.frames_left
}

// Passes the film to `add` a piece at a time. It never works for long without calling `add` or
// `stop_if_asked`, and either can stop it by failing.
pub fn Film.write<E: Copy>(self, add: fn([u8]) fails E, stop_if_asked: fn() fails E) {
  // The frames are the schedule's rounds, in order, and none is left out.
  claim before apng.Writer.add_frame(writer, rows, _, _) {
    number = @schedule.frame_count() - writer.frames_left
    shows(rows, @drawing, @recipe, @schedule.round_of(number), @scale)
  }

  claim if succeeds { apng.Writer.add_frame.calls.size == @schedule.frame_count() }

  width = @drawing.side * @scale
  labels = @schedule.parts.flat_map(part => part.labels())
  strip = Strip { width, longest_label: schedules.longest(labels) }
  height = width + strip.height()
  var writer = apng.Writer.start(u32(width), u32(height), @schedule.frame_count(), add)
  for number in 0..@schedule.parts.size {
    invariant @frames_written(writer) == @schedule.frames_before(number)
    invariant apng.Writer.add_frame.calls.size == @schedule.frames_before(number)

    @write_part(number, strip, edit writer, add, stop_if_asked)
  }

  writer.finish(add)
}

// Adds a frame for each round of the schedule's part that has this number.
fn Film.write_part<E: Copy>(
  self,
  number: Size,
  strip: Strip,
  edit writer: apng.Writer,
  add: fn([u8]) fails E,
  stop_if_asked: fn() fails E,
) {
  proved require number < @schedule.parts.size,
    @frames_written(writer) == @schedule.frames_before(number)

  claim if succeeds {
    @frames_written(writer) == @schedule.frames_before(number + 1)
      and apng.Writer.add_frame.calls.size == @schedule.parts[number].rounds + 1
  }

  part = @schedule.parts[number]
  var canvas = @start_of(part)
  for step, label in part.labels() {
    invariant @frames_written(writer) == @schedule.frames_before(number) + step
    invariant apng.Writer.add_frame.calls.size == step
    invariant @is_at(canvas, part, max(step - 1, 0))

    if step > 0 { canvas = @next_round(canvas, stop_if_asked) }
    rows = @frame(canvas, strip.draw(label, step == 0 and part.follows_skip()))

    // allow(slow-guard): It only looks at the size of each row.
    writer.add_frame(rows, duration_of(part, step), add)
  }
}

fn Film.start_of(self, part: Part) -> Canvas {
  claim if @schedule.parts.has(part) { @is_at(result, part, 0) }

  if not part.follows_skip() { return @drawing }
  @after_skip else panic("a film that skips has the drawing after the skip")
}

// Wherever the canvas is in the film, this takes it one round further.
fn Film.next_round<E>(self, take canvas: Canvas, stop_if_asked: fn() fails E) -> Canvas {
  claim every part: Part {
    every step: Int {
      if succeeds and @is_at(old canvas, part, step) { @is_at(result, part, step + 1) }
    }
  }

  knead_round(canvas, @recipe, stop_if_asked)
}

// On the widest film, this many steps take well under a second.
const steps_at_once = 128

// Calls `stop_if_asked` every so often, since a recipe can have thousands of steps.
fn knead_round<E>(take canvas: Canvas, recipe: [Step], stop_if_asked: fn() fails E) -> Canvas {
  claim if succeeds { is_kneading_of(result, old canvas, recipe, 1, :forward) }

  spec start = canvas
  var done = 0
  while done < recipe.size {
    // The canvas has had just the steps before `done`.
    invariant 0 <= done <= recipe.size
      and is_kneading_of(canvas, start, recipe[..done], 1, :forward)

    stop_if_asked()
    end = min(done + steps_at_once, recipe.size)
    spec before = canvas
    canvas = jumps.knead(canvas, recipe[done..end], 1, :forward)
    proof more_steps(start, before, canvas, recipe[..end], done)
    done = end
  }

  canvas
}

spec fn starts_with_enlarged(rows: [List<u8>], canvas: Canvas, scale: Scale) -> Bool {
  opaque

  width = canvas.side * scale
  rows.size >= width and every y in 0..width {
    every x in 0..width {
      color_among(rows[y], x) == canvas.color(x / scale, y / scale)
    }
  }
}

// Returns the enlarged canvas above the strip, as rows of red, green and blue.
fn Film.frame(self, canvas: Canvas, take strip: List<List<u8>>) -> List<List<u8>> {
  claim starts_with_enlarged(result, canvas, @scale)
  claim every part: Part {
    every step: Int {
      if @is_at(canvas, part, step) {
        shows(result, @drawing, @recipe, part.first.value() + step, @scale)
      }
    }
  } by {
    if @is_at(canvas, part, step) {
      frame_shows_round(result, @drawing, canvas, @recipe, part.first.value() + step, @scale)
    }
  }

  var rows = parallel.filled_by(canvas.side * @scale, y => enlarged_row(canvas, y / @scale, @scale))
  rows.append(strip)
  rows
}

fn enlarged_row(canvas: Canvas, y: Size, scale: Scale) -> List<u8> {
  claim every x in 0..canvas.side * scale { color_among(result, x) == canvas.color(x / scale, y) }

  pixels = canvas.row(y)
  var levels = List<u8>()
  for x in 0..canvas.side * scale { levels.extend(canvases.rgb(pixels[x / scale])) }

  levels
}
