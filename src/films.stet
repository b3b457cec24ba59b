// Makes an animated PNG of a drawing as it leaves and comes back. It holds one frame at a time.
part proofs/films

import parallel
import ./apng
import ./canvases { Canvas, color_among }
import ./geometry { Side, Spot, after_rounds, after_steps, are_all_home }
import ./jumps
import ./kneadings { is_kneading_of }
import ./recipes { Step }
import ./schedules { Part, Schedule }
import ./strips { Strip }

pub type Rounds = Int where 0 <= it <= 100

const narrowest = 128
const widest = 4096
const usual_width = 512

// The side of the block that each pixel becomes.
pub type Scale = Int where 1 <= it <= widest

pub type Problem = too_large | bad_scale(least: Int, most: Int)

pub Problem is Shown {
  fn text(self) -> LogLine {
    match self {
      :too_large => "a drawing can be at most {widest} pixels on a side to be filmed"
      :bad_scale(least, most) => "a film is {narrowest} to {widest} pixels wide, so --scale has to be from {least} to {most} here"
    }
  }
}

pub fn choose_scale(side: Side, asked: Int?) -> Scale {
  claim if asked is some(given) {
    succeeds == (128 <= side * given <= 4096) and (fails or result == given)
  } else {
    succeeds == (side <= 4096) and (fails or side * (result - 1) < 512 <= side * result <= 4096)
  }

  if side > widest { fail Problem.too_large }
  scale = asked else usual_width.ceil_div(side)
  (least, most) = (narrowest.ceil_div(side), widest / side)
  if scale < least or scale > most { fail Problem.bad_scale(least, most) }
  scale
}

const usual_duration = 400ms

// For the frames at each end of a part: the first, the last, and those on either side of a skip.
const long_duration = 2s

// The frame starts with the drawing after these rounds, where each pixel is a block.
spec fn shows(
  rows: [List<u8>],
  drawing: Canvas,
  recipe: [Step],
  rounds: Int,
  scale: Scale,
) -> Bool {
  opaque

  width = drawing.side * scale
  rows.size >= width and every y in 0..width {
    every x in 0..width {
      every from: Spot {
        if after_rounds(recipe, drawing.side, from, rounds) == Spot { x: x / scale, y: y / scale } {
          color_among(rows[y], x) == drawing.color(from.x, from.y)
        }
      }
    }
  }
}

// The drawing has the colors that it's filmed in. `closing` is how it starts the schedule's last
// part. That can take long to work out, so it's done before anything is written.
pub type Film {
  pub readonly drawing: Canvas,
  pub readonly recipe: List<Step>,
  pub readonly schedule: Schedule,
  pub readonly scale: Scale,
  closing: Canvas,
}
  claim is_kneading_of(@closing, @drawing, @recipe, last_part(@schedule).first.value(), :forward)

fn last_part(schedule: Schedule) -> Part { schedule.parts[schedule.parts.size - 1] }

pub fn Film.new(
  take drawing: Canvas,
  recipe: [Step],
  take schedule: Schedule,
  scale: Scale,
) -> Film {
  proved require are_all_home(recipe, drawing.side, schedule.home())

  closing = last_part(schedule).start(drawing, recipe)
  Film { drawing, recipe, schedule, scale, closing }
}

// Passes the film to `add` a piece at a time. It never works for long without calling `add` or
// `stop_if_asked`, and either can stop it by failing.
pub fn Film.write<E: Copy>(self, add: fn([u8]) fails E, stop_if_asked: fn() fails E) {
  // The frames are the schedule's rounds, in order, and none is left out.
  claim before apng.Writer.add_frame(writer, rows, _, _) {
    number = @schedule.frame_count() - writer.frames_left
    shows(rows, @drawing, @recipe, @schedule.round_of(number), @scale)
  }

  claim if succeeds { apng.Writer.add_frame.calls.size == @schedule.frame_count() }

  width = @drawing.side * @scale
  labels = @schedule.parts.flat_map(part => part.labels())
  strip = Strip { width, longest_label: schedules.longest(labels) }
  height = width + strip.height()
  var writer = apng.Writer.start(u32(width), u32(height), @schedule.frame_count(), add)
  for number, part in @schedule.parts {
    invariant @schedule.frame_count() - writer.frames_left == @schedule.frames_before(number)
    invariant apng.Writer.add_frame.calls.size == @schedule.frames_before(number)

    var canvas = if part.follows_skip() { @closing } else { @drawing }
    for step, label in part.labels() {
      invariant @schedule.frame_count() - writer.frames_left
        == @schedule.frames_before(number) + step
      invariant apng.Writer.add_frame.calls.size == @schedule.frames_before(number) + step
      invariant is_kneading_of(
        canvas,
        @drawing,
        @recipe,
        part.first.value() + max(step - 1, 0),
        :forward,
      )

      if step > 0 {
        spec before = canvas
        canvas = knead_round(canvas, @recipe, stop_if_asked)
        proof one_more_round(@drawing, before, canvas, @recipe, part.first.value() + step - 1)
      }

      rows = frame(canvas, @scale, strip.draw(label, step == 0 and part.follows_skip()))
      proof frame_shows_round(rows, @drawing, canvas, @recipe, part.first.value() + step, @scale)
      duration = if step == 0 or step == part.rounds { long_duration } else { usual_duration }

      // allow(slow-guard): It only looks at the size of each row.
      writer.add_frame(rows, duration, add)
    }
  }

  writer.finish(add)
}

// On the widest film, this many steps take well under a second.
const steps_at_once = 128

// Calls `stop_if_asked` every so often, since a recipe can have thousands of steps.
fn knead_round<E>(take canvas: Canvas, recipe: [Step], stop_if_asked: fn() fails E) -> Canvas {
  claim if succeeds { is_kneading_of(result, old canvas, recipe, 1, :forward) }

  spec start = canvas
  var done = 0
  while done < recipe.size {
    // The canvas has had just the steps before `done`.
    invariant 0 <= done <= recipe.size
      and is_kneading_of(canvas, start, recipe[..done], 1, :forward)

    stop_if_asked()
    end = min(done + steps_at_once, recipe.size)
    spec before = canvas
    canvas = jumps.knead(canvas, recipe[done..end], 1, :forward)
    proof more_steps(start, before, canvas, recipe[..end], done)
    done = end
  }

  canvas
}

spec fn starts_with_enlarged(rows: [List<u8>], canvas: Canvas, scale: Scale) -> Bool {
  opaque

  width = canvas.side * scale
  rows.size >= width and every y in 0..width {
    every x in 0..width {
      color_among(rows[y], x) == canvas.color(x / scale, y / scale)
    }
  }
}

// Returns the enlarged canvas above the strip, as rows of red, green and blue.
fn frame(canvas: Canvas, scale: Scale, take strip: List<List<u8>>) -> List<List<u8>> {
  claim starts_with_enlarged(result, canvas, scale)

  var rows = parallel.filled_by(canvas.side * scale, y => enlarged_row(canvas, y / scale, scale))
  rows.append(strip)
  rows
}

fn enlarged_row(canvas: Canvas, y: Size, scale: Scale) -> List<u8> {
  claim every x in 0..canvas.side * scale { color_among(result, x) == canvas.color(x / scale, y) }

  pixels = canvas.row(y)
  var levels = List<u8>()
  for x in 0..canvas.side * scale { levels.extend(canvases.rgb(pixels[x / scale])) }

  levels
}
