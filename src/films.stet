// Makes an animated PNG of a drawing as it leaves and comes back. It holds one frame at a time.
import parallel
import ./apng
import ./canvases { Canvas }
import ./geometry { Side, are_all_home }
import ./inks
import ./jumps
import ./pictures { Picture }
import ./recipes { Step }
import ./schedules { Schedule }
import ./strips { Strip }

pub type Rounds = Int where 0 <= it <= 100

const narrowest = 128
const widest = 4096
const usual_width = 512

// The side of the block that each pixel becomes.
pub type Scale = Int where 1 <= it <= widest

pub type Problem = too_large | bad_scale(least: Int, most: Int)

pub Problem is Shown {
  fn text(self) -> LogLine {
    match self {
      :too_large => "a drawing can be at most {widest} pixels on a side to be filmed"
      :bad_scale(least, most) => "a film is {narrowest} to {widest} pixels wide, so --scale has to be from {least} to {most} here"
    }
  }
}

pub fn choose_scale(side: Side, asked: Int?) -> Scale {
  if side > widest { fail Problem.too_large }
  scale = asked else usual_width.ceil_div(side)
  (least, most) = (narrowest.ceil_div(side), widest / side)
  if scale < least or scale > most { fail Problem.bad_scale(least, most) }
  scale
}

const usual_duration = 400ms

// For the frames at each end of a part: the first, the last, and those on either side of a skip.
const long_duration = 2s

// Passes the film to `add` a piece at a time.
pub fn write<E: Copy>(
  picture: Picture,
  recipe: [Step],
  schedule: Schedule,
  scale: Scale,
  add: fn([u8]) fails E,
) {
  proved require are_all_home(recipe, picture.canvas.side, schedule.home())

  drawing = inks.recolor(picture)
  width = drawing.side * scale
  labels = schedule.parts.flat_map(part => part.labels())
  strip = Strip { width, longest_label: schedules.longest(labels) }
  height = width + strip.height()
  var writer = apng.Writer.start(u32(width), u32(height), schedule.frame_count(), add)
  for part in schedule.parts {
    var canvas = part.start(drawing, recipe)
    for step, label in part.labels() {
      if step > 0 { canvas = jumps.knead(canvas, recipe, 1, :forward) }
      var rows = enlarge(canvas, scale)
      rows.append(strip.draw(label, step == 0 and part.follows_skip()))
      duration = if step == 0 or step == part.rounds { long_duration } else { usual_duration }

      // allow(slow-guard): It only looks at the size of each row.
      writer.add_frame(rows, duration, add)
    }
  }

  writer.finish(add)
}

// Returns rows of red, green and blue.
fn enlarge(canvas: Canvas, scale: Scale) -> List<List<u8>> {
  parallel.filled_by(canvas.side * scale, y => stretch_row(canvas.row(y / scale), scale))
}

fn stretch_row(pixels: [u32], scale: Scale) -> List<u8> {
  var levels = List<u8>()
  for x in 0..pixels.size * scale { levels.extend(canvases.rgb(pixels[x / scale])) }

  levels
}
