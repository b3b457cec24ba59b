// Chooses the rounds in which a visitor watches a drawing leave and come back, and names them.
import big { Nat }
import ./canvases { Canvas }
import ./jumps
import ./predictions
import ./recipes { Step }

// The round `first`, and the `rounds` that follow it. A part either starts at round 0, or ends with
// every pixel home.
pub data Part { first: Nat = Nat.zero(), rounds: Size }

// One part that goes all the way home, or two with some rounds skipped between them.
pub data Schedule { parts: List<Part>, skipped: Nat }

// `home` is the first round with every pixel home.
pub fn Schedule.new(home: Nat, rounds: Size) -> Schedule {
  if home.to_u64() is some(few) and few <= u64(2 * rounds + 1) {
    return Schedule { parts: [Part { rounds: Int(few) }], skipped: Nat.zero() }
  }

  first = home.checked_sub(Nat.from_u64(u64(rounds))) else panic("the parts don't meet")
  skipped = first.checked_sub(Nat.from_u64(u64(rounds + 1))) else panic("the parts don't meet")
  Schedule { parts: [Part { rounds }, Part { first, rounds }], skipped }
}

pub fn Schedule.frame_count(self) -> Int { @parts.sum(part => part.rounds + 1) }

pub fn Schedule.skip_text(self) -> Text { "{predictions.rounds_text(@skipped)} skipped" }

pub fn Part.follows_skip(self) -> Bool { not @first.is_zero() }

// Returns the drawing as it is in the part's first round. The way back from home is the short way.
pub fn Part.start(self, take drawing: Canvas, recipe: [Step]) -> Canvas {
  if not @follows_skip() { return drawing }
  jumps.knead_far(drawing, recipe, Nat.from_u64(u64(@rounds)), :backward)
}

const last_numbered_round = 999_999_999_999

// Returns a label for each of the part's frames.
pub fn Part.labels(self) -> List<Text> {
  List.filled_by(@rounds + 1, step => {
    if @first.to_u64() is some(first) and i128(first) + step <= last_numbered_round {
      return "round {Int(first) + step}"
    }

    if step == @rounds { "home" } else { "home-{@rounds - step}" }
  })
}

pub fn longest(labels: [Text]) -> Int {
  labels.max_by(label => label.size)?.size else panic("a part has at least one frame")
}
