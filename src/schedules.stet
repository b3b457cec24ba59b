// Chooses the rounds in which a visitor watches a drawing leave and come back, and names them.
part proofs/schedules

import big { Nat }
import ./canvases { Canvas }
import ./geometry { Side, Spot, after_rounds, are_all_home, is_inside }
import ./jumps
import ./kneadings { is_kneading_of }
import ./multiples { AnyCount }
import ./quantities { quantity }
import ./recipes { Step }

// The round `first`, and the `rounds` that follow it.
pub data Part { first: Nat = Nat.zero(), rounds: Size }

pub spec fn Part.last(self) -> Int { @first.value() + @rounds }

// The part starts at round 0, or ends with every pixel home.
pub spec fn Part.fits(self, recipe: [Step], side: Side) -> Bool {
  @first.value() == 0 or are_all_home(recipe, side, @last())
}

// One part that goes all the way home, or two with some rounds skipped between them.
pub type Schedule { pub readonly parts: List<Part>, pub readonly skipped: Nat }
  claim @parts.size == (if @skipped.value() == 0 { 1 } else { 2 }) and @parts[0].first.value() == 0
  claim if @parts.size == 2 {
    @parts[1].first.value() == @parts[0].last() + @skipped.value() + 1
  }

pub spec fn Schedule.home(self) -> Int { @parts[@parts.size - 1].last() }

// The round in each frame, where those of both parts are numbered together from 0.
pub spec fn Schedule.round_of(self, frame: Int) -> Int {
  if frame <= @parts[0].rounds { frame } else { frame + @skipped.value() }
}

pub spec fn Schedule.frames_before(self, part: Int) -> Int {
  (if part > 0 { @parts[0].rounds + 1 } else { 0 })
    + if part > 1 and @parts.size > 1 { @parts[1].rounds + 1 } else { 0 }
}

// It ends at `home`, and has just the rounds that are within `rounds` of either end.
pub spec fn Schedule.is_for(self, home: Int, rounds: Int) -> Bool {
  @home() == home and every k: AnyCount {
    (any part in @parts { part.first.value() <= k.count <= part.last() })
      == (0 <= k.count <= home and (k.count <= rounds or k.count >= home - rounds))
  }
}

// `home` is the first round with every pixel home.
pub fn Schedule.new(home: Nat, rounds: Size) -> Schedule {
  claim result.is_for(home.value(), rounds)

  if home.to_u64() is some(few) and few <= u64(2 * rounds + 1) {
    return Schedule { parts: [Part { rounds: Int(few) }], skipped: Nat.zero() }
  }

  first = home.checked_sub(Nat.from_u64(u64(rounds))) else panic("the parts don't meet")
  skipped = first.checked_sub(Nat.from_u64(u64(rounds + 1))) else panic("the parts don't meet")
  Schedule { parts: [Part { rounds }, Part { first, rounds }], skipped }
}

pub fn Schedule.frame_count(self) -> Int {
  // No round is lost or counted twice, and the last frame is home.
  claim result + @skipped.value() == @home() + 1
  claim @round_of(result - 1) == @home()

  @parts.sum(part => part.rounds + 1)
}

pub fn Schedule.skip_text(self) -> Text { "{quantity(@skipped, "round")} skipped" }

pub fn Part.follows_skip(self) -> Bool { not @first.is_zero() }

// Returns the drawing as it is in the part's first round. The way back from home is the short way.
pub fn Part.start(self, take drawing: Canvas, recipe: [Step]) -> Canvas {
  proved require @fits(recipe, drawing.side)
  claim is_kneading_of(result, old drawing, recipe, @first.value(), :forward)

  if not @follows_skip() { return drawing }
  proof rest_leads_home(recipe, drawing.side, @first.value(), @rounds)
  jumps.knead_far(drawing, recipe, Nat.from_u64(u64(@rounds)), :backward)
}

const last_numbered_round = 999_999_999_999

// Returns a label for each of the part's frames.
pub fn Part.labels(self) -> List<Text> {
  claim result.size == @rounds + 1

  List.filled_by(@rounds + 1, step => {
    if @first.to_u64() is some(first) and i128(first) + step <= last_numbered_round {
      return "round {Int(first) + step}"
    }

    if step == @rounds { "home" } else { "home-{@rounds - step}" }
  })
}

pub fn longest(labels: [Text]) -> Int {
  labels.max_by(label => label.size)?.size else panic("a part has at least one frame")
}
