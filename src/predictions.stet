// Tells a visitor about a recipe's cycles, and when the drawing comes back.
import big { Nat }
import ./canvases { Canvas }
import ./cycles { Cycles }
import ./lookalikes
import ./recipes { Step }

const cycle_lengths_listed = 8

pub fn report(drawing: Canvas, recipe: [Step]) -> Text {
  found = Cycles.of(recipe, drawing.side)
  heading = "Recipe {recipes.text(recipe)} on {drawing.side} x {drawing.side} pixels"
  "{heading}\n\n{census_table(found.census())}\n{return_text(drawing, found)}"
}

// The counts have no commas, so that they can be pasted after `run --rounds`.
pub fn return_text(drawing: Canvas, found: Cycles) -> Text {
  home = found.return_count()
  lookalike = lookalikes.first_round(found, drawing)
  var text = "Every pixel is first home after {rounds_text(home)}.\n"
  if waiting_time(home) is some(wait) { text.add("At a round a second, that's at least {wait}.\n") }

  text.add(
    if lookalike == home {
      "The drawing doesn't reappear any sooner.\n"
    } else {
      "The drawing reappears after {rounds_text(lookalike)}, with pixels of one color swapped.\n"
    }
  )

  text
}

fn census_table(census: Map<Int, Int>) -> Text {
  longest_first = census.entry_list().sorted_by(entry => -entry.key)
  var table = "cycle length      cycles\n"
  for entry in longest_first.first_items(cycle_lengths_listed) {
    table.add("{"{entry.key}".pad_start(12)}{"{entry.value}".pad_start(12)}\n")
  }

  unlisted = census.size - cycle_lengths_listed
  if unlisted > 0 {
    table.add("and {unlisted.with_noun("shorter length", "shorter lengths")}\n")
  }

  table
}

fn rounds_text(count: Nat) -> Text { quantity(count, "round") }

fn quantity(count: Nat, unit: Str) -> Text {
  if count.to_u64() == 1 { "1 {unit}" } else { "{count} {unit}s" }
}

table TimeUnit | seconds: u64 {
  year         | 31_557_600
  day          | 86_400
  hour         | 3600
  minute       | 60
}

// Rounds down to the largest unit that fits. Returns none for less than a minute.
fn waiting_time(seconds: Nat) -> Text? {
  for unit in TimeUnit.all {
    division = seconds.div_rem(Nat.from_u64(unit.seconds)) else panic("no unit is 0 seconds long")
    if not division.quotient.is_zero() { return quantity(division.quotient, unit.name) }
  }

  none
}
