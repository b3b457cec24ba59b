// Tells a visitor about a recipe's cycles, and when the drawing comes back.
import big { Nat }
import ./canvases { Canvas }
import ./cycles { Cycles }
import ./geometry { Side, is_first_return }
import ./lookalikes
import ./multiples { AnyCount }
import ./quantities { quantity }
import ./recipes { Step }

const cycle_lengths_listed = 8

spec fn announcement(count: Int) -> [u8] {
  "Every pixel is first home after ".bytes
    + signed_decimal(count)
    + if count == 1 { " round.\n".bytes } else { " rounds.\n".bytes }
}

spec fn reappearance(lookalike: Int, home: Int) -> [u8] {
  opaque

  if lookalike == home { return "The drawing doesn't reappear any sooner.\n".bytes }
  "The drawing reappears after ".bytes
    + signed_decimal(lookalike)
    + (if lookalike == 1 { " round" } else { " rounds" }).bytes
    + ", with pixels of one color swapped.\n".bytes
}

// The text says when every pixel is first home, and is right.
pub spec fn announces_return(text: [u8], recipe: [Step], side: Side) -> Bool {
  opaque

  any k: AnyCount {
    is_first_return(recipe, side, k.count)
      and any at in 0..text.size { appears_at(text, announcement(k.count), at) }
  }
}

pub proof fn still_announces(before: [u8], text: [u8], after: [u8], recipe: [Step], side: Side) {
  require announces_return(text, recipe, side)

  claim announces_return(before + text + after, recipe, side)

  prove every k: AnyCount {
    every at in 0..text.size {
      if appears_at(text, announcement(k.count), at) {
        appears_at(before + text + after, announcement(k.count), before.size + at)
      }
    }
  }
}

pub fn report(drawing: Canvas, recipe: [Step]) -> Text {
  claim announces_return(result, recipe, drawing.side)
  claim result.ends_with(return_text(drawing, Cycles.of(recipe, drawing.side)))

  found = Cycles.of(recipe, drawing.side)
  heading = "Recipe {recipes.text(recipe)} on {drawing.side} x {drawing.side} pixels"
  cycles_text = "{heading}\n\n{census_table(found.census())}\n"
  forecast = return_text(drawing, found)
  proof still_announces(cycles_text, forecast, [], recipe, drawing.side)
  cycles_text + forecast
}

pub fn return_text(drawing: Canvas, found: Cycles) -> Text {
  claim announces_return(result, found.route.recipe, found.route.side)
  claim result.bytes.ends_with(
    reappearance(lookalikes.first_round(found, drawing).value(), found.return_count().value())
  )

  home = found.return_count()
  lookalike = lookalikes.first_round(found, drawing)
  var text = "Every pixel is first home after {quantity(home, "round")}.\n"
  if waiting_time(home) is some(wait) { text.add("At a round a second, that's at least {wait}.\n") }

  text.add(lookalike_text(lookalike, home))
  prove appears_at(text, announcement(AnyCount { count: home.value() }.count), 0)
  text
}

fn lookalike_text(lookalike: Nat, home: Nat) -> Text {
  claim result.bytes == reappearance(lookalike.value(), home.value())

  if lookalike.compare(home) == 0 { return "The drawing doesn't reappear any sooner.\n" }
  "The drawing reappears after {quantity(lookalike, "round")}, with pixels of one color swapped.\n"
}

fn census_table(census: Map<Int, Int>) -> Text {
  longest_first = census.entry_list().sorted_by(entry => -entry.key)
  var table = "cycle length      cycles\n"
  for entry in longest_first.first_items(cycle_lengths_listed) {
    table.add("{"{entry.key}".pad_start(12)}{"{entry.value}".pad_start(12)}\n")
  }

  unlisted = census.size - cycle_lengths_listed
  if unlisted > 0 {
    table.add("and {unlisted.with_noun("shorter length", "shorter lengths")}\n")
  }

  table
}

table TimeUnit | seconds: u64 {
  year         | 31_557_600
  day          | 86_400
  hour         | 3600
  minute       | 60
}

// Rounds down to the largest unit that fits. Returns none for less than a minute.
fn waiting_time(seconds: Nat) -> Text? {
  for unit in TimeUnit.all {
    division = seconds.div_rem(Nat.from_u64(unit.seconds)) else panic("no unit is 0 seconds long")
    if not division.quotient.is_zero() { return quantity(division.quotient, unit.name) }
  }

  none
}
