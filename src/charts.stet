// Charts how evenly a recipe spreads the colors, and says what that shows.
import ./canvases { Canvas }
import ./cycles { Cycles }
import ./mixing { Measure, Percent, Reading, Tracer }
import ./recipes { Step }
import ./predictions
import ./verdicts { RegionState, Verdict }

pub type Rounds = Int where 1 <= it <= Size.max_items()

pub fn chart(drawing: Canvas, recipe: [Step], rounds: Rounds, measure: Measure) -> Text {
  claim result.ends_with(verdict_text(mixing.survey(drawing, recipe, rounds, measure), measure))

  readings = mixing.survey(drawing, recipe, rounds, measure)
  var report = heading(drawing, measure)
  report.add(line("round", [column_title(recipes.text(recipe), wide)]))
  for round, reading in readings {
    report.add(line("{round}", [column(reading, measure, wide)]))
  }

  "{report}\n{verdict_text(readings, measure)}"
}

// Charts a recipe twice, side by side: once with every layering a fold, and once a stack.
pub fn comparison(drawing: Canvas, recipe: [Step], rounds: Rounds, measure: Measure) -> Text {
  claim predictions.announces_return(result, recipes.layered_by(recipe, :fold), drawing.side)
  claim predictions.announces_return(result, recipes.layered_by(recipe, :stack), drawing.side)

  folding = recipes.layered_by(recipe, :fold)
  stacking = recipes.layered_by(recipe, :stack)
  folded = mixing.survey(drawing, folding, rounds, measure)
  stacked = mixing.survey(drawing, stacking, rounds, measure)
  var report = heading(drawing, measure)
  report.add(line("round", [column_title("folding", narrow), column_title("stacking", narrow)]))
  for round in 0..=rounds {
    report.add(line("{round}", [
      column(folded[round], measure, narrow),
      column(stacked[round], measure, narrow),
    ]))
  }

  folds = outcome_text(drawing, folding, folded, measure)
  stacks = outcome_text(drawing, stacking, stacked, measure)
  ending = "\n{winner_text(verdicts.judge(folded), verdicts.judge(stacked))}\n"
  report.add("\nFolding ")
  proof predictions.still_announces(
    report,
    folds,
    "\nStacking ".bytes + stacks.bytes + ending.bytes,
    folding,
    drawing.side,
  )
  report.add("{folds}\nStacking ")
  "{report}{stacks}{ending}"
}

fn outcome_text(drawing: Canvas, recipe: [Step], readings: [Reading], measure: Measure) -> Text {
  claim predictions.announces_return(result, recipe, drawing.side)

  verdict = "({recipes.text(recipe)})\n{verdict_text(readings, measure)}"
  forecast = predictions.return_text(drawing, Cycles.of(recipe, drawing.side))
  proof predictions.still_announces(verdict, forecast, [], recipe, drawing.side)
  verdict + forecast
}

fn winner_text(folded: Verdict, stacked: Verdict) -> Text {
  match (folded, stacked) {
    (:even_from_the_start, _) | (_, :even_from_the_start) => "This measure can't tell them apart."
    (:unmixed(_), :unmixed(_)) => "Neither mixes every region in these rounds."
    (:mixed(_), :unmixed(_)) => "Only folding mixes every region in these rounds."
    (:unmixed(_), :mixed(_)) => "Only stacking mixes every region in these rounds."
    (:mixed(folds), :mixed(stacks)) if folds < stacks =>
      "Folding mixes {rounds_text(stacks - folds)} sooner."
    (:mixed(folds), :mixed(stacks)) if stacks < folds =>
      "Stacking mixes {rounds_text(folds - stacks)} sooner."
    (:mixed(_), :mixed(_)) => "Folding and stacking mix equally soon."
  }
}

fn heading(drawing: Canvas, measure: Measure) -> Text {
  """
    Spread of {measure.tracer} over {measure.grid} x {measure.grid} regions of a {drawing.side} x {drawing.side} drawing
    A region is unmixed if it's more than {measure.tolerance}% uneven.


    """
}

// With bars of these widths, one column or two fit on a terminal that's 80 wide.
const wide = 50
const narrow = 17

fn line(round: Str, columns: [Text]) -> Text {
  "{round.pad_start(5)}  {columns.join("  ").trim_end()}\n"
}

fn column_title(title: Str, width: Int) -> Text { "{title.pad_end(width)} even unmixed     " }

// What a chart says of a round that repeats the start, in that round's line and in the verdict.
data RepeatWording { mark: Str, verdict: Str }

// Only the drawing is ever "back". The origins can repeat while it's still scrambled.
table repeat_wording(tracer: Tracer) -> RepeatWording {
  :colors  => RepeatWording { mark: "back", verdict: "It's back" }
  :origins => RepeatWording { mark: "loop", verdict: "This chart loops" }
}

fn column(reading: Reading, measure: Measure, width: Int) -> Text {
  evenness = "{reading.evenness}%".pad_start(5)
  unmixed = "{reading.unmixed_count()}".pad_start(7)
  note = if reading.repeats_start { repeat_wording(measure.tracer).mark } else { "    " }
  "{bar(reading.evenness, width)}{evenness} {unmixed} {note}"
}

const partial_blocks: List<Text> = ["", "▏", "▎", "▍", "▌", "▋", "▊", "▉"]

fn bar(length: Percent, width: Int) -> Text {
  eighths = length * width * 8 / 100
  "█".repeat(eighths / 8) + partial_blocks[eighths % 8] + "·".repeat(width - eighths.ceil_div(8))
}

fn verdict_text(readings: [Reading], measure: Measure) -> Text {
  claim result.starts_with("UNMIXED")
    == every reading in readings { verdicts.has_unmixed_region(reading) }
  claim result.starts_with("MIXED") == (verdicts.judge(readings) is :mixed(_))

  match verdicts.judge(readings) {
    :even_from_the_start => """
      NO VERDICT: every region is even before any kneading.
      Try --measure origins, or a finer --grid.

      """
    :mixed(first_round) => {
      mixed_rounds = readings.count(reading => reading.unmixed_count() == 0)
      "MIXED: all regions are first mixed in round {first_round}, and are so in {mixed_rounds} of {rounds_text(readings.size - 1)}.\n"
    }
    :unmixed(best_round) => unmixed_text(readings, best_round, measure)
  }
}

// Unlike the count for a return, this has commas, as in "1,200 rounds".
fn rounds_text(count: Int) -> Text { count.with_noun("round", "rounds") }

table symbol(state: RegionState) -> Str {
  :mixed       => "."
  :unmixed     => "+"
  :never_mixed => "#"
}

fn unmixed_text(readings: [Reading], best_round: Int, measure: Measure) -> Text {
  claim result.starts_with("UNMIXED")

  states = verdicts.region_states(readings, best_round)
  unmixed = readings[best_round].unmixed_count()
  var text = "UNMIXED: at best, in round {best_round}, it leaves {unmixed} of {states.size} regions unmixed.\n"
  for row in states.chunks(measure.grid) {
    text.add("    {row.map(state => symbol(state)).join(" ")}\n")
  }

  text.add("(. mixed, + mixed only in other rounds, # mixed in no round)\n")
  text.add(
    if readings.find_where(reading => reading.repeats_start) is some(period) {
      "{repeat_wording(measure.tracer).verdict} after {rounds_text(period)}, so no more kneading could mix it.\n"
    } else {
      "That covers {rounds_text(readings.size - 1)}. More might still mix it.\n"
    }
  )

  text
}
