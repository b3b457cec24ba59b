// Charts how evenly a recipe spreads the colors, and says what that shows.
import ./kneading { Dough }
import ./mixing { Measure, Percent, Reading }
import ./recipes { Step }
import ./verdicts { RegionState }

pub type Rounds = Size where it >= 1

pub fn chart(drawing: Dough, recipe: [Step], rounds: Rounds, measure: Measure) -> Text {
  readings = mixing.survey(drawing, recipe, rounds, measure)
  width = 50
  var report =
    "{heading(drawing, measure)}\nround  {recipes.text(recipe).pad_end(width)} {figure_titles}\n"
  for round, reading in readings {
    note = if reading.is_back { "  back" } else { "" }
    report.add("{"{round}".pad_start(5)}  {bar_and_figures(reading, width)}{note}\n")
  }

  "{report}\n{verdict_text(readings, measure)}"
}

fn heading(drawing: Dough, measure: Measure) -> Text {
  """
    Spread of {measure.tracer} over {measure.grid} x {measure.grid} regions of a {drawing.side} x {drawing.side} drawing
    A region is unmixed if it's more than {measure.tolerance}% uneven.

    """
}

const figure_titles = "even unmixed"

fn bar_and_figures(reading: Reading, width: Int) -> Text {
  evenness = "{reading.evenness}%".pad_start(5)
  unmixed = "{reading.unmixed_count()}".pad_start(7)
  "{bar(reading.evenness, width)}{evenness} {unmixed}"
}

const partial_blocks: List<Text> = ["", "▏", "▎", "▍", "▌", "▋", "▊", "▉"]

fn bar(length: Percent, width: Int) -> Text {
  eighths = length * width * 8 / 100
  "█".repeat(eighths / 8) + partial_blocks[eighths % 8] + "·".repeat(width - eighths.ceil_div(8))
}

fn verdict_text(readings: [Reading], measure: Measure) -> Text {
  match verdicts.judge(readings) {
    :even_from_the_start => """
      NO VERDICT: every region is even before any kneading.
      Try --measure origins, or a finer --grid.

      """
    :mixed(first_round) => {
      mixed_rounds = readings.count(reading => reading.unmixed_count() == 0)
      "MIXED: all regions are first mixed in round {first_round}, and are so in {mixed_rounds} of {rounds_text(readings.size - 1)}.\n"
    }
    :unmixed(best_round) => unmixed_text(readings, best_round, measure)
  }
}

fn rounds_text(count: Int) -> Text { count.with_noun("round", "rounds") }

table symbol(state: RegionState) -> Str {
  :mixed       => "."
  :unmixed     => "+"
  :never_mixed => "#"
}

fn unmixed_text(readings: [Reading], best_round: Int, measure: Measure) -> Text {
  states = verdicts.region_states(readings, best_round)
  unmixed = readings[best_round].unmixed_count()
  var text = "UNMIXED: at best, in round {best_round}, it leaves {unmixed} of {states.size} regions unmixed.\n"
  for row in states.chunks(measure.grid) {
    text.add("    {row.map(state => symbol(state)).join(" ")}\n")
  }

  text.add("(. mixed, + mixed only in other rounds, # mixed in no round)\n")
  text.add(
    if readings.find_where(reading => reading.is_back) is some(period) {
      "It's back after {rounds_text(period)}, so no more kneading could mix it.\n"
    } else {
      "That covers {rounds_text(readings.size - 1)}. More might still mix it.\n"
    }
  )

  text
}
