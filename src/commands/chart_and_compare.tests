// Tests what `chart` and `compare` print.
import sim
import server/scenarios { run_command }
import /src/main { SmallSide, count_after, printed, refusal, with_tool }
import /src/mixing
import /src/recipes { Step }

test "chart judges by the measure that's chosen" with scenarios {
  checkers = "#.#.\n.#.#\n#.#.\n.#.#\n"
  (arguments, verdict) = each(
    ("turn --grid 2", "NO VERDICT"),
    ("turn", "UNMIXED: at best, in round 1, it leaves 16 of 16"),
    ("turn --grid 2 --measure origins", "UNMIXED: at best, in round 1, it leaves 4 of 4"),
    (
      "stack --grid 2 --measure origins",
      "MIXED: all regions are first mixed in round 2, and are so in 6 of 24",
    ),
    (
      "stack --grid 2 --measure origins --tolerance 70",
      "MIXED: all regions are first mixed in round 1,",
    ),
  )

  with_tool(() => {
    expect run_command("chart - {arguments}", input: checkers).stdout.contains("\n{verdict}")
  })
}

test "chart maps the regions of a grid that doesn't divide the side" with scenarios {
  drawing = "###....\n".repeat(7)
  with_tool(() => {
    expect run_command("chart - stack --grid 3 --tolerance 25 -n 2", input: drawing) == printed("""
      Spread of colors over 3 x 3 regions of a 7 x 7 drawing
      A region is unmixed if it's more than 25% uneven.

      round  stack                                              even unmixed
          0  ████████████▌·····································  25%       6
          1  ███████████·······································  22%       8
          2  █████████████████████████·························  50%       5

      UNMIXED: at best, in round 2, it leaves 5 of 9 regions unmixed.
          # # #
          + # .
          . . .
      (. mixed, + mixed only in other rounds, # mixed in no round)
      That covers 2 rounds. More might still mix it.
      """)
  })
}

test "a region is at least a pixel, and a chart at least a round" with scenarios {
  with_tool(() => {
    expect run_command("chart letters fold --grid 5")
      == refusal(2, "--grid can be at most the drawing's side, 4")
    expect run_command("chart letters fold -n 0").exit_code == 2
    expect run_command("chart - fold", input: "x").stdout.contains("NO VERDICT")
  })
}

test "compare sets folding beside stacking" with scenarios {
  with_tool(() => {
    expect run_command("compare - --grid 2 -n 5", input: "##..\n".repeat(4)) == printed("""
      Spread of colors over 2 x 2 regions of a 4 x 4 drawing
      A region is unmixed if it's more than 25% uneven.

      round  folding           even unmixed       stacking          even unmixed
          0  ·················   0%       4       ·················   0%       4
          1  ·················   0%       4       ·················   0%       4
          2  █████████████████ 100%       0       █████████████████ 100%       0
          3  █████████████████ 100%       0       █████████████████ 100%       0
          4  █████████████████ 100%       0       ·················   0%       4
          5  ·················   0%       4 back  ·················   0%       4

      Folding (fold)
      MIXED: all regions are first mixed in round 2, and are so in 3 of 5 rounds.
      Every pixel is first home after 5 rounds.
      The drawing doesn't reappear any sooner.

      Stacking (stack)
      MIXED: all regions are first mixed in round 2, and are so in 2 of 5 rounds.
      Every pixel is first home after 8 rounds.
      The drawing doesn't reappear any sooner.

      Folding and stacking mix equally soon.
      """)

    expect run_command("compare letters turn")
      == refusal(2, "the recipe has no fold or stack to compare")
  })
}

test "compare says which mixes sooner" with scenarios {
  (halves, options) = ("######......\n".repeat(12), "--grid 3 --tolerance 25 -n 6")
  with_tool(() => {
    expect run_command("compare - stack,cut:1/3 {options}", input: halves) == printed("""
      Spread of colors over 3 x 3 regions of a 12 x 12 drawing
      A region is unmixed if it's more than 25% uneven.

      round  folding           even unmixed       stacking          even unmixed
          0  █████▌···········  33%       6       █████▌···········  33%       6
          1  █████▌···········  33%       6       █████▌···········  33%       6
          2  █████▌···········  33%       9       ███████████▏·····  66%       6
          3  ███████████▏·····  66%       3       ██████████████···  83%       0
          4  ██████████████···  83%       0       ███████████████▍·  91%       0
          5  ███████████████▍·  91%       0       █████████████▌···  80%       2
          6  ███████████▋·····  69%       6       ██████████████···  83%       1

      Folding (fold,cut:1/3)
      MIXED: all regions are first mixed in round 4, and are so in 2 of 6 rounds.
      Every pixel is first home after 2280 rounds.
      At a round a second, that's at least 38 minutes.
      The drawing doesn't reappear any sooner.

      Stacking (stack,cut:1/3)
      MIXED: all regions are first mixed in round 3, and are so in 2 of 6 rounds.
      Every pixel is first home after 240240 rounds.
      At a round a second, that's at least 2 days.
      The drawing doesn't reappear any sooner.

      Stacking mixes 1 round sooner.
      """)
  })
}

test "under the default measure, a drawing is said to be back" with scenarios {
  with_tool(() => {
    expect run_command("chart letters flip --grid 2 -n 2") == printed("""
      Spread of colors over 2 x 2 regions of a 4 x 4 drawing
      A region is unmixed if it's more than 25% uneven.

      round  flip                                               even unmixed
          0  ██████████········································  20%       4
          1  ██████████········································  20%       4
          2  ██████████········································  20%       4 back

      UNMIXED: at best, in round 1, it leaves 4 of 4 regions unmixed.
          # #
          # #
      (. mixed, + mixed only in other rounds, # mixed in no round)
      It's back after 2 rounds, so no more kneading could mix it.
      """)
  })
}

test "with --measure origins, a chart loops, and isn't said to be back" with scenarios {
  options = "--measure origins --grid 2"
  with_tool(() => {
    expect run_command("chart letters fold,turn,cut {options} -n 4") == printed("""
      Spread of origins over 2 x 2 regions of a 4 x 4 drawing
      A region is unmixed if it's more than 25% uneven.

      round  fold,turn,cut                                      even unmixed
          0  ··················································   0%       4
          1  ████████████████▌·································  33%       4
          2  ··················································   0%       4 loop
          3  ████████████████▌·································  33%       4
          4  ··················································   0%       4 loop

      UNMIXED: at best, in round 1, it leaves 4 of 4 regions unmixed.
          # #
          # #
      (. mixed, + mixed only in other rounds, # mixed in no round)
      This chart loops after 2 rounds, so no more kneading could mix it.
      """)

    expect run_command("compare letters fold,turn,cut {options} -n 2") == printed("""
      Spread of origins over 2 x 2 regions of a 4 x 4 drawing
      A region is unmixed if it's more than 25% uneven.

      round  folding           even unmixed       stacking          even unmixed
          0  ·················   0%       4       ·················   0%       4
          1  █████▌···········  33%       4       █████▌···········  33%       4
          2  ·················   0%       4 loop  ·················   0%       4

      Folding (fold,turn,cut)
      UNMIXED: at best, in round 1, it leaves 4 of 4 regions unmixed.
          # #
          # #
      (. mixed, + mixed only in other rounds, # mixed in no round)
      This chart loops after 2 rounds, so no more kneading could mix it.
      Every pixel is first home after 4 rounds.
      The drawing doesn't reappear any sooner.

      Stacking (stack,turn,cut)
      UNMIXED: at best, in round 1, it leaves 4 of 4 regions unmixed.
          # #
          # #
      (. mixed, + mixed only in other rounds, # mixed in no round)
      That covers 2 rounds. More might still mix it.
      Every pixel is first home after 4 rounds.
      The drawing doesn't reappear any sooner.

      Neither mixes every region in these rounds.
      """)

    expect run_command("chart letters flip,flip {options} -n 1").stdout
      .ends_with("This chart loops after 1 round, so no more kneading could mix it.\n")
  })
}

// Returns each recipe and round that a report calls "back", in a column or in a verdict.
fn called_back(report: Str, charted: [Text]) -> List<(Text, Text)> {
  var found = List<(Text, Text)>(), section = 0
  for line in report.lines() {
    if line.starts_with("Stacking (") { section = 1 }
    if line.contains("back after ") { found.push((charted[section], count_after("after ", line))) }
    for column, cell in line.split('%').list()[1..] {
      if cell.contains("back") { found.push((charted[column], line.trim().cut(' ').0)) }
    }
  }

  expect found.size == report.count("back")
  found
}

test "a round is called back only if run gives the drawing as it was" (
  side: SmallSide,
  a: Step,
  b: Step,
  tracer: mixing.Tracer,
) with scenarios {
  inks = sim.one_of(["#.", "#...", "abcdefghijklmnop"]).char_list()
  drawing = List
    .filled_by(side, _ => List.filled_by(side, _ => "{sim.one_of(inks)}").join("") + "\n")
    .join("")
  options = "--measure {tracer} --grid {1 + Sim.below(side)} -n 8"
  recipe = recipes.text([a, b])
  layered =
    [Step.fold, Step.stack].map(layer => recipes.text(recipes.layered_by([a, :fold], layer)))
  with_tool(() => {
    chart = run_command("chart - {recipe} {options}", input: drawing)
    comparison = run_command("compare - {layered[0]} {options}", input: drawing)
    expect (chart.exit_code, comparison.exit_code) == (0, 0)
    for (steps, round) in called_back(chart.stdout, [recipe])
        + called_back(comparison.stdout, layered) {
      expect run_command("run - {steps} -n {round}", input: drawing).stdout == drawing
    }
  })
}
