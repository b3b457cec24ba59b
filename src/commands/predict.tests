// Tests what `predict` prints.
import server/scenarios { run_command }
import /src/main { printed, with_tool }
import ./drawings { dot_on_page }

test "predict tells every pixel's return from the drawing's" with scenarios {
  with_tool(() => {
    expect run_command("predict - turn", input: "#..\n.#.\n..#\n") == printed("""
      Recipe turn on 3 x 3 pixels

      cycle length      cycles
                 4           2
                 1           1

      Every pixel is first home after 4 rounds.
      The drawing reappears after 2 rounds, with pixels of one color swapped.
      """)

    expect run_command("predict letters stack").stdout
      .ends_with("home after 8 rounds.\nThe drawing doesn't reappear any sooner.\n")
  })
}

test "predict lists the longest cycles, and says how long the wait would be" with scenarios {
  with_tool(() => {
    expect run_command("predict - fold", input: dot_on_page(12)) == printed("""
      Recipe fold on 12 x 12 pixels

      cycle length      cycles
                40           1
                23           1
                17           1
                13           1
                12           1
                11           1
                 7           2
                 5           1
      and 3 shorter lengths

      Every pixel is first home after 46966920 rounds.
      At a round a second, that's at least 1 year.
      The drawing reappears after 40 rounds, with pixels of one color swapped.
      """)
  })
}
