// Tests the limit on the rounds of `show`, `chart` and `compare`.
import server/scenarios { run_command }
import /src/main { refusal, with_tool }
import ./drawings { dot_on_page, flat_ppm, letter_f, letters }

test "more rounds than memory could hold are refused" with scenarios {
  command = each("show", "chart", "compare")
  rounds = each(1_000_001, 100_000_000_000)
  with_tool(() => {
    expect run_command("{command} letters fold -n {rounds}")
      == refusal(2, "--rounds can be at most 1000000 here")
  })
}

test "large frames and fine grids allow fewer rounds" with scenarios {
  (text, ppm) = (("a".repeat(64) + "\n").repeat(64), flat_ppm(64, "a"))
  (arguments, input, limit) = each(
    ("show - fold", text, 65_536),
    ("show - fold", ppm, 4096),
    ("chart - fold --grid 64", text, 262_144),
  )

  with_tool(() => {
    expect run_command("{arguments} -n {limit + 1}", input: input)
      == refusal(2, "--rounds can be at most {limit} here")
  })
}

test "the limit on rounds counts both parts" with scenarios {
  (input, limit) = each(
    (letter_f, 335_544),
    (dot_on_page(24), 233_016),
    (flat_ppm(20, "a"), 20_971),
    (letters, 1_000_000),
  )

  with_tool(() => {
    expect run_command("show - fold --return -n {limit + 1}", input: input)
      == refusal(2, "--rounds can be at most {limit} here")
  })
}
