// Tests how the commands read a drawing, and how they refuse a damaged one.
import sim
import server/scenarios { CommandResult, read_file_bytes, run_command, write_file }
import /src/main { refusal, with_tool }
import ./drawings { face, flat_ppm }

test "a large picture is read in bands, and written as it was" with scenarios {
  // With 300, each band has a palette, but there are too many colors for the whole to have one.
  (side, colors) = (210, each(2, 17, 300, 44_100))
  var file = copy "P6\n{side} {side}\n255\n".bytes
  for at in 0..side * side {
    file.extend(u32(at * colors / (side * side) * 379).be_bytes()[1..])
  }

  with_tool(() => {
    write_file("large", file)
    expect run_command("run large flip,flip -o same") == CommandResult {}
    expect read_file_bytes("same") == file
  })
}

test "a drawing that's saved again while it's read isn't half old and half new" with scenarios {
  side = each(200, 210)  // The first is read whole, and the second in bands.
  (before, after) = (flat_ppm(side, "a"), flat_ppm(side, "b"))
  operation = each(1..=20)
  with_tool(() => {
    write_file("drawing", before)
    (outcome, save) = sim.pause_at_file_operation(
      operation,
      1m,
      () => run_command("run drawing fold"),
      _ => write_file("drawing", after),
    )

    if operation == 20 { expect save is none }  // So no operation was left out.
    expect (outcome.exit_code, outcome.stderr) == (0, "")
    expect (outcome.stdout.count("a"), outcome.stdout.count("b")) is (0, _) | (_, 0)
    expect outcome.stdout.size == before.size
  })
}

test "an empty line is named, and no sound line is blamed" with scenarios {
  (arguments, drawing, line) =
    each(("predict - fold", "{face}\n", 7), ("run - flip", "abc\r\n\r\ndef\r\n\r\nghi\r\n", 2))

  with_tool(() => {
    expect run_command(arguments, input: drawing) == refusal(1, "-: line {line} is empty")
  })
}

test "a wrong recipe is named before an empty line, and that before a later tab" with scenarios {
  with_tool(() => {
    write_file("bad.txt", "ab\ncd\ne\t\n\n")
    expect run_command("run bad.txt fold") == refusal(1, "bad.txt: line 4 is empty")

    outcome = run_command("run bad.txt fold,knit")
    expect (outcome.exit_code, outcome.stdout) == (2, "") and outcome.stderr.contains("knit")
  })
}

test "an accent isn't kneaded off its letter, and a square of hearts isn't called uneven"
    with scenarios {
  drawing = each("e\u{301}a\nabc\nabc\n", "❤\u{fe0f}⬛\n⬛❤\u{fe0f}\n")
  with_tool(() => {
    expect run_command("run - turn", input: drawing) == refusal(
      1,
      "-: line 1 has a character that's invisible or joins another, as a loose accent or a part of an emoji does",
    )
  })
}
