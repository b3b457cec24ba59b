// Tests `run`, and the counts that it takes.
import random
import server/scenarios { CommandResult, read_file, run_command }
import /src/main { SmallSide, count_after, printed, refusal, with_tool }
import /src/multiples
import /src/recipes { Step }
import ./drawings { face, letters }

test "run kneads a drawing, and --backward restores it" with scenarios {
  with_tool(() => {
    expect run_command("run - fold", input: letters)
      == CommandResult { stdout: "plok\nhdgc\naebf\nimjn\n" }
    expect run_command("run letters fold -n 0") == CommandResult { stdout: letters }
    expect run_command("run letters fold,turn,cut:1/4 -n 3 -o mixed") == CommandResult {}
    expect read_file("mixed") != letters
    expect run_command("run mixed fold,turn,cut:1/4 -n 3 --backward")
      == CommandResult { stdout: letters }
  })
}

test "run undoes a recipe with spaces in it, on an odd side with CR LF" with scenarios {
  mixed = "dajcv\r\nmgtih\r\nfupnw\r\neqxsr\r\nklboy\r\n"
  with_tool(() => {
    expect run_command("run - 'stack, cut:2/5 turn,fold' -n 3 --backward", input: mixed)
      == printed("abcde\nfghij\nklmno\npqrst\nuvwxy")
  })
}

test "run keeps each color's count, can be undone, and is first home when predict says" (
  side: SmallSide,
  a: Step,
  b: Step,
  rounds: u64,
) with scenarios {
  recipe = recipes.text([a, b])

  // No two pixels are alike, so the drawing is back only when every one is home.
  rows =
    List.filled_by(side, y => List.filled_by(side, x => "{Char(u8('!' + y * side + x))}").join(""))
  drawing = "{rows.join("\n")}\n"
  with_tool(() => {
    mixed = run_command("run - {recipe} -n {rounds}", input: drawing).stdout
    expect mixed.bytes.sorted() == drawing.bytes.sorted()
    expect run_command("run - {recipe} -n {rounds} --backward", input: mixed).stdout == drawing

    prediction = run_command("predict - {recipe}", input: drawing).stdout
    home = count_after("first home after ", prediction).to_int() else panic("the count is a number")
    for prime in multiples.prime_factors(u32(home)) {
      expect run_command("run - {recipe} -n {home / prime}", input: drawing).stdout != drawing
    }

    expect run_command("run - {recipe} -n {home}", input: drawing).stdout == drawing
  })
}

test "run takes any number of rounds" with scenarios {
  with_tool(() => {
    expect run_command("run letters turn -n 1000000000000000000000000000001")
      == CommandResult { stdout: "miea\nnjfb\nokgc\nplhd\n" }
    expect run_command("run letters turn -n -1").exit_code == 2
  })
}

test "run takes a count of more than 5,000 digits" with scenarios {
  (count, mixed) = ("1" + "0".repeat(5000), ".##.#+\n##+.o#\n#.....\n#####.\n#..+o.\n.###+.\n")
  with_tool(() => {
    expect run_command("run - fold -n {count}", input: face) == CommandResult { stdout: mixed }
    expect run_command("run - fold -n {count} --backward", input: mixed)
      == CommandResult { stdout: face }
  })
}

test "a count is nothing but digits" with scenarios {
  count = each("", "+3", "-0", "1.0", "1_000", "1".repeat(6000) + "x")
  with_tool(() => {
    expect run_command("run letters fold -n '{count}'")
      == refusal(2, "--rounds must be a whole number, 0 or more (see --help)")
  })
}

// Linux passes no longer argument. The longest count that `predict` could announce, for cycles that
// share 2^30 pixels, has under 70,000 digits.
type Digits = Int where 1 <= it < 1 << 17

test "a count of any length kneads as far as what's left after its whole returns" (
  digits: Digits,
  seed: u64,
  is_backward: Bool,
) with scenarios {
  var rng = random.new(seed), count = "", left_over = 0
  for _ in 0..digits {
    digit = rng.below(10)
    count.add_int(digit)
    left_over = (10 * left_over + digit) % 9240  // That's when the face is first home.
  }

  command = if is_backward { "run - fold --backward" } else { "run - fold" }
  with_tool(() => {
    expect run_command("{command} -n {count}", input: face)
      == CommandResult { stdout: run_command("{command} -n {left_over}", input: face).stdout }
  })
}
