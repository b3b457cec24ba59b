// Runs the real main on a simulated machine. The tests that use these helpers are in commands/,
// with a file for each subject.
import server/scenarios { CommandResult, run_command }
import ./commands/drawings { letters }

// The machine starts with one file, "letters".
pub fn with_tool(scene: fn()) {
  scenarios.run(main, autostart: false, files: [("letters", letters)], scene)
}

pub fn printed(lines: Str) -> CommandResult { CommandResult { stdout: "{lines}\n" } }

pub fn refusal(exit_code: u8, message: Str) -> CommandResult {
  CommandResult { exit_code, stderr: "knead: {message}\n" }
}

pub type SmallSide = Int where 2 <= it <= 9

pub fn count_after(words: Str, report: Str) -> Text {
  (_, rest) = report.cut_text(words)
  (rest else panic("the report has no count")).cut(' ').0
}

test "each exit code" with scenarios {
  with_tool(() => {
    expect run_command("run x fold") == refusal(1, "\"x\": no such file or folder")
    expect run_command("run - fold", input: "ab\nc\n")
      == refusal(1, "-: the drawing isn't square: it's 2 high, but line 2 is 1 wide")
    expect run_command("run letters ,") == refusal(2, "the recipe has no steps")
    expect run_command("run letters fold -o nowhere/mixed").exit_code == 3
  })
}
