// Tests that `--out` spares the drawing, and is saved whole or not at all.
import sim
import unix { SignalKind }
import server/scenarios {
  check_all_or_nothing, main_host, read_file, remove_file, run_command, start_command, write_file,
}
import /src/main { refusal, with_tool }
import ./drawings { letters }

test "the drawing is never overwritten" with scenarios {
  with_tool(() => {
    expect run_command("run letters fold -o ./letters")
      == refusal(2, "--out would overwrite the drawing")
    expect read_file("letters") == letters
  })
}

test "whatever fails, the output is saved whole or not at all" with scenarios {
  with_tool(() => check_all_or_nothing("run letters fold -o mixed"))
}

test "whatever fails, a film is saved whole or not at all" with scenarios {
  with_tool(() => {
    write_file("film.png", "an older film")
    check_all_or_nothing("film letters fold -n 0 --scale 32 -o film.png")
  })
}

fn files_on_disk() -> Map<Text, List<u8>> { main_host().edit_disk(disk => copy disk.files) }

test "a signal at any moment ends a command, and leaves the files as before or as after"
    with scenarios {
  command = each("run letters fold", "film letters fold -n 0 --scale 32")
  signal = each(SignalKind.int, :term, :hup)
  has_older = each(false, true)
  with_tool(() => {
    expect run_command("{command} -o out").exit_code == 0
    after = files_on_disk()
    for operation in 1..Int.max_value() {
      if has_older { write_file("out", "an older file") } else { remove_file("out") }
      before = files_on_disk()
      process = start_command("{command} -o out")
      (_, sent) = sim.pause_at_file_operation(
        operation,
        1m,
        () => process.wait_for_exit(3s),
        _ => process.signal(signal),
      )

      if sent is none {
        expect operation > 1 and process.exit_code() == 0
        break
      }

      expect (process.exit_code(), process.stderr()) == (Int(signal.exit_code()), "")
      expect files_on_disk() == before or files_on_disk() == after
    }
  })
}
