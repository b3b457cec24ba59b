// Prints a command's output, or saves it to `--out`.
import cli
import io
import sockets
import tasks
import ./failures { Failure }

pub fn print(output: [u8]) { print_pieces(add => add(output)) }

pub fn print_pieces(fill: fn(fn([u8]) fails io.Error) fails io.Error) {
  io.with_stdout(fill) catch e { fail Failure.output_lost("{e}") }
}

// What `--out` really is. That can change while a command kneads, so make one when it's needed.
pub type Target { path: Path, occupant: Occupant, is_standard_output: Bool }

// What the path leads to. A stream is anything but a regular file, such as a pipe or a device.
type Occupant = nothing | file(io.Stat) | stream(io.Stat) | unknown(io.Error)

pub fn Target.new(out: cli.File) -> Target {
  // `io.save_or_print` prints for just these names, whatever they lead to.
  is_standard_output = out.text() is "/dev/stdout" | "/dev/fd/1"
  Target { path: out.path(), occupant: occupant_of(out.path()), is_standard_output }
}

fn occupant_of(path: Path) -> Occupant {
  existing = io.stat(path) catch e { return :unknown(e) }
  stat = existing else return :nothing
  if stat.kind is :file { :file(stat) } else { :stream(stat) }
}

pub fn Target.refuse_to_overwrite(self, drawing: io.Stat) {
  match @occupant {
    :nothing => {}
    :file(stat) | :stream(stat) => if stat.is_same_file(drawing) {
      fail Failure.bad_request("--out would overwrite the drawing")
    }
    :unknown(e) => fail Failure.output_lost("{e}")
  }
}

// How long a save has to remove its partial file, before a signal ends the program anyway.
const time_to_clean_up = 5s

// A signal makes the save fail, which removes its partial file. It's only noticed when `fill` calls
// `add` or `stop_if_signaled`, so `fill` mustn't work for long between those calls.
pub fn Target.save(self, fill: fn(fn([u8]) fails io.Error) fails io.Error) {
  // A stream has no partial file, and a write that's stuck on one would hold up a signal.
  if @occupant is :stream(_) {
    io.save_or_print(@path, fill) catch e { fail Failure.output_lost("{e}") }
    return
  }

  (problem, received) = sockets.until_signal([:int, :term, :hup], time_to_clean_up, () => {
    io.save_or_print(@path, add => fill(piece => {
      @stop_if_signaled()
      add(piece)
    })) catch e {
      return some(e)
    }

    none
  })

  if received is some(signal) { fail Failure.interrupted(signal) }
  if problem is some(e) { fail Failure.output_lost("{e}") }
}

// Fails if a signal has come during the save.
pub fn Target.stop_if_signaled(self) {
  if not tasks.yield_now() { fail io.error(@path, :canceled) }
}

// Prints a line about what was saved, where it can't become a part of it.
pub fn Target.print_summary(self, line: Str) {
  if @is_standard_output { io.print_error(line) } else { print("{line}\n") }
}
