// ferry-deck [--by-lane] [--shunt [--keep 3,7]] [SKETCH]
import cli
import io
import system
import terminal
import ./keep_option { read_kept }
import ./report { write_report }
import ./sketch { read_sketch }
import ./voyage { Priority, Shunting, plan_voyage }

// Reads a sketch of a ferry's deck, and prints each port's departure order and blocked vehicles.
// Exits with 0 if every vehicle gets off, 1 if any is blocked, and 2 for a bad sketch or option.
data Options {
  sketch: cli.FileOrDash?,  // the sketch, which is otherwise read from standard input
  by_lane: Bool,  // list departures lane by lane; one that can't go yet waits for another round
  shunt: Bool,  // free trapped vehicles by driving others ashore, and backing them in again
  keep: List<Text>,  // never shunt the vehicles with these numbers, as in 3,7
} where shunt or keep.is_empty(), "--keep needs --shunt"

Options is cli.Cli { sketch as "SKETCH", keep as "--keep NUMBERS" }

fn main() -> u8 {
  options = cli.read<Options>("ferry-deck") catch e { return cli.report(e) }
  name = options.sketch?.file()?.text() else "standard input"

  bytes = io.reader_or_stdin(options.sketch?.path()).read_all() catch e { return stop(2, "{e}") }
  deck = read_sketch(bytes.utf8_lossy()) catch e {
    return stop(2, "{name}:{e.line}:{e.column}: {e.message}")
  }

  kept = read_kept(options.keep, deck.vehicles.size) catch e {
    return stop(2, "--keep: '{e.text}' isn't the number of a vehicle in this sketch")
  }

  shunting: Shunting = if options.shunt { :on(kept) } else { :off }
  priority: Priority = if options.by_lane { :by_lane } else { :by_distance }
  voyage = plan_voyage(deck, shunting, priority)
  report = write_report(deck, shunting, voyage, terminal.palette(:output))
  io.with_stdout(add => add(report)) catch e { return stop(3, "the output is incomplete: {e}") }

  if voyage.all(visit => visit.blocked.is_empty()) { 0 } else { 1 }
}

fn stop(exit_code: u8, message: Str) -> u8 {
  io.report(exit_code, "ferry-deck: {system.unquoted_line(message)}")
}
