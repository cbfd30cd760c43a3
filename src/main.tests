// Tests the command's input, output and exit codes. Each rule's examples are in command/.
import server/scenarios { CommandResult, run_command, start_command }
import ./command/harness { clear_deck, with_tool }
import ./printed_reports { check_report }
import ./random_decks { Sample, mixed_load, sample, some_vehicles }

const clear_report = """
  Turku (T), by ramp 1: 1 unloaded, 0 blocked

      1       10
      ##########
    1 #[1>.....#
      #-::::---#
    2 #........1
      ##########

    Departure order
      #1  lane 1, columns 2-4  to lane 2 at column 5

  Key: [1=> leaves here   X2X> is blocked   !3!> is in the way   [ABC> stays aboard
  1 vehicle: 1 unloaded, 0 blocked

  """

test "reads a file or standard input, and exits with 0 if every vehicle gets off" with scenarios {
  with_tool(() => {
    expected = CommandResult { stdout: clear_report }
    expect run_command("clear.deck") == expected
    expect run_command("", input: clear_deck) == expected
    expect run_command("-", input: clear_deck) == expected
  })
}

test "a reader that goes away ends the tool with 141" with scenarios {
  with_tool(() => {
    process = start_command("clear.deck")
    process.close_output()
    expect process.wait_for_exit(1m) == 141
  })
}

// Checks the whole report, and that the exit code is 1 just if that lists a blocked vehicle.
fn check_run(drawn: Sample, args: Str, shunting: Shunting) {
  with_tool(() => {
    result = run_command(args, input: drawn.sketch())
    pages = check_report(drawn, result.stdout, shunting)
    expect result.exit_code == if pages.all(page => page.blocked.is_empty()) { 0 } else { 1 }
    expect result.stderr == ""
  })
}

test "prints a true report, and exits with 1 just if it lists a blocked vehicle" (seed: u64)
    with scenarios {
  check_run(sample(seed), "", :off)
}

test "with shunts too, prints a true report, and exits with 1 just if a vehicle is blocked" (
  seed: u64,
) with scenarios {
  drawn = if each(false, true) { mixed_load(seed) } else { sample(seed) }
  kept = some_vehicles(drawn, seed)
  keep = if kept.is_empty() { "" } else { " --keep {kept.map(id => "{id + 1}").join(",")}" }
  check_run(drawn, "--shunt{keep}", :on(kept))
}
