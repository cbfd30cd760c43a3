// These tests run the real main on a simulated machine.
import server/scenarios { CommandResult, run_command, start_command, write_file }
import ./command/harness { check_answer, clear_deck, short_cars, two_ways_out, with_tool }
import ./random_decks { mixed_load, sample, some_vehicles }
import ./report { check_report }

const clear_report = """
  Turku (T), by ramp 1: 1 unloaded, 0 blocked

      1       10
      ##########
    1 #[1>.....#
      #-::::---#
    2 #........1
      ##########

    Departure order
      #1  lane 1, columns 2-4  to lane 2 at column 5

  Key: [1=> leaves here   X2X> is blocked   !3!> is in the way   [ABC> stays aboard
  1 vehicle: 1 unloaded, 0 blocked

  """

test "reads a file or standard input, and exits with 0 if every vehicle gets off" with scenarios {
  with_tool(() => {
    expected = CommandResult { stdout: clear_report }
    expect run_command("clear.deck") == expected
    expect run_command("", input: clear_deck) == expected
    expect run_command("-", input: clear_deck) == expected
  })
}

test "a hull that just reaches the end of the last lane's deck is accepted" with scenarios {
  sketch = """
    port TKU Turku via ramp 1

    ####################
    #..[TKU>...........1
    #----:::::::----####
    #...[TKU>.....###
    ##############

    """

  stdout = """
    Turku (TKU), by ramp 1: 2 unloaded, 0 blocked

        1       10        20
        ####################
      1 #..[1==>...........1
        #----:::::::----####
      2 #...[2==>.....###
        ##############

      Departure order
        #1  lane 1, columns 4-8  straight ahead
        #2  lane 2, columns 5-9  to lane 1 at column 10

    Key: [1=> leaves here   X2X> is blocked   !3!> is in the way   [ABC> stays aboard
    2 vehicles: 2 unloaded, 0 blocked

    """

  check_answer(sketch, 0, stdout)
}

const example: [u8] = embed "../examples/baltic.deck"

test "the example sailing traps three vehicles for Mariehamn" with scenarios {
  with_tool(() => {
    write_file("baltic.deck", example)
    result = run_command("baltic.deck")
    expect result.exit_code == 1
    expect result.stdout.starts_with("Mariehamn (MHQ), by ramp 1: 4 unloaded, 3 blocked\n")
    expect result.stdout.ends_with("\n13 vehicles: 10 unloaded, 3 blocked\n")
  })
}

test "by lane, the example's cars in lanes 1 and 2 wait for the truck in lane 3" with scenarios {
  order = """
      Departure order
         #7  lane 3, columns 44-56  straight ahead
        #10  lane 4, columns 50-54  straight ahead
         #2  lane 1, columns 17-21  to lane 2 at column 21, then to lane 3 at column 23
         #5  lane 2, columns 29-33  to lane 3 at column 48

      Blocked
    """

  with_tool(() => {
    write_file("baltic.deck", example)
    expect run_command("--by-lane baltic.deck").stdout.contains(order)
  })
}

test "the example's kept truck strands the one behind it" with scenarios {
  lists = """
      Blocked
        #1  lane 1, columns 4-14  blocked by #3 (for Turku)

      Kept vehicles that strand #1
        #3  lane 1, columns 28-37  for Turku

    Turku (TKU), by ramp 1
    """

  with_tool(() => {
    write_file("baltic.deck", example)
    expect run_command("--shunt --keep 3 baltic.deck").stdout.contains(lists)
  })
}

test "prints a true report, and exits with 1 just if it lists a blocked vehicle" (seed: u64)
    with scenarios {
  drawn = sample(seed)
  with_tool(() => {
    result = run_command("", input: drawn.sketch())
    pages = check_report(drawn, result.stdout)
    expect result.exit_code == if pages.all(page => page.blocked.is_empty()) { 0 } else { 1 }
    expect result.stderr == ""
  })
}

test "with shunts too, prints a true report, and exits with 1 just if a vehicle is blocked" (
  seed: u64,
) with scenarios {
  drawn = if each(false, true) { mixed_load(seed) } else { sample(seed) }
  kept = some_vehicles(drawn, seed)
  keep = if kept.is_empty() { "" } else { " --keep {kept.map(id => "{id + 1}").join(",")}" }
  with_tool(() => {
    result = run_command("--shunt{keep}", input: drawn.sketch())
    pages = check_report(drawn, result.stdout, :on(kept))
    expect result.exit_code == if pages.all(page => page.blocked.is_empty()) { 0 } else { 1 }
    expect result.stderr == ""
  })
}

test "a reader that goes away ends the tool with 141" with scenarios {
  with_tool(() => {
    process = start_command("clear.deck")
    process.close_output()
    expect process.wait_for_exit(1m) == 141
  })
}

test "a no-break space, as from a pasted mail, is read as a space" with scenarios {
  lines: List<Str> = [
    "// From the\tagent's mail",
    "port TKU Turku via ramp 1\u{a0}",
    "port\u{a0}HEL Helsinki\u{a0}West via ramp 1",
    "",
    "####################",
    "#\u{a0} [HEL>\u{a0} [TKU>\u{a0}\u{a0}\u{a0} 1",
    "####################",
  ]

  stdout = """
    Turku (TKU), by ramp 1: 1 unloaded, 0 blocked

        1       10        20
        ####################
      1 #..[HEL>..[2==>....1
        ####################

      Departure order
        #2  lane 1, columns 11-15  straight ahead

    Helsinki West (HEL), by ramp 1: 1 unloaded, 0 blocked

        1       10        20
        ####################
      1 #..[1==>...........1
        ####################

      Departure order
        #1  lane 1, columns 4-8  straight ahead

    Key: [1=> leaves here   X2X> is blocked   !3!> is in the way   [ABC> stays aboard
    2 vehicles: 2 unloaded, 0 blocked

    """

  check_answer(lines.join("\r\n") + "\r\n", 0, stdout)
}
