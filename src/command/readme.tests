// The examples in README.md.
import server/scenarios { run_command, write_file }
import ./harness { with_tool }

const example: [u8] = embed "../../examples/baltic.deck"

test "the example sailing traps three vehicles for Mariehamn" with scenarios {
  with_tool(() => {
    write_file("baltic.deck", example)
    result = run_command("baltic.deck")
    expect result.exit_code == 1
    expect result.stdout.starts_with("Mariehamn (MHQ), by ramp 1: 4 unloaded, 3 blocked\n")
    expect result.stdout.ends_with("\n13 vehicles: 10 unloaded, 3 blocked\n")
  })
}

test "by lane, the example's cars in lanes 1 and 2 wait for the truck in lane 3" with scenarios {
  order = """
      Departure order
         #7  lane 3, columns 44-56  straight ahead
        #10  lane 4, columns 50-54  straight ahead
         #2  lane 1, columns 17-21  to lane 2 at column 21, then to lane 3 at column 23
         #5  lane 2, columns 29-33  to lane 3 at column 48

      Blocked
    """

  with_tool(() => {
    write_file("baltic.deck", example)
    expect run_command("--by-lane baltic.deck").stdout.contains(order)
  })
}

test "the example's kept truck strands the one behind it" with scenarios {
  lists = """
      Blocked
        #1  lane 1, columns 4-14  blocked by #3 (for Turku)

      Kept vehicles that strand #1
        #3  lane 1, columns 28-37  for Turku

    Turku (TKU), by ramp 1
    """

  with_tool(() => {
    write_file("baltic.deck", example)
    expect run_command("--shunt --keep 3 baltic.deck").stdout.contains(lists)
  })
}
