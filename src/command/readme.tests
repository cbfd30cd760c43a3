// The examples in README.md.
import server/scenarios { run_command, write_file }
import ./harness { with_tool }

const readme: [u8] = embed "../../README.md"
const small: [u8] = embed "../../examples/small.deck"
const short_cars: [u8] = embed "../../examples/short_cars.deck"
const baltic: [u8] = embed "../../examples/baltic.deck"

// Whether README.md has a block of just these lines.
fn is_shown(lines: [u8]) -> Bool {
  readme.contains(concat(["```\n", lines.trim_end(), "\n```"]))
}

test "the README's first example runs as shown" with scenarios {
  with_tool(() => {
    write_file("small.deck", small)
    expect is_shown(small) and is_shown(run_command("small.deck").stdout)
  })
}

test "the README shows each other sketch, and what's printed for its first port" with scenarios {
  with_tool(() => {
    check_first_port(baltic, "", "Turku (TKU), by")
    check_first_port(baltic, "--shunt --keep 3", "Turku (TKU), by")
    check_first_port(short_cars, "", "B, by")
  })
}

fn check_first_port(sketch: [u8], args: Str, next_heading: Str) {
  result = run_command(args, input: sketch.utf8_lossy())
  expect is_shown(sketch) and is_shown(result.stdout.cut_text(next_heading).0)
}

test "the example sailing traps three vehicles for Mariehamn" with scenarios {
  with_tool(() => {
    write_file("baltic.deck", baltic)
    result = run_command("baltic.deck")
    expect result.exit_code == 1
    expect result.stdout.starts_with("Mariehamn (MHQ), by ramp 1: 4 unloaded, 3 blocked\n")
    expect result.stdout.ends_with("\n13 vehicles: 10 unloaded, 3 blocked\n")
  })
}

test "by lane, the example's cars in lanes 1 and 2 wait for the truck in lane 3" with scenarios {
  order = """
      Departure order
         #7  lane 3, columns 44-56  straight ahead
        #10  lane 4, columns 50-54  straight ahead
         #2  lane 1, columns 17-21  to lane 2 at column 21, then to lane 3 at column 23
         #5  lane 2, columns 29-33  to lane 3 at column 48

      Blocked
    """

  with_tool(() => {
    write_file("baltic.deck", baltic)
    expect run_command("--by-lane baltic.deck").stdout.contains(order)
  })
}

test "the example's kept truck strands the one behind it" with scenarios {
  lists = """
      Blocked
        #1  lane 1, columns 4-14  blocked by #3 (for Turku)

      Kept vehicles that strand #1
        #3  lane 1, columns 28-37  for Turku

    Turku (TKU), by ramp 1
    """

  with_tool(() => {
    write_file("baltic.deck", baltic)
    expect run_command("--shunt --keep 3 baltic.deck").stdout.contains(lists)
  })
}
