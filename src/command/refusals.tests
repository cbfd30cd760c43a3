// A bad sketch or option ends the command with 2, and says what's wrong.
import server/scenarios { CommandResult, run_command, write_file }
import ./harness { clear_deck, two_ways_out, with_tool }

fn refused(message: Str) -> CommandResult {
  CommandResult { exit_code: 2, stderr: "ferry-deck: {message}\n" }
}

test "a sketch that can't be read exits with 2, and prints no plan" with scenarios {
  with_tool(() => {
    expect run_command("x") == refused("\"x\": no such file or folder")
    expect run_command("", input: clear_deck.replace("[T>", "[S>"))
      == refused("standard input:3:2: no port is listed with the code S")

    write_file("latin1.deck", concat(["port T ", [0xc5], "bo via ramp 1"]))
    expect run_command("latin1.deck") == refused("latin1.deck:1:8: this isn't UTF-8 text")
  })
}

test "a sketch that's cut short is refused, with or without a line ending" with scenarios {
  cut = "port TKU Turku via ramp 1\n\n####################\n#..[TKU>...........1\n#"
  ending = each("", "\n")
  with_tool(() => {
    write_file("cut.deck", cut + ending)
    expect run_command("cut.deck") == refused(
      "cut.deck:5:2: the sketch looks cut short: it stops here, before the hull has closed the last lane"
    )
  })
}

test "a comment with a line break in it is refused, and hides no vehicle or port" with scenarios {
  (sketch, place) = each(
    ("port A via ramp 1\n######\n#[A>.1\n######\n// upper deck\r######\r#<A].1\r######\r", "5:14"),
    (
      "// Evening sailing\u{2028}port MHQ Mariehamn via ramp 1\nport TKU Turku via ramp 1\n"
        + "##########\n#.[TKU>..1\n##########\n",
      "1:19",
    ),
  )

  with_tool(() => {
    write_file("decks.deck", sketch)
    expect run_command("decks.deck")
      == refused("decks.deck:{place}: a comment has a line break: lines must end with LF or CRLF")
  })
}

test "a port's line with a capital isn't refused as a bad hull" with scenarios {
  ports = "Port MHQ Mariehamn via ramp 1\nport TKU Turku via ramp 1"
  with_tool(() => {
    expect run_command("", input: "{ports}\n\n##########\n#.[TKU>..1\n##########\n")
      == refused("standard input:1:1: a port is listed as in 'port TKU Turku via ramp 1'")
  })
}

test "a comment on a port's line is refused" with scenarios {
  sketch = "port TKU Turku // was via ramp 1\n\n##########\n#.[TKU>..1\n##########\n"
  with_tool(() => {
    expect run_command("", input: sketch)
      == refused("standard input:1:16: a comment needs a line of its own")
  })
}

test "--keep refuses anything but this sketch's numbers, and quotes the bad part" with scenarios {
  (list, part) = each(
    ("4,57", "57"),
    ("5", "5"),
    ("0", "0"),
    ("-1", "-1"),
    ("+1", "+1"),
    ("#1", "#1"),
    ("1,001", "001"),
    ("1,004", "004"),
    ("1-3", "1-3"),
    ("1;2", "1;2"),
    ("1,x,y", "x"),
    ("1,", ""),
    (",1", ""),
    ("1,,2", ""),
    ("", ""),
    ("18446744073709551617", "18446744073709551617"),
  )

  with_tool(() => {
    expect run_command("--shunt --keep={list}", input: two_ways_out)
      == refused("--keep: '{part}' isn't the number of a vehicle in this sketch")
  })
}

test "--keep is refused without --shunt" with scenarios {
  with_tool(() => {
    expected = refused("--keep needs --shunt (see --help)")
    expect run_command("--keep 1 clear.deck") == expected
    expect run_command("--keep 4", input: two_ways_out) == expected
  })
}
