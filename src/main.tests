// These tests run the real main on a simulated machine.
import server/scenarios { CommandResult, run_command, start_command, write_file }
import ./command/harness { check_answer, clear_deck, short_cars, two_ways_out, with_tool }
import ./random_decks { mixed_load, sample, some_vehicles }
import ./report { check_report }

const clear_report = """
  Turku (T), by ramp 1: 1 unloaded, 0 blocked

      1       10
      ##########
    1 #[1>.....#
      #-::::---#
    2 #........1
      ##########

    Departure order
      #1  lane 1, columns 2-4  to lane 2 at column 5

  Key: [1=> leaves here   X2X> is blocked   !3!> is in the way   [ABC> stays aboard
  1 vehicle: 1 unloaded, 0 blocked

  """

test "reads a file or standard input, and exits with 0 if every vehicle gets off" with scenarios {
  with_tool(() => {
    expected = CommandResult { stdout: clear_report }
    expect run_command("clear.deck") == expected
    expect run_command("", input: clear_deck) == expected
    expect run_command("-", input: clear_deck) == expected
  })
}

test "says why each vehicle is blocked, and exits with 1" with scenarios {
  sketch = """
    port M Mariehamn via ramp 1
    port T Turku via ramp 1
    port H via ramp 2
    #################
    2.[T>.[M>[M>[T>.1
    #---------------1
    #.[M>...<M].....1
    #-[=>--O--------1
    #.[=>...........1
    #################
    """

  stdout = """
    Mariehamn (M), by ramp 1: 0 unloaded, 4 blocked

        1       10
        #################
      1 2.[T>.X2>X3>!4>.1
        #---------------1
      2 #.X5>...<6X.....1
        #-XX>--O--------1
      3 #.XX>...........1
        #################

      Blocked
        #2  lane 1, columns 7-9     blocked by #4 (for Turku) and #3 (also blocked)
        #3  lane 1, columns 10-12   blocked by #4 (for Turku)
        #5  lanes 2-3, columns 3-5  has no way to ramp 1 even on an empty deck: stops at column 7
        #6  lane 2, columns 9-11    faces away from ramp 1

    Turku (T), by ramp 1: 1 unloaded, 1 blocked

        1       10
        #################
      1 2.X1>.!2>!3>[4>.1
        #---------------1
      2 #.[M>...<M].....1
        #-[=>--O--------1
      3 #.[=>...........1
        #################

      Departure order
        #4  lane 1, columns 13-15  straight ahead

      Blocked
        #1  lane 1, columns 3-5  blocked by #2, #3 (missed Mariehamn)

    H, by ramp 2: 0 unloaded, 0 blocked

        1       10
        #################
      1 2.[T>.[M>[M>....1
        #---------------1
      2 #.[M>...<M].....1
        #-[=>--O--------1
      3 #.[=>...........1
        #################

    Key: [1=> leaves here   X2X> is blocked   !3!> is in the way   [ABC> stays aboard
    6 vehicles: 1 unloaded, 5 blocked

    """

  check_answer(sketch, 1, stdout)
}

test "a truck can only pull out past a car that's a whole run ahead" with scenarios {
  sketch = """
    port MHQ Mariehamn via ramp 1
    port TKU Turku via ramp 1

    ##############################
    #[MHQ==========>....[TKU>....1
    #::::::::::::::::::::::::::::1
    #............................1
    #----------------------------1
    #[MHQ==========>.....[TKU>...1
    #::::::::::::::::::::::::::::1
    #............................1
    ##############################

    """

  stdout = """
    Mariehamn (MHQ), by ramp 1: 1 unloaded, 1 blocked

        1       10        20        30
        ##############################
      1 #X1 MHQ XXXXXXX>....!2!!>....1
        #::::::::::::::::::::::::::::1
      2 #............................1
        #----------------------------1
      3 #[3 MHQ =======>.....[TKU>...1
        #::::::::::::::::::::::::::::1
      4 #............................1
        ##############################

      Departure order
        #3  lane 3, columns 2-16  to lane 4 at column 16

      Blocked
        #1  lane 1, columns 2-16  blocked by #2 (for Turku)

    Turku (TKU), by ramp 1: 2 unloaded, 0 blocked

        1       10        20        30
        ##############################
      1 #[MHQ==========>....[2==>....1
        #::::::::::::::::::::::::::::1
      2 #............................1
        #----------------------------1
      3 #....................[4==>...1
        #::::::::::::::::::::::::::::1
      4 #............................1
        ##############################

      Departure order
        #4  lane 3, columns 22-26  straight ahead
        #2  lane 1, columns 21-25  straight ahead

    Key: [1=> leaves here   X2X> is blocked   !3!> is in the way   [ABC> stays aboard
    4 vehicles: 3 unloaded, 1 blocked

    """

  check_answer(sketch, 1, stdout)
}

test "a lane change may begin as soon as the last one ends" with scenarios {
  sketch = """
    port TKU Turku via ramp 1

    ##############################
    #[TKU==========>.............#
    #:::::::::::::::::::::::::---#
    #............................#
    #:::::::::::::::::::::::::---#
    #............................1
    ##############################

    """

  stdout = """
    Turku (TKU), by ramp 1: 1 unloaded, 0 blocked

        1       10        20        30
        ##############################
      1 #[1 TKU =======>.............#
        #:::::::::::::::::::::::::---#
      2 #............................#
        #:::::::::::::::::::::::::---#
      3 #............................1
        ##############################

      Departure order
        #1  lane 1, columns 2-16  to lane 2 at column 16, then to lane 3 at column 21

    Key: [1=> leaves here   X2X> is blocked   !3!> is in the way   [ABC> stays aboard
    1 vehicle: 1 unloaded, 0 blocked

    """

  check_answer(sketch, 0, stdout)
}

test "a truck can't cross two lanes in less than two runs" with scenarios {
  sketch = """
    port TKU Turku via ramp 1

    ##############################
    #[TKU==========>.............#
    #:::::::::::::::::::::::::---#
    #............................#
    #::::::::::::::::::::::::----#
    #............................1
    ##############################

    """

  stdout = """
    Turku (TKU), by ramp 1: 0 unloaded, 1 blocked

        1       10        20        30
        ##############################
      1 #X1 TKU XXXXXXX>.............#
        #:::::::::::::::::::::::::---#
      2 #............................#
        #::::::::::::::::::::::::----#
      3 #............................1
        ##############################

      Blocked
        #1  lane 1, columns 2-16  has no way to ramp 1 even on an empty deck: stops at column 29

    Key: [1=> leaves here   X2X> is blocked   !3!> is in the way   [ABC> stays aboard
    1 vehicle: 0 unloaded, 1 blocked

    """

  check_answer(sketch, 1, stdout)
}

test "a vehicle that faces left, or a wide one, needs its run too" with scenarios {
  sketch = """
    port H Helsinki via ramp 2

    ####################
    #.............<H=].#
    #-------:::::------#
    2..................#
    2--::::::----------#
    #.............<H=].#
    #------------------#
    #..........<H====].#
    #::::::::::<=====]-#
    2..........<=====].#
    2::::::::::--------#
    2..................#
    ####################

    """

  stdout = """
    Helsinki (H), by ramp 2: 2 unloaded, 1 blocked

        1       10        20
        ####################
      1 #.............<1XX.#
        #-------:::::------#
      2 2..................#
        2--::::::----------#
      3 #.............<2=].#
        #------------------#
      4 #..........<3 H =].#
        #::::::::::<=====]-#
      5 2..........<=====].#
        2::::::::::--------#
      6 2..................#
        ####################

      Departure order
        #3  lanes 4-5, columns 12-18  to lanes 5-6 at column 5
        #2  lane 3, columns 15-18     to lane 2 at column 6

      Blocked
        #1  lane 1, columns 15-18  has no way to ramp 2 even on an empty deck: stops at column 2

    Key: [1=> leaves here   X2X> is blocked   !3!> is in the way   [ABC> stays aboard
    3 vehicles: 2 unloaded, 1 blocked

    """

  check_answer(sketch, 1, stdout)
}

test "a hull that just reaches the end of the last lane's deck is accepted" with scenarios {
  sketch = """
    port TKU Turku via ramp 1

    ####################
    #..[TKU>...........1
    #----:::::::----####
    #...[TKU>.....###
    ##############

    """

  stdout = """
    Turku (TKU), by ramp 1: 2 unloaded, 0 blocked

        1       10        20
        ####################
      1 #..[1==>...........1
        #----:::::::----####
      2 #...[2==>.....###
        ##############

      Departure order
        #1  lane 1, columns 4-8  straight ahead
        #2  lane 2, columns 5-9  to lane 1 at column 10

    Key: [1=> leaves here   X2X> is blocked   !3!> is in the way   [ABC> stays aboard
    2 vehicles: 2 unloaded, 0 blocked

    """

  check_answer(sketch, 0, stdout)
}

test "a vehicle that could stay put isn't named or marked as a blocker" with scenarios {
  sketch = """
    port M Mariehamn via ramp 1
    port T Turku via ramp 1

    #######################
    #.................O...#
    #:::::::::::::::::::::#
    #[M>..................1
    #[=>:::::::O::::::::::1
    #[=>[T===============>1
    #:::::::::::::::::::::1
    #..........[T>........1
    #######################

    """

  stdout = """
    Mariehamn (M), by ramp 1: 0 unloaded, 1 blocked

        1       10        20
        #######################
      1 #.................O...#
        #:::::::::::::::::::::#
      2 #X1>..................1
        #XX>:::::::O::::::::::1
      3 #XX>!2 T !!!!!!!!!!!!>1
        #:::::::::::::::::::::1
      4 #..........[T>........1
        #######################

      Blocked
        #1  lanes 2-3, columns 2-4  blocked by #2 (for Turku)

    Turku (T), by ramp 1: 2 unloaded, 0 blocked

        1       10        20
        #######################
      1 #.................O...#
        #:::::::::::::::::::::#
      2 #[M>..................1
        #[=>:::::::O::::::::::1
      3 #[=>[2 T ============>1
        #:::::::::::::::::::::1
      4 #..........[3>........1
        #######################

      Departure order
        #2  lane 3, columns 5-22   straight ahead
        #3  lane 4, columns 12-14  straight ahead

    Key: [1=> leaves here   X2X> is blocked   !3!> is in the way   [ABC> stays aboard
    3 vehicles: 2 unloaded, 1 blocked

    """

  check_answer(sketch, 1, stdout)
}

test "two calls at one port are told apart by their codes" with scenarios {
  sketch = """
    port MA Mariehamn via ramp 1
    port TKU Turku via ramp 1
    port MB Mariehamn via ramp 1

    ##########################
    #[TKU>.[MA=>.[MB=>.......1
    #------------------------1
    #[MA=>.[TKU>.............1
    ##########################

    """

  stdout = """
    Mariehamn (MA), by ramp 1: 0 unloaded, 2 blocked

        1       10        20
        ##########################
      1 #[TKU>.X2XX>.!3!!>.......1
        #------------------------1
      2 #X4XX>.!5!!>.............1
        ##########################

      Blocked
        #2  lane 1, columns 8-12  blocked by #3 (for Mariehamn, MB)
        #4  lane 2, columns 2-6   blocked by #5 (for Turku)

    Turku (TKU), by ramp 1: 1 unloaded, 1 blocked

        1       10        20
        ##########################
      1 #X1XX>.!2!!>.!3!!>.......1
        #------------------------1
      2 #[MA=>.[5==>.............1
        ##########################

      Departure order
        #5  lane 2, columns 8-12  straight ahead

      Blocked
        #1  lane 1, columns 2-6  blocked by #3 (for Mariehamn, MB) and #2 (missed Mariehamn, MA)

    Mariehamn (MB), by ramp 1: 1 unloaded, 0 blocked

        1       10        20
        ##########################
      1 #[TKU>.[MA=>.[3==>.......1
        #------------------------1
      2 #[MA=>...................1
        ##########################

      Departure order
        #3  lane 1, columns 14-18  straight ahead

    Key: [1=> leaves here   X2X> is blocked   !3!> is in the way   [ABC> stays aboard
    5 vehicles: 2 unloaded, 3 blocked

    """

  check_answer(sketch, 1, stdout)
}

const example: [u8] = embed "../examples/baltic.deck"

test "the example sailing traps three vehicles for Mariehamn" with scenarios {
  with_tool(() => {
    write_file("baltic.deck", example)
    result = run_command("baltic.deck")
    expect result.exit_code == 1
    expect result.stdout.starts_with("Mariehamn (MHQ), by ramp 1: 4 unloaded, 3 blocked\n")
    expect result.stdout.ends_with("\n13 vehicles: 10 unloaded, 3 blocked\n")
  })
}

test "by lane, the example's cars in lanes 1 and 2 wait for the truck in lane 3" with scenarios {
  order = """
      Departure order
         #7  lane 3, columns 44-56  straight ahead
        #10  lane 4, columns 50-54  straight ahead
         #2  lane 1, columns 17-21  to lane 2 at column 21, then to lane 3 at column 23
         #5  lane 2, columns 29-33  to lane 3 at column 48

      Blocked
    """

  with_tool(() => {
    write_file("baltic.deck", example)
    expect run_command("--by-lane baltic.deck").stdout.contains(order)
  })
}

test "the example's kept truck strands the one behind it" with scenarios {
  lists = """
      Blocked
        #1  lane 1, columns 4-14  blocked by #3 (for Turku)

      Kept vehicles that strand #1
        #3  lane 1, columns 28-37  for Turku

    Turku (TKU), by ramp 1
    """

  with_tool(() => {
    write_file("baltic.deck", example)
    expect run_command("--shunt --keep 3 baltic.deck").stdout.contains(lists)
  })
}

test "prints a true report, and exits with 1 just if it lists a blocked vehicle" (seed: u64)
    with scenarios {
  drawn = sample(seed)
  with_tool(() => {
    result = run_command("", input: drawn.sketch())
    pages = check_report(drawn, result.stdout)
    expect result.exit_code == if pages.all(page => page.blocked.is_empty()) { 0 } else { 1 }
    expect result.stderr == ""
  })
}

test "with shunts too, prints a true report, and exits with 1 just if a vehicle is blocked" (
  seed: u64,
) with scenarios {
  drawn = if each(false, true) { mixed_load(seed) } else { sample(seed) }
  kept = some_vehicles(drawn, seed)
  keep = if kept.is_empty() { "" } else { " --keep {kept.map(id => "{id + 1}").join(",")}" }
  with_tool(() => {
    result = run_command("--shunt{keep}", input: drawn.sketch())
    pages = check_report(drawn, result.stdout, :on(kept))
    expect result.exit_code == if pages.all(page => page.blocked.is_empty()) { 0 } else { 1 }
    expect result.stderr == ""
  })
}

test "a reader that goes away ends the tool with 141" with scenarios {
  with_tool(() => {
    process = start_command("clear.deck")
    process.close_output()
    expect process.wait_for_exit(1m) == 141
  })
}

test "a no-break space, as from a pasted mail, is read as a space" with scenarios {
  lines: List<Str> = [
    "// From the\tagent's mail",
    "port TKU Turku via ramp 1\u{a0}",
    "port\u{a0}HEL Helsinki\u{a0}West via ramp 1",
    "",
    "####################",
    "#\u{a0} [HEL>\u{a0} [TKU>\u{a0}\u{a0}\u{a0} 1",
    "####################",
  ]

  stdout = """
    Turku (TKU), by ramp 1: 1 unloaded, 0 blocked

        1       10        20
        ####################
      1 #..[HEL>..[2==>....1
        ####################

      Departure order
        #2  lane 1, columns 11-15  straight ahead

    Helsinki West (HEL), by ramp 1: 1 unloaded, 0 blocked

        1       10        20
        ####################
      1 #..[1==>...........1
        ####################

      Departure order
        #1  lane 1, columns 4-8  straight ahead

    Key: [1=> leaves here   X2X> is blocked   !3!> is in the way   [ABC> stays aboard
    2 vehicles: 2 unloaded, 0 blocked

    """

  check_answer(lines.join("\r\n") + "\r\n", 0, stdout)
}

test "a blocker that's too short for its number on the plan has its place listed" with scenarios {
  stdout = """
    A, by ramp 1: 4 unloaded, 2 blocked

        1       10        20        30
        ##############################
      1 #[B>[B>[B>[B>[5>[6>[7>[8>....1
        #----------------------------1
      2 #X9>XX>!!>!12>!!>............1
        #----------------------------1
      3 #[B>[B>......................1
        ##############################

      Departure order
        #8  lane 1, columns 23-25  straight ahead
        #7  lane 1, columns 20-22  straight ahead
        #6  lane 1, columns 17-19  straight ahead
        #5  lane 1, columns 14-16  straight ahead

      Blocked
         #9  lane 2, columns 2-4  blocked by #11, #12, #13 (for B) and #10 (also blocked)
        #10  lane 2, columns 5-7  blocked by #11, #12, #13 (for B)

      Unnumbered blockers
        #11  lane 2, columns 8-10   for B
        #13  lane 2, columns 15-17  for B

    B, by ramp 1: 9 unloaded, 0 blocked

        1       10        20        30
        ##############################
      1 #[1>[2>[3>[4>................1
        #----------------------------1
      2 #[A>[A>[=>[12>[=>............1
        #----------------------------1
      3 #[=>[=>......................1
        ##############################

      Departure order
        #13  lane 2, columns 15-17  straight ahead
        #12  lane 2, columns 11-14  straight ahead
         #4  lane 1, columns 11-13  straight ahead
         #3  lane 1, columns 8-10   straight ahead
        #11  lane 2, columns 8-10   straight ahead
         #2  lane 1, columns 5-7    straight ahead
        #15  lane 3, columns 5-7    straight ahead
         #1  lane 1, columns 2-4    straight ahead
        #14  lane 3, columns 2-4    straight ahead

    Key: [1=> leaves here   X2X> is blocked   !3!> is in the way   [ABC> stays aboard
    15 vehicles: 13 unloaded, 2 blocked

    """

  check_answer(short_cars, 1, stdout)
}
