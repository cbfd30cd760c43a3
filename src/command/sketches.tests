// Unusual sketches that are accepted. Those that aren't are in refusals.tests.
import server/scenarios
import ./harness { check_answer }

test "a hull that just reaches the end of the last lane's deck is accepted" with scenarios {
  sketch = """
    port TKU Turku via ramp 1

    ####################
    #..[TKU>...........1
    #----:::::::----####
    #...[TKU>.....###
    ##############

    """

  stdout = """
    Turku (TKU), by ramp 1: 2 unloaded, 0 blocked

        1       10        20
        ####################
      1 #..[1==>...........1
        #----:::::::----####
      2 #...[2==>.....###
        ##############

      Departure order
        #1  lane 1, columns 4-8  straight ahead
        #2  lane 2, columns 5-9  to lane 1 at column 10

    Key: [1=> leaves here   X2X> is blocked   !3!> is in the way   [ABC> stays aboard
    2 vehicles: 2 unloaded, 0 blocked

    """

  check_answer(sketch, 0, stdout)
}

test "a no-break space, as from a pasted mail, is read as a space" with scenarios {
  lines: List<Str> = [
    "// From the\tagent's mail",
    "port TKU Turku via ramp 1\u{a0}",
    "port\u{a0}HEL Helsinki\u{a0}West via ramp 1",
    "",
    "####################",
    "#\u{a0} [HEL>\u{a0} [TKU>\u{a0}\u{a0}\u{a0} 1",
    "####################",
  ]

  stdout = """
    Turku (TKU), by ramp 1: 1 unloaded, 0 blocked

        1       10        20
        ####################
      1 #..[HEL>..[2==>....1
        ####################

      Departure order
        #2  lane 1, columns 11-15  straight ahead

    Helsinki West (HEL), by ramp 1: 1 unloaded, 0 blocked

        1       10        20
        ####################
      1 #..[1==>...........1
        ####################

      Departure order
        #1  lane 1, columns 4-8  straight ahead

    Key: [1=> leaves here   X2X> is blocked   !3!> is in the way   [ABC> stays aboard
    2 vehicles: 2 unloaded, 0 blocked

    """

  check_answer(lines.join("\r\n") + "\r\n", 0, stdout)
}

test "a sketch may be indented, and list its ports below, with codes that differ in case"
    with scenarios {
  sketch = """
      ####################
      2 <a=]    [A==>    1
      ####################

    port A via ramp 1
    port VBY Visby via ramp 1
    port a via ramp 2

    """

  stdout = """
    A, by ramp 1: 1 unloaded, 0 blocked

        1       10        20
          ####################
      1   2.<a=]....[2 A>....1
          ####################

      Departure order
        #2  lane 1, columns 13-17  straight ahead

    Visby (VBY), by ramp 1: 0 unloaded, 0 blocked

        1       10        20
          ####################
      1   2.<a=].............1
          ####################

    a, by ramp 2: 1 unloaded, 0 blocked

        1       10        20
          ####################
      1   2.<1=].............1
          ####################

      Departure order
        #1  lane 1, columns 5-8  straight ahead

    Key: [1=> leaves here   X2X> is blocked   !3!> is in the way   [ABC> stays aboard
    2 vehicles: 2 unloaded, 0 blocked

    """

  check_answer(sketch, 0, stdout)
}

test "a deck may have no vehicles" with scenarios {
  sketch = """
    port TKU Turku via ramp 1

    ############
    #....O.....1
    ############

    """

  stdout = """
    Turku (TKU), by ramp 1: 0 unloaded, 0 blocked, 0 shunts

        1       10
        ############
      1 #....O.....1
        ############

    Key: [1=> leaves here   X2X> is blocked   !3!> is in the way   [ABC> stays aboard   *4*> is shunted
    0 vehicles: 0 unloaded, 0 blocked, 0 shunts

    """

  check_answer(sketch, 0, stdout, "--shunt")
}
