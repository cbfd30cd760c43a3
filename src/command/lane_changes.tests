// A lane change needs its whole run open and clear.
import server/scenarios
import ./harness { check_answer }

test "a truck can only pull out past a car that's a whole run ahead" with scenarios {
  sketch = """
    port MHQ Mariehamn via ramp 1
    port TKU Turku via ramp 1

    ##############################
    #[MHQ==========>....[TKU>....1
    #::::::::::::::::::::::::::::1
    #............................1
    #----------------------------1
    #[MHQ==========>.....[TKU>...1
    #::::::::::::::::::::::::::::1
    #............................1
    ##############################

    """

  stdout = """
    Mariehamn (MHQ), by ramp 1: 1 unloaded, 1 blocked

        1       10        20        30
        ##############################
      1 #X1 MHQ XXXXXXX>....!2!!>....1
        #::::::::::::::::::::::::::::1
      2 #............................1
        #----------------------------1
      3 #[3 MHQ =======>.....[TKU>...1
        #::::::::::::::::::::::::::::1
      4 #............................1
        ##############################

      Departure order
        #3  lane 3, columns 2-16  to lane 4 at column 16

      Blocked
        #1  lane 1, columns 2-16  blocked by #2 (for Turku)

    Turku (TKU), by ramp 1: 2 unloaded, 0 blocked

        1       10        20        30
        ##############################
      1 #[MHQ==========>....[2==>....1
        #::::::::::::::::::::::::::::1
      2 #............................1
        #----------------------------1
      3 #....................[4==>...1
        #::::::::::::::::::::::::::::1
      4 #............................1
        ##############################

      Departure order
        #4  lane 3, columns 22-26  straight ahead
        #2  lane 1, columns 21-25  straight ahead

    Key: [1=> leaves here   X2X> is blocked   !3!> is in the way   [ABC> stays aboard
    4 vehicles: 3 unloaded, 1 blocked

    """

  check_answer(sketch, 1, stdout)
}

test "a lane change may begin as soon as the last one ends" with scenarios {
  sketch = """
    port TKU Turku via ramp 1

    ##############################
    #[TKU==========>.............#
    #:::::::::::::::::::::::::---#
    #............................#
    #:::::::::::::::::::::::::---#
    #............................1
    ##############################

    """

  stdout = """
    Turku (TKU), by ramp 1: 1 unloaded, 0 blocked

        1       10        20        30
        ##############################
      1 #[1 TKU =======>.............#
        #:::::::::::::::::::::::::---#
      2 #............................#
        #:::::::::::::::::::::::::---#
      3 #............................1
        ##############################

      Departure order
        #1  lane 1, columns 2-16  to lane 2 at column 16, then to lane 3 at column 21

    Key: [1=> leaves here   X2X> is blocked   !3!> is in the way   [ABC> stays aboard
    1 vehicle: 1 unloaded, 0 blocked

    """

  check_answer(sketch, 0, stdout)
}

test "a truck can't cross two lanes in less than two runs" with scenarios {
  sketch = """
    port TKU Turku via ramp 1

    ##############################
    #[TKU==========>.............#
    #:::::::::::::::::::::::::---#
    #............................#
    #::::::::::::::::::::::::----#
    #............................1
    ##############################

    """

  stdout = """
    Turku (TKU), by ramp 1: 0 unloaded, 1 blocked

        1       10        20        30
        ##############################
      1 #X1 TKU XXXXXXX>.............#
        #:::::::::::::::::::::::::---#
      2 #............................#
        #::::::::::::::::::::::::----#
      3 #............................1
        ##############################

      Blocked
        #1  lane 1, columns 2-16  has no way to ramp 1 even on an empty deck: stops at column 29

    Key: [1=> leaves here   X2X> is blocked   !3!> is in the way   [ABC> stays aboard
    1 vehicle: 0 unloaded, 1 blocked

    """

  check_answer(sketch, 1, stdout)
}

test "a vehicle that faces left, or a wide one, needs its run too" with scenarios {
  sketch = """
    port H Helsinki via ramp 2

    ####################
    #.............<H=].#
    #-------:::::------#
    2..................#
    2--::::::----------#
    #.............<H=].#
    #------------------#
    #..........<H====].#
    #::::::::::<=====]-#
    2..........<=====].#
    2::::::::::--------#
    2..................#
    ####################

    """

  stdout = """
    Helsinki (H), by ramp 2: 2 unloaded, 1 blocked

        1       10        20
        ####################
      1 #.............<1XX.#
        #-------:::::------#
      2 2..................#
        2--::::::----------#
      3 #.............<2=].#
        #------------------#
      4 #..........<3 H =].#
        #::::::::::<=====]-#
      5 2..........<=====].#
        2::::::::::--------#
      6 2..................#
        ####################

      Departure order
        #3  lanes 4-5, columns 12-18  to lanes 5-6 at column 5
        #2  lane 3, columns 15-18     to lane 2 at column 6

      Blocked
        #1  lane 1, columns 15-18  has no way to ramp 2 even on an empty deck: stops at column 2

    Key: [1=> leaves here   X2X> is blocked   !3!> is in the way   [ABC> stays aboard
    3 vehicles: 2 unloaded, 1 blocked

    """

  check_answer(sketch, 1, stdout)
}
