// How blocked vehicles are explained, and how their blockers are named and drawn.
import server/scenarios
import ./harness { check_answer, short_cars }

test "says why each vehicle is blocked, and exits with 1" with scenarios {
  sketch = """
    port M Mariehamn via ramp 1
    port T Turku via ramp 1
    port H via ramp 2
    #################
    2.[T>.[M>[M>[T>.1
    #---------------1
    #.[M>...<M].....1
    #-[=>--O--------1
    #.[=>...........1
    #################
    """

  stdout = """
    Mariehamn (M), by ramp 1: 0 unloaded, 4 blocked

        1       10
        #################
      1 2.[T>.X2>X3>!4>.1
        #---------------1
      2 #.X5>...<6X.....1
        #-XX>--O--------1
      3 #.XX>...........1
        #################

      Blocked
        #2  lane 1, columns 7-9     blocked by #4 (for Turku) and #3 (also blocked)
        #3  lane 1, columns 10-12   blocked by #4 (for Turku)
        #5  lanes 2-3, columns 3-5  has no way to ramp 1 even on an empty deck: stops at column 7
        #6  lane 2, columns 9-11    faces away from ramp 1

    Turku (T), by ramp 1: 1 unloaded, 1 blocked

        1       10
        #################
      1 2.X1>.!2>!3>[4>.1
        #---------------1
      2 #.[M>...<M].....1
        #-[=>--O--------1
      3 #.[=>...........1
        #################

      Departure order
        #4  lane 1, columns 13-15  straight ahead

      Blocked
        #1  lane 1, columns 3-5  blocked by #2, #3 (missed Mariehamn)

    H, by ramp 2: 0 unloaded, 0 blocked

        1       10
        #################
      1 2.[T>.[M>[M>....1
        #---------------1
      2 #.[M>...<M].....1
        #-[=>--O--------1
      3 #.[=>...........1
        #################

    Key: [1=> leaves here   X2X> is blocked   !3!> is in the way   [ABC> stays aboard
    6 vehicles: 1 unloaded, 5 blocked

    """

  check_answer(sketch, 1, stdout)
}

test "a vehicle that could stay put isn't named or marked as a blocker" with scenarios {
  sketch = """
    port M Mariehamn via ramp 1
    port T Turku via ramp 1

    #######################
    #.................O...#
    #:::::::::::::::::::::#
    #[M>..................1
    #[=>:::::::O::::::::::1
    #[=>[T===============>1
    #:::::::::::::::::::::1
    #..........[T>........1
    #######################

    """

  stdout = """
    Mariehamn (M), by ramp 1: 0 unloaded, 1 blocked

        1       10        20
        #######################
      1 #.................O...#
        #:::::::::::::::::::::#
      2 #X1>..................1
        #XX>:::::::O::::::::::1
      3 #XX>!2 T !!!!!!!!!!!!>1
        #:::::::::::::::::::::1
      4 #..........[T>........1
        #######################

      Blocked
        #1  lanes 2-3, columns 2-4  blocked by #2 (for Turku)

    Turku (T), by ramp 1: 2 unloaded, 0 blocked

        1       10        20
        #######################
      1 #.................O...#
        #:::::::::::::::::::::#
      2 #[M>..................1
        #[=>:::::::O::::::::::1
      3 #[=>[2 T ============>1
        #:::::::::::::::::::::1
      4 #..........[3>........1
        #######################

      Departure order
        #2  lane 3, columns 5-22   straight ahead
        #3  lane 4, columns 12-14  straight ahead

    Key: [1=> leaves here   X2X> is blocked   !3!> is in the way   [ABC> stays aboard
    3 vehicles: 2 unloaded, 1 blocked

    """

  check_answer(sketch, 1, stdout)
}

test "two calls at one port are told apart by their codes" with scenarios {
  sketch = """
    port MA Mariehamn via ramp 1
    port TKU Turku via ramp 1
    port MB Mariehamn via ramp 1

    ##########################
    #[TKU>.[MA=>.[MB=>.......1
    #------------------------1
    #[MA=>.[TKU>.............1
    ##########################

    """

  stdout = """
    Mariehamn (MA), by ramp 1: 0 unloaded, 2 blocked

        1       10        20
        ##########################
      1 #[TKU>.X2XX>.!3!!>.......1
        #------------------------1
      2 #X4XX>.!5!!>.............1
        ##########################

      Blocked
        #2  lane 1, columns 8-12  blocked by #3 (for Mariehamn, MB)
        #4  lane 2, columns 2-6   blocked by #5 (for Turku)

    Turku (TKU), by ramp 1: 1 unloaded, 1 blocked

        1       10        20
        ##########################
      1 #X1XX>.!2!!>.!3!!>.......1
        #------------------------1
      2 #[MA=>.[5==>.............1
        ##########################

      Departure order
        #5  lane 2, columns 8-12  straight ahead

      Blocked
        #1  lane 1, columns 2-6  blocked by #3 (for Mariehamn, MB) and #2 (missed Mariehamn, MA)

    Mariehamn (MB), by ramp 1: 1 unloaded, 0 blocked

        1       10        20
        ##########################
      1 #[TKU>.[MA=>.[3==>.......1
        #------------------------1
      2 #[MA=>...................1
        ##########################

      Departure order
        #3  lane 1, columns 14-18  straight ahead

    Key: [1=> leaves here   X2X> is blocked   !3!> is in the way   [ABC> stays aboard
    5 vehicles: 2 unloaded, 3 blocked

    """

  check_answer(sketch, 1, stdout)
}

test "a blocker that's too short for its number on the plan has its place listed" with scenarios {
  stdout = """
    A, by ramp 1: 4 unloaded, 2 blocked

        1       10        20        30
        ##############################
      1 #[B>[B>[B>[B>[5>[6>[7>[8>....1
        #----------------------------1
      2 #X9>XX>!!>!12>!!>............1
        #----------------------------1
      3 #[B>[B>......................1
        ##############################

      Departure order
        #8  lane 1, columns 23-25  straight ahead
        #7  lane 1, columns 20-22  straight ahead
        #6  lane 1, columns 17-19  straight ahead
        #5  lane 1, columns 14-16  straight ahead

      Blocked
         #9  lane 2, columns 2-4  blocked by #11, #12, #13 (for B) and #10 (also blocked)
        #10  lane 2, columns 5-7  blocked by #11, #12, #13 (for B)

      Unnumbered blockers
        #11  lane 2, columns 8-10   for B
        #13  lane 2, columns 15-17  for B

    B, by ramp 1: 9 unloaded, 0 blocked

        1       10        20        30
        ##############################
      1 #[1>[2>[3>[4>................1
        #----------------------------1
      2 #[A>[A>[=>[12>[=>............1
        #----------------------------1
      3 #[=>[=>......................1
        ##############################

      Departure order
        #13  lane 2, columns 15-17  straight ahead
        #12  lane 2, columns 11-14  straight ahead
         #4  lane 1, columns 11-13  straight ahead
         #3  lane 1, columns 8-10   straight ahead
        #11  lane 2, columns 8-10   straight ahead
         #2  lane 1, columns 5-7    straight ahead
        #15  lane 3, columns 5-7    straight ahead
         #1  lane 1, columns 2-4    straight ahead
        #14  lane 3, columns 2-4    straight ahead

    Key: [1=> leaves here   X2X> is blocked   !3!> is in the way   [ABC> stays aboard
    15 vehicles: 13 unloaded, 2 blocked

    """

  check_answer(short_cars, 1, stdout)
}
