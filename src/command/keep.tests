// --keep: vehicles that are never shunted, and the list of those that strand others. The lists of
// numbers that are refused are in refusals.tests.
import server/scenarios { CommandResult, run_command, write_file }
import ./harness { check_answer, short_cars, two_ways_out, with_tool }

test "a kept vehicle stays put, and others are shunted in its place" with scenarios {
  stdout = """
    Mariehamn (MHQ), by ramp 1: 1 unloaded, 0 blocked, 2 shunts

        1       10        20        30
        ##############################
      1 #............*1**>..*2**>....1
        #-:::::::--------------------1
      2 #.[3==>.......[TKU========>..1
        ##############################

      Departure order
        #2  lane 1, columns 21-25  shunt: straight ahead
        #1  lane 1, columns 14-18  shunt: straight ahead
        #3  lane 2, columns 3-7    to lane 1 at column 7

      Reloading order
        #1  lane 1, columns 14-18  for Turku
        #2  lane 1, columns 21-25  for Turku

    Turku (TKU), by ramp 1: 3 unloaded, 0 blocked, 0 shunts

        1       10        20        30
        ##############################
      1 #............[1==>..[2==>....1
        #-:::::::--------------------1
      2 #.............[4 TKU =====>..1
        ##############################

      Departure order
        #4  lane 2, columns 15-27  straight ahead
        #2  lane 1, columns 21-25  straight ahead
        #1  lane 1, columns 14-18  straight ahead

    Key: [1=> leaves here   X2X> is blocked   !3!> is in the way   [ABC> stays aboard   *4*> is shunted
    4 vehicles: 4 unloaded, 0 blocked, 2 shunts

    """

  with_tool(() => {
    write_file("evening.deck", two_ways_out)
    expect run_command("--shunt --keep 4 evening.deck") == CommandResult { stdout }
  })
}

test "a kept vehicle still leaves at its own port, and one that missed its port is shunted"
    with scenarios {
  sketch = """
    port MA Mariehamn via ramp 1
    port TKU Turku via ramp 1
    port MB Mariehamn via ramp 1

    ##############################
    #.[TKU>.[MA=>.[TKU>.[MB=>....1
    #----------------------------1
    #.[MA=>......................1
    ##############################

    """

  stdout = """
    Mariehamn (MA), by ramp 1: 1 unloaded, 1 blocked, 0 shunts

        1       10        20        30
        ##############################
      1 #.[TKU>.X2XX>.!3!!>.!4!!>....1
        #----------------------------1
      2 #.[5==>......................1
        ##############################

      Departure order
        #5  lane 2, columns 3-7  straight ahead

      Blocked
        #2  lane 1, columns 9-13  blocked by #4 (for Mariehamn, MB) and #3 (for Turku)

      Kept vehicles that strand #2
        #3  lane 1, columns 15-19  for Turku

    Turku (TKU), by ramp 1: 2 unloaded, 0 blocked, 2 shunts

        1       10        20        30
        ##############################
      1 #.[1==>.*2**>.[3==>.*4**>....1
        #----------------------------1
      2 #............................1
        ##############################

      Departure order
        #4  lane 1, columns 21-25  shunt: straight ahead
        #3  lane 1, columns 15-19  straight ahead
        #2  lane 1, columns 9-13   shunt: straight ahead
        #1  lane 1, columns 3-7    straight ahead

      Reloading order
        #2  lane 1, columns 9-13   missed Mariehamn, MA
        #4  lane 1, columns 21-25  for Mariehamn, MB

    Mariehamn (MB), by ramp 1: 1 unloaded, 0 blocked, 0 shunts

        1       10        20        30
        ##############################
      1 #.......[MA=>.......[4==>....1
        #----------------------------1
      2 #............................1
        ##############################

      Departure order
        #4  lane 1, columns 21-25  straight ahead

    Key: [1=> leaves here   X2X> is blocked   !3!> is in the way   [ABC> stays aboard   *4*> is shunted
    5 vehicles: 4 unloaded, 1 blocked, 2 shunts

    """

  check_answer(sketch, 1, stdout, "--shunt --keep 5,3")
}

test "the order and repeats of --keep don't matter, and several lists add up" with scenarios {
  with_tool(() => {
    both = run_command("--shunt --keep 2,4", input: two_ways_out)
    expect both.exit_code == 1
    for args in ["--shunt --keep 4,2,4", "--keep 2 --shunt --keep 4", "--shunt --keep=4,2"] {
      expect run_command(args, input: two_ways_out) == both
    }
  })
}

test "with both ways out kept, by separate lists, one driver is asked for" with scenarios {
  stdout = """
    Mariehamn (MHQ), by ramp 1: 0 unloaded, 1 blocked, 0 shunts

        1       10        20        30
        ##############################
      1 #............[TKU>..[TKU>....1
        #-:::::::--------------------1
      2 #.X3XX>.......!4 TKU !!!!!>..1
        ##############################

      Blocked
        #3  lane 2, columns 3-7  blocked by #4 (for Turku)

      Kept vehicles that strand #3
        #4  lane 2, columns 15-27  for Turku

    Turku (TKU), by ramp 1: 3 unloaded, 0 blocked, 0 shunts

        1       10        20        30
        ##############################
      1 #............[1==>..[2==>....1
        #-:::::::--------------------1
      2 #.[MHQ>.......[4 TKU =====>..1
        ##############################

      Departure order
        #4  lane 2, columns 15-27  straight ahead
        #2  lane 1, columns 21-25  straight ahead
        #1  lane 1, columns 14-18  straight ahead

    Key: [1=> leaves here   X2X> is blocked   !3!> is in the way   [ABC> stays aboard   *4*> is shunted
    4 vehicles: 3 unloaded, 1 blocked, 0 shunts

    """

  check_answer(two_ways_out, 1, stdout, "--keep 2 --shunt --keep 4")
}

test "the kept vehicle that strands another is listed, though it isn't a blocker" with scenarios {
  sketch = """
    port A via ramp 1
    port B via ramp 1
    #####################
    #.[A>....<B]........1
    #:::::::------------#
    #........[B>.[B>....1
    #####################

    """

  stdout = """
    A, by ramp 1: 0 unloaded, 1 blocked, 0 shunts

        1       10        20
        #####################
      1 #.X1>....<2!........1
        #:::::::------------#
      2 #........[B>.[B>....1
        #####################

      Blocked
        #1  lane 1, columns 3-5  blocked by #2 (for B)

      Kept vehicles that strand #1
        #4  lane 2, columns 14-16  for B

    B, by ramp 1: 2 unloaded, 1 blocked, 0 shunts

        1       10        20
        #####################
      1 #.[A>....<2X........1
        #:::::::------------#
      2 #........[3>.[4>....1
        #####################

      Departure order
        #4  lane 2, columns 14-16  straight ahead
        #3  lane 2, columns 10-12  straight ahead

      Blocked
        #2  lane 1, columns 10-12  faces away from ramp 1

    Key: [1=> leaves here   X2X> is blocked   !3!> is in the way   [ABC> stays aboard   *4*> is shunted
    4 vehicles: 2 unloaded, 2 blocked, 0 shunts

    """

  check_answer(sketch, 1, stdout, "--shunt --keep 4")
}

test "of the kept vehicles that would do, the named blockers are listed" with scenarios {
  sketch = """
    port MHQ Mariehamn via ramp 1
    port TKU Turku via ramp 1

    ################################
    #............[TKU======>.......1
    #-:::::::----------------------1
    #.[MHQ>......[TKU======>.......1
    #------------------------------1
    #.[MHQ>.[TKU====>.[TKU====>....1
    #------------------------------1
    #.<MHQ].[TKU======>............1
    ################################

    """

  stdout = """
    Mariehamn (MHQ), by ramp 1: 0 unloaded, 3 blocked, 0 shunts

        1       10        20        30
        ################################
      1 #............[TKU======>.......1
        #-:::::::----------------------1
      2 #.X2XX>......!3 TKU !!!>.......1
        #------------------------------1
      3 #.X4XX>.!5 TKU !>.!6 TKU !>....1
        #------------------------------1
      4 #.<7XXX.[TKU======>............1
        ################################

      Blocked
        #2  lane 2, columns 3-7  blocked by #3 (for Turku)
        #4  lane 3, columns 3-7  blocked by #5, #6 (for Turku)
        #7  lane 4, columns 3-7  faces away from ramp 1

      Kept vehicles that strand #2, #4
        #3  lane 2, columns 14-24  for Turku
        #5  lane 3, columns 9-17   for Turku
        #6  lane 3, columns 19-27  for Turku

    Turku (TKU), by ramp 1: 5 unloaded, 0 blocked, 0 shunts

        1       10        20        30
        ################################
      1 #............[1 TKU ===>.......1
        #-:::::::----------------------1
      2 #.[MHQ>......[3 TKU ===>.......1
        #------------------------------1
      3 #.[MHQ>.[5 TKU =>.[6 TKU =>....1
        #------------------------------1
      4 #.<MHQ].[8 TKU ===>............1
        ################################

      Departure order
        #6  lane 3, columns 19-27  straight ahead
        #1  lane 1, columns 14-24  straight ahead
        #3  lane 2, columns 14-24  straight ahead
        #8  lane 4, columns 9-19   straight ahead
        #5  lane 3, columns 9-17   straight ahead

    Key: [1=> leaves here   X2X> is blocked   !3!> is in the way   [ABC> stays aboard   *4*> is shunted
    8 vehicles: 5 unloaded, 3 blocked, 0 shunts

    """

  check_answer(sketch, 1, stdout, "--shunt --keep 1,3,5,6,8")
}

test "a kept vehicle that has missed its port can strand another" with scenarios {
  sketch = """
    port MHQ Mariehamn via ramp 1
    port TKU Turku via ramp 1

    ########################
    #.[TKU>.[MHQ>.[TKU===>.1
    ########################

    """

  stdout = """
    Mariehamn (MHQ), by ramp 1: 0 unloaded, 1 blocked, 0 shunts

        1       10        20
        ########################
      1 #.[TKU>.X2XX>.!3 TKU >.1
        ########################

      Blocked
        #2  lane 1, columns 9-13  blocked by #3 (for Turku)

      Kept vehicles that strand #2
        #3  lane 1, columns 15-22  for Turku

    Turku (TKU), by ramp 1: 1 unloaded, 1 blocked, 0 shunts

        1       10        20
        ########################
      1 #.X1XX>.!2!!>.[3 TKU >.1
        ########################

      Departure order
        #3  lane 1, columns 15-22  straight ahead

      Blocked
        #1  lane 1, columns 3-7  blocked by #2 (missed Mariehamn)

      Kept vehicles that strand #1
        #2  lane 1, columns 9-13  missed Mariehamn

    Key: [1=> leaves here   X2X> is blocked   !3!> is in the way   [ABC> stays aboard   *4*> is shunted
    3 vehicles: 1 unloaded, 2 blocked, 0 shunts

    """

  check_answer(sketch, 1, stdout, "--shunt --keep 2,3")
}

test "the kept vehicles come after the unnumbered blockers" with scenarios {
  stdout = """
    A, by ramp 1: 4 unloaded, 2 blocked, 0 shunts

        1       10        20        30
        ##############################
      1 #[B>[B>[B>[B>[5>[6>[7>[8>....1
        #----------------------------1
      2 #X9>XX>!!>!12>!!>............1
        #----------------------------1
      3 #[B>[B>......................1
        ##############################

      Departure order
        #8  lane 1, columns 23-25  straight ahead
        #7  lane 1, columns 20-22  straight ahead
        #6  lane 1, columns 17-19  straight ahead
        #5  lane 1, columns 14-16  straight ahead

      Blocked
         #9  lane 2, columns 2-4  blocked by #11, #12, #13 (for B) and #10 (also blocked)
        #10  lane 2, columns 5-7  blocked by #11, #12, #13 (for B)

      Unnumbered blockers
        #11  lane 2, columns 8-10   for B
        #13  lane 2, columns 15-17  for B

      Kept vehicles that strand #9, #10
        #11  lane 2, columns 8-10  for B

    B, by ramp 1: 9 unloaded, 0 blocked, 0 shunts

        1       10        20        30
        ##############################
      1 #[1>[2>[3>[4>................1
        #----------------------------1
      2 #[A>[A>[=>[12>[=>............1
        #----------------------------1
      3 #[=>[=>......................1
        ##############################

      Departure order
        #13  lane 2, columns 15-17  straight ahead
        #12  lane 2, columns 11-14  straight ahead
         #4  lane 1, columns 11-13  straight ahead
         #3  lane 1, columns 8-10   straight ahead
        #11  lane 2, columns 8-10   straight ahead
         #2  lane 1, columns 5-7    straight ahead
        #15  lane 3, columns 5-7    straight ahead
         #1  lane 1, columns 2-4    straight ahead
        #14  lane 3, columns 2-4    straight ahead

    Key: [1=> leaves here   X2X> is blocked   !3!> is in the way   [ABC> stays aboard   *4*> is shunted
    15 vehicles: 13 unloaded, 2 blocked, 0 shunts

    """

  check_answer(short_cars, 1, stdout, "--shunt --keep 11")
}
