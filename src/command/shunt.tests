// --shunt: which vehicles are driven ashore and back in, and how that's printed.
import server/scenarios { CommandResult, run_command, write_file }
import ./harness { check_answer, two_ways_out, with_tool }

test "a vehicle is shunted to free the one behind it" with scenarios {
  sketch = """
    port MHQ Mariehamn via ramp 1
    port TKU Turku via ramp 1

    ########################
    #.[TKU>.[MHQ>.[TKU===>.1
    #----------------------1
    #.[MHQ>.......[MHQ>....1
    ########################

    """

  stdout = """
    Mariehamn (MHQ), by ramp 1: 3 unloaded, 0 blocked, 1 shunt

        1       10        20
        ########################
      1 #.[TKU>.[2==>.*3 TKU >.1
        #----------------------1
      2 #.[4==>.......[5==>....1
        ########################

      Departure order
        #3  lane 1, columns 15-22  shunt: straight ahead
        #5  lane 2, columns 15-19  straight ahead
        #2  lane 1, columns 9-13   straight ahead
        #4  lane 2, columns 3-7    straight ahead

      Reloading order
        #3  lane 1, columns 15-22  for Turku

    Turku (TKU), by ramp 1: 2 unloaded, 0 blocked, 0 shunts

        1       10        20
        ########################
      1 #.[1==>.......[3 TKU >.1
        #----------------------1
      2 #......................1
        ########################

      Departure order
        #3  lane 1, columns 15-22  straight ahead
        #1  lane 1, columns 3-7    straight ahead

    Key: [1=> leaves here   X2X> is blocked   !3!> is in the way   [ABC> stays aboard   *4*> is shunted
    5 vehicles: 5 unloaded, 0 blocked, 1 shunt

    """

  with_tool(() => {
    write_file("evening.deck", sketch)
    expect run_command("--shunt evening.deck") == CommandResult { stdout }
  })
}

test "one shunt can make way for another, and a vehicle can be shunted at several ports"
    with scenarios {
  sketch = """
    port MHQ Mariehamn via ramp 1
    port TKU Turku via ramp 1
    port HEL Helsinki via ramp 1

    ##############################
    #.[MHQ>.[TKU>................#
    #-------------:::::::--------#
    #.[TKU>...............[HEL>..1
    ##############################

    """

  stdout = """
    Mariehamn (MHQ), by ramp 1: 1 unloaded, 0 blocked, 2 shunts

        1       10        20        30
        ##############################
      1 #.[1==>.*2**>................#
        #-------------:::::::--------#
      2 #.[TKU>...............*4**>..1
        ##############################

      Departure order
        #4  lane 2, columns 23-27  shunt: straight ahead
        #2  lane 1, columns 9-13   shunt: to lane 2 at column 19
        #1  lane 1, columns 3-7    to lane 2 at column 19

      Reloading order
        #2  lane 1, columns 9-13   for Turku
        #4  lane 2, columns 23-27  for Helsinki

    Turku (TKU), by ramp 1: 2 unloaded, 0 blocked, 1 shunt

        1       10        20        30
        ##############################
      1 #.......[2==>................#
        #-------------:::::::--------#
      2 #.[3==>...............*4**>..1
        ##############################

      Departure order
        #4  lane 2, columns 23-27  shunt: straight ahead
        #2  lane 1, columns 9-13   to lane 2 at column 19
        #3  lane 2, columns 3-7    straight ahead

      Reloading order
        #4  lane 2, columns 23-27  for Helsinki

    Helsinki (HEL), by ramp 1: 1 unloaded, 0 blocked, 0 shunts

        1       10        20        30
        ##############################
      1 #............................#
        #-------------:::::::--------#
      2 #.....................[4==>..1
        ##############################

      Departure order
        #4  lane 2, columns 23-27  straight ahead

    Key: [1=> leaves here   X2X> is blocked   !3!> is in the way   [ABC> stays aboard   *4*> is shunted
    4 vehicles: 4 unloaded, 0 blocked, 3 shunts

    """

  check_answer(sketch, 0, stdout, "--shunt")
}

test "a vehicle is shunted only if it can reach the ramp that's in use" with scenarios {
  sketch = """
    port MHQ Mariehamn via ramp 1
    port TKU Turku via ramp 3

    ##############################
    #.[MHQ>.[TKU>................1
    #-----------------:::::::----#
    #.[MHQ>.[TKU===>.............3
    #-------[======>-------------3
    #.......[======>.............3
    ##############################

    """

  stdout = """
    Mariehamn (MHQ), by ramp 1: 1 unloaded, 1 blocked, 1 shunt

        1       10        20        30
        ##############################
      1 #.[1==>.*2**>................1
        #-----------------:::::::----#
      2 #.X3XX>.!4 TKU >.............3
        #-------!!!!!!!>-------------3
      3 #.......!!!!!!!>.............3
        ##############################

      Departure order
        #2  lane 1, columns 9-13  shunt: straight ahead
        #1  lane 1, columns 3-7   straight ahead

      Reloading order
        #2  lane 1, columns 9-13  for Turku

      Blocked
        #3  lane 2, columns 3-7  blocked by #4 (for Turku)

    Turku (TKU), by ramp 3: 2 unloaded, 0 blocked, 0 shunts

        1       10        20        30
        ##############################
      1 #.......[2==>................1
        #-----------------:::::::----#
      2 #.[MHQ>.[4 TKU >.............3
        #-------[======>-------------3
      3 #.......[======>.............3
        ##############################

      Departure order
        #4  lanes 2-3, columns 9-16  straight ahead
        #2  lane 1, columns 9-13     to lane 2 at column 23

    Key: [1=> leaves here   X2X> is blocked   !3!> is in the way   [ABC> stays aboard   *4*> is shunted
    4 vehicles: 3 unloaded, 1 blocked, 1 shunt

    """

  check_answer(sketch, 1, stdout, "--shunt")
}

test "a named blocker is shunted in preference to other vehicles" with scenarios {
  stdout = """
    Mariehamn (MHQ), by ramp 1: 1 unloaded, 0 blocked, 1 shunt

        1       10        20        30
        ##############################
      1 #............[TKU>..[TKU>....1
        #-:::::::--------------------1
      2 #.[3==>.......*4 TKU *****>..1
        ##############################

      Departure order
        #4  lane 2, columns 15-27  shunt: straight ahead
        #3  lane 2, columns 3-7    straight ahead

      Reloading order
        #4  lane 2, columns 15-27  for Turku

    Turku (TKU), by ramp 1: 3 unloaded, 0 blocked, 0 shunts

        1       10        20        30
        ##############################
      1 #............[1==>..[2==>....1
        #-:::::::--------------------1
      2 #.............[4 TKU =====>..1
        ##############################

      Departure order
        #4  lane 2, columns 15-27  straight ahead
        #2  lane 1, columns 21-25  straight ahead
        #1  lane 1, columns 14-18  straight ahead

    Key: [1=> leaves here   X2X> is blocked   !3!> is in the way   [ABC> stays aboard   *4*> is shunted
    4 vehicles: 4 unloaded, 0 blocked, 1 shunt

    """

  check_answer(two_ways_out, 0, stdout, "--shunt")
}

test "a vehicle that's still blocked is explained with the shunted ones back in place"
    with scenarios {
  sketch = """
    port MHQ Mariehamn via ramp 1
    port HEL Helsinki via ramp 2
    port TKU Turku via ramp 1

    ############################
    2.[MHQ>.<HEL].[MHQ>.[TKU>..1
    2--------------------------1
    2.<HEL].<MHQ].[TKU>........1
    ############################

    """

  stdout = """
    Mariehamn (MHQ), by ramp 1: 1 unloaded, 2 blocked, 1 shunt

        1       10        20
        ############################
      1 2.X1XX>.<2!!!.[3==>.*4**>..1
        2--------------------------1
      2 2.<HEL].<6XXX.[TKU>........1
        ############################

      Departure order
        #4  lane 1, columns 21-25  shunt: straight ahead
        #3  lane 1, columns 15-19  straight ahead

      Reloading order
        #4  lane 1, columns 21-25  for Turku

      Blocked
        #1  lane 1, columns 3-7   blocked by #4 (for Turku) and #2 (for Helsinki)
        #6  lane 2, columns 9-13  faces away from ramp 1

    Helsinki (HEL), by ramp 2: 1 unloaded, 1 blocked, 0 shunts

        1       10        20
        ############################
      1 2.!1!!>.<2XXX.......[TKU>..1
        2--------------------------1
      2 2.<5==].<MHQ].[TKU>........1
        ############################

      Departure order
        #5  lane 2, columns 3-7  straight ahead

      Blocked
        #2  lane 1, columns 9-13  blocked by #1 (missed Mariehamn)

    Turku (TKU), by ramp 1: 2 unloaded, 0 blocked, 0 shunts

        1       10        20
        ############################
      1 2.[MHQ>.<HEL].......[4==>..1
        2--------------------------1
      2 2.......<MHQ].[7==>........1
        ############################

      Departure order
        #4  lane 1, columns 21-25  straight ahead
        #7  lane 2, columns 15-19  straight ahead

    Key: [1=> leaves here   X2X> is blocked   !3!> is in the way   [ABC> stays aboard   *4*> is shunted
    7 vehicles: 4 unloaded, 3 blocked, 1 shunt

    """

  check_answer(sketch, 1, stdout, "--shunt")
}
