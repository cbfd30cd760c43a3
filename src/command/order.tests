// The departure order, with --by-lane and without.
import server/scenarios { CommandResult, run_command, write_file }
import ./harness { check_answer, with_tool }

const ramp_on_the_left = """
  port HEL Helsinki via ramp 2

  ##############################
  2.......<HEL]...<HEL=====]...#
  2----------------------------#
  2.<HEL]......<HEL]...<HEL]...#
  ##############################
  """

test "without --by-lane, the order goes by distance from the ramp" with scenarios {
  stdout = """
    Helsinki (HEL), by ramp 2: 5 unloaded, 0 blocked

        1       10        20        30
        ##############################
      1 2.......<1==]...<2 HEL ==]...#
        2----------------------------#
      2 2.<3==]......<4==]...<5==]...#
        ##############################

      Departure order
        #3  lane 2, columns 3-7    straight ahead
        #1  lane 1, columns 9-13   straight ahead
        #4  lane 2, columns 14-18  straight ahead
        #2  lane 1, columns 17-26  straight ahead
        #5  lane 2, columns 22-26  straight ahead

    Key: [1=> leaves here   X2X> is blocked   !3!> is in the way   [ABC> stays aboard
    5 vehicles: 5 unloaded, 0 blocked

    """

  check_answer(ramp_on_the_left, 0, stdout)
}

test "--by-lane goes through the lanes, and takes the nearest the ramp first" with scenarios {
  sketch = """
    port MHQ Mariehamn via ramp 1
    port TKU Turku via ramp 1

    ####################################
    #.[TKU>..[MHQ=>...[MHQ>............1
    #----------------------------------1
    #.[TKU>.[TKU>.[MHQ>..[MHQ======>...1
    #----------------------------------1
    #.[TKU======>...[MHQ>...[MHQ>......1
    ####################################
    """

  stdout = """
    Mariehamn (MHQ), by ramp 1: 6 unloaded, 0 blocked

        1       10        20        30
        ####################################
      1 #.[TKU>..[2===>...[3==>............1
        #----------------------------------1
      2 #.[TKU>.[TKU>.[6==>..[7 MHQ ===>...1
        #----------------------------------1
      3 #.[TKU======>...[9==>...[10=>......1
        ####################################

      Departure order
         #3  lane 1, columns 19-23  straight ahead
         #2  lane 1, columns 10-15  straight ahead
         #7  lane 2, columns 22-32  straight ahead
         #6  lane 2, columns 15-19  straight ahead
        #10  lane 3, columns 25-29  straight ahead
         #9  lane 3, columns 17-21  straight ahead

    Turku (TKU), by ramp 1: 4 unloaded, 0 blocked

        1       10        20        30
        ####################################
      1 #.[1==>............................1
        #----------------------------------1
      2 #.[4==>.[5==>......................1
        #----------------------------------1
      3 #.[8 TKU ===>......................1
        ####################################

      Departure order
        #1  lane 1, columns 3-7   straight ahead
        #5  lane 2, columns 9-13  straight ahead
        #4  lane 2, columns 3-7   straight ahead
        #8  lane 3, columns 3-13  straight ahead

    Key: [1=> leaves here   X2X> is blocked   !3!> is in the way   [ABC> stays aboard
    10 vehicles: 10 unloaded, 0 blocked

    """

  with_tool(() => {
    write_file("evening.deck", sketch)
    expect run_command("--by-lane evening.deck") == CommandResult { stdout }
  })
}

test "--by-lane starts with lane 1 when the ramp is on the left too" with scenarios {
  stdout = """
    Helsinki (HEL), by ramp 2: 5 unloaded, 0 blocked

        1       10        20        30
        ##############################
      1 2.......<1==]...<2 HEL ==]...#
        2----------------------------#
      2 2.<3==]......<4==]...<5==]...#
        ##############################

      Departure order
        #1  lane 1, columns 9-13   straight ahead
        #2  lane 1, columns 17-26  straight ahead
        #3  lane 2, columns 3-7    straight ahead
        #4  lane 2, columns 14-18  straight ahead
        #5  lane 2, columns 22-26  straight ahead

    Key: [1=> leaves here   X2X> is blocked   !3!> is in the way   [ABC> stays aboard
    5 vehicles: 5 unloaded, 0 blocked

    """

  check_answer(ramp_on_the_left, 0, stdout, "--by-lane")
}

test "a wide vehicle belongs to the lowest-numbered lane that it covers" with scenarios {
  sketch = """
    port TKU Turku via ramp 1

    ##################################
    #..[TKU>...[TKU>.................1
    #--------------------------------1
    #..[TKU>.......[TKU========>.....1
    #--------------[===========>-----1
    #.....[TKU>....[===========>.....1
    #--------------------------------1
    #.......................[TKU>....1
    ##################################
    """

  stdout = """
    Turku (TKU), by ramp 1: 6 unloaded, 0 blocked

        1       10        20        30
        ##################################
      1 #..[1==>...[2==>.................1
        #--------------------------------1
      2 #..[3==>.......[4 TKU =====>.....1
        #--------------[===========>-----1
      3 #.....[5==>....[===========>.....1
        #--------------------------------1
      4 #.......................[6==>....1
        ##################################

      Departure order
        #2  lane 1, columns 12-16     straight ahead
        #1  lane 1, columns 4-8       straight ahead
        #4  lanes 2-3, columns 16-28  straight ahead
        #3  lane 2, columns 4-8       straight ahead
        #5  lane 3, columns 7-11      straight ahead
        #6  lane 4, columns 25-29     straight ahead

    Key: [1=> leaves here   X2X> is blocked   !3!> is in the way   [ABC> stays aboard
    6 vehicles: 6 unloaded, 0 blocked

    """

  check_answer(sketch, 0, stdout, "--by-lane")
}

test "a vehicle belongs to the lane where it's parked, wherever it drives" with scenarios {
  sketch = """
    port MHQ Mariehamn via ramp 1
    port TKU Turku via ramp 1

    ########################################
    #..[MHQ>..[MHQ>........................#
    #------------------------::::::::::----#
    #..[TKU>.[MHQ>..[MHQ>..................1
    #--------------------------------------1
    #..[MHQ>..[TKU>....[MHQ======>.........1
    ########################################
    """

  stdout = """
    Mariehamn (MHQ), by ramp 1: 5 unloaded, 1 blocked

        1       10        20        30        40
        ########################################
      1 #..[1==>..[2==>........................#
        #------------------------::::::::::----#
      2 #..[TKU>.[4==>..[5==>..................1
        #--------------------------------------1
      3 #..X6XX>..!7!!>....[8 MHQ ===>.........1
        ########################################

      Departure order
        #2  lane 1, columns 11-15  to lane 2 at column 30
        #1  lane 1, columns 4-8    to lane 2 at column 30
        #5  lane 2, columns 17-21  straight ahead
        #4  lane 2, columns 10-14  straight ahead
        #8  lane 3, columns 20-30  straight ahead

      Blocked
        #6  lane 3, columns 4-8  blocked by #7 (for Turku)

    Turku (TKU), by ramp 1: 2 unloaded, 0 blocked

        1       10        20        30        40
        ########################################
      1 #......................................#
        #------------------------::::::::::----#
      2 #..[3==>...............................1
        #--------------------------------------1
      3 #..[MHQ>..[7==>........................1
        ########################################

      Departure order
        #3  lane 2, columns 4-8    straight ahead
        #7  lane 3, columns 11-15  straight ahead

    Key: [1=> leaves here   X2X> is blocked   !3!> is in the way   [ABC> stays aboard
    8 vehicles: 7 unloaded, 1 blocked

    """

  check_answer(sketch, 1, stdout, "--by-lane")
}

test "a vehicle whose way out isn't clear at its turn waits until after the last lane"
    with scenarios {
  sketch = """
    port TKU Turku via ramp 1

    ##############################
    #.[TKU>.[TKU>................#
    #-------------:::::::--------#
    #.....................[TKU>..1
    #----------------------------1
    #.[TKU>......................1
    ##############################

    """

  stdout = """
    Turku (TKU), by ramp 1: 4 unloaded, 0 blocked

        1       10        20        30
        ##############################
      1 #.[1==>.[2==>................#
        #-------------:::::::--------#
      2 #.....................[3==>..1
        #----------------------------1
      3 #.[4==>......................1
        ##############################

      Departure order
        #3  lane 2, columns 23-27  straight ahead
        #4  lane 3, columns 3-7    straight ahead
        #2  lane 1, columns 9-13   to lane 2 at column 19
        #1  lane 1, columns 3-7    to lane 2 at column 19

    Key: [1=> leaves here   X2X> is blocked   !3!> is in the way   [ABC> stays aboard
    4 vehicles: 4 unloaded, 0 blocked

    """

  check_answer(sketch, 0, stdout, "--by-lane")
}

test "lanes 10 and 11 come after lane 9" with scenarios {
  sketch = """
    port TKU Turku via ramp 1

    ####################
    #..................1
    #------------------1
    #.[TKU>............1
    #------------------1
    #..................1
    #------------------1
    #..................1
    #------------------1
    #..................1
    #------------------1
    #..................1
    #------------------1
    #..................1
    #------------------1
    #..................1
    #------------------1
    #....[TKU>.........1
    #------------------1
    #........[TKU>.....1
    #------------------1
    #...........[TKU>..1
    ####################
    """

  stdout = """
    Turku (TKU), by ramp 1: 4 unloaded, 0 blocked

         1       10        20
         ####################
       1 #..................1
         #------------------1
       2 #.[1==>............1
         #------------------1
       3 #..................1
         #------------------1
       4 #..................1
         #------------------1
       5 #..................1
         #------------------1
       6 #..................1
         #------------------1
       7 #..................1
         #------------------1
       8 #..................1
         #------------------1
       9 #....[2==>.........1
         #------------------1
      10 #........[3==>.....1
         #------------------1
      11 #...........[4==>..1
         ####################

      Departure order
        #1  lane 2, columns 3-7     straight ahead
        #2  lane 9, columns 6-10    straight ahead
        #3  lane 10, columns 10-14  straight ahead
        #4  lane 11, columns 13-17  straight ahead

    Key: [1=> leaves here   X2X> is blocked   !3!> is in the way   [ABC> stays aboard
    4 vehicles: 4 unloaded, 0 blocked

    """

  check_answer(sketch, 0, stdout, "--by-lane")
}

const shunts_in_two_lanes = """
  port MHQ Mariehamn via ramp 1
  port TKU Turku via ramp 1

  ################################
  #..[MHQ>..[TKU>................1
  #------------------------------1
  #....[MHQ>...[MHQ>.............1
  #------------------------------1
  #..[MHQ>..[MHQ>...[TKU=====>...1
  ################################
  """

test "a shunt takes its turn in its lane, and the reloading follows that order" with scenarios {
  stdout = """
    Mariehamn (MHQ), by ramp 1: 5 unloaded, 0 blocked, 2 shunts

        1       10        20        30
        ################################
      1 #..[1==>..*2**>................1
        #------------------------------1
      2 #....[3==>...[4==>.............1
        #------------------------------1
      3 #..[5==>..[6==>...*7 TKU **>...1
        ################################

      Departure order
        #2  lane 1, columns 11-15  shunt: straight ahead
        #1  lane 1, columns 4-8    straight ahead
        #4  lane 2, columns 14-18  straight ahead
        #3  lane 2, columns 6-10   straight ahead
        #7  lane 3, columns 19-28  shunt: straight ahead
        #6  lane 3, columns 11-15  straight ahead
        #5  lane 3, columns 4-8    straight ahead

      Reloading order
        #7  lane 3, columns 19-28  for Turku
        #2  lane 1, columns 11-15  for Turku

    Turku (TKU), by ramp 1: 2 unloaded, 0 blocked, 0 shunts

        1       10        20        30
        ################################
      1 #.........[2==>................1
        #------------------------------1
      2 #..............................1
        #------------------------------1
      3 #.................[7 TKU ==>...1
        ################################

      Departure order
        #2  lane 1, columns 11-15  straight ahead
        #7  lane 3, columns 19-28  straight ahead

    Key: [1=> leaves here   X2X> is blocked   !3!> is in the way   [ABC> stays aboard   *4*> is shunted
    7 vehicles: 7 unloaded, 0 blocked, 2 shunts

    """

  check_answer(shunts_in_two_lanes, 0, stdout, each("--shunt --by-lane", "--by-lane --shunt"))
}

test "--by-lane works with --shunt and --keep, in any order" with scenarios {
  stdout = """
    Mariehamn (MHQ), by ramp 1: 3 unloaded, 2 blocked, 1 shunt

        1       10        20        30
        ################################
      1 #..[1==>..*2**>................1
        #------------------------------1
      2 #....[3==>...[4==>.............1
        #------------------------------1
      3 #..X5XX>..X6XX>...!7 TKU !!>...1
        ################################

      Departure order
        #2  lane 1, columns 11-15  shunt: straight ahead
        #1  lane 1, columns 4-8    straight ahead
        #4  lane 2, columns 14-18  straight ahead
        #3  lane 2, columns 6-10   straight ahead

      Reloading order
        #2  lane 1, columns 11-15  for Turku

      Blocked
        #5  lane 3, columns 4-8    blocked by #7 (for Turku) and #6 (also blocked)
        #6  lane 3, columns 11-15  blocked by #7 (for Turku)

      Kept vehicles that strand #5, #6
        #7  lane 3, columns 19-28  for Turku

    Turku (TKU), by ramp 1: 2 unloaded, 0 blocked, 0 shunts

        1       10        20        30
        ################################
      1 #.........[2==>................1
        #------------------------------1
      2 #..............................1
        #------------------------------1
      3 #..[MHQ>..[MHQ>...[7 TKU ==>...1
        ################################

      Departure order
        #2  lane 1, columns 11-15  straight ahead
        #7  lane 3, columns 19-28  straight ahead

    Key: [1=> leaves here   X2X> is blocked   !3!> is in the way   [ABC> stays aboard   *4*> is shunted
    7 vehicles: 5 unloaded, 2 blocked, 1 shunt

    """

  args =
    each("--by-lane --shunt --keep 7", "--shunt --by-lane --keep 7", "--keep 7 --shunt --by-lane")

  check_answer(shunts_in_two_lanes, 1, stdout, args)
}
