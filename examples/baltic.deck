// The evening sailing from Stockholm. The bow is on the right, and a column is about a metre.
port MHQ Mariehamn via ramp 1
port TKU Turku via ramp 1
port HEL Helsinki via ramp 2

########################################################
#..[MHQ======>..[MHQ>......[TKU=====>..................###
#---------------:::::::----------------:::::::::::::::---###
#..[TKU>.................O..[MHQ>..........................#
#----------::::::::::::::::----------------::::::::::::::::#
2..<HEL=======]............................[MHQ========>...1
2--<==========]----------O------------O--------------------1
2..<==========]..<HEL]......[TKU===========>.....[MHQ>.....1
#----------------------------------------------:::::::-----#
#..[MHQ>..[MHQ>..[TKU>..................................####
#########################################################
