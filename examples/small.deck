port MHQ Mariehamn via ramp 1
port TKU Turku via ramp 1

##########################
#.[MHQ>..................#
#--------::::::::--------#
#..................[MHQ>.1
#------------------------1
#.[MHQ>..[TKU======>.....1
##########################
