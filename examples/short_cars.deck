port A via ramp 1
port B via ramp 1

################################
#[B>[B>[B>[B>[B>[B>[B>[B>[A>[B>1
################################
