// Runs the real main on a simulated machine. The other files here use this, one for each subject.
import server/scenarios { CommandResult, run_command }
import ../main

pub const clear_deck = """
  port T Turku via ramp 1
  ##########
  #[T>.....#
  #-::::---#
  #........1
  ##########
  """

// The car for Mariehamn can get out behind the truck, or by changing lanes behind the two cars.
pub const two_ways_out = """
  port MHQ Mariehamn via ramp 1
  port TKU Turku via ramp 1

  ##############################
  #............[TKU>..[TKU>....1
  #-:::::::--------------------1
  #.[MHQ>.......[TKU========>..1
  ##############################

  """

// Most of these cars have room for one digit.
pub const short_cars = """
  port A via ramp 1
  port B via ramp 1

  ##############################
  #[B>[B>[B>[B>[A>[A>[A>[A>....1
  #----------------------------1
  #[A>[A>[B>[B=>[B>............1
  #----------------------------1
  #[B>[B>......................1
  ##############################

  """

// The machine starts with `clear_deck` in the file clear.deck.
pub fn with_tool(scene: fn()) {
  scenarios.run(main.main, autostart: false, files: [("clear.deck", clear_deck)], scene)
}

pub fn check_answer(sketch: Str, exit_code: u8, stdout: Str, args: Str = "") {
  with_tool(() => {
    expect run_command(args, input: sketch) == CommandResult { exit_code, stdout }
  })
}
