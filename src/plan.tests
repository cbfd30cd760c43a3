import ./sketch { read_sketch }
import ./voyage { plan_voyage }

fn plan_at(call: Size, sketch: Str, palette: ColorSupport = :plain) -> Text {
  deck = read_sketch(sketch)
  draw_plan(deck, plan_voyage(deck)[call], palette).lines.join("\n")
}

const two_ports = """
  port Å via ramp 1
  port T via ramp 2
   #######################
  2.[Å===>.[Å>.<====].[Å>.1
  2-::O--------<=T==]-----#
  2.<T]..<Å=]..<====].<T].#
  #########################
  """

test "marks who leaves, who is blocked and who is in the way" {
  expect plan_at(0, two_ports) == """
      1       10        20
       #######################
    1 2.X1 Å >.X2>.<3 T !.[4>.1
      2-::O--------<!!!!!-----#
    2 2.<T]..<6XX..<!!!!!.<T].#
      #########################
    """
}

test "a later port's plan has only the vehicles that are still aboard" {
  expect plan_at(1, two_ports) == """
      1       10        20
       #######################
    1 2.[Å===>.[Å>.<3 T X.....1
      2-::O--------<XXXXX-----#
    2 2.<5]..<6!!..<XXXXX.<7X.#
      #########################
    """
}

test "a number that doesn't fit is left out, and not cut short" {
  hull = "#".repeat(32)
  plan = plan_at(0, "port T via ramp 1\n{hull}\n#{"[T>".repeat(10)}1\n{hull}")
  expect plan.lines()[2] == "1 #[1>[2>[3>[4>[5>[6>[7>[8>[9>[=>1"
}

test "on a terminal, the blocked are red, their blockers yellow and those that leave green" {
  sketch = "port A via ramp 1\nport B via ramp 1\n#############\n#[A>.[B>.[A>1\n#############"
  expect plan_at(0, sketch, :ansi16).lines()[2].replace("\u{1b}", "^")
    == "1 #^[0;1;31mX1>^[0m.^[0;1;33m!2>^[0m.^[0;32m[3>^[0m1"
}

test "on a terminal, a shunted vehicle is cyan" {
  deck = read_sketch("port A via ramp 1\nport B via ramp 1\n#########\n#[A>.[B>1\n#########")
  expect draw_plan(deck, plan_voyage(deck, :on([]))[0], :ansi16).lines[2].replace("\u{1b}", "^")
    == "1 #^[0;32m[1>^[0m.^[0;36m*2>^[0m1"
}
