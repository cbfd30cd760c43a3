// Draws small random decks for tests, using none of the program's code.
import random

pub data Drawn { top: Int, left: Int, rows: Int, length: Int, faces_right: Bool, call: Int }

// A port of call. `name` is empty if the sketch gives none.
pub data Call { code: Text, name: Text, ramp: u8, is_on_the_right: Bool }

// `bare` is the drawing without its vehicles, which has an `indent` wherever a row begins late.
// `picture` is the drawing as the officer made it.
pub data Sample {
  calls: List<Call>,
  bare: List<List<u8>>,
  vehicles: List<Drawn> = [],
  picture: List<List<Char>> = [],
}

pub const indent: u8 = ' '

// Some begin with others, or differ only in case or order. O is also a pillar, and X marks a plan.
const codes: List<Text> = ["A", "B", "a", "Å", "O", "X", "AB", "BA", "ÅBO", "OSL", "TKU"]
const names: List<Text> = ["Turku", "Åbo yttre hamn", "Visby", "Ramp 2", "Kapellskär port"]

pub fn Drawn.covers(self, row: Int, column: Int) -> Bool {
  @top <= row < @top + @rows and @left <= column < @left + @length
}

pub fn Drawn.nose(self) -> Int {
  if @faces_right { @left + @length - 1 } else { @left }
}

pub fn Sample.all_ids(self) -> List<Int> { List.filled_by(@vehicles.size, id => Int(id)) }

// The digits of the ramps. The last lane may have a ramp of its own on the right.
data Ramps { left: u8, right: u8, last_right: u8 }

// A slalom is long, and has few vehicles, many pillars and open lines, so that routes weave.
data Shape { lanes: Int, length: Int, is_slalom: Bool }

pub fn sample(seed: u64) -> Sample {
  var rng = random.new(seed)
  is_slalom = rng.below(3) == 0
  lanes = if rng.below(20) == 0 { rng.between(9, 11) } else { rng.between(1, 5) }
  shape = Shape { lanes, length: rng.between(12, 41) + if is_slalom { 60 } else { 0 }, is_slalom }

  digits = rng.sample("123456789".bytes, 3)
  last_right = digits[if lanes > 1 and rng.below(4) == 0 { 2 } else { 1 }]
  ramps = Ramps { left: digits[0], right: digits[1], last_right }

  bare = bare_deck(edit rng, shape, ramps)
  var drawn = Sample { calls: random_calls(edit rng, ramps, bare), bare }
  for _ in 0..rng.below(if is_slalom { 3 * lanes } else { 8 * lanes }) {
    call = rng.below(drawn.calls.size)
    is_truck = rng.below(if is_slalom { 3 } else { 5 }) == 0
    drawn.try_to_park(Drawn {
      top: 1 + 2 * rng.below(lanes),
      left: 1 + rng.below(shape.length),
      rows: if rng.below(3) == 0 { 3 + 2 * (rng.below(4) / 3) } else { 1 },
      length: 2 + drawn.calls[call].code.char_count() + rng.below(if is_truck { 14 } else { 3 }),
      faces_right: drawn.calls[call].is_on_the_right != (rng.below(12) == 0),
      call,
    })
  }

  drawn.vehicles.sort_by(vehicle => (vehicle.top, vehicle.left))
  drawn.draw(edit rng)
  drawn
}

// A wide vehicle for the first port has to weave between pillars, past very long trucks and some
// cars for the second. It can often choose between running into a truck twice and into a car.
pub fn jam(seed: u64) -> Sample {
  var rng = random.new(seed)
  (lanes, length, faces_right) = (rng.between(4, 5), rng.between(40, 60), rng.below(2) == 0)
  var bare = List.filled_by(2 * lanes + 1, row => {
    paint: u8 = if row == 0 or row == 2 * lanes { '#' } else if row % 2 == 1 { '.' } else { ':' }
    var cells = List.filled(length, paint)
    if paint != '#' { (cells[0], cells[length - 1]) = ('1', '2') }
    cells
  })

  ramp: u8 = if faces_right { '2' } else { '1' }
  calls = ["A", "B"].map(code => Call { code, name: "", ramp, is_on_the_right: faces_right })
  var drawn = Sample { calls, bare }
  car = Drawn { top: 1, left: 1, rows: 1, length: 3, faces_right, call: 1 }
  left = if faces_right { 1 } else { length - 4 }
  drawn.try_to_park(Drawn { ..car, top: 1 + 2 * rng.below(lanes - 1), left, rows: 3, call: 0 })
  for lane in 2..lanes {
    size = rng.between(15, length - 8)
    left_end = rng.between(4, length - 4 - size)
    drawn.try_to_park(Drawn { ..car, top: 2 * lane - 1, left: left_end, length: size })
  }

  for _ in 0..rng.between(3, 10) {
    drawn.try_to_park(Drawn { ..car, top: 1 + 2 * rng.below(lanes), left: rng.below(length) })
  }

  for _ in 0..rng.between(3, 8) {
    (row, column) = (rng.between(1, 2 * lanes - 1), rng.between(8, length - 9))
    if not drawn.vehicles.any(parked => parked.covers(row, column)) {
      drawn.bare[row][column] = 'O'
    }
  }

  drawn.vehicles.sort_by(vehicle => (vehicle.top, vehicle.left))
  drawn.draw(edit rng)
  drawn
}

// A short, crowded deck for three ports, which mostly use one ramp, so that shunts are often
// needed.
pub fn mixed_load(seed: u64) -> Sample {
  var rng = random.new(seed)
  shape = Shape { lanes: rng.between(2, 4), length: rng.between(16, 32), is_slalom: false }
  usual_end = rng.below(2) == 0
  calls = ["A", "B", "C"].map(code => {
    is_on_the_right = usual_end != (rng.below(8) == 0)
    name = if rng.below(3) == 0 { "Visby" } else { "" }
    Call { code, name, ramp: if is_on_the_right { '2' } else { '1' }, is_on_the_right }
  })

  bare = bare_deck(edit rng, shape, Ramps { left: '1', right: '2', last_right: '2' })
  var drawn = Sample { calls, bare }
  for _ in 0..8 * shape.lanes {
    call = rng.below(calls.size)
    drawn.try_to_park(Drawn {
      top: 1 + 2 * rng.below(shape.lanes),
      left: 1 + rng.below(shape.length),
      rows: if rng.below(6) == 0 { 3 } else { 1 },
      length: rng.between(3, 5),
      faces_right: calls[call].is_on_the_right != (rng.below(20) == 0),
      call,
    })
  }

  drawn.vehicles.sort_by(vehicle => (vehicle.top, vehicle.left))
  drawn.draw(edit rng)
  drawn
}

// Picks up to two vehicles, in any order, and perhaps the same one twice.
pub fn some_vehicles(drawn: Sample, seed: u64) -> List<Size> {
  if drawn.vehicles.is_empty() { return [] }

  var rng = random.new(~seed)
  count = rng.below(3)
  List.filled_by(count, _ => Size(rng.below(drawn.vehicles.size)))
}

// Picks about a third of the vehicles.
pub fn many_vehicles(drawn: Sample, seed: u64) -> List<Size> {
  var rng = random.new(~seed)
  drawn.all_ids().filter(_ => rng.below(3) == 0).map(id => Size(id))
}

fn random_calls(edit rng: random.Rng, ramps: Ramps, bare: [List<u8>]) -> List<Call> {
  last_lane = bare[bare.size - 2]
  var calls = List<Call>()
  for index, code in rng.sample(codes, rng.between(1, 4)) {
    ramp = match rng.below(6) {
      0 | 1 => ramps.left
      2 if last_lane.has(ramps.last_right) => ramps.last_right
      else => ramps.right
    }

    name = match rng.below(5) {
      0 | 1 => ""
      2 => "Visby"  // So that the ferry often calls at one port twice.
      else => names[index + rng.below(2)]
    }

    calls.push(Call { code, name, ramp, is_on_the_right: ramp != ramps.left })
  }

  calls
}

// The first lane always has a ramp at each end.
fn bare_deck(edit rng: random.Rng, shape: Shape, ramps: Ramps) -> List<List<u8>> {
  hull = List.filled(shape.length, u8('#'))
  var rows: List<List<u8>> = [hull]
  slalom_odds = rng.between(16, 48)  // A truck only finds room for its run among few pillars.
  for row in 1..2 * shape.lanes {
    // Now and then, a row is a column short at either end.
    var cells = List.filled(rng.below(8) / 7, indent)
    cells.push(if row > 1 and rng.below(5) == 0 { '#' } else { ramps.left })

    is_lane = row % 2 == 1
    pillar_odds = if not shape.is_slalom { 50 } else if is_lane { slalom_odds } else { 400 }
    var is_open = shape.is_slalom or rng.below(3) > 0
    for _ in cells.size + 1..shape.length - rng.below(8) / 7 {
      if not shape.is_slalom and rng.below(if is_open { 20 } else { 8 }) == 0 {
        is_open = not is_open
      }

      paint: u8 = if is_lane { '.' } else if is_open { ':' } else { '-' }
      cells.push(if rng.below(pillar_odds) > 0 { paint } else { "OOO#"[rng.below(4)] })
    }

    ramp = if row == 2 * shape.lanes - 1 { ramps.last_right } else { ramps.right }
    cells.push(if row > 1 and rng.below(5) == 0 { '#' } else { ramp })
    rows.push(cells)
  }

  rows.push(hull)
  rows
}

fn Sample.try_to_park(edit self, vehicle: Drawn) {
  for row in vehicle.top..vehicle.top + vehicle.rows {
    for column in vehicle.left..vehicle.left + vehicle.length {
      if @bare[row].get(column) is not some('.' | '-' | ':') { return }
      if @vehicles.any(parked => parked.covers(row, column)) { return }
    }
  }

  // No opening can be seen under a wide vehicle.
  for row in vehicle.top + 1..vehicle.top + vehicle.rows by 2 {
    for column in vehicle.left..vehicle.left + vehicle.length { @bare[row][column] = '-' }
  }

  @vehicles.push(vehicle)
}

// Each vehicle has its code on one or more of its rows, anywhere between its ends.
fn Sample.draw(edit self, edit rng: random.Rng) {
  for cells in @bare {
    deck = if rng.below(4) == 0 { Char(' ') } else { Char('.') }
    @picture.push(cells.map(symbol => if symbol == '.' { deck } else { Char(symbol) }))
  }

  for vehicle in @vehicles {
    code = @calls[vehicle.call].code
    spare = vehicle.length - 2 - code.char_count()
    marked_row = vehicle.top + rng.below(vehicle.rows)
    for row in vehicle.top..vehicle.top + vehicle.rows {
      before = rng.between(0, spare)
      mark = if row == marked_row or rng.below(3) == 0 {
        code
      } else {
        "=".repeat(code.char_count())
      }

      body = "=".repeat(before) + mark + "=".repeat(spare - before)
      strip = if vehicle.faces_right { "[{body}>" } else { "<{body}]" }
      for offset, symbol in strip.char_list() { @picture[row][vehicle.left + offset] = symbol }
    }
  }
}

pub fn Sample.sketch(self) -> Text {
  var text = ""
  for call in @calls {
    text.add("port {call.code} {call.name} via ramp {Char(call.ramp)}\n")
  }

  for row in @picture { text.add("{row.map(symbol => "{symbol}").join("")}\n") }
  text
}
