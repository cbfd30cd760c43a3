// Draws small random decks for tests, using none of the program's code.
import random

pub data Drawn { top: Int, left: Int, rows: Int, length: Int, faces_right: Bool, call: Int }

// `bare` is the drawing without its vehicles, and `ramps` has the digit for each port.
pub data Sample { bare: List<List<u8>>, vehicles: List<Drawn>, ramps: List<u8> }

pub fn Drawn.covers(self, row: Int, column: Int) -> Bool {
  @top <= row < @top + @rows and @left <= column < @left + @length
}

// Ramp 1 is on the right, and ramp 2 on the left. Ports A, B and C each use one or the other.
pub fn sample(seed: u64) -> Sample {
  var rng = random.new(seed)
  lanes = 1 + rng.below(5)
  length = 12 + rng.below(30)
  ramps = List.filled_by(3, _ => if rng.below(4) == 0 { u8('2') } else { u8('1') })

  var drawn = Sample { bare: bare_deck(edit rng, lanes, length), vehicles: [], ramps }
  for _ in 0..rng.below(7 * lanes) {
    call = rng.below(3)
    drawn.try_to_park(Drawn {
      top: 1 + 2 * rng.below(lanes),
      left: 1 + rng.below(length),
      rows: if rng.below(4) == 0 { 3 + 2 * (rng.below(4) / 3) } else { 1 },
      length: 3 + rng.below(3),
      faces_right: (ramps[call] == '1') != (rng.below(12) == 0),
      call,
    })
  }

  drawn.vehicles.sort_by(vehicle => (vehicle.top, vehicle.left))
  drawn
}

fn bare_deck(edit rng: random.Rng, lanes: Int, length: Int) -> List<List<u8>> {
  var rows: List<List<u8>> = [List.filled(length, u8('#'))]
  for row in 1..2 * lanes {
    var cells: List<u8> = [if row > 1 and rng.below(5) == 0 { '#' } else { '2' }]
    var is_open = rng.below(3) > 0
    for _ in 2..length - rng.below(8) / 7 {  // Now and then, a row is a column short.
      if rng.below(if is_open { 20 } else { 8 }) == 0 { is_open = not is_open }
      paint: u8 = if row % 2 == 1 { '.' } else if is_open { ':' } else { '-' }
      cells.push(if rng.below(50) == 0 { 'O' } else { paint })
    }

    cells.push(if row > 1 and rng.below(5) == 0 { '#' } else { '1' })
    rows.push(cells)
  }

  rows.push(List.filled(length, u8('#')))
  rows
}

fn Sample.try_to_park(edit self, vehicle: Drawn) {
  for row in vehicle.top..vehicle.top + vehicle.rows {
    for column in vehicle.left..vehicle.left + vehicle.length {
      if @bare[row].get(column) is not some('.' | '-' | ':') { return }
      if @vehicles.any(parked => parked.covers(row, column)) { return }
    }
  }

  // No opening can be seen under a wide vehicle.
  for row in vehicle.top + 1..vehicle.top + vehicle.rows by 2 {
    for column in vehicle.left..vehicle.left + vehicle.length { @bare[row][column] = '-' }
  }

  @vehicles.push(vehicle)
}

pub fn Sample.sketch(self) -> Text {
  var rows = copy @bare
  for vehicle in @vehicles {
    body = "ABC"[vehicle.call..vehicle.call + 1] + "=".repeat(vehicle.length - 3)
    strip = if vehicle.faces_right { "[{body}>" } else { "<{body}]" }
    for row in vehicle.top..vehicle.top + vehicle.rows {
      for offset, symbol in strip.bytes { rows[row][vehicle.left + offset] = symbol }
    }
  }

  var text = ""
  for call, ramp in @ramps {
    text.add("port {"ABC"[call..call + 1]} via ramp {Char(ramp)}\n")
  }

  for row in rows { text.add("{row.utf8_lossy()}\n") }
  text
}
