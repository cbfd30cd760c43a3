// Draws the deck as the ferry arrives at one port, with each vehicle's part in the unloading.
import ./deck { Cell, Deck, Vehicle, VehicleId, is_lane_row, lane_number }
import ./voyage { Voyage }

// `ink` replaces the = and the tail that the vehicle was drawn with.
table Role | ink: Char? {
  leaving  | none
  blocked  | 'X'
  blocker  | '!'
  staying  | none
}

pub const key = "Key: [1=> leaves here   X2X> is blocked   !3!> is in the way   [ABC> stays aboard"

// Returns the lines of the plan: a ruler, and then the deck, with lane numbers down its side.
pub fn draw_plan(deck: Deck, voyage: Voyage, call: Size) -> List<Text> {
  var canvas = deck.rows.map(cells => cells.map(symbol_of))
  for id, role in roles_at(deck, voyage, call) {
    if role is some(part) { draw_vehicle(edit canvas, deck, id, part) }
  }

  margin = "{lane_number(deck.rows.size - 2)}".size
  width = canvas.map(symbols => symbols.size).max() else panic("a deck has rows")
  var lines: List<Text> = ["{" ".repeat(margin)} {ruler(width)}".trim_end()]
  for row, symbols in canvas {
    number = if is_lane_row(row) { "{lane_number(row)}" } else { "" }
    var line = "{number.pad_start(margin)} "
    for symbol in symbols { line.push_char(symbol) }
    lines.push(line)
  }

  lines
}

// A vehicle has no role once it has left. One that's blocked shows as that, even if it's also in
// another's way.
fn roles_at(deck: Deck, voyage: Voyage, call: Size) -> List<Role?> {
  var roles: List<Role?> = List.filled(deck.vehicles.size, :staying)
  for departure in voyage.departures {
    destination = deck.vehicles[departure.vehicle].destination
    if destination < call { roles[departure.vehicle] = none }
    if destination == call { roles[departure.vehicle] = :leaving }
  }

  for entry in voyage.blocked {
    if deck.vehicles[entry.vehicle].destination != call { continue }
    roles[entry.vehicle] = :blocked
    :behind(blockers) = entry.cause else continue
    for id in blockers {
      if deck.vehicles[id].destination != call { roles[id] = :blocker }
    }
  }

  roles
}

fn draw_vehicle(edit canvas: [List<Char>], deck: Deck, id: VehicleId, role: Role) {
  vehicle = deck.vehicles[id]
  area = vehicle.area
  (left_end, right_end) = match vehicle.heading {
    :left => ('<', role.ink else ']')
    :right => (role.ink else '[', '>')
  }

  fill = role.ink else '='
  for row in area.top..=area.bottom {
    canvas[row][area.left] = left_end
    for column in area.left + 1..area.right { canvas[row][column] = fill }
    canvas[row][area.right] = right_end
  }

  for offset, symbol in caption(deck, id, role).char_list() {
    canvas[area.top][area.left + 1 + offset] = symbol
  }
}

// Returns the fullest caption that fits. The code always does, since the sketch had it there.
fn caption(deck: Deck, id: VehicleId, role: Role) -> Text {
  vehicle = deck.vehicles[id]
  code = deck.ports[vehicle.destination].code
  if role is :staying { return code }

  room = vehicle.area.right - vehicle.area.left - 1
  choices: List<Text> = ["{id + 1} {code} ", "{id + 1} {code}", "{id + 1}"]
  choices.first_where(choice => choice.char_count() <= room) else ""
}

// Each number ends at the column that it names.
fn ruler(width: Int) -> Text {
  var marks = "1"
  for column in 10..=width by 10 { marks.add("{column}".pad_start(column - marks.size)) }
  marks
}

fn symbol_of(cell: Cell) -> Char {
  match cell {
    :outside => ' '
    :wall => '#'
    :pillar => 'O'
    :lane => '.'
    :line => '-'
    :opening => ':'
    :ramp(ramp) => Char(u8('0') + u8(ramp))
  }
}
