// Draws the deck as the ferry arrives at one port, with each vehicle's part in the unloading.
import colors { ColorSupport }
import extra/tui
import ./deck { Cell, Deck, Vehicle, VehicleId, is_lane_row, lane_number }
import ./source { text_of }
import ./voyage { Shunting, Visit }

pub data Plan {
  lines: List<Text>,
  unnumbered_blockers: List<VehicleId>,  // These are drawn with !, and have no room for a number.
}

// `ink` replaces the = and the tail that the vehicle was drawn with.
table Role | ink: Char? | color: tui.Color | key: Str {
  leaving  | none       | :green           | "[1=> leaves here"
  blocked  | 'X'        | :red             | "X2X> is blocked"
  blocker  | '!'        | :yellow          | "!3!> is in the way"
  staying  | none       | :usual           | "[ABC> stays aboard"
  shunted  | '*'        | :cyan            | "*4*> is shunted"
}

// One character of the plan. `role` is that of the vehicle which stands there.
data Mark { symbol: Char, role: Role? = none }

pub fn key(shunting: Shunting, palette: ColorSupport) -> Text {
  roles = Role.all.filter(role => role is not :shunted or shunting is :on(_))
  "Key: " + roles.map(role => paint(role.key, role, palette)).join("   ")
}

fn paint(text: Str, role: Role?, palette: ColorSupport) -> Text {
  style = tui.Style { color: role?.color else :usual, bold: role is some(:blocked | :blocker) }
  tui.format_runs([tui.Run { text, style }], palette)
}

pub fn draw_plan(deck: Deck, visit: Visit, palette: ColorSupport) -> Plan {
  roles = roles_in(deck, visit)
  Plan {
    lines: draw_lines(deck, roles, palette),
    unnumbered_blockers: unnumbered_blockers(deck, roles),
  }
}

// Returns the lines of the plan: a ruler, and then the deck, with lane numbers down its side.
fn draw_lines(deck: Deck, roles: [Role?], palette: ColorSupport) -> List<Text> {
  var canvas = deck.rows.map(cells => cells.map(cell => Mark { symbol: symbol_of(cell) }))
  for id, role in roles {
    if role is some(part) { draw_vehicle(edit canvas, deck, id, part) }
  }

  margin = "{lane_number(deck.rows.size - 2)}".size
  width = canvas.map(marks => marks.size).max() else panic("a deck has rows")
  var lines: List<Text> = ["{" ".repeat(margin)} {ruler(width)}".trim_end()]
  for row, marks in canvas {
    number = if is_lane_row(row) { "{lane_number(row)}" } else { "" }
    var line = "{number.pad_start(margin)} "
    for run in marks.chunks_by(mark => mark.role) {
      line.add(paint(text_of(run.map(mark => mark.symbol)), run[0].role, palette))
    }

    lines.push(line)
  }

  lines
}

fn unnumbered_blockers(deck: Deck, roles: [Role?]) -> List<VehicleId> {
  var ids = List<VehicleId>()
  for id, role in roles {
    if role is some(:blocker) and caption(deck, id, :blocker).is_empty() { ids.push(id) }
  }

  ids
}

// A vehicle has no role once it has left. One that's blocked or shunted shows as that, even if it's
// also in another's way.
fn roles_in(deck: Deck, visit: Visit) -> List<Role?> {
  var roles: List<Role?> = visit.on_arrival.map(is_aboard => {
    if is_aboard { :staying } else { none }
  })

  for entry in visit.blocked {
    :behind(blockers) = entry.cause else continue
    for id in blockers { roles[id] = :blocker }
  }

  for entry in visit.blocked { roles[entry.vehicle] = :blocked }
  for departure in visit.departures {
    roles[departure.vehicle] = if departure.is_shunt(deck) { :shunted } else { :leaving }
  }

  roles
}

fn draw_vehicle(edit canvas: [List<Mark>], deck: Deck, id: VehicleId, role: Role) {
  vehicle = deck.vehicles[id]
  area = vehicle.area
  (left_end, right_end) = match vehicle.heading {
    :left => ('<', role.ink else ']')
    :right => (role.ink else '[', '>')
  }

  fill = role.ink else '='
  for row in area.top..=area.bottom {
    canvas[row][area.left] = Mark { symbol: left_end, role }
    for column in area.left + 1..area.right { canvas[row][column] = Mark { symbol: fill, role } }
    canvas[row][area.right] = Mark { symbol: right_end, role }
  }

  for offset, symbol in caption(deck, id, role).char_list() {
    canvas[area.top][area.left + 1 + offset].symbol = symbol
  }
}

// Returns the fullest caption that fits. The code always does, since the sketch had it there.
fn caption(deck: Deck, id: VehicleId, role: Role) -> Text {
  vehicle = deck.vehicles[id]
  code = deck.ports[vehicle.destination].code
  if role is :staying { return code }

  room = vehicle.area.right - vehicle.area.left - 1
  choices: List<Text> = ["{id + 1} {code} ", "{id + 1} {code}", "{id + 1}"]
  choices.first_where(choice => choice.char_count() <= room) else ""
}

// Each number ends at the column that it names.
fn ruler(width: Int) -> Text {
  var line = "1"
  for column in 10..=width by 10 { line.add("{column}".pad_start(column - line.size)) }
  line
}

fn symbol_of(cell: Cell) -> Char {
  match cell {
    :outside => ' '
    :wall => '#'
    :pillar => 'O'
    :lane => '.'
    :line => '-'
    :opening => ':'
    :ramp(ramp) => Char(u8('0') + u8(ramp))
  }
}
