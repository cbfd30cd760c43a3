// What a drawing means, character by character. The reader is proved to agree with this, and shares
// no code with it.
import ./deck { Area, Cell, Deck, Heading, Port, Vehicle }
import ./source { Line }

// No vehicle is invented, none is read twice, and nothing in the drawing is left out.
pub spec fn is_drawing_of(lines: [Line], deck: Deck) -> Bool {
  (every vehicle in deck.vehicles { has_vehicle(lines, deck.ports, vehicle) })
    and are_apart(deck.vehicles)
    and has_cells(lines, deck.vehicles, deck.rows)
}

// Whether the last row reaches at least as far right as the last lane's deck.
pub spec fn is_closed(rows: [List<Cell>]) -> Bool {
  rows.size >= 2 and every column, cell in rows[rows.size - 2] {
    if cell is :lane { column < rows[rows.size - 1].size }
  }
}

// Whether the inside of a vehicle's row has the code in one piece, and = everywhere else.
pub spec fn has_mark(body: [Char], code: [Char]) -> Bool {
  any at in 0..=body.size - code.size { has_mark_at(body, code, at) }
}

spec fn has_mark_at(body: [Char], code: [Char], at: Int) -> Bool {
  every column, symbol in body {
    symbol == if at <= column < at + code.size { code[column - at] } else { '=' }
  }
}

// Whether a line has one row of a vehicle, from `left` to `right`. `code` may be empty.
pub spec fn has_strip(line: Line, left: Int, right: Int, heading: Heading, code: [Char]) -> Bool {
  0 <= left < right < line.chars.size
    and line.chars[left] == (if heading is :right { '[' } else { '<' })
    and line.chars[right] == (if heading is :right { '>' } else { ']' })
    and has_mark(line.chars[left + 1..right], code)
}

// Whether every row of the area has such a strip, with the code on at least one, and no other code.
pub spec fn has_outline(lines: [Line], area: Area, heading: Heading, code: [Char]) -> Bool {
  0 <= area.top <= area.bottom < lines.size
    and (any row in area.top..=area.bottom {
      has_strip(lines[row], area.left, area.right, heading, code)
    })
    and every row in area.top..=area.bottom {
      has_strip(lines[row], area.left, area.right, heading, code)
        or has_strip(lines[row], area.left, area.right, heading, [])
    }
}

// A vehicle begins and ends on a lane, so a wide one can't be read as several narrow ones.
pub spec fn has_vehicle(lines: [Line], ports: [Port], vehicle: Vehicle) -> Bool {
  vehicle.area.top % 2 == 1
    and vehicle.area.bottom % 2 == 1
    and ports.get(vehicle.destination) is some(stop)
    and has_outline(lines, vehicle.area, vehicle.heading, stop.code.chars.remaining())
}

// Whether `a` comes before `b` in reading order, and has no cell in common with it.
pub spec fn is_before(a: Area, b: Area) -> Bool {
  (a.top < b.top or (a.top == b.top and a.left < b.left))
    and (a.bottom < b.top or a.right < b.left or b.right < a.left)
}

pub spec fn are_apart(vehicles: [Vehicle]) -> Bool {
  every later in 0..vehicles.size {
    every earlier in 0..later { is_before(vehicles[earlier].area, vehicles[later].area) }
  }
}

// Whether a character that's no part of a vehicle stands for this cell. A vehicle's ends stand for
// none, so no vehicle can be left out.
pub spec fn stands_for(line: Line, row: Int, column: Int, cell: Cell) -> Bool {
  symbol = line.chars.get(column) else return false
  is_indent = every before in 0..=column { line.chars[before] == ' ' }
  match cell {
    :outside => is_indent
    :wall => symbol == '#'
    :pillar => symbol == 'O'
    :lane => row % 2 == 1 and (symbol == '.' or (symbol == ' ' and not is_indent))
    :line => row % 2 == 0 and symbol == '-'
    :opening => row % 2 == 0 and symbol == ':'
    :ramp(ramp) => Int(symbol) == Int('0') + ramp
  }
}

pub spec fn is_cell(
  line: Line,
  row: Int,
  column: Int,
  is_under_a_vehicle: Bool,
  cell: Cell,
) -> Bool {
  if not is_under_a_vehicle { return stands_for(line, row, column, cell) }
  if row % 2 == 1 { cell is :lane } else { cell is :line }
}

pub spec fn is_occupied(vehicles: [Vehicle], row: Int, column: Int) -> Bool {
  any vehicle in vehicles { vehicle.area.covers(row, column) }
}

// Whether each character is either part of one of the vehicles, or stands for the cell in its
// place.
spec fn has_cells(lines: [Line], vehicles: [Vehicle], rows: [List<Cell>]) -> Bool {
  rows.size == lines.size and every row, cells in rows {
    cells.size == lines[row].chars.size and every column, cell in cells {
      is_cell(lines[row], row, column, is_occupied(vehicles, row, column), cell)
    }
  }
}
