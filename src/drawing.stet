// Reads the drawing in a sketch: the hull, lanes, lane lines, pillars, ramps and vehicles.
import ./deck { Cell, Heading, Ramp, is_lane_row }
import ./outlines { Outlines, read_strip }
import ./source { Line }

pub data Drawing { rows: List<List<Cell>>, ramp_ends: Map<Ramp, Heading>, outlines: Outlines }

pub fn read_drawing(lines: [Line]) -> Drawing {
  require not lines.is_empty()

  var drawing = Drawing { rows: [], ramp_ends: Map(), outlines: Outlines {} }
  for row, line in lines {
    if row > 0 and line.number != lines[row - 1].number + 1 {
      fail line.mistake(line.start(), "the drawing has a gap above this row")
    }

    if row == 0 or row == lines.size - 1 { check_hull(line) }
    drawing.add_row(line)
  }

  if lines.size == 1 or lines.size % 2 == 0 {
    last = lines[lines.size - 1]
    fail last.mistake(last.start(), "the drawing has to end with a lane, and then the hull")
  }

  drawing
}

fn check_hull(line: Line) {
  for column in line.start()..line.chars.size {
    if line.chars[column] != '#' {
      fail line.mistake(
        column,
        "the drawing's first and last rows are the hull, drawn with # alone",
      )
    }
  }
}

fn Drawing.add_row(edit self, line: Line) {
  is_lane = is_lane_row(@rows.size)
  first = line.start()
  last = line.chars.size - 1

  var cells = List.filled(first, Cell.outside)
  while cells.size <= last {
    if read_strip(line, cells.size) is some(strip) {
      @outlines.add(strip, @rows.size, line)

      // A wide vehicle hides the line under it, so no opening is marked there.
      cells.grow_to(strip.right + 1, if is_lane { :lane } else { :line })
    } else {
      cells.push(read_cell(line, cells.size, is_lane))
    }
  }

  for column in first..=last {
    if cells[column] is :ramp(ramp) {
      if first == last or first < column < last {
        fail line.mistake(column, "a ramp has to be at one end of its row")
      }

      @add_ramp(ramp, if column == first { :left } else { :right }, line, column)
    } else if (column == first or column == last) and cells[column] is not :wall {
      fail line.mistake(column, "a row has to begin and end with the hull (#) or a ramp (1 to 9)")
    }
  }

  @rows.push(cells)
}

fn Drawing.add_ramp(edit self, ramp: Ramp, end: Heading, line: Line, column: Int) {
  if @ramp_ends.get_or_insert(ramp, end) != end {
    fail line.mistake(column, "ramp {ramp} is drawn at both ends of the deck")
  }
}

// Returns the end of the deck that a ramp is at, or none if no lane leads to it.
pub fn Drawing.end_of(self, ramp: Ramp) -> Heading? {
  for row, cells in @rows {
    if is_lane_row(row) and cells.has(:ramp(ramp)) { return @ramp_ends.get(ramp) }
  }

  none
}

fn read_cell(line: Line, column: Int, is_lane: Bool) -> Cell {
  symbol = line.chars[column]
  if read_ramp(symbol) is some(ramp) { return :ramp(ramp) }

  match symbol {
    '#' => :wall
    'O' => :pillar
    '.' | ' ' if is_lane => :lane
    '-' if not is_lane => :line
    ':' if not is_lane => :opening
    else => {
      rule = if is_lane {
        "a lane, which has deck (.), walls (#), pillars (O) and vehicles"
      } else {
        "a lane line, which has line (-), openings (:), walls (#) and pillars (O)"
      }

      fail line.mistake(column, "'{symbol}' doesn't belong here: this row is {rule}")
    }
  }
}

pub fn read_ramp(symbol: Char) -> Ramp? { Ramp.of(try symbol.to_digit(10)) }
