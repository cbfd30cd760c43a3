// Reads the drawing in a sketch: the hull, lanes, lane lines, pillars, ramps and vehicles.
import ./deck { Cell, Heading, Ramp, is_lane_row }
import ./notation { is_cell, stands_for }
import ./outlines { Outlines, read_strip }
import ./source { Line }

pub data Drawing { rows: List<List<Cell>>, ramp_ends: Map<Ramp, Heading>, outlines: Outlines }

spec fn are_read(line: Line, row: Int, outlines: Outlines, cells: [Cell]) -> Bool {
  every column, cell in cells {
    is_cell(line, row, column, outlines.cover(row, column), cell)
  }
}

// Whether the rows so far are those at the top of the drawing.
pub spec fn Drawing.is_read_from(self, lines: [Line]) -> Bool {
  @rows.size <= lines.size
    and @outlines.are_drawn_before(lines, @rows.size, 0)
    and every row, cells in @rows {
      cells.size == lines[row].chars.size and are_read(lines[row], row, @outlines, cells)
    }
}

pub fn read_drawing(lines: [Line]) -> Drawing {
  require not lines.is_empty()
  claim if succeeds {
    result.rows.size == lines.size and result.is_read_from(lines)
  }

  var drawing = Drawing { rows: [], ramp_ends: Map(), outlines: Outlines {} }
  for row, line in lines {
    invariant drawing.rows.size == row and drawing.is_read_from(lines)

    if row > 0 and line.number != lines[row - 1].number + 1 {
      fail line.mistake(line.start(), "the drawing has a gap above this row")
    }

    if row == 0 or row == lines.size - 1 { check_hull(line) }
    drawing.add_row(lines)
  }

  if lines.size == 1 or lines.size % 2 == 0 {
    last = lines[lines.size - 1]
    fail last.mistake(last.start(), "the drawing has to end with a lane, and then the hull")
  }

  drawing
}

fn check_hull(line: Line) {
  for column in line.start()..line.chars.size {
    if line.chars[column] != '#' {
      fail line.mistake(
        column,
        "the drawing's first and last rows are the hull, drawn with # alone",
      )
    }
  }
}

// Reads the next of the lines.
fn Drawing.add_row(edit self, lines: [Line]) {
  proved require @rows.size < lines.size and @is_read_from(lines)
  claim if succeeds { @rows.size == old @rows.size + 1 and @is_read_from(lines) }

  line = lines[@rows.size]
  cells = read_row(lines, @rows.size, edit @outlines)
  first = line.start()
  last = line.chars.size - 1
  for column in first..=last {
    if cells[column] is :ramp(ramp) {
      if first == last or first < column < last {
        fail line.mistake(column, "a ramp has to be at one end of its row")
      }

      @add_ramp(ramp, if column == first { :left } else { :right }, line, column)
    } else if (column == first or column == last) and cells[column] is not :wall {
      fail line.mistake(column, "a row has to begin and end with the hull (#) or a ramp (1 to 9)")
    }
  }

  @rows.push(cells)
}

// Returns a row's cells, and adds the vehicles that stand on them to the outlines.
fn read_row(lines: [Line], row: Size, edit outlines: Outlines) -> List<Cell> {
  proved require row < lines.size and outlines.are_drawn_before(lines, row, 0)
  claim if succeeds {
    result.size == lines[row].chars.size and are_read(lines[row], row, outlines, result)
  }

  claim if succeeds { outlines.are_drawn_before(lines, row + 1, 0) }
  claim if succeeds {
    every above in 0..row {
      every column: Int {
        outlines.cover(above, column) == (old outlines).cover(above, column)
      }
    }
  }

  line = lines[row]
  is_lane = is_lane_row(row)
  var cells = List.filled(line.start(), Cell.outside)
  while cells.size < line.chars.size {
    invariant outlines.are_drawn_before(lines, row, cells.size)
      and are_read(line, row, outlines, cells)

    if read_strip(line, cells.size) is some(strip) {
      outlines.add(strip, row, lines)

      // A wide vehicle hides the line under it, so no opening is marked there.
      cells.grow_to(strip.right + 1, if is_lane { :lane } else { :line })
    } else {
      cells.push(read_cell(line, row, cells.size))
    }
  }

  cells
}

fn Drawing.add_ramp(edit self, ramp: Ramp, end: Heading, line: Line, column: Int) {
  if @ramp_ends.get_or_insert(ramp, end) != end {
    fail line.mistake(column, "ramp {ramp} is drawn at both ends of the deck")
  }
}

// Returns the end of the deck that a ramp is at, or none if no lane leads to it.
pub fn Drawing.end_of(self, ramp: Ramp) -> Heading? {
  for row, cells in @rows {
    if is_lane_row(row) and cells.has(:ramp(ramp)) { return @ramp_ends.get(ramp) }
  }

  none
}

fn read_cell(line: Line, row: Size, column: Int) -> Cell {
  claim if succeeds and column >= line.start() { stands_for(line, row, column, result) }

  is_lane = is_lane_row(row)
  symbol = line.chars[column]
  if read_ramp(symbol) is some(ramp) { return :ramp(ramp) }

  match symbol {
    '#' => :wall
    'O' => :pillar
    '.' | ' ' if is_lane => :lane
    '-' if not is_lane => :line
    ':' if not is_lane => :opening
    else => {
      rule = if is_lane {
        "a lane, which has deck (.), walls (#), pillars (O) and vehicles"
      } else {
        "a lane line, which has line (-), openings (:), walls (#) and pillars (O)"
      }

      fail line.mistake(column, "'{symbol}' doesn't belong here: this row is {rule}")
    }
  }
}

pub fn read_ramp(symbol: Char) -> Ramp? { Ramp.of(try symbol.to_digit(10)) }
