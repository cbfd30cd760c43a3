// Recovers the vehicles in a drawing. A vehicle is `[TKU==>` or `<TKU==]`, and a wide one repeats
// that on each lane and lane line that it covers. Each of those rows is a strip.
import unicode
import ./deck { Area, Heading, Port, Vehicle, is_lane_row }
import ./source { Line, text_of }

// `code` is empty if this row of the vehicle isn't marked.
pub data Strip { left: Int, right: Int, heading: Heading, code: Text }

data Outline { area: Area, heading: Heading, code: Text }

// The vehicles in the rows that have been read so far.
pub data Outlines {
  found: List<Outline> = [],
  by_bottom_left: Map<(Int, Int), Size> = Map(),  // Each value is a position in `found`.
}

// Returns none if no vehicle begins at `left`.
pub fn read_strip(line: Line, left: Size) -> Strip? {
  (heading, closer) = match line.chars[left] {
    '[' => (Heading.right, '>')
    '<' => (Heading.left, ']')
    else => return none
  }

  chars = line.chars
  var right = left + 1
  while right < chars.size and (chars[right] == '=' or unicode.is_letter(chars[right])) {
    right += 1
  }

  if right == chars.size or chars[right] != closer {
    fail line.mistake(
      right,
      "the vehicle that begins at column {left + 1} has to end with {closer}",
    )
  }

  body = text_of(chars[left + 1..right])
  code = body.trim_chars("=")
  if code.has('=') { fail line.mistake(left, two_marks) }
  Strip { left, right, heading, code }
}

// Starts a vehicle, or widens the one that's just above. Rows have to be added from the top down.
pub fn Outlines.add(edit self, strip: Strip, row: Int, line: Line) {
  if @continued_by(strip, row) is some(index) {
    edit outline = @found[index]
    if outline.code.is_empty() { outline.code = strip.code }
    if not strip.code.is_empty() and strip.code != outline.code {
      fail line.mistake(strip.left, two_marks)
    }

    outline.area.bottom = row
    @by_bottom_left[(row, strip.left)] = index
    return
  }

  if not is_lane_row(row) { fail line.mistake(strip.left, not_lined_up) }
  @by_bottom_left[(row, strip.left)] = @found.size
  area = Area { top: row, bottom: row, left: strip.left, right: strip.right }
  @found.push(Outline { area, heading: strip.heading, code: strip.code })
}

fn Outlines.continued_by(self, strip: Strip, row: Int) -> Size? {
  index = try @by_bottom_left.get((row - 1, strip.left))
  above = @found[index]
  if above.area.right == strip.right and above.heading == strip.heading { index } else { none }
}

// `lines` are the rows of the whole drawing.
pub fn Outlines.vehicles(self, ports: [Port], lines: [Line]) -> List<Vehicle> {
  @found.map(outline => {
    area = outline.area
    if not is_lane_row(area.bottom) { fail lines[area.bottom].mistake(area.left, not_lined_up) }
    if outline.code.is_empty() {
      fail lines[area.top].mistake(area.left, "this vehicle isn't marked with its destination")
    }

    destination = ports.find_where(listed => listed.code == outline.code)
      else fail lines[area.top].mistake(area.left, "no port is listed with the code {outline.code}")

    Vehicle { area, heading: outline.heading, destination }
  })
}

const two_marks = "this vehicle is marked with more than one destination"
const not_lined_up = "a vehicle on a lane line needs the same two ends in the lanes on both sides"
