// Recovers the vehicles in a drawing. A vehicle is `[TKU==>` or `<TKU==]`, and a wide one repeats
// that on each lane and lane line that it covers. Each of those rows is a strip.
import unicode
import ./deck { Area, Heading, Port, Vehicle, is_lane_row }
import ./notation {
  are_apart, has_mark, has_outline, has_strip, has_vehicle, is_before, is_occupied,
}
import ./source { Line, text_of }

// `code` is empty if this row of the vehicle isn't marked.
pub data Strip { left: Int, right: Int, heading: Heading, code: List<Char> }

data Outline { area: Area, heading: Heading, code: List<Char> }

// The vehicles in the rows that have been read so far.
pub data Outlines {
  found: List<Outline> = [],
  by_bottom_left: Map<(Int, Int), Size> = Map(),  // Each value is a position in `found`.
}

pub spec fn Outlines.cover(self, row: Int, column: Int) -> Bool {
  any outline in @found { outline.area.covers(row, column) }
}

// Whether the outlines are drawn in the part of the drawing that comes before this row and column.
pub spec fn Outlines.are_drawn_before(self, lines: [Line], row: Int, column: Int) -> Bool {
  (every outline in @found {
    has_outline(lines, outline.area, outline.heading, outline.code)
      and outline.area.top % 2 == 1
      and outline.area.left < outline.area.right
      and (outline.area.bottom < row
        or (outline.area.bottom == row and outline.area.right < column))
  })
    and (every later in 0..@found.size {
      every earlier in 0..later { is_before(@found[earlier].area, @found[later].area) }
    })
    and every corner, index in @by_bottom_left {
      index < @found.size
        and corner.0 <= @found[index].area.bottom
        and corner.1 == @found[index].area.left
    }
}

// Returns none if no vehicle begins at `left`.
pub fn read_strip(line: Line, left: Size) -> Strip? {
  claim if succeeds and result is some(strip) {
    strip.left == left and has_strip(line, left, strip.right, strip.heading, strip.code)
  }

  (heading, closer) = match line.chars[left] {
    '[' => (Heading.right, '>')
    '<' => (Heading.left, ']')
    else => return none
  }

  chars = line.chars
  var right = left + 1
  while right < chars.size and (chars[right] == '=' or unicode.is_letter(chars[right])) {
    right += 1
  }

  if right == chars.size or chars[right] != closer {
    fail line.mistake(
      right,
      "the vehicle that begins at column {left + 1} has to end with {closer}",
    )
  }

  code = without_padding(chars[left + 1..right])
  if code.has('=') { fail line.mistake(left, two_marks) }
  Strip { left, right, heading, code }
}

fn without_padding(body: [Char]) -> List<Char> {
  claim has_mark(body, result)

  first = body.find_where(c => c != '=') else 0
  last = body.find_last_where(c => c != '=') else -1
  copy body[first..last + 1]
}

// Starts a vehicle, or widens the one that's just above. Rows have to be added from the top down.
pub fn Outlines.add(edit self, strip: Strip, row: Int, lines: [Line]) {
  proved require 0 <= row < lines.size and @are_drawn_before(lines, row, strip.left)
  proved require has_strip(lines[row], strip.left, strip.right, strip.heading, strip.code)
  claim if succeeds { @are_drawn_before(lines, row, strip.right + 1) }
  claim if succeeds {
    every r: Int, c: Int {
      @cover(r, c) == ((old self).cover(r, c) or (r == row and strip.left <= c <= strip.right))
    }
  }

  line = lines[row]
  if @continued_by(strip, row) is some(index) {
    edit outline = @found[index]
    if outline.code.is_empty() { outline.code = strip.code }
    if not strip.code.is_empty() and strip.code != outline.code {
      fail line.mistake(strip.left, two_marks)
    }

    outline.area.bottom = row
    @by_bottom_left[(row, strip.left)] = index
    return
  }

  if not is_lane_row(row) { fail line.mistake(strip.left, not_lined_up) }
  @by_bottom_left[(row, strip.left)] = @found.size
  area = Area { top: row, bottom: row, left: strip.left, right: strip.right }
  @found.push(Outline { area, heading: strip.heading, code: strip.code })
}

fn Outlines.continued_by(self, strip: Strip, row: Int) -> Size? {
  index = try @by_bottom_left.get((row - 1, strip.left))
  above = @found[index]
  if above.area.right == strip.right and above.heading == strip.heading { index } else { none }
}

// `lines` are the rows of the whole drawing.
pub fn Outlines.vehicles(self, ports: [Port], lines: [Line]) -> List<Vehicle> {
  proved require @are_drawn_before(lines, lines.size, 0)
  claim if succeeds {
    are_apart(result) and every vehicle in result { has_vehicle(lines, ports, vehicle) }
  }

  claim if succeeds {
    every row: Int, column: Int { is_occupied(result, row, column) == @cover(row, column) }
  }

  @found.map(outline => {
    area = outline.area
    if not is_lane_row(area.bottom) { fail lines[area.bottom].mistake(area.left, not_lined_up) }
    if outline.code.is_empty() {
      fail lines[area.top].mistake(area.left, "this vehicle isn't marked with its destination")
    }

    destination = ports.find_where(listed => listed.code.char_list() == outline.code)
      else fail lines[area.top].mistake(
        area.left,
        "no port is listed with the code {text_of(outline.code)}",
      )

    Vehicle { area, heading: outline.heading, destination }
  })
}

const two_marks = "this vehicle is marked with more than one destination"
const not_lined_up = "a vehicle on a lane line needs the same two ends in the lanes on both sides"
