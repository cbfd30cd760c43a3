// Reads a sketch, which has a line for each port, and a drawing of the deck.
import unicode
import ./deck { Deck, Port }
import ./drawing { Drawing, read_drawing, read_ramp }
import ./notation { is_closed, is_drawing_of }
import ./source { Line, Mistake, read_lines, text_of }

pub fn read_sketch(text: Str) -> Deck {
  claim if succeeds and read_lines(text) returns lines {
    is_drawing_of(lines.filter(line => not is_port_line(line)), result)
  }

  claim if succeeds { is_closed(result.rows) }

  lines = read_lines(text)
  if lines.first_where(has_port_with_capitals) is some(line) { fail badly_listed(line) }

  port_lines = lines.filter(is_port_line)
  drawing_lines = lines.filter(line => not is_port_line(line))
  if port_lines.is_empty() {
    fail Mistake { line: 1, column: 1, message: "no ports are listed, as in {port_example}" }
  }

  if drawing_lines.is_empty() {
    fail Mistake { line: 1, column: 1, message: "no deck is drawn" }
  }

  drawing = read_drawing(drawing_lines)
  check_not_cut_short(drawing_lines[drawing_lines.size - 1], drawing)

  var ports = List<Port>()
  for line in port_lines {
    next = read_port(line, drawing)
    if ports.any(earlier => earlier.code == next.code) {
      fail line.mistake(line.start(), "port {next.code} is listed twice")
    }

    ports.push(next)
  }

  vehicles = drawing.outlines.vehicles(ports, drawing_lines)
  Deck(drawing.rows, ports, vehicles)
}

// A file that's cut off just inside a lane line ends with #, which would pass for the hull.
fn check_not_cut_short(hull: Line, drawing: Drawing) {
  last_lane = drawing.rows[drawing.rows.size - 2]
  if last_lane.find_last(:lane) is some(end) and end >= hull.chars.size {
    fail hull.mistake(
      hull.chars.size,
      "the sketch looks cut short: it stops here, before the hull has closed the last lane",
    )
  }
}

const port_example = "'port TKU Turku via ramp 1'"

fn is_port_line(line: Line) -> Bool { line.text().words().first() == "port" }

// Such a line would otherwise be taken for a row of the drawing, and refused as that.
fn has_port_with_capitals(line: Line) -> Bool {
  line.text().lower_ascii().words().first() == "port" and not is_port_line(line)
}

fn badly_listed(line: Line) -> Mistake {
  line.mistake(line.start(), "a port is listed as in {port_example}")
}

fn read_port(line: Line, drawing: Drawing) -> Port {
  text = line.text()
  words = text.words().list()
  ["port", code, .., "via", "ramp", digit] = words else fail badly_listed(line)

  if not code.char_list().all(is_code_letter) {
    fail line.mistake(line.start(), "a port's code is made of letters, and '{code}' isn't")
  }

  ramp_at = line.chars.size - digit.char_count()
  ramp = (if digit.size == 1 { read_ramp(line.chars[ramp_at]) } else { none })
    else fail line.mistake(ramp_at, "ramps are numbered from 1 to 9")

  ramp_end = drawing.end_of(ramp) else fail line.mistake(ramp_at, "no lane ends at ramp {ramp}")
  name = words[2..words.size - 3].join(" ")
  if gives_a_ramp(name) {
    fail line.mistake(line.start(), "port {code} is listed with more than one ramp")
  }

  if text.cut_text("//") is (before, some(_)) {
    fail line.mistake(before.char_count(), "a comment needs a line of its own")
  }

  Port { code, name: if name.is_empty() { code } else { name }, ramp, ramp_end }
}

// Whether a name has the words "via ramp" or "via ramps", in any case, and whatever sets them
// apart.
fn gives_a_ramp(name: Str) -> Bool {
  chars = unicode.lower(name).char_list()
  words = chars.split_where(c => not unicode.is_letter(c)).filter(word => not word.is_empty())
  phrase = " {words.map(text_of).join(" ")} "
  phrase.contains(" via ramp ") or phrase.contains(" via ramps ")
}

// A code is written inside vehicles, where a wider letter would push the drawing out of line.
fn is_code_letter(c: Char) -> Bool { unicode.is_letter(c) and unicode.char_width(c) == 1 }
