import ./deck { Area, Heading, Vehicle }
import ./random_decks { Call, Drawn, Sample, sample }
import ./test_symbols { odd_breaks, symbol_of }

const turku = "port T Turku via ramp 1"

// Returns the mistake in a sketch with these lines.
fn refusal(lines: [Str]) -> Text {
  _ = read_sketch(lines.join("\n")) catch e { return "{e.line}:{e.column}: {e.message}" }
  "accepted"
}

test "reads the ports in order, and each kind of cell" {
  deck = read_sketch("""
    // Evening sailing
    port ÅBO Åbo yttre hamn via ramp 1
    port S via ramp 2

     ######
    2. O..#
    #-:O#--#
    #.......1
    #########
    """)

  expect deck.ports == [
    Port { code: "ÅBO", name: "Åbo yttre hamn", ramp: 1, ramp_end: :right },
    Port { code: "S", name: "S", ramp: 2, ramp_end: :left },
  ]
  expect deck.rows.size == 5
  expect deck.rows[1] == [:ramp(2), :lane, :lane, :pillar, :lane, :lane, :wall]
  expect deck.rows[2] == [:wall, :line, :opening, :pillar, :wall, :line, :line, :wall]
  expect deck.cell(3, 8) == :ramp(1)
  expect deck.cell(0, 0) == :outside and deck.cell(1, 7) == :outside
  expect deck.cell(-1, 2) == :outside and deck.cell(5, 2) == :outside
}

test "Windows line endings, a byte order mark and trailing spaces change nothing" {
  expect read_sketch("\u{feff}{turku} \r\n###  \r\n#.1 \r\n###\r\n\r\n")
    == read_sketch("{turku}\n###\n#.1\n###")
}

const broken_comment = "a comment has a line break: lines must end with LF or CRLF"

fn comment_refusal(comment: Str) -> Text { refusal([comment, turku, "###\n#.1\n###"]) }

test "a comment may hold any character, but for a line break with more after it" {
  for code in 0..=0xffff {
    symbol = Char.of(u32(code)) else continue
    if symbol == '\n' { continue }

    expect comment_refusal("// a{symbol} \t\u{2003}\r\r") == "accepted"
    expect comment_refusal("// a{symbol} b")
      == if odd_breaks.has(symbol) { "1:5: {broken_comment}" } else { "accepted" }
  }
}

test "a comment is refused at its first line break, counting columns as an editor does" {
  expect comment_refusal("  // A\u{30a}bo\r\u{2028}// Visby\r") == "1:9: {broken_comment}"
  expect comment_refusal("\u{c}// page 2") == "accepted"
  expect comment_refusal("\u{c}// page 2\rof 2") == "1:11: {broken_comment}"
}

test "a mistake in the ports is refused" {
  deck = "###\n#.1\n###"
  expect refusal([deck]) == "1:1: no ports are listed, as in 'port TKU Turku via ramp 1'"
  expect refusal(["port T Turku", deck])
    == "1:1: a port is listed as in 'port TKU Turku via ramp 1'"
  expect refusal(["port T2 via ramp 1", deck])
    == "1:1: a port's code is made of letters, and 'T2' isn't"
  expect refusal(["port 港 via ramp 1", deck])
    == "1:1: a port's code is made of letters, and '港' isn't"
  expect refusal(["port T via ramp {each("0", "11", "bow")}", deck])
    == "1:17: ramps are numbered from 1 to 9"
  expect refusal(["port T via ramp 2", deck]) == "1:17: no lane ends at ramp 2"
  expect refusal([turku, turku, deck]) == "2:1: port T is listed twice"
}

test "'port' with any capitals is refused at that word, wherever its line is" {
  word = each("p", "P") + each("o", "O") + each("r", "R") + each("t", "T")
  if word == "port" { return }

  margin = each("", "  ")
  line = margin + word + each(" S via ramp 1", "")
  others: List<List<Text>> = [[turku, "###", "#.1", "###"], ["###", "#.1", "###"], [turku], []]
  for rest in others {
    for at in 0..=rest.size {
      expect refusal([(rest[..at] + [line] + rest[at..]).join("\n")])
        == "{at + 1}:{margin.size + 1}: a port is listed as in 'port TKU Turku via ramp 1'"
    }
  }
}

test "a port with two ramps is refused, and the first isn't taken for part of its name" {
  line = each("port T via ramp 1 // was via ramp 2", "port T Turku via ramp 1 or via ramp 2")
  expect refusal([line, "###\n2.1\n###"]) == "1:1: port T is listed with more than one ramp"
}

test "a second ramp is found by its words, and not by its exact letters" {
  expect refusal(["port T Turku via Ramp 1 or via ramp 2", "###\n2.1\n###"])
    == "1:1: port T is listed with more than one ramp"
}

test "a name that only has the letters of 'via ramp' is accepted" {
  expect refusal(["port R Riga, Latvia ramp terminal via ramp 1", "###\n2.1\n###"]) == "accepted"
}

test "a port's line is refused if it gives another ramp, however that's typed" {
  before = each("", "Turku ", "Turku,", "Turku (")
  other = each("via", "Via", "VIA") + each(" ", "  ", "\u{a0}") + each("ramp", "Ramp", "ramps")
  after = each(" 1", "1", " 1) or")
  expect refusal(["port T {before}{other}{after} via ramp 2", "###\n2.1\n###"])
    == "1:1: port T is listed with more than one ramp"
}

test "any other name is read as it's written, however like a ramp it looks" {
  words: List<Str> = [
    "Latvia", "Åvia", "via", "Via", "ramp", "Ramp", "rampart", "Rampa", "port", "1",
  ]
  (first, second) = (each(words), each(words))
  if first is "via" | "Via" and second is "ramp" | "Ramp" { return }

  expect read_sketch("port T {first} {second} via ramp 2\n###\n2.1\n###").ports
    == [Port { code: "T", name: "{first} {second}", ramp: 2, ramp_end: :left }]
}

test "a port's ramp isn't read from a comment" {
  expect refusal(["port T Turku // was via ramp 2", "###\n2.1\n###"])
    == "1:14: a comment needs a line of its own"
}

test "a ramp at both ends is refused, even if one of them is on a lane line" {
  expect refusal([turku, "###", "2.1", "1-1", "2.1", "###"])
    == "4:1: ramp 1 is drawn at both ends of the deck"
}

test "a mistake in the deck is refused" {
  expect refusal([turku]) == "1:1: no deck is drawn"
  expect refusal([turku, "###", "", "#.1", "###"]) == "4:1: the drawing has a gap above this row"
  expect refusal([turku, "###", "#.1"])
    == "3:2: the drawing's first and last rows are the hull, drawn with # alone"
  expect refusal([turku, "###", "#.1", "#-#", "###"])
    == "5:1: the drawing has to end with a lane, and then the hull"
  expect refusal([turku, "###", "#\t1", "###"])
    == "3:2: a sketch can't have tabs or other control characters"
  expect refusal([turku, "###", "..1", "###"])
    == "3:1: a row has to begin and end with the hull (#) or a ramp (1 to 9)"
  expect refusal([turku, "###", "#1#", "###"]) == "3:2: a ramp has to be at one end of its row"
  expect refusal([turku, "###", "1.1", "###"]) == "3:3: ramp 1 is drawn at both ends of the deck"
  expect refusal([turku, "###", "#.#", "#-1", "#.#", "###"]) == "1:23: no lane ends at ramp 1"
}

test "a file that's cut off just inside a lane line is refused, and not read as a smaller deck" {
  rows: List<Str> = [turku, "########", "#[T>...1", "#------#", "#[T>.O.1", "########"]
  expect refusal(rows) == "accepted"
  expect refusal([rows[0], rows[1], rows[2], "#"])
    == "4:2: the sketch looks cut short: it stops here, before the hull has closed the last lane"
}

test "the last row has to reach as far as the last lane's deck, whatever follows it" {
  rows: List<Str> = [turku, "######", "#[T>...1"]
  ending = each("", "\n", "\r\n", "\n// The end")
  expect refusal(rows + ["#######{ending}"]) == "accepted"
  expect refusal(rows + ["######{ending}"]).starts_with("4:7: the sketch looks cut short")
}

test "lanes and lane lines have to alternate, and a gap in a line isn't an opening" {
  expect refusal([turku, "###", "#:1", "###"]).starts_with("3:2: ':' doesn't belong here")
  expect refusal([turku, "###", "#.1", "#.1", "#.1", "###"]).starts_with("4:2: '.' doesn't belong")
  expect refusal([turku, "###", "#.1", "# 1", "#.1", "###"]).starts_with("4:2: ' ' doesn't belong")
}

fn vehicle(rows: (Int, Int), columns: (Int, Int), heading: Heading, destination: Size) -> Vehicle {
  area = Area { top: rows.0, bottom: rows.1, left: columns.0, right: columns.1 }
  Vehicle { area, heading, destination }
}

test "recovers each vehicle's size, heading and destination" {
  deck = read_sketch("""
    port T Turku via ramp 1
    port OSL Oslo via ramp 1
    ####################
    #[T>[=T=><OSL]<===]1
    #-------------<=T=]1
    #[T>.[====>...<=T=]1
    #::::[====>:::<===]1
    #<T].[OSL=>...<===]1
    ####################
    """)

  expect deck.vehicles == [
    vehicle((1, 1), (1, 3), :right, 0),
    vehicle((1, 1), (4, 8), :right, 0),
    vehicle((1, 1), (9, 13), :left, 1),
    vehicle((1, 5), (14, 18), :left, 0),
    vehicle((3, 3), (1, 3), :right, 0),
    vehicle((3, 5), (5, 10), :right, 1),
    vehicle((5, 5), (1, 3), :left, 0),
  ]
  expect deck.cell(3, 5) == :lane and deck.cell(4, 5) == :line
}

test "an Å takes one column, even if it's saved as an A and a ring" {
  deck = read_sketch("port Å via ramp 1\n######\n#[A\u{30a}>.1\n######")
  expect deck.vehicles == [vehicle((1, 1), (1, 3), :right, 0)]
}

// Returns the mistake in a sketch with these rows inside its hull, the first of which is line 3.
fn row_refusal(rows: [Str]) -> Text { refusal([turku, "########", rows.join("\n"), "########"]) }

test "a vehicle needs a nose, a tail and one listed destination" {
  expect row_refusal(["#[T==..1"]) == "3:6: the vehicle that begins at column 2 has to end with >"
  expect row_refusal(["#<T==>.1"]) == "3:6: the vehicle that begins at column 2 has to end with ]"
  expect row_refusal(["#..[T=="]) == "3:8: the vehicle that begins at column 4 has to end with >"
  expect row_refusal(["#.T==>.1"]).starts_with("3:3: 'T' doesn't belong here")
  expect row_refusal(["#[===>.1"]) == "3:2: this vehicle isn't marked with its destination"
  expect row_refusal(["#[TT=>.1"]) == "3:2: no port is listed with the code TT"
  expect row_refusal(["#[T=S>.1"]) == "3:2: this vehicle is marked with more than one destination"
  expect row_refusal(["#[T>...1", "#[=>---1", "#[S>...1"])
    == "5:2: this vehicle is marked with more than one destination"
  expect row_refusal(["[T>....1"])
    == "3:1: a row has to begin and end with the hull (#) or a ramp (1 to 9)"
}

test "a wide vehicle's rows have to line up" {
  odd_row = each("#......1", "#.[T>..1", "#[T=>..1", "#<T]...1")
  message = "4:2: a vehicle on a lane line needs the same two ends in the lanes on both sides"
  expect row_refusal([odd_row, "#[T>---1", "#[T>...1"]) == message
  expect row_refusal(["#[T>...1", "#[T>---1", odd_row]) == message
}

fn check_reads_back(drawn: Sample) {
  deck = read_sketch(drawn.sketch())
  expect deck.rows.map(cells => cells.map(symbol_of)) == drawn.bare
  expect drawn.calls == deck.ports.map(listed => Call {
    code: listed.code,
    name: if listed.name == listed.code { "" } else { listed.name },
    ramp: symbol_of(:ramp(listed.ramp)),
    is_on_the_right: listed.ramp_end is :right,
  })

  expect drawn.vehicles == deck.vehicles.map(found => Drawn {
    top: found.area.top,
    left: found.area.left,
    rows: found.area.bottom - found.area.top + 1,
    length: found.area.right - found.area.left + 1,
    faces_right: found.heading is :right,
    call: found.destination,
  })
}

test "the ports, cells and vehicles that are read are the ones that were drawn" (seed: u64) {
  check_reads_back(sample(seed))
}

test "10,000 random decks read back as they were drawn" {
  set_time_limit(120s)
  for seed in 0..10_000 { check_reads_back(sample(u64(seed))) }
}
