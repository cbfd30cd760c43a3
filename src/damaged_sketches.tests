// Damages random sketches, to try the rule that nothing is guessed or skipped.
import random
import ./deck { Deck }
import ./random_decks { Drawn, Sample, sample }
import ./sketch { read_sketch }
import ./source { Mistake, text_of }
import ./test_symbols { odd_breaks, symbol_of }

// Slips in drawing one vehicle, which leave no way to read the sketch.
type Slip =
  | left_end_erased
  | right_end_erased
  | unmarked
  | unlisted_code
  | second_code
  | row_turned_round
  | row_shortened
  | lane_row_missing

// Returns false if the slip can't be made in this vehicle. `row` is one of the vehicle's.
fn make_slip(edit drawn: Sample, vehicle: Drawn, row: Int, slip: Slip) -> Bool {
  (left, right) = (vehicle.left, vehicle.left + vehicle.length - 1)
  paint = Char(drawn.bare[row][left])
  is_wide = vehicle.rows > 1
  edit symbols = drawn.picture[row]
  match slip {
    :left_end_erased => symbols[left] = paint
    :right_end_erased => symbols[right] = paint
    :unmarked | :unlisted_code => {
      for edit other in drawn.picture[vehicle.top..vehicle.top + vehicle.rows] {
        for column in left + 1..right { other[column] = '=' }
      }

      if slip is :unlisted_code { drawn.picture[row][left + 1] = 'Q' }
    }
    :second_code => {
      own = drawn.calls[vehicle.call].code
      other = drawn.calls.first_where(call => call.code != own and call.code.char_count() == 1)
      [letter] = (other?.code else "").char_list() else return false
      if not is_wide { return false }

      mark(edit drawn, vehicle, row, [letter])
      mark(edit drawn, vehicle, if row > vehicle.top { row - 1 } else { row + 1 }, own.char_list())
    }
    :row_turned_round => {
      if not is_wide { return false }
      symbols[left] = if vehicle.faces_right { '<' } else { '[' }
      symbols[right] = if vehicle.faces_right { ']' } else { '>' }
    }
    :row_shortened => {
      if not is_wide { return false }
      symbols[right - 1] = symbols[right]
      symbols[right] = paint
    }
    :lane_row_missing => {
      if not is_wide or row % 2 == 0 { return false }
      for column in left..=right { symbols[column] = paint }
    }
  }

  true
}

fn mark(edit drawn: Sample, vehicle: Drawn, row: Int, code: [Char]) {
  for offset in 0..vehicle.length - 2 {
    drawn.picture[row][vehicle.left + 1 + offset] = code.get(offset) else '='
  }
}

// Returns the row and column of the drawing at which the sketch is refused.
fn refused_at(drawn: Sample, ending: Str = "\n") -> (Int, Int)? {
  _ = read_sketch(drawn.sketch().trim_suffix("\n") + ending) catch e {
    return (e.line - 1 - drawn.calls.size, e.column - 1)
  }

  none
}

test "a slip in a vehicle is refused, at a place in that vehicle" {
  set_time_limit(120s)
  slip = each(Slip.all)
  var tried = 0
  for seed in 0..2_000 {
    var drawn = sample(u64(seed)), rng = random.new(u64(seed))
    vehicle = rng.choice(drawn.vehicles) else continue
    if not make_slip(edit drawn, vehicle, vehicle.top + rng.below(vehicle.rows), slip) { continue }

    tried += 1
    (row, column) = refused_at(drawn) else panic("this was accepted:\n{drawn.sketch()}")

    expect vehicle.covers(row, column)
  }

  expect tried >= 100
}

test "a stray character anywhere in the drawing is refused, at its own place" {
  set_time_limit(120s)
  stray: Char = each('?', '0', '|', '\t', '\u{202f}')
  for seed in 0..2_000 {
    var drawn = sample(u64(seed)), rng = random.new(u64(seed))
    row = rng.below(drawn.picture.size)
    column = rng.below(drawn.picture[row].size - 1)
    drawn.picture[row][column] = stray
    expect refused_at(drawn) == (row, column)
  }
}

// What an editor, or the officer, may leave after the last row.
const endings: List<Text> = ["", "\n", "\r\n", "    \n\n", "\n// The end"]

test "wherever a file is cut off, it's refused, or else no port, lane or vehicle is lost" {
  set_time_limit(120s)
  ending = each(endings)
  for seed in 0..200 {
    text = sample(u64(seed)).sketch()
    whole = read_sketch(text)
    expect read_sketch(text.trim_end()) == whole

    for size in 0..text.size {
      deck = read_sketch(text.bytes[..size].utf8_lossy() + ending) catch _ { continue }
      expect deck.rows.size == whole.rows.size
      expect deck.ports == whole.ports and deck.vehicles == whole.vehicles
    }
  }
}

test "the last row is refused where it stops, just if that's short of the last lane's deck" {
  set_time_limit(120s)
  ending = each(endings)
  for seed in 0..100 {
    var drawn = sample(u64(seed))
    hull = drawn.picture.size - 1
    for size in reverse 1..=drawn.picture[hull].size {
      drawn.picture[hull].truncate(size)
      is_short = drawn.bare[hull - 1].last_items(max(drawn.bare[hull - 1].size - size, 0)).has('.')
      expect refused_at(drawn, ending) == if is_short { (hull, size) } else { none }
    }
  }
}

test "wherever a comment begins, the sketch is refused, or else read as if the comment were gone" {
  set_time_limit(120s)
  opener = each("//", " // ")
  for seed in 0..40 {
    lines = sample(u64(seed)).sketch().lines().map(line => "{line}")
    for at, line in lines {
      symbols = line.char_list()
      for column in 0..=symbols.size {
        var commented = copy lines, without = copy lines
        without[at] = text_of(symbols[..column])
        commented[at] = without[at] + opener + text_of(symbols[column..])

        deck = read_sketch(commented.join("\n")) catch _ { continue }
        expect read_sketch(without.join("\n")) == deck
      }
    }
  }
}

test "however its lines end, a sketch is refused, or else read as an editor shows it" {
  set_time_limit(120s)
  var accepted = 0
  for seed in 0..5_000 {
    whole = sample(u64(seed)).sketch()
    var lines = whole.lines().map(line => "{line}"), rng = random.new(u64(seed))
    for _ in 0..rng.between(1, 4) {
      comment = ["//", "// upper deck", "  //\tÅbo "][rng.below(3)]
      lines.insert(rng.below(lines.count(line => line.starts_with("port ")) + 1), comment)
    }

    var text = ""
    for line in lines {
      usual = ["\n", "\r\n"][rng.below(2)]
      odd = odd_breaks[rng.below(odd_breaks.size)]
      text.add(if rng.below(8) == 0 { "{line}{odd}" } else { "{line}{usual}" })
    }

    deck = read_sketch(text) catch _ { continue }
    expect deck == read_sketch(whole)
    accepted += 1
  }

  expect 500 <= accepted <= 4_500
}

// Changes, adds or removes a character, or repeats, removes or moves a line.
fn damage(edit lines: List<List<Char>>, edit rng: random.Rng) {
  symbols = "[]<>=.-:#O 123/AaBÅ".char_list()
  symbol = symbols[rng.below(symbols.size)]
  at = rng.below(lines.size)
  column = rng.below(lines[at].size)
  match rng.below(8) {
    0..=2 => lines[at][column] = symbol
    3 => lines[at].insert(column, symbol)
    4 => lines[at].remove_range(column, column + 1)
    5 => lines.insert(at, copy lines[at])
    6 => lines.remove_range(at, at + 1)
    else => lines.swap(at, rng.below(lines.size))
  }
}

// Returns the deck, or else the mistake.
fn reading(lines: [List<Char>]) -> (Deck?, Mistake?) {
  deck = read_sketch(lines.map(text_of).join("\n")) catch e { return (none, e) }
  (deck, none)
}

test "no-break spaces in place of any spaces change neither the deck nor a refusal" {
  set_time_limit(120s)
  for seed in 0..3_000 {
    sketch = " // The evening sailing\n  \n{sample(u64(seed)).sketch()}"
    var lines = sketch.lines().map(line => "{line}  ".char_list()), rng = random.new(u64(seed))
    if rng.below(2) == 0 { damage(edit lines, edit rng) }

    var pasted = copy lines
    for edit line in pasted {
      for edit symbol in line {
        if symbol == ' ' and rng.below(2) == 0 { symbol = '\u{a0}' }
      }
    }

    expect reading(pasted) == reading(lines)
  }
}

// Draws the deck again, and expects all that the sketch has, and nothing more.
fn check_is_all_there(lines: [Text], deck: Deck) {
  listed = lines.filter(line => line.trim().starts_with("port ")).map(line => {
    words = line.words().list()
    "{words[1]} {words[words.size - 1]}"
  })

  expect deck.ports.map(stop => "{stop.code} {stop.ramp}") == listed

  picture = lines.filter(line => not line.trim().starts_with("port ")).map(line => line.char_list())
  var rows = deck.rows.map(cells => cells.map(cell => Char(symbol_of(cell))))
  for vehicle in deck.vehicles {
    area = vehicle.area
    var marks = List<Text>()
    for row in area.top..=area.bottom {
      expect rows[row][area.left..=area.right].all(symbol => symbol is '.' | '-')
      for column in area.left..=area.right { rows[row][column] = picture[row][column] }

      strip = picture[row][area.left..=area.right].map(symbol => "{symbol}").join("")
      (opener, closer) = if vehicle.heading is :right { ("[", ">") } else { ("<", "]") }
      body = strip.strip_prefix(opener)?.strip_suffix(closer) else panic("{strip} has wrong ends")
      if body.trim_chars("=") != "" { marks.push_unique(body.trim_chars("=")) }
    }

    expect marks == [deck.ports[vehicle.destination].code]
  }

  expect rows.map(with_dots) == picture.map(with_dots)
}

// Free deck may be drawn either way.
fn with_dots(symbols: List<Char>) -> Text {
  symbols.map(symbol => "{symbol}").join("").trim_end().replace(" ", ".")
}

// Returns whether the damaged sketch was accepted.
fn check_damaged(seed: u64) -> Bool {
  var rng = random.new(seed), damaged = sample(seed).sketch().lines().map(line => line.char_list())
  damage(edit damaged, edit rng)
  lines = damaged.map(symbols => symbols.map(symbol => "{symbol}").join(""))

  deck = read_sketch(lines.join("\n")) catch e {
    expect 1 <= e.line <= damaged.size and 1 <= e.column <= damaged[e.line - 1].size + 1
    return false
  }

  check_is_all_there(lines, deck)
  true
}

test "a damaged sketch is refused, or else read as it now stands" (seed: u64) {
  _ = check_damaged(seed)
}

test "random damage often leaves a sketch readable, and often doesn't" {
  set_time_limit(120s)
  accepted = List.filled_by(20_000, seed => check_damaged(u64(seed))).count(it_was => it_was)
  expect 2_000 <= accepted <= 18_000
}
