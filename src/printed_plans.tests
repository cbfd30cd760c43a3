// Compares a printed plan with the drawn deck, and with the lists that are printed below it.
import ./printed_lists { Page }
import ./random_decks { Sample }

// `blockers` are the vehicles that the page's lists name as being in the way.
pub fn check_plan(drawn: Sample, on_arrival: [Int], page: Page, blockers: [Int]) {
  var rows = drawn.bare.map(cells => cells.map(symbol => Char(symbol)))
  for id in on_arrival {
    is_leaving = page.departures.any(entry => entry.id == id)
    is_blocked = page.blocked.any(entry => entry.id == id)
    is_shunted = page.reloadings.any(entry => entry.id == id)
    ink = if is_shunted {
      "*"
    } else if is_blocked {
      "X"
    } else if blockers.has(id) {
      "!"
    } else {
      "="
    }

    draw(edit rows, drawn, id, ink, has_number: is_leaving or ink != "=")
  }

  margin = if rows.size / 2 >= 10 { 2 } else { 1 }
  expect page.plan.size == rows.size + 1
  for row, symbols in rows {
    lane = if row % 2 == 1 { "{row / 2 + 1}" } else { "" }
    picture = symbols.map(symbol => "{symbol}").join("")
    expect page.plan[row + 1] == "  {lane.pad_start(margin)} {picture}"
  }

  // Each number on the ruler ends above the column that it names.
  ruler = page.plan[0][3 + margin..]
  expect ruler.words().count() == 1 + rows[0].size / 10
  for number in ruler.words() {
    column = number.to_int() else panic("the ruler has '{number}'")
    expect ruler[..column].words().last() == number
  }
}

// Looks for each blocker as the crew would: by its number on the plan, or its place in a list.
pub fn check_blockers_can_be_found(drawn: Sample, page: Page, blockers: [Int]) {
  listed = page.departures + page.reloadings + page.blocked + page.unnumbered
  for id in blockers {
    expect shows_number(drawn, page, id) or listed.any(entry => entry.id == id)
  }

  // The list has just those that are drawn with ! and no number, from the lowest up.
  unnumbered = drawn.all_ids().filter(id => {
    top_row_of(drawn, page, id).contains("!") and not shows_number(drawn, page, id)
  })

  expect page.unnumbered.map(entry => entry.id) == unnumbered
}

fn shows_number(drawn: Sample, page: Page, id: Int) -> Bool {
  top_row_of(drawn, page, id).bytes.filter(symbol => symbol.is_digit()) == "{id + 1}".bytes
}

// Returns what the plan has where a vehicle is parked. The hull's row shows how wide the margin is.
fn top_row_of(drawn: Sample, page: Page, id: Int) -> Text {
  vehicle = drawn.vehicles[id]
  left = page.plan[1].size - drawn.bare[0].size + vehicle.left
  symbols = page.plan[vehicle.top + 1].char_list()
  symbols[left..left + vehicle.length].map(symbol => "{symbol}").join("")
}

fn draw(edit rows: [List<Char>], drawn: Sample, id: Int, ink: Str, has_number: Bool) {
  vehicle = drawn.vehicles[id]
  code = drawn.calls[vehicle.call].code
  room = vehicle.length - 2

  var caption = if has_number { "{id + 1} {code} " } else { code }
  if caption.char_count() > room { caption = "{id + 1} {code}" }
  if caption.char_count() > room { caption = "{id + 1}" }
  if caption.char_count() > room { caption = "" }

  tail = if ink != "=" { ink } else if vehicle.faces_right { "[" } else { "]" }
  for row in vehicle.top..vehicle.top + vehicle.rows {
    words = if row == vehicle.top { caption[..] } else { "" }
    body = words + ink.repeat(room - words.char_count())
    strip = if vehicle.faces_right { "{tail}{body}>" } else { "<{body}{tail}" }
    for offset, symbol in strip.char_list() { rows[row][vehicle.left + offset] = symbol }
  }
}
