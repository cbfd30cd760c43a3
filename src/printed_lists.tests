// Reads the printed lists as the crew would, and follows them over the drawn deck.
import ./model { check_cause, departure_order, fewest_changes, is_at_its_ramp, move, with_shunts }
import ./random_decks { Call, Drawn, Sample }
import ./voyage { Priority }

// A line of a list. `words` has the directions, or why the vehicle is aboard or blocked.
pub data Entry { id: Int, words: Text }

// What's printed for one port.
pub data Page {
  heading: Text,
  plan: List<Text>,
  departures: List<Entry>,
  reloadings: List<Entry>,
  blocked: List<Entry>,
  unnumbered: List<Entry>,
  stranded: List<Int>,
  kept: List<Entry>,
}

// Returns a page for each port, and the lines that follow them.
pub fn read_pages(drawn: Sample, report: Str) -> (List<Page>, Text) {
  var paragraphs = report.split_text("\n\n").map(paragraph => "{paragraph}"), pages = List<Page>()
  for _ in drawn.calls {
    heading = paragraphs.remove(0)
    plan = paragraphs.remove(0).lines().map(line => "{line}")
    departures = read_list(drawn, edit paragraphs, "  Departure order\n")
    reloadings = read_list(drawn, edit paragraphs, "  Reloading order\n")
    blocked = read_list(drawn, edit paragraphs, "  Blocked\n")
    unnumbered = read_list(drawn, edit paragraphs, "  Unnumbered blockers\n")
    stranded = read_stranded(paragraphs[0])
    title = "  Kept vehicles that strand {stranded.map(id => "#{id + 1}").join(", ")}\n"
    kept = read_list(drawn, edit paragraphs, title)
    pages.push(Page { heading, plan, departures, reloadings, blocked, unnumbered, stranded, kept })
  }

  (pages, paragraphs.join("\n\n"))
}

fn read_stranded(paragraph: Str) -> List<Int> {
  labels = paragraph.lines()[0].strip_prefix("  Kept vehicles that strand ") else return []
  labels.words().map(read_label)
}

// Also checks that each line says where its vehicle is parked.
fn read_list(drawn: Sample, edit paragraphs: List<Text>, title: Str) -> List<Entry> {
  if not paragraphs[0].starts_with(title) { return [] }

  paragraph = paragraphs.remove(0)
  paragraph.trim_prefix(title).lines().map(line => {
    cells = line.split_text("  ").map(cell => cell.trim()).filter(cell => not cell.is_empty())
    [label, place, words] = cells else panic("a list has three columns")
    id = read_label(label)
    vehicle = drawn.vehicles[id]
    expect place
      == "{lanes_of(vehicle)}, columns {vehicle.left + 1}-{vehicle.left + vehicle.length}"
    Entry { id, words }
  })
}

fn read_number(digits: Str) -> Int { digits.to_int() else panic("'{digits}' isn't a number") }

fn read_label(label: Str) -> Int { read_number(label.trim_chars("#").trim_suffix(",")) - 1 }

fn lanes_of(vehicle: Drawn) -> Text {
  first = vehicle.top / 2 + 1
  if vehicle.rows == 1 { "lane {first}" } else { "lanes {first}-{first + vehicle.rows / 2}" }
}

// Checks one port's lists, and returns the vehicles that they name as blockers.
pub fn check_lists(
  drawn: Sample,
  call: Int,
  on_arrival: [Int],
  shunted: [Int],
  priority: Priority,
  page: Page,
) -> List<Int> {
  here = with_shunts(drawn, call, shunted)
  order = departure_order(here, call, on_arrival, priority)
  expect page.departures.map(entry => entry.id) == order
  expect page.reloadings.map(entry => entry.id) == order.filter(id => shunted.has(id)).reversed()

  var aboard = copy on_arrival, directions = Map<Int, Entry>()
  for entry in page.departures {
    expect entry.words.starts_with("shunt: ") == shunted.has(entry.id)
    directions[entry.id] = Entry { ..entry, words: entry.words.trim_prefix("shunt: ") }
    aboard.retain(id => id != entry.id)
    expect drive_off(here, directions[entry.id], aboard) == fewest_changes(here, entry.id, aboard)
  }

  // Backing in sweeps the same deck as driving off.
  for entry in page.reloadings {
    expect entry.words == why_aboard(drawn, call, drawn.vehicles[entry.id].call)
    _ = drive_off(here, directions[entry.id], aboard)
    aboard.push(entry.id)
  }

  for entry in page.unnumbered + page.kept {
    expect entry.words == why_aboard(drawn, call, drawn.vehicles[entry.id].call)
  }

  expect page.blocked.map(entry => entry.id) == aboard.filter(id => drawn.vehicles[id].call == call)
  page.blocked.flat_map(entry => check_reason(drawn, entry, aboard))
}

// Returns the number of lane changes.
fn drive_off(drawn: Sample, entry: Entry, others: [Int]) -> Int {
  changes = entry.words.split_text(", then ").filter(words => words != "straight ahead")
  var vehicle = drawn.vehicles[entry.id]
  for change in changes {
    ["to", _, lanes, "at", "column", column] = change.words().list() else panic("unclear: {change}")
    while vehicle.nose() + 1 != read_number(column) {
      vehicle = drive(drawn, vehicle, vehicle.top, others)
    }

    vehicle = drive(drawn, vehicle, 2 * read_number(lanes.cut('-').0) - 1, others)
    expect change == "to {lanes_of(vehicle)} at column {column}"
  }

  while not is_at_its_ramp(drawn, vehicle) { vehicle = drive(drawn, vehicle, vehicle.top, others) }
  changes.size
}

fn drive(drawn: Sample, vehicle: Drawn, top: Int, others: [Int]) -> Drawn {
  step = move(drawn, vehicle, top, others) else panic("the directions run into the ship")
  expect step.touched == []
  step.to
}

// Returns the blockers that the reason names.
fn check_reason(drawn: Sample, entry: Entry, aboard: [Int]) -> List<Int> {
  vehicle = drawn.vehicles[entry.id]
  ramp = Char(drawn.calls[vehicle.call].ramp)
  if entry.words == "faces away from ramp {ramp}" {
    check_cause(drawn, entry.id, aboard, :facing_away)
    return []
  }

  dead_end = "has no way to ramp {ramp} even on an empty deck: stops at column "
  if entry.words.strip_prefix(dead_end) is some(column) {
    check_cause(drawn, entry.id, aboard, :dead_end(read_number(column) - 1))
    return []
  }

  blockers = entry.words.words().filter(word => word.starts_with("#")).map(read_label)
  check_cause(drawn, entry.id, aboard, :behind(blockers.map(id => Size(id))))
  expect entry.words == "blocked by {describe_blockers(drawn, vehicle, blockers)}"
  blockers
}

fn name_of(stop: Call) -> Text {
  if stop.name.is_empty() { stop.code } else { stop.name }
}

fn why_aboard(drawn: Sample, call: Int, destination: Int) -> Text {
  stop = drawn.calls[destination]
  has_namesake =
    drawn.calls.any(other => other.code != stop.code and name_of(other) == name_of(stop))
  name = if has_namesake { "{name_of(stop)}, {stop.code}" } else { name_of(stop) }
  match (destination - call).sign() {
    1 => "for {name}"
    0 => "also blocked"
    else => "missed {name}"
  }
}

// The last port's come first, and each port's are in the order that the vehicle would reach them.
fn describe_blockers(drawn: Sample, vehicle: Drawn, blockers: [Int]) -> Text {
  var groups = List<Text>()
  for call in reverse 0..drawn.calls.size {
    ids = blockers.filter(id => drawn.vehicles[id].call == call).sorted_by(id => {
      other = drawn.vehicles[id]
      if vehicle.faces_right { other.left } else { -(other.left + other.length) }
    })

    why = why_aboard(drawn, vehicle.call, call)
    if not ids.is_empty() {
      groups.push("{ids.map(id => "#{id + 1}").join(", ")} ({why})")
    }
  }

  groups.join(" and ")
}
