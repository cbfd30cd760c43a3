// Writes what happens at each port: the plan, the orders off and back on, and what's blocked and
// why.
import colors { ColorSupport }
import unicode
import ./deck { Deck, Port, Vehicle, VehicleId, lane_number }
import ./plan
import ./voyage { Blocked, Departure, Shunting, Stranding, Visit, Voyage }

pub fn write_report(deck: Deck, shunting: Shunting, voyage: Voyage, palette: ColorSupport) -> Text {
  var report = ""
  for visit in voyage { add_page(edit report, deck, shunting, visit, palette) }

  total = deck.vehicles.size.with_noun("vehicle")
  counts = tally(
    shunting,
    voyage.sum(visit => visit.departures.size),
    voyage.sum(visit => visit.reloadings.size),
    voyage.sum(visit => visit.blocked.size),
  )

  report + "{plan.key(shunting, palette)}\n{total}: {counts}\n"
}

fn add_page(
  edit report: Text,
  deck: Deck,
  shunting: Shunting,
  visit: Visit,
  palette: ColorSupport,
) {
  Visit { call, departures, reloadings, blocked, stranding, .. } = visit
  stop = deck.ports[call]
  name = if stop.name == stop.code { stop.code } else { "{stop.name} ({stop.code})" }
  counts = tally(shunting, departures.size, reloadings.size, blocked.size)
  report.add("{name}, by ramp {stop.ramp}: {counts}\n\n")

  drawn = plan.draw_plan(deck, visit, palette)
  for line in drawn.lines { report.add("  {line}\n") }
  report.add("\n")

  shunted = reloadings.map(entry => entry.vehicle)
  unnumbered = drawn.unnumbered_blockers
  report.add(section("Departure order", departures.map(entry => departure_row(deck, entry))))
  report.add(section("Reloading order", shunted.map(id => aboard_row(deck, call, id))))
  report.add(section("Blocked", blocked.map(entry => blocked_row(deck, entry))))
  report.add(section("Unnumbered blockers", unnumbered.map(id => aboard_row(deck, call, id))))
  report.add(stranding_section(deck, call, stranding))
}

// The shunts are among the departures, but don't count as unloaded.
fn tally(shunting: Shunting, departures: Int, shunts: Int, blocked: Int) -> Text {
  counts = "{(departures - shunts).with_commas()} unloaded, {blocked.with_commas()} blocked"
  if shunting is :off { counts } else { "{counts}, {shunts.with_noun("shunt")}" }
}

fn section(title: Str, rows: [List<Text>]) -> Text {
  if rows.is_empty() { return "" }

  var text = "  {title}\n"
  for line in unicode.format_table(rows, [:right]).lines() { text.add("    {line}\n") }
  text + "\n"
}

fn stranding_section(deck: Deck, call: Size, stranding: Stranding) -> Text {
  title = "Kept vehicles that strand {stranding.stranded.map(label).join(", ")}"
  section(title, stranding.kept.map(id => aboard_row(deck, call, id)))
}

fn departure_row(deck: Deck, departure: Departure) -> List<Text> {
  vehicle = deck.vehicles[departure.vehicle]
  var changes = List<Text>()
  for leg in 1..departure.route.size {
    from = departure.route[leg - 1]
    to = departure.route[leg]
    if from.top != to.top {
      changes.push("to {lanes(to.top, to.bottom)} at column {from.nose(vehicle.heading) + 1}")
    }
  }

  directions = if changes.is_empty() { "straight ahead" } else { changes.join(", then ") }
  prefix = if departure.is_shunt(deck) { "shunt: " } else { "" }
  [label(departure.vehicle), parking_place(vehicle), "{prefix}{directions}"]
}

// Says where a vehicle is parked, and why it's aboard at this call.
fn aboard_row(deck: Deck, call: Size, id: VehicleId) -> List<Text> {
  vehicle = deck.vehicles[id]
  [label(id), parking_place(vehicle), why_aboard(deck, call, vehicle.destination)]
}

fn blocked_row(deck: Deck, blocked: Blocked) -> List<Text> {
  vehicle = deck.vehicles[blocked.vehicle]
  ramp = deck.ports[vehicle.destination].ramp
  reason = match blocked.cause {
    :facing_away => "faces away from ramp {ramp}"
    :dead_end(column) =>
      "has no way to ramp {ramp} even on an empty deck: stops at column {column + 1}"
    :behind(blockers) => "blocked by {list_blockers(deck, vehicle.destination, blockers)}"
  }

  [label(blocked.vehicle), parking_place(vehicle), reason]
}

// Groups the blockers by their ports, with the last port first, since those start the trouble.
fn list_blockers(deck: Deck, call: Size, blockers: [VehicleId]) -> Text {
  by_port = blockers.sorted_by(id => -deck.vehicles[id].destination)
  groups = by_port.chunks_by(id => deck.vehicles[id].destination).map(group => {
    destination = deck.vehicles[group[0]].destination
    "{group.map(label).join(", ")} ({why_aboard(deck, call, destination)})"
  })

  groups.join(" and ")
}

fn why_aboard(deck: Deck, call: Size, destination: Size) -> Text {
  name = distinct_name(deck, deck.ports[destination])
  if destination > call {
    "for {name}"
  } else if destination < call {
    "missed {name}"
  } else {
    "also blocked"
  }
}

// Two calls at one port are told apart by their codes.
fn distinct_name(deck: Deck, stop: Port) -> Text {
  is_shared = deck.ports.count(other => other.name == stop.name) > 1
  if is_shared { "{stop.name}, {stop.code}" } else { stop.name }
}

fn label(id: VehicleId) -> Text { "#{id + 1}" }

fn parking_place(vehicle: Vehicle) -> Text {
  area = vehicle.area
  "{lanes(area.top, area.bottom)}, columns {area.left + 1}-{area.right + 1}"
}

fn lanes(top: Int, bottom: Int) -> Text {
  if top == bottom { return "lane {lane_number(top)}" }
  "lanes {lane_number(top)}-{lane_number(bottom)}"
}
