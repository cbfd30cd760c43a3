// The rules of driving, and a check that a route follows them. The spec functions state the rules
// cell by cell. The check shares no code with them, or with the search whose routes it judges.
import ./deck { Area, Cell, Deck, Heading, Ramp, VehicleId }

// The places where a vehicle stands, from where it's parked until its nose meets the ramp. The
// leg from each place to the next is either straight or one lane change.
pub type Route = List<Area>

pub spec fn cell_at(deck: Deck, row: Int, column: Int) -> Cell {
  is_drawn = 0 <= row < deck.rows.size and 0 <= column < deck.rows[row].size
  if is_drawn { deck.rows[row][column] } else { :outside }
}

// Whether some part of a vehicle passes over a cell in one leg.
pub spec fn sweeps(from: Area, to: Area, row: Int, column: Int) -> Bool {
  min(from.top, to.top) <= row <= max(from.bottom, to.bottom)
    and min(from.left, to.left) <= column <= max(from.right, to.right)
}

// Whether `columns` is a third of the vehicle's length, rounded up.
pub spec fn is_run(place: Area, columns: Int) -> Bool {
  3 * (columns - 1) < place.right - place.left + 1 <= 3 * columns
}

// A straight leg goes forward, over nothing but deck and paint. A lane change goes forward by its
// run and one lane over, and every lane line that it touches is an opening.
pub spec fn is_lawful_leg(deck: Deck, heading: Heading, from: Area, to: Area) -> Bool {
  forward = if heading is :right { to.left - from.left } else { from.left - to.left }
  sideways = to.top - from.top

  to.right - to.left == from.right - from.left
    and to.bottom - to.top == from.bottom - from.top
    and forward > 0
    and (sideways == 0 or ((sideways == 2 or sideways == -2) and is_run(from, forward)))
    and every row: Int, column: Int {
      if sweeps(from, to, row, column) {
        cell_at(deck, row, column) is :lane | :opening
          or (sideways == 0 and cell_at(deck, row, column) is :line)
      }
    }
}

pub spec fn meets_ramp(deck: Deck, heading: Heading, place: Area, ramp: Ramp) -> Bool {
  column = if heading is :right { place.right + 1 } else { place.left - 1 }
  every row in place.top..=place.bottom { cell_at(deck, row, column) == :ramp(ramp) }
}

pub spec fn port_of(deck: Deck, id: Int) -> Int { deck.vehicles.get(id)?.destination else -1 }

// Whether the route would take the vehicle to the ramp that's used at a call, on an empty deck.
pub spec fn is_lawful(deck: Deck, call: Int, id: VehicleId, route: [Area]) -> Bool {
  vehicle = deck.vehicles.get(id) else return false
  stop = deck.ports.get(call) else return false

  route.size > 0
    and route[0] == vehicle.area
    and meets_ramp(deck, vehicle.heading, route[route.size - 1], stop.ramp)
    and every leg in 1..route.size {
      is_lawful_leg(deck, vehicle.heading, route[leg - 1], route[leg])
    }
}

// Whether a vehicle that follows the route never touches any cell of `parked`.
pub spec fn avoids(route: [Area], parked: Area) -> Bool {
  every leg in 1..route.size {
    every row: Int, column: Int {
      not (parked.top <= row <= parked.bottom
        and parked.left <= column <= parked.right
        and sweeps(route[leg - 1], route[leg], row, column))
    }
  }
}

// Whether the route would take the vehicle off while the others that are aboard stay where they
// are.
pub spec fn is_clear(
  deck: Deck,
  is_aboard: [Bool],
  call: Int,
  id: VehicleId,
  route: [Area],
) -> Bool {
  is_lawful(deck, call, id, route) and every other, parked in deck.vehicles {
    if other != id and is_aboard.get(other) == true { avoids(route, parked.area) }
  }
}

pub spec fn lane_changes(route: [Area]) -> Int {
  claim result >= 0

  if route.size < 2 { return 0 }
  lane_changes(route[1..]) + if route[0].top == route[1].top { 0 } else { 1 }
}

pub fn is_safe_route(
  deck: Deck,
  is_aboard: [Bool],
  call: Size,
  id: VehicleId,
  route: [Area],
) -> Bool {
  require is_aboard.size == deck.vehicles.size, id < deck.vehicles.size
  claim if result { is_lawful(deck, call, id, route) }
  claim if result {
    every other, parked in deck.vehicles {
      if other != id and is_aboard[other] { avoids(route, parked.area) }
    }
  }

  if not follows_the_rules(deck, call, id, route) { return false }
  for other, parked in deck.vehicles {
    if other != id and is_aboard[other] and hits(route, parked.area) { return false }
  }

  true
}

fn follows_the_rules(deck: Deck, call: Size, id: VehicleId, route: [Area]) -> Bool {
  claim if result { is_lawful(deck, call, id, route) }

  vehicle = deck.vehicles[id]
  if route.is_empty() or route[0] != vehicle.area { return false }
  for leg in 1..route.size {
    if not can_drive(deck, vehicle.heading, route[leg - 1], route[leg]) { return false }
  }

  is_at_ramp(deck, vehicle.heading, route[route.size - 1], deck.ports[call].ramp)
}

fn can_drive(deck: Deck, heading: Heading, from: Area, to: Area) -> Bool {
  claim if result { is_lawful_leg(deck, heading, from, to) }

  across = to.top - from.top
  along = to.left - from.left
  if to.bottom - from.bottom != across or to.right - from.right != along { return false }
  if along == 0 or (along > 0) != (heading is :right) { return false }

  run = (from.right - from.left) / 3 + 1
  if across != 0 and (across.abs() != 2 or from.right < from.left or along.abs() != run) {
    return false
  }

  swept = bounds(from, to)
  for row in swept.top..swept.bottom + 1 {
    for column in swept.left..swept.right + 1 {
      match deck.cell(row, column) {
        :lane | :opening => {}
        :line => if across != 0 { return false }
        :outside | :wall | :pillar | :ramp(_) => return false
      }
    }
  }

  true
}

fn is_at_ramp(deck: Deck, heading: Heading, place: Area, ramp: Ramp) -> Bool {
  claim if result { meets_ramp(deck, heading, place, ramp) }

  column = match heading {
    :left => place.left - 1
    :right => place.right + 1
  }

  for row in place.top..place.bottom + 1 {
    if deck.cell(row, column) != :ramp(ramp) { return false }
  }

  true
}

fn hits(route: [Area], parked: Area) -> Bool {
  claim if not result { avoids(route, parked) }

  for leg in 1..route.size {
    swept = bounds(route[leg - 1], route[leg])
    shares_a_row = swept.top <= parked.bottom and parked.top <= swept.bottom
    if shares_a_row and swept.left <= parked.right and parked.left <= swept.right { return true }
  }

  false
}

fn bounds(a: Area, b: Area) -> Area {
  Area {
    top: min(a.top, b.top),
    bottom: max(a.bottom, b.bottom),
    left: min(a.left, b.left),
    right: max(a.right, b.right),
  }
}
