// Unloads the deck at each port in turn.
import ./deck { Deck, VehicleId }
import ./driving { Route, avoids, is_lawful, is_safe_route }
import ./search { Cause, clear_route, find_cause }
import ./traffic { Traffic }

pub data Departure { vehicle: VehicleId, route: Route }
pub data Blocked { vehicle: VehicleId, cause: Cause }

// Both lists run through the whole voyage, a port at a time.
pub data Voyage { departures: List<Departure>, blocked: List<Blocked> }

spec fn times_unloaded(departures: [Departure], id: Int) -> Int {
  departures.count(departure => departure.vehicle == id)
}

spec fn times_blocked(blocked: [Blocked], id: Int) -> Int {
  blocked.count(entry => entry.vehicle == id)
}

// Each route is lawful, and avoids the parking place of every vehicle that hasn't left before it.
spec fn is_workable(deck: Deck, departures: [Departure]) -> Bool {
  every turn, departure in departures {
    is_lawful(deck, departure.vehicle, departure.route) and every other, parked in deck.vehicles {
      other == departure.vehicle
        or (any earlier in 0..turn { departures[earlier].vehicle == other })
        or avoids(departure.route, parked.area)
    }
  }
}

spec fn port_of(deck: Deck, id: Int) -> Int { deck.vehicles.get(id)?.destination else -1 }

spec fn is_in_port_order(deck: Deck, departures: [Departure]) -> Bool {
  every turn in 1..departures.size {
    port_of(deck, departures[turn - 1].vehicle) <= port_of(deck, departures[turn].vehicle)
  }
}

pub fn plan_voyage(deck: Deck) -> Voyage {
  claim is_workable(deck, result.departures)

  // No vehicle gets out of the way for an earlier port's traffic by leaving before it.
  claim is_in_port_order(deck, result.departures)

  claim every id in 0..deck.vehicles.size {
    times_unloaded(result.departures, id) + times_blocked(result.blocked, id) == 1
  }

  var is_aboard = List.filled(deck.vehicles.size, true), traffic = Traffic(deck)
  var departures = List<Departure>(), blocked = List<Blocked>()
  for call in 0..deck.ports.size {
    invariant every id in 0..deck.vehicles.size {
      times_blocked(blocked, id) == if is_aboard[id] and port_of(deck, id) < call { 1 } else { 0 }
    }

    unload(deck, call, edit departures, edit is_aboard, edit traffic)
    blocked.append(left_behind(deck, call, is_aboard, traffic))
  }

  Voyage { departures, blocked }
}

spec fn accounts_for(departures: [Departure], is_aboard: [Bool]) -> Bool {
  every id in 0..is_aboard.size {
    times_unloaded(departures, id) == if is_aboard[id] { 0 } else { 1 }
  }
}

// Drives off every vehicle that can leave at this call. A departure never blocks another vehicle,
// so trying them all until none can go unloads as many as any order would.
fn unload(
  deck: Deck,
  call: Size,
  edit departures: List<Departure>,
  edit is_aboard: List<Bool>,
  edit traffic: Traffic,
) {
  proved require is_aboard.size == deck.vehicles.size, accounts_for(departures, is_aboard)
  proved require is_workable(deck, departures), is_in_port_order(deck, departures)
  proved require every departure in departures { port_of(deck, departure.vehicle) <= call }
  claim is_aboard.size == deck.vehicles.size and accounts_for(departures, is_aboard)
  claim is_workable(deck, departures) and is_in_port_order(deck, departures)
  claim every departure in departures { port_of(deck, departure.vehicle) <= call }
  claim every id in 0..is_aboard.size {
    port_of(deck, id) == call or is_aboard[id] == (old is_aboard)[id]
  }

  queue = nearest_the_ramp_first(deck, call)
  loop {
    invariant is_workable(deck, departures) and accounts_for(departures, is_aboard)

    unloaded_before = departures.size
    for id in queue {
      if not is_aboard[id] { continue }
      route = clear_route(deck, traffic, id) else continue
      if not is_safe_route(deck, is_aboard, id, route) { panic("the search found an unsafe route") }

      departures.push(Departure { vehicle: id, route })
      is_aboard[id] = false
      traffic.clear(deck.vehicles[id].area)
    }

    if departures.size == unloaded_before { return }
  }
}

fn nearest_the_ramp_first(deck: Deck, call: Size) -> List<VehicleId> {
  claim every id in result { port_of(deck, id) == call }

  var ids = List<VehicleId>()
  for id, vehicle in deck.vehicles {
    if vehicle.destination == call { ids.push(id) }
  }

  ramp_end = deck.ports[call].ramp_end
  ids.sorted_by(id => -ramp_end.step() * deck.vehicles[id].area.nose(ramp_end))
}

fn left_behind(deck: Deck, call: Size, is_aboard: [Bool], traffic: Traffic) -> List<Blocked> {
  proved require is_aboard.size == deck.vehicles.size
  claim every id in 0..deck.vehicles.size {
    times_blocked(result, id) == if is_aboard[id] and port_of(deck, id) == call { 1 } else { 0 }
  }

  var blocked = List<Blocked>()
  for id, vehicle in deck.vehicles {
    invariant every other in 0..deck.vehicles.size {
      times_blocked(blocked, other)
        == if other < id and is_aboard[other] and port_of(deck, other) == call { 1 } else { 0 }
    }

    if vehicle.destination == call and is_aboard[id] {
      blocked.push(Blocked { vehicle: id, cause: find_cause(deck, traffic, id) })
    }
  }

  blocked
}
