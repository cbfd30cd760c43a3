// Unloads the deck at each port in turn.
part voyage_proof

import ./deck { Area, Deck, VehicleId }
import ./driving { Route, avoids, is_clear, is_lawful, is_safe_route, lane_changes, port_of }
import ./search { Cause, clear_route, find_cause, is_cause }
import ./traffic { Traffic }

pub data Departure { vehicle: VehicleId, route: Route }
pub data Blocked { vehicle: VehicleId, cause: Cause }

// Both lists run through the whole voyage, a port at a time.
pub data Voyage { departures: List<Departure>, blocked: List<Blocked> }

spec fn times_unloaded(departures: [Departure], id: Int) -> Int {
  departures.count(departure => departure.vehicle == id)
}

spec fn times_blocked(blocked: [Blocked], id: Int) -> Int {
  blocked.count(entry => entry.vehicle == id)
}

// Whether a route is lawful, and avoids the parking place of every vehicle that isn't in `earlier`.
spec fn is_clear_after(deck: Deck, earlier: [Departure], id: VehicleId, route: [Area]) -> Bool {
  is_lawful(deck, port_of(deck, id), id, route) and every other, parked in deck.vehicles {
    other == id or times_unloaded(earlier, other) > 0 or avoids(route, parked.area)
  }
}

spec fn is_workable(deck: Deck, departures: [Departure]) -> Bool {
  every turn, departure in departures {
    is_clear_after(deck, departures[..turn], departure.vehicle, departure.route)
  }
}

spec fn is_straightest(deck: Deck, earlier: [Departure], departure: Departure) -> Bool {
  every rival: Route {
    if is_clear_after(deck, earlier, departure.vehicle, rival) {
      lane_changes(departure.route) <= lane_changes(rival)
    }
  }
}

spec fn are_straightest(deck: Deck, departures: [Departure]) -> Bool {
  every turn, departure in departures { is_straightest(deck, departures[..turn], departure) }
}

spec fn is_in_port_order(deck: Deck, departures: [Departure]) -> Bool {
  every turn in 1..departures.size {
    port_of(deck, departures[turn - 1].vehicle) <= port_of(deck, departures[turn].vehicle)
  }
}

// Says for each vehicle whether it's aboard as the ferry sails from a port.
spec fn aboard_after(deck: Deck, departures: [Departure], call: Int) -> [Bool] {
  range_list(0, deck.vehicles.size)
    .map(id => port_of(deck, id) > call or times_unloaded(departures, id) == 0)
}

spec fn are_explained(deck: Deck, departures: [Departure], blocked: [Blocked]) -> Bool {
  every entry in blocked {
    is_cause(
      deck,
      aboard_after(deck, departures, port_of(deck, entry.vehicle)),
      entry.vehicle,
      entry.cause,
    )
  }
}

pub fn plan_voyage(deck: Deck) -> Voyage {
  claim is_workable(deck, result.departures)

  // No vehicle gets out of the way for an earlier port's traffic by leaving before it.
  claim is_in_port_order(deck, result.departures)

  claim every id in 0..deck.vehicles.size {
    times_unloaded(result.departures, id) + times_blocked(result.blocked, id) == 1
  }

  // No vehicle is called blocked if some other departure order, by any routes, would get it off.
  claim every order: List<Departure> {
    if is_workable(deck, order) and is_in_port_order(deck, order) {
      every departure in order { times_blocked(result.blocked, departure.vehicle) == 0 }
    }
  }

  // Each cause is true of the deck as the ferry sails from that vehicle's port. So the blockers are
  // really in the way: with them gone, the vehicle could leave, and with any one left, it couldn't.
  claim are_explained(deck, result.departures, result.blocked)

  // No route that's clear at a vehicle's turn has fewer lane changes than the one it's given.
  claim are_straightest(deck, result.departures)

  var traffic = Traffic(deck), departures = List<Departure>(), blocked = List<Blocked>()
  for call in 0..deck.ports.size {
    invariant every id in 0..deck.vehicles.size {
      times_blocked(blocked, id)
        == if traffic.is_aboard[id] and port_of(deck, id) < call { 1 } else { 0 }
    }

    invariant every order: List<Departure> {
      if is_workable(deck, order) and is_in_port_order(deck, order) {
        has_kept_up(deck, traffic.is_aboard, order, call)
      }
    }

    spec earlier = departures
    unload(deck, call, edit departures, edit traffic)
    prove every past in -1..call {
      aboard_after(deck, departures, past) == aboard_after(deck, earlier, past)
    }

    prove aboard_after(deck, departures, call) == traffic.is_aboard
    prove every order: List<Departure> {
      if is_workable(deck, order) and is_in_port_order(deck, order) {
        has_kept_up(deck, traffic.is_aboard, order, call + 1)
      }
    } by {
      no_order_does_better(deck, traffic.is_aboard, order, call, order.size)
    }

    blocked.append(left_behind(deck, call, traffic))
  }

  Voyage { departures, blocked }
}

// Drives off every vehicle that can leave at this call. A departure never blocks another vehicle,
// so trying them all until none can go unloads as many as any order would.
fn unload(deck: Deck, call: Size, edit departures: List<Departure>, edit traffic: Traffic) {
  proved require accounts_for(departures, traffic.is_aboard)
  proved require is_workable(deck, departures), is_in_port_order(deck, departures)
  proved require every departure in departures { port_of(deck, departure.vehicle) <= call }
  proved require traffic.shows(deck), are_straightest(deck, departures)
  claim traffic.shows(deck) and are_straightest(deck, departures)
  claim are_stuck(deck, traffic.is_aboard, call)
  claim accounts_for(departures, traffic.is_aboard)
  claim is_workable(deck, departures) and is_in_port_order(deck, departures)
  claim every departure in departures { port_of(deck, departure.vehicle) <= call }
  claim every id in 0..deck.vehicles.size {
    port_of(deck, id) == call or traffic.is_aboard[id] == (old traffic.is_aboard)[id]
  }

  queue = nearest_the_ramp_first(deck, call)
  loop {
    unloaded_before = departures.size
    for at, id in queue {
      invariant is_workable(deck, departures) and accounts_for(departures, traffic.is_aboard)
      invariant departures.size > unloaded_before or every tried in queue[..at] {
        if traffic.is_aboard[tried] { is_stuck(deck, traffic.is_aboard, tried) }
      }

      if not traffic.is_aboard[id] { continue }
      route = clear_route(deck, traffic, call, id) else continue
      if not is_safe_route(deck, traffic.is_aboard, call, id, route) {
        panic("the search found an unsafe route")
      }

      departures.push(Departure { vehicle: id, route })
      traffic.remove(deck, id)
    }

    if departures.size == unloaded_before { return }
  }
}

fn nearest_the_ramp_first(deck: Deck, call: Size) -> List<VehicleId> {
  claim every id in result { port_of(deck, id) == call }
  claim every id in 0..deck.vehicles.size {
    if port_of(deck, id) == call { result.has(id) }
  }

  var ids = List<VehicleId>()
  for id, vehicle in deck.vehicles {
    if vehicle.destination == call { ids.push(id) }
  }

  ramp_end = deck.ports[call].ramp_end
  ids.sorted_by(id => -ramp_end.step() * deck.vehicles[id].area.nose(ramp_end))
}

fn left_behind(deck: Deck, call: Size, traffic: Traffic) -> List<Blocked> {
  proved require traffic.shows(deck)
  claim every entry in result {
    port_of(deck, entry.vehicle) == call
      and is_cause(deck, traffic.is_aboard, entry.vehicle, entry.cause)
  }

  claim every id in 0..deck.vehicles.size {
    times_blocked(result, id)
      == if traffic.is_aboard[id] and port_of(deck, id) == call { 1 } else { 0 }
  }

  var blocked = List<Blocked>()
  for id, vehicle in deck.vehicles {
    invariant every other in 0..deck.vehicles.size {
      times_blocked(blocked, other)
        == if other < id and traffic.is_aboard[other] and port_of(deck, other) == call {
          1
        } else {
          0
        }
    }

    if vehicle.destination == call and traffic.is_aboard[id] {
      blocked.push(Blocked { vehicle: id, cause: find_cause(deck, traffic, id) })
    }
  }

  blocked
}
