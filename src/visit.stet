// What happens at a port.
part of voyage

fn visit_each_port(deck: Deck, shunting: Shunting, priority: Priority) -> Voyage {
  var traffic = Traffic(deck), voyage = Voyage()
  for call in 0..deck.ports.size {
    voyage.push(visit_port(deck, call, shunting, priority, edit traffic))
  }

  voyage
}

// `traffic` is the deck on arrival, and is left as the ferry sails.
fn visit_port(
  deck: Deck,
  call: Size,
  shunting: Shunting,
  priority: Priority,
  edit traffic: Traffic,
) -> Visit {
  proved require traffic.shows(deck)
  claim traffic.shows(deck)

  arrival = copy traffic
  is_shunted = choose_shunts(deck, call, arrival, shunting)
  departures = unload(deck, call, is_shunted, priority, edit traffic)
  reloadings = reload(deck, departures, edit traffic)
  blocked = left_behind(deck, call, traffic)
  stranding = find_stranding(deck, call, arrival, shunting, blocked, proof_only(traffic.is_aboard))
  Visit { call, on_arrival: arrival.is_aboard, departures, reloadings, blocked, stranding }
}

// Drives off every vehicle that can leave at this call. A departure never blocks another vehicle,
// so trying them all until none can go unloads as many as any order would.
fn unload(
  deck: Deck,
  call: Size,
  is_shunted: [Bool],
  priority: Priority,
  edit traffic: Traffic,
) -> List<Departure> {
  proved require traffic.shows(deck)
  claim traffic.shows(deck)

  queue = line_up(deck, call, is_shunted, priority)
  var departures = List<Departure>()
  loop {
    gone_before = departures.size
    for id in queue {
      if not traffic.is_aboard[id] { continue }
      route = clear_route(deck, traffic, call, id) else continue
      if not is_safe_route(deck, traffic.is_aboard, call, id, route) {
        panic("the search found an unsafe route")
      }

      departures.push(Departure { vehicle: id, call, route })
      traffic.remove(deck, id)
    }

    if departures.size == gone_before { return departures }
  }
}

// Returns the vehicles that may leave at this call, in the order that they're tried.
fn line_up(deck: Deck, call: Size, is_shunted: [Bool], priority: Priority) -> List<VehicleId> {
  claim every id in result {
    id < deck.vehicles.size and may_leave(deck, call, is_shunted, id)
  }

  claim every id in 0..deck.vehicles.size {
    if may_leave(deck, call, is_shunted, id) { result.has(id) }
  }

  var ids = List<VehicleId>()
  for id, vehicle in deck.vehicles {
    if vehicle.destination == call or is_shunted[id] { ids.push(id) }
  }

  ramp_end = deck.ports[call].ramp_end
  ids.sort_by(id => -ramp_end.step() * deck.vehicles[id].area.nose(ramp_end))

  // The sort is stable, so each lane's vehicles stay nearest the ramp first.
  if priority is :by_lane { ids.sort_by(id => deck.vehicles[id].area.top) }
  ids
}

// Backs this call's shunts in again, last off, first on. Each then finds only vehicles aboard that
// were there as it left, so its route is still clear.
fn reload(deck: Deck, departures: [Departure], edit traffic: Traffic) -> List<Departure> {
  proved require traffic.shows(deck)
  claim traffic.shows(deck)

  var reloadings = List<Departure>()
  for departure in reverse departures {
    if departure.is_shunt(deck) {
      reloadings.push(departure)
      traffic.put_back(deck, departure.vehicle)
    }
  }

  reloadings
}

fn left_behind(deck: Deck, call: Size, traffic: Traffic) -> List<Blocked> {
  proved require traffic.shows(deck)
  claim every entry in result {
    port_of(deck, entry.vehicle) == call
      and is_cause(deck, traffic.is_aboard, entry.vehicle, entry.cause)
  }

  claim every id in 0..deck.vehicles.size {
    times_blocked(result, id)
      == if traffic.is_aboard[id] and port_of(deck, id) == call { 1 } else { 0 }
  }

  var blocked = List<Blocked>()
  for id, vehicle in deck.vehicles {
    invariant every other in 0..deck.vehicles.size {
      times_blocked(blocked, other)
        == if other < id and traffic.is_aboard[other] and port_of(deck, other) == call {
          1
        } else {
          0
        }
    }

    if vehicle.destination == call and traffic.is_aboard[id] {
      blocked.push(Blocked { vehicle: id, cause: find_cause(deck, traffic, id) })
    }
  }

  blocked
}
