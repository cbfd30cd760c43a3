// What happens at a port: the shunts are chosen, all that can drive off do, the shunts back in
// again, and whatever is left behind is explained. The claims here are steps towards those in
// voyage.stet, and their terms are in visit_proof.stet.
part of voyage

fn visit_each_port(deck: Deck, shunting: Shunting, priority: Priority) -> Voyage {
  claim result.size == deck.ports.size and are_right_visits(deck, shunting, result)
  claim follow_from_arrivals(deck, shunting, result)

  var traffic = Traffic(deck), voyage = Voyage()
  for call in 0..deck.ports.size {
    invariant traffic.shows(deck) and traffic.is_aboard == aboard_at_end(deck, voyage)

    voyage.push(visit_port(deck, call, shunting, priority, edit traffic))
  }

  voyage
}

// `traffic` is the deck on arrival, and is left as the ferry sails.
fn visit_port(
  deck: Deck,
  call: Size,
  shunting: Shunting,
  priority: Priority,
  edit traffic: Traffic,
) -> Visit {
  proved require traffic.shows(deck)
  claim result.call == call and result.on_arrival == old traffic.is_aboard
  claim traffic.shows(deck) and traffic.is_aboard == aboard_on_sailing(deck, result)
  claim is_right_visit(deck, shunting, result)
  claim follows_from_arrival(deck, shunting, result)

  arrival = copy traffic
  is_shunted = choose_shunts(deck, call, arrival, shunting)
  departures = unload(deck, call, is_shunted, priority, edit traffic)
  reloadings = reload(deck, call, departures, edit traffic)
  blocked = left_behind(deck, call, traffic)
  stranding = find_stranding(deck, call, arrival, shunting, blocked, proof_only(traffic.is_aboard))
  Visit { call, on_arrival: arrival.is_aboard, departures, reloadings, blocked, stranding }
}

// Drives off every vehicle that can leave at this call. A departure never blocks another vehicle,
// so trying them all until none can go unloads as many as any order would.
fn unload(
  deck: Deck,
  call: Size,
  is_shunted: [Bool],
  priority: Priority,
  edit traffic: Traffic,
) -> List<Departure> {
  proved require traffic.shows(deck)
  spec on_arrival = old traffic.is_aboard
  claim traffic.shows(deck) and traffic.is_aboard == aboard_without(on_arrival, call, result)
  claim is_unloading(deck, call, on_arrival, is_shunted, result)

  queue = line_up(deck, call, is_shunted, priority)
  var departures = List<Departure>()
  loop {
    gone_before = departures.size
    for at, id in queue {
      invariant is_partly_unloaded(
        deck, call, on_arrival, is_shunted, departures, traffic.is_aboard,
      )
      invariant departures.size > gone_before or every tried in queue[..at] {
        if traffic.is_aboard[tried] { is_stuck(deck, traffic.is_aboard, call, tried) }
      }

      if not traffic.is_aboard[id] { continue }
      route = clear_route(deck, traffic, call, id) else continue
      if not is_safe_route(deck, traffic.is_aboard, call, id, route) {
        panic("the search found an unsafe route")
      }

      prove traffic.is_aboard == aboard_without(on_arrival, call, departures)
      prove every jam: List<Bool> {
        if is_within(jam, traffic.is_aboard) { is_clear(deck, jam, call, id, route) }
      }

      departures.push(Departure { vehicle: id, call, route })
      traffic.remove(deck, id)
    }

    prove departures.size > gone_before
      or is_jam(deck, call, on_arrival, is_shunted, traffic.is_aboard)
    if departures.size == gone_before { return departures }
  }
}

// Returns the vehicles that may leave at this call, in the order that they're tried.
fn line_up(deck: Deck, call: Size, is_shunted: [Bool], priority: Priority) -> List<VehicleId> {
  claim every id in result {
    id < deck.vehicles.size and may_leave(deck, call, is_shunted, id)
  }

  claim every id in 0..deck.vehicles.size {
    if may_leave(deck, call, is_shunted, id) { result.has(id) }
  }

  var ids = List<VehicleId>()
  for id, vehicle in deck.vehicles {
    if vehicle.destination == call or is_shunted[id] { ids.push(id) }
  }

  ramp_end = deck.ports[call].ramp_end
  ids.sort_by(id => -ramp_end.step() * deck.vehicles[id].area.nose(ramp_end))

  // The sort is stable, so each lane's vehicles stay nearest the ramp first.
  if priority is :by_lane { ids.sort_by(id => deck.vehicles[id].area.top) }
  ids
}

// Backs this call's shunts in again, last off, first on. Each then finds only vehicles aboard that
// were there as it left, so its route is still clear.
fn reload(
  deck: Deck,
  call: Size,
  departures: [Departure],
  edit traffic: Traffic,
) -> List<Departure> {
  proved require traffic.shows(deck), every departure in departures { departure.call == call }
  claim is_reloading(deck, call, departures, result)
  claim traffic.shows(deck) and every id in 0..deck.vehicles.size {
    traffic.is_aboard[id] == ((old traffic.is_aboard)[id] or times_at(result, call, id) > 0)
  }

  var reloadings = List<Departure>()
  for turn, departure in reverse departures {
    invariant has_reloaded(deck, departures[turn..], call, reloadings)
    invariant are_last_off_first_on(deck, call, departures, reloadings)

    if departure.is_shunt(deck) {
      reloadings.push(departure)
      traffic.put_back(deck, departure.vehicle)
    }
  }

  reloadings
}

fn left_behind(deck: Deck, call: Size, traffic: Traffic) -> List<Blocked> {
  proved require traffic.shows(deck)
  claim are_left_behind(deck, call, traffic.is_aboard, result)

  var blocked = List<Blocked>()
  for id, vehicle in deck.vehicles {
    invariant every other in 0..deck.vehicles.size {
      times_blocked(blocked, other)
        == if other < id and traffic.is_aboard[other] and port_of(deck, other) == call {
          1
        } else {
          0
        }
    }

    if vehicle.destination == call and traffic.is_aboard[id] {
      blocked.push(Blocked { vehicle: id, cause: find_cause(deck, traffic, id) })
    }
  }

  blocked
}
