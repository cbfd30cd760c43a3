// What happens at a port.
part of voyage

// Drives off every vehicle that can leave at this call. A departure never blocks another vehicle,
// so trying them all until none can go unloads as many as any order would.
fn unload(
  deck: Deck,
  call: Size,
  is_shunted: [Bool],
  priority: Priority,
  edit departures: List<Departure>,
  edit traffic: Traffic,
) {
  proved require accounts_for(deck, departures, call, traffic.is_aboard)
  proved require is_workable(deck, departures), is_in_port_order(departures)
  proved require every departure in departures { departure.call <= call }
  proved require traffic.shows(deck), are_straightest(deck, departures)
  claim traffic.shows(deck) and are_straightest(deck, departures)
  claim is_jam(deck, call, old traffic.is_aboard, is_shunted, traffic.is_aboard)
  claim accounts_for(deck, departures, call, traffic.is_aboard)
  claim is_workable(deck, departures) and is_in_port_order(departures)
  claim every departure in departures { departure.call <= call }
  claim differ_only_at(old departures, departures, call)
    and (old departures).is_prefix_of(departures)
  claim every departure in departures[(old departures).size..] {
    departure.call == call and may_leave(deck, call, is_shunted, departure.vehicle)
  }

  queue = line_up(deck, call, is_shunted, priority)
  loop {
    gone_before = departures.size
    for at, id in queue {
      invariant is_workable(deck, departures)
        and accounts_for(deck, departures, call, traffic.is_aboard)
      invariant departures.size > gone_before or every tried in queue[..at] {
        if traffic.is_aboard[tried] { is_stuck(deck, traffic.is_aboard, call, tried) }
      }

      if not traffic.is_aboard[id] { continue }
      route = clear_route(deck, traffic, call, id) else continue
      if not is_safe_route(deck, traffic.is_aboard, call, id, route) {
        panic("the search found an unsafe route")
      }

      departures.push(Departure { vehicle: id, call, route })
      traffic.remove(deck, id)
    }

    if departures.size == gone_before { return }
  }
}

// Returns the vehicles that may leave at this call, in the order that they're tried.
fn line_up(deck: Deck, call: Size, is_shunted: [Bool], priority: Priority) -> List<VehicleId> {
  claim every id in result {
    id < deck.vehicles.size and may_leave(deck, call, is_shunted, id)
  }

  claim every id in 0..deck.vehicles.size {
    if may_leave(deck, call, is_shunted, id) { result.has(id) }
  }

  var ids = List<VehicleId>()
  for id, vehicle in deck.vehicles {
    if vehicle.destination == call or is_shunted[id] { ids.push(id) }
  }

  ramp_end = deck.ports[call].ramp_end
  ids.sort_by(id => -ramp_end.step() * deck.vehicles[id].area.nose(ramp_end))

  // The sort is stable, so each lane's vehicles stay nearest the ramp first.
  if priority is :by_lane { ids.sort_by(id => deck.vehicles[id].area.top) }
  ids
}

// Backs this call's shunts in again, last off, first on. Each then finds only vehicles aboard that
// were there as it left, so its route is still clear.
fn reload(
  deck: Deck,
  call: Size,
  departures: [Departure],
  edit reloadings: List<Departure>,
  edit traffic: Traffic,
) {
  proved require traffic.shows(deck), accounts_for(deck, departures, call, traffic.is_aboard)
  proved require is_workable(deck, departures), are_clear_back(deck, departures, reloadings)
  proved require every back in reloadings { back.call < call and departures.has(back) }
  claim are_clear_back(deck, departures, reloadings)
    and differ_only_at(old reloadings, reloadings, call)
  claim every back in reloadings { departures.has(back) }
  claim has_reloaded(deck, departures, call, reloadings)
  claim traffic.shows(deck) and every id in 0..deck.vehicles.size {
    traffic.is_aboard[id]
      == ((old traffic.is_aboard)[id]
        or (port_of(deck, id) != call and times_at(departures, call, id) > 0))
  }

  for turn, departure in reverse departures {
    invariant has_reloaded(deck, departures[turn..], call, reloadings)
    invariant traffic.shows(deck) and every id in 0..deck.vehicles.size {
      traffic.is_aboard[id]
        == ((old traffic.is_aboard)[id]
          or (port_of(deck, id) != call and times_at(departures[turn..], call, id) > 0))
    }

    if departure.call == call and departure.is_shunt(deck) {
      proof is_still_clear(deck, departures, turn, reloadings)
      reloadings.push(departure)
      traffic.put_back(deck, departure.vehicle)
    }
  }
}

fn left_behind(deck: Deck, call: Size, traffic: Traffic) -> List<Blocked> {
  proved require traffic.shows(deck)
  claim every entry in result {
    port_of(deck, entry.vehicle) == call
      and is_cause(deck, traffic.is_aboard, entry.vehicle, entry.cause)
  }

  claim every id in 0..deck.vehicles.size {
    times_blocked(result, id)
      == if traffic.is_aboard[id] and port_of(deck, id) == call { 1 } else { 0 }
  }

  var blocked = List<Blocked>()
  for id, vehicle in deck.vehicles {
    invariant every other in 0..deck.vehicles.size {
      times_blocked(blocked, other)
        == if other < id and traffic.is_aboard[other] and port_of(deck, other) == call {
          1
        } else {
          0
        }
    }

    if vehicle.destination == call and traffic.is_aboard[id] {
      blocked.push(Blocked { vehicle: id, cause: find_cause(deck, traffic, id) })
    }
  }

  blocked
}
