// What each step at a port achieves, given only the deck on arrival. voyage_proof.stet shows that
// these add up to the voyage's promises.
part of voyage

spec fn is_right_visit(deck: Deck, shunting: Shunting, visit: Visit) -> Bool {
  opaque

  (call, on_arrival, on_sailing) = (visit.call, visit.on_arrival, aboard_on_sailing(deck, visit))
  on_arrival.size == deck.vehicles.size
    and is_reloading(deck, call, visit.departures, visit.reloadings)
    and are_left_behind(deck, call, on_sailing, visit.blocked)
    and is_stranding(deck, shunting, call, on_arrival, on_sailing, visit.stranding)
    and any is_shunted: List<Bool> {
      are_well_chosen(deck, call, on_arrival, permissions(deck, shunting), is_shunted)
        and is_unloading(deck, call, on_arrival, is_shunted, visit.departures)
    }
}

// Every shunt is back by then, so only this port's own vehicles have gone.
spec fn aboard_on_sailing(deck: Deck, visit: Visit) -> [Bool] {
  range_list(0, deck.vehicles.size).map(id => {
    visit.on_arrival.get(id) == true
      and (port_of(deck, id) != visit.call or times_at(visit.departures, visit.call, id) == 0)
  })
}

// Says for each vehicle whether it may be shunted.
spec fn permissions(deck: Deck, shunting: Shunting) -> [Bool] {
  range_list(0, deck.vehicles.size).map(id => shunting is :on(kept) and not kept.has(id))
}

// Whether the shunts are permitted, free as many as all that are permitted would, and are each
// needed.
spec fn are_well_chosen(
  deck: Deck,
  call: Int,
  on_arrival: [Bool],
  may_shunt: [Bool],
  is_shunted: [Bool],
) -> Bool {
  is_within(is_shunted, may_shunt) and every id in 0..is_shunted.size {
    (if is_shunted[id] { frees_another(deck, call, on_arrival, is_shunted, id) })
      and if port_of(deck, id) == call and is_trapped(deck, call, on_arrival, is_shunted, id) {
        is_trapped(deck, call, on_arrival, may_shunt, id)
      }
  }
}

// Says for each vehicle whether it's still aboard once these have driven off.
spec fn aboard_without(on_arrival: [Bool], call: Int, departures: [Departure]) -> [Bool] {
  range_list(0, on_arrival.size)
    .map(id => on_arrival.get(id) == true and times_at(departures, call, id) == 0)
}

spec fn takes_best_route(deck: Deck, is_aboard: [Bool], departure: Departure) -> Bool {
  is_clear(deck, is_aboard, departure.call, departure.vehicle, departure.route)
    and every rival: Route {
      if is_clear(deck, is_aboard, departure.call, departure.vehicle, rival) {
        lane_changes(departure.route) <= lane_changes(rival)
      }
    }
}

// Whether each is allowed to leave at this call, and takes the best route that's clear at its turn.
spec fn drive_off_in_turn(
  deck: Deck,
  call: Int,
  on_arrival: [Bool],
  is_shunted: [Bool],
  departures: [Departure],
) -> Bool {
  every turn, departure in departures {
    departure.call == call
      and may_leave(deck, call, is_shunted, departure.vehicle)
      and takes_best_route(deck, aboard_without(on_arrival, call, departures[..turn]), departure)
  }
}

spec fn is_unloading(
  deck: Deck,
  call: Int,
  on_arrival: [Bool],
  is_shunted: [Bool],
  departures: [Departure],
) -> Bool {
  drive_off_in_turn(deck, call, on_arrival, is_shunted, departures)
    and all_but_the_trapped(deck, call, on_arrival, is_shunted, departures)
}

// Whether just these vehicles have driven off so far, once each, and none of them was in a jam.
spec fn is_partly_unloaded(
  deck: Deck,
  call: Int,
  on_arrival: [Bool],
  is_shunted: [Bool],
  departures: [Departure],
  is_aboard: [Bool],
) -> Bool {
  drive_off_in_turn(deck, call, on_arrival, is_shunted, departures)
    and is_within(is_aboard, on_arrival)
    and (every id in 0..on_arrival.size {
      times_at(departures, call, id) == if on_arrival[id] and not is_aboard[id] { 1 } else { 0 }
    })
    and every jam: List<Bool> {
      if is_jam(deck, call, on_arrival, is_shunted, jam) { is_within(jam, is_aboard) }
    }
}

spec fn has_reloaded(
  deck: Deck,
  departures: [Departure],
  call: Int,
  reloadings: [Departure],
) -> Bool {
  every id: Int {
    times_at(reloadings, call, id)
      == if port_of(deck, id) == call { 0 } else { times_at(departures, call, id) }
  }
}

// Whether `back` is a departure, and `before` has just the shunts that drove off after it.
spec fn is_next_back(
  deck: Deck,
  call: Int,
  departures: [Departure],
  before: [Departure],
  back: Departure,
) -> Bool {
  any turn in 0..departures.size {
    departures[turn] == back and has_reloaded(deck, departures[turn + 1..], call, before)
  }
}

spec fn are_last_off_first_on(
  deck: Deck,
  call: Int,
  departures: [Departure],
  reloadings: [Departure],
) -> Bool {
  every at, back in reloadings { is_next_back(deck, call, departures, reloadings[..at], back) }
}

spec fn is_reloading(
  deck: Deck,
  call: Int,
  departures: [Departure],
  reloadings: [Departure],
) -> Bool {
  has_reloaded(deck, departures, call, reloadings)
    and are_last_off_first_on(deck, call, departures, reloadings)
}

// Whether each of this port's vehicles that's still aboard is listed once, with a true cause.
spec fn are_left_behind(deck: Deck, call: Int, is_aboard: [Bool], blocked: [Blocked]) -> Bool {
  (every entry in blocked {
    port_of(deck, entry.vehicle) == call and is_cause(deck, is_aboard, entry.vehicle, entry.cause)
  })
    and every id in 0..is_aboard.size {
      times_blocked(blocked, id) == if is_aboard[id] and port_of(deck, id) == call { 1 } else { 0 }
    }
}
