// The terms that the promises in voyage.stet are made in. They build on the rules of driving in
// driving.stet, and on `is_cause` in search.stet.
part of voyage

// These three lists run through the whole voyage, a port at a time.
spec fn all_departures(voyage: [Visit]) -> [Departure] {
  voyage.flat_map(visit => visit.departures)
}

spec fn all_reloadings(voyage: [Visit]) -> [Departure] {
  voyage.flat_map(visit => visit.reloadings)
}

spec fn all_blocked(voyage: [Visit]) -> [Blocked] { voyage.flat_map(visit => visit.blocked) }

spec fn times_at(departures: [Departure], call: Int, id: Int) -> Int {
  departures.count(departure => departure.vehicle == id and departure.call == call)
}

spec fn times_unloaded(deck: Deck, departures: [Departure], id: Int) -> Int {
  times_at(departures, port_of(deck, id), id)
}

spec fn times_blocked(blocked: [Blocked], id: Int) -> Int {
  blocked.count(entry => entry.vehicle == id)
}

// Counts the times that a vehicle has driven off at this call, or been unloaded at an earlier one.
// An earlier call's shunts don't count, since they're back aboard.
spec fn times_ashore(deck: Deck, earlier: [Departure], call: Int, id: Int) -> Int {
  unloaded_before = if port_of(deck, id) < call { times_unloaded(deck, earlier, id) } else { 0 }
  unloaded_before + times_at(earlier, call, id)
}

spec fn is_ashore(deck: Deck, earlier: [Departure], call: Int, id: Int) -> Bool {
  times_ashore(deck, earlier, call, id) > 0
}

// Whether a route is lawful, and avoids the parking place of every vehicle that isn't ashore.
spec fn is_clear_after(
  deck: Deck,
  earlier: [Departure],
  call: Int,
  id: VehicleId,
  route: [Area],
) -> Bool {
  is_lawful(deck, call, id, route) and every other, parked in deck.vehicles {
    other == id or is_ashore(deck, earlier, call, other) or avoids(route, parked.area)
  }
}

spec fn is_workable(deck: Deck, departures: [Departure]) -> Bool {
  every turn, departure in departures {
    is_clear_after(deck, departures[..turn], departure.call, departure.vehicle, departure.route)
  }
}

spec fn is_straightest(deck: Deck, earlier: [Departure], departure: Departure) -> Bool {
  every rival: Route {
    if is_clear_after(deck, earlier, departure.call, departure.vehicle, rival) {
      lane_changes(departure.route) <= lane_changes(rival)
    }
  }
}

spec fn are_straightest(deck: Deck, departures: [Departure]) -> Bool {
  every turn, departure in departures { is_straightest(deck, departures[..turn], departure) }
}

spec fn is_in_port_order(departures: [Departure]) -> Bool {
  every turn in 1..departures.size { departures[turn - 1].call <= departures[turn].call }
}

// Whether each vehicle leaves only at its own port, unless it may be shunted.
spec fn is_permitted(deck: Deck, shunting: Shunting, departures: [Departure]) -> Bool {
  every departure in departures {
    departure.call == port_of(deck, departure.vehicle)
      or (shunting is :on(kept) and not kept.has(departure.vehicle))
  }
}

// Whether a crew could carry out these departures, and would be allowed to.
spec fn is_possible(deck: Deck, shunting: Shunting, order: [Departure]) -> Bool {
  is_workable(deck, order) and is_in_port_order(order) and is_permitted(deck, shunting, order)
}

// Says for each vehicle whether it's aboard as the ferry sails from a port.
spec fn aboard_after(deck: Deck, departures: [Departure], call: Int) -> [Bool] {
  range_list(0, deck.vehicles.size)
    .map(id => port_of(deck, id) > call or times_unloaded(deck, departures, id) == 0)
}

// Whether a visit begins with the vehicles that the last port left aboard, and lists nothing that
// belongs to another call.
spec fn is_visit_to(deck: Deck, departures: [Departure], call: Int, visit: Visit) -> Bool {
  visit.call == call
    and visit.on_arrival == aboard_after(deck, departures, call - 1)
    and (every departure in visit.departures { departure.call == call })
    and (every back in visit.reloadings { back.call == call })
    and every entry in visit.blocked { port_of(deck, entry.vehicle) == call }
}

spec fn are_explained(deck: Deck, departures: [Departure], blocked: [Blocked]) -> Bool {
  every entry in blocked {
    is_cause(
      deck,
      aboard_after(deck, departures, port_of(deck, entry.vehicle)),
      entry.vehicle,
      entry.cause,
    )
  }
}

// Whether each shunt is reloaded once, by its own route and at its own call, and nothing else is.
spec fn are_reloaded(deck: Deck, departures: [Departure], reloadings: [Departure]) -> Bool {
  (every reloading in reloadings { departures.has(reloading) }) and every call: Int, id: Int {
    times_at(reloadings, call, id)
      == if port_of(deck, id) == call { 0 } else { times_at(departures, call, id) }
  }
}

// Whether a route back in avoids every vehicle that has stayed aboard, or has already backed in.
spec fn is_clear_back(
  deck: Deck,
  departures: [Departure],
  earlier: [Departure],
  back: Departure,
) -> Bool {
  every other, parked in deck.vehicles {
    is_away =
      is_ashore(deck, departures, back.call, other) and times_at(earlier, back.call, other) == 0
    other == back.vehicle or is_away or avoids(back.route, parked.area)
  }
}

spec fn are_clear_back(deck: Deck, departures: [Departure], reloadings: [Departure]) -> Bool {
  every turn, back in reloadings { is_clear_back(deck, departures, reloadings[..turn], back) }
}

// Whether all that `order` shunts at this shunt's call are other vehicles that `departures` does.
spec fn leaves_out(
  deck: Deck,
  departures: [Departure],
  shunt: Departure,
  order: [Departure],
) -> Bool {
  every other in order {
    if other.call == shunt.call and port_of(deck, other.vehicle) != shunt.call {
      other.vehicle != shunt.vehicle and times_at(departures, shunt.call, other.vehicle) > 0
    }
  }
}

// Whether any order that leaves this shunt out fails to unload a vehicle that `departures` does
// there.
spec fn is_needed(
  deck: Deck,
  shunting: Shunting,
  departures: [Departure],
  shunt: Departure,
) -> Bool {
  every order: List<Departure> {
    if is_possible(deck, shunting, order) and leaves_out(deck, departures, shunt, order) {
      any id in 0..deck.vehicles.size {
        port_of(deck, id) == shunt.call
          and times_at(departures, shunt.call, id) > 0
          and times_at(order, shunt.call, id) == 0
      }
    }
  }
}

spec fn are_needed(deck: Deck, shunting: Shunting, departures: [Departure]) -> Bool {
  every departure in departures {
    port_of(deck, departure.vehicle) == departure.call
      or is_needed(deck, shunting, departures, departure)
  }
}

// Whether a vehicle is allowed to drive off at this call, to be unloaded or as a shunt.
spec fn may_leave(deck: Deck, call: Int, may_shunt: [Bool], id: Int) -> Bool {
  port_of(deck, id) == call or may_shunt.get(id) == true
}

// Whether these vehicles could all be got off at a call, by driving one vehicle after another along
// a clear route. Only that port's own may go, and those in `may_shunt`.
spec fn can_unload(
  deck: Deck,
  call: Size,
  is_aboard: [Bool],
  may_shunt: [Bool],
  ids: [VehicleId],
) -> Bool {
  decreases is_aboard.count(it_is => it_is)

  (every id in ids { is_aboard.get(id) != true }) or any next: VehicleId, route: Route {
    is_aboard.get(next) == true
      and may_leave(deck, call, may_shunt, next)
      and is_clear(deck, is_aboard, call, next, route)
      and can_unload(deck, call, is_aboard.with_item_at(next, false), may_shunt, ids)
  }
}

// Says for each vehicle whether it could be shunted, if those in `driven` were no longer kept.
spec fn shuntable_with(deck: Deck, kept: [VehicleId], driven: [VehicleId]) -> [Bool] {
  range_list(0, deck.vehicles.size).map(id => not kept.has(id) or driven.has(id))
}

// Whether shunting the kept vehicles that were found would free all the stranded, and each is
// needed.
spec fn are_to_blame(
  deck: Deck,
  call: Size,
  on_arrival: [Bool],
  kept: [VehicleId],
  found: Stranding,
) -> Bool {
  may_shunt = shuntable_with(deck, kept, found.kept)
  can_unload(deck, call, on_arrival, may_shunt, found.stranded) and every id in found.kept {
    id < may_shunt.size
      and kept.has(id)
      and on_arrival.get(id) == true
      and port_of(deck, id) != call
      and not can_unload(deck, call, on_arrival, may_shunt.with_item_at(id, false), found.stranded)
  }
}

spec fn is_stranding(
  deck: Deck,
  shunting: Shunting,
  call: Size,
  on_arrival: [Bool],
  on_sailing: [Bool],
  found: Stranding,
) -> Bool {
  opaque

  :on(kept) = shunting else return found.stranded.is_empty() and found.kept.is_empty()
  are_to_blame(deck, call, on_arrival, kept, found) and every id: VehicleId {
    found.stranded.has(id)
      == (port_of(deck, id) == call
        and on_sailing.get(id) == true
        and can_unload(deck, call, on_arrival, shuntable_with(deck, [], []), [id]))
  }
}

spec fn are_strandings(
  deck: Deck,
  shunting: Shunting,
  departures: [Departure],
  strandings: [Stranding],
) -> Bool {
  every call, found in strandings {
    is_stranding(
      deck,
      shunting,
      call,
      aboard_after(deck, departures, call - 1),
      aboard_after(deck, departures, call),
      found,
    )
  }
}
