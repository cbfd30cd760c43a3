// Why unloading in any order, until no more can go, gets off as many vehicles as the best order.
part of voyage

spec fn accounts_for(deck: Deck, departures: [Departure], call: Int, is_aboard: [Bool]) -> Bool {
  every id in 0..is_aboard.size {
    times_unloaded(deck, departures, id) <= 1
      and is_aboard[id] != is_ashore(deck, departures, call, id)
  }
}

spec fn is_stuck(deck: Deck, is_aboard: [Bool], call: Int, id: VehicleId) -> Bool {
  every route: Route { not is_clear(deck, is_aboard, call, id, route) }
}

spec fn may_leave(deck: Deck, call: Int, is_shunted: [Bool], id: Int) -> Bool {
  port_of(deck, id) == call or is_shunted.get(id) == true
}

spec fn are_stuck(deck: Deck, is_aboard: [Bool], call: Int, is_shunted: [Bool]) -> Bool {
  every id in 0..is_aboard.size {
    if is_aboard[id] and may_leave(deck, call, is_shunted, id) {
      is_stuck(deck, is_aboard, call, id)
    }
  }
}

// Whether every vehicle that `order` unloads before this call has left.
spec fn has_kept_up(deck: Deck, is_aboard: [Bool], order: [Departure], call: Int) -> Bool {
  every departure in order {
    if port_of(deck, departure.vehicle) == departure.call < call {
      is_aboard.get(departure.vehicle) == false
    }
  }
}

// Once all the vehicles that went before it in `order` have left, a vehicle has a clear route, and
// so it can't be one of those that are stuck.
proof fn no_order_does_better(
  deck: Deck,
  is_aboard: [Bool],
  order: [Departure],
  call: Int,
  is_shunted: [Bool],
  turns: Int,
) {
  require is_aboard.size == deck.vehicles.size, 0 <= turns <= order.size
  require is_workable(deck, order), is_in_port_order(order)
  require has_kept_up(deck, is_aboard, order, call), are_stuck(deck, is_aboard, call, is_shunted)
  claim has_kept_up(deck, is_aboard, order[..turns], call + 1)

  if turns == 0 { return }
  no_order_does_better(deck, is_aboard, order, call, is_shunted, turns - 1)

  last = order[turns - 1]

  // Those that went before it are for this port or an earlier one, so they've all left here too.
  prove if last.call == call { is_clear(deck, is_aboard, call, last.vehicle, last.route) }
}
