// Why unloading in any order, until no more can go, gets off as many vehicles as the best order.
// What's left is a jam, in which each vehicle that may leave is held up by the others. No order can
// get a vehicle out of a jam, since one of them would have to go first.
part of voyage

spec fn is_stuck(deck: Deck, is_aboard: [Bool], call: Int, id: VehicleId) -> Bool {
  every route: Route { not is_clear(deck, is_aboard, call, id, route) }
}

spec fn are_stuck(deck: Deck, is_aboard: [Bool], call: Int, is_shunted: [Bool]) -> Bool {
  every id in 0..is_aboard.size {
    if is_aboard[id] and may_leave(deck, call, is_shunted, id) {
      is_stuck(deck, is_aboard, call, id)
    }
  }
}

spec fn is_within(few: [Bool], many: [Bool]) -> Bool {
  few.size == many.size and every id in 0..few.size { many[id] or not few[id] }
}

spec fn is_jam(deck: Deck, call: Int, on_arrival: [Bool], is_shunted: [Bool], jam: [Bool]) -> Bool {
  is_within(jam, on_arrival) and are_stuck(deck, jam, call, is_shunted)
}

spec fn is_trapped(deck: Deck, call: Int, on_arrival: [Bool], is_shunted: [Bool], id: Int) -> Bool {
  any jam: List<Bool> {
    is_jam(deck, call, on_arrival, is_shunted, jam) and jam.get(id) == true
  }
}

// Whether the vehicles that drive off at this call are just those aboard that aren't trapped.
spec fn all_but_the_trapped(
  deck: Deck,
  call: Int,
  on_arrival: [Bool],
  is_shunted: [Bool],
  departures: [Departure],
) -> Bool {
  every id in 0..on_arrival.size {
    times_at(departures, call, id)
      == if on_arrival[id] and not is_trapped(deck, call, on_arrival, is_shunted, id) {
        1
      } else {
        0
      }
  }
}

// Shunting fewer vehicles frees none.
proof fn stays_trapped(deck: Deck, call: Int, on_arrival: [Bool], few: [Bool], many: [Bool]) {
  require every id in 0..on_arrival.size {
    if on_arrival[id] and may_leave(deck, call, few, id) { may_leave(deck, call, many, id) }
  }

  claim every id in 0..on_arrival.size {
    if is_trapped(deck, call, on_arrival, many, id) { is_trapped(deck, call, on_arrival, few, id) }
  }
}

// Whether every vehicle that `order` unloads before this call has left.
spec fn has_kept_up(deck: Deck, is_aboard: [Bool], order: [Departure], call: Int) -> Bool {
  every id in 0..is_aboard.size {
    if port_of(deck, id) < call and is_aboard[id] { times_unloaded(deck, order, id) == 0 }
  }
}

spec fn shunts_only(deck: Deck, order: [Departure], call: Int, is_shunted: [Bool]) -> Bool {
  every departure in order {
    if departure.call == call { may_leave(deck, call, is_shunted, departure.vehicle) }
  }
}

proof fn no_order_breaks_a_jam(
  deck: Deck,
  jam: [Bool],
  order: [Departure],
  call: Int,
  is_shunted: [Bool],
  turns: Int,
) {
  require jam.size == deck.vehicles.size, 0 <= turns <= order.size
  require is_workable(deck, order), shunts_only(deck, order, call, is_shunted)
  require has_kept_up(deck, jam, order, call), are_stuck(deck, jam, call, is_shunted)
  claim every id in 0..jam.size {
    if jam[id] { times_at(order[..turns], call, id) == 0 }
  }

  if turns == 0 { return }
  no_order_breaks_a_jam(deck, jam, order, call, is_shunted, turns - 1)

  prove every id in 0..jam.size {
    if jam[id] { not is_ashore(deck, order[..turns - 1], call, id) }
  }

  last = order[turns - 1]

  // None that went before the last is in the jam. So it has a route past the jam, and isn't stuck.
  prove if last.call == call { is_clear(deck, jam, call, last.vehicle, last.route) }
}

proof fn no_order_does_better(
  deck: Deck,
  on_arrival: [Bool],
  order: [Departure],
  call: Int,
  is_shunted: [Bool],
) {
  require on_arrival.size == deck.vehicles.size, has_kept_up(deck, on_arrival, order, call)
  require is_workable(deck, order), shunts_only(deck, order, call, is_shunted)
  claim every id in 0..on_arrival.size {
    if is_trapped(deck, call, on_arrival, is_shunted, id) { times_at(order, call, id) == 0 }
  }

  prove every jam: List<Bool> {
    if is_jam(deck, call, on_arrival, is_shunted, jam) {
      every id in 0..jam.size {
        if jam[id] { times_at(order, call, id) == 0 }
      }
    }
  } by {
    no_order_breaks_a_jam(deck, jam, order, call, is_shunted, order.size)
  }
}
