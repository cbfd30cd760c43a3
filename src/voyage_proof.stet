// Why a voyage keeps its promises.
part of voyage

spec fn accounts_for(deck: Deck, departures: [Departure], call: Int, is_aboard: [Bool]) -> Bool {
  every id in 0..is_aboard.size {
    times_ashore(deck, departures, call, id) == if is_aboard[id] { 0 } else { 1 }
  }
}

// Whether two lists of departures differ at no call but this one.
spec fn differ_only_at(before: [Departure], after: [Departure], call: Int) -> Bool {
  every other: Int, id: Int {
    other == call or times_at(after, other, id) == times_at(before, other, id)
  }
}

// Those that were ashore as a vehicle left haven't left since, so they aren't back before it is.
proof fn is_still_clear(deck: Deck, departures: [Departure], turn: Int, reloadings: [Departure]) {
  require 0 <= turn < departures.size, is_workable(deck, departures)

  spec back = departures[turn]

  require has_reloaded(deck, departures[turn + 1..], back.call, reloadings)
  require every id in 0..deck.vehicles.size { times_ashore(deck, departures, back.call, id) <= 1 }

  claim is_clear_back(deck, departures, reloadings, back)

  prove every call: Int, id: Int {
    times_at(departures, call, id)
      >= times_at(departures[..turn], call, id) + times_at(departures[turn + 1..], call, id)
  }
}

proof fn is_needed_if_it_frees(
  deck: Deck,
  shunting: Shunting,
  on_arrival: [Bool],
  is_shunted: [Bool],
  departures: [Departure],
  shunt: Departure,
) {
  spec call = shunt.call

  require on_arrival.size == deck.vehicles.size
  require frees_another(deck, call, on_arrival, is_shunted, shunt.vehicle)
  require every order: List<Departure> {
    if is_possible(deck, shunting, order) { has_kept_up(deck, on_arrival, order, call) }
  }

  require every id in 0..deck.vehicles.size {
    if times_at(departures, call, id) > 0 {
      may_leave(deck, call, is_shunted, id)
    } else {
      port_of(deck, id) != call or is_trapped(deck, call, on_arrival, is_shunted, id)
    }
  }

  claim is_needed(deck, shunting, departures, shunt)

  spec rest = is_shunted.with_item_at(shunt.vehicle, false)
  prove every order: List<Departure> {
    if is_possible(deck, shunting, order) and leaves_out(deck, departures, shunt, order) {
      every id in 0..deck.vehicles.size {
        if is_trapped(deck, call, on_arrival, rest, id) { times_at(order, call, id) == 0 }
      }
    }
  } by {
    no_order_does_better(deck, on_arrival, order, call, rest)
  }
}
