// Why a voyage keeps its promises. Each visit is right for the deck on arrival (visit_proof.stet),
// and begins where the last one ended. So if the promises hold up to one port, they hold up to the
// next.
part of voyage

spec fn aboard_at_end(deck: Deck, voyage: [Visit]) -> [Bool] {
  last = voyage.last() else return range_list(0, deck.vehicles.size).map(_ => true)
  aboard_on_sailing(deck, last)
}

spec fn are_right_visits(deck: Deck, shunting: Shunting, voyage: [Visit]) -> Bool {
  every call, visit in voyage {
    visit.call == call
      and visit.on_arrival == aboard_at_end(deck, voyage[..call])
      and is_right_visit(deck, shunting, visit)
  }
}

// Whether the promises hold of the ports that have been visited.
spec fn is_right_so_far(deck: Deck, shunting: Shunting, voyage: [Visit]) -> Bool {
  (departures, is_aboard) = (all_departures(voyage), aboard_at_end(deck, voyage))
  are_right_departures(deck, shunting, departures, voyage.size, is_aboard)
    and are_reloaded(deck, departures, all_reloadings(voyage))
    and are_clear_back(deck, departures, all_reloadings(voyage))
    and are_right_blocked(deck, departures, all_blocked(voyage), voyage.size, is_aboard)
    and are_strandings(deck, shunting, departures, voyage.map(visit => visit.stranding))
    and every call, visit in voyage {
      is_visit_to(deck, departures, call, visit) and every id: Int {
        times_at(departures, call, id) == times_at(visit.departures, call, id)
      }
    }
}

proof fn visits_add_up(deck: Deck, shunting: Shunting, voyage: [Visit]) {
  require are_right_visits(deck, shunting, voyage)
  claim is_right_so_far(deck, shunting, voyage)

  if voyage.size == 0 { return }
  (earlier, visit) = (voyage[..voyage.size - 1], voyage[voyage.size - 1])
  visits_add_up(deck, shunting, earlier)

  prove all_reloadings(voyage) == all_reloadings(earlier) + visit.reloadings
  departures_add_up(deck, shunting, all_departures(earlier), visit)
  leaves_the_past_alone(deck, shunting, all_departures(earlier), visit)
  reloadings_add_up(deck, shunting, all_departures(earlier), all_reloadings(earlier), visit)
  blocked_add_up(deck, shunting, all_departures(earlier), all_blocked(earlier), visit)

  prove are_strandings(
    deck,
    shunting,
    all_departures(voyage),
    voyage.map(each_visit => each_visit.stranding),
  )
}

spec fn accounts_for(deck: Deck, departures: [Departure], call: Int, is_aboard: [Bool]) -> Bool {
  every id in 0..is_aboard.size {
    times_ashore(deck, departures, call, id) == if is_aboard[id] { 0 } else { 1 }
  }
}

// `departures` has all that were made before this call, and `is_aboard` is the deck on arrival.
spec fn are_right_departures(
  deck: Deck,
  shunting: Shunting,
  departures: [Departure],
  call: Int,
  is_aboard: [Bool],
) -> Bool {
  is_aboard.size == deck.vehicles.size
    and accounts_for(deck, departures, call, is_aboard)
    and (every departure in departures { departure.call < call })
    and is_possible(deck, shunting, departures)
    and are_straightest(deck, departures)
    and are_needed(deck, shunting, departures)
    and (every past in 0..call {
      every id in 0..deck.vehicles.size { times_ashore(deck, departures, past, id) <= 1 }
    })
    and every order: List<Departure> {
      if is_possible(deck, shunting, order) { has_kept_up(deck, is_aboard, order, call) }
    }
}

spec fn comes_next(deck: Deck, shunting: Shunting, earlier: [Departure], visit: Visit) -> Bool {
  are_right_departures(deck, shunting, earlier, visit.call, visit.on_arrival)
    and is_right_visit(deck, shunting, visit)
}

// The vehicles that are aboard at a departure's turn are just those that aren't ashore.
proof fn routes_add_up(
  deck: Deck,
  earlier: [Departure],
  call: Int,
  on_arrival: [Bool],
  is_shunted: [Bool],
  here: [Departure],
) {
  require on_arrival.size == deck.vehicles.size, accounts_for(deck, earlier, call, on_arrival)
  require is_workable(deck, earlier), are_straightest(deck, earlier)
  require drive_off_in_turn(deck, call, on_arrival, is_shunted, here)
  claim is_workable(deck, earlier + here) and are_straightest(deck, earlier + here)

  if here.size == 0 { return }
  (before, last) = (here[..here.size - 1], here[here.size - 1])
  routes_add_up(deck, earlier, call, on_arrival, is_shunted, before)
  prove every route: Route {
    is_clear_after(deck, earlier + before, call, last.vehicle, route)
      == is_clear(deck, aboard_without(on_arrival, call, before), call, last.vehicle, route)
  }

  prove earlier + here == (earlier + before) + [last]
}

proof fn departures_add_up(deck: Deck, shunting: Shunting, earlier: [Departure], visit: Visit) {
  require comes_next(deck, shunting, earlier, visit)

  spec call = visit.call
  spec on_arrival = visit.on_arrival
  spec on_sailing = aboard_on_sailing(deck, visit)
  spec departures = earlier + visit.departures
  claim are_right_departures(deck, shunting, departures, call + 1, on_sailing)

  prove every is_shunted: List<Bool> {
    if are_well_chosen(deck, call, on_arrival, permissions(deck, shunting), is_shunted)
        and is_unloading(deck, call, on_arrival, is_shunted, visit.departures) {
      are_right_departures(deck, shunting, departures, call + 1, on_sailing)
    }
  } by {
    departures_add_up_with(deck, shunting, earlier, visit, is_shunted)
  }
}

proof fn departures_add_up_with(
  deck: Deck,
  shunting: Shunting,
  earlier: [Departure],
  visit: Visit,
  is_shunted: [Bool],
) {
  spec call = visit.call
  spec on_arrival = visit.on_arrival
  spec on_sailing = aboard_on_sailing(deck, visit)
  spec departures = earlier + visit.departures

  require are_right_departures(deck, shunting, earlier, call, on_arrival)
  require are_well_chosen(deck, call, on_arrival, permissions(deck, shunting), is_shunted)
  require is_unloading(deck, call, on_arrival, is_shunted, visit.departures)

  claim are_right_departures(deck, shunting, departures, call + 1, on_sailing)

  routes_add_up(deck, earlier, call, on_arrival, is_shunted, visit.departures)
  prove every departure in visit.departures { departure.call == call }
  prove differ_only_at(earlier, departures, call)
  prove every departure in departures {
    if port_of(deck, departure.vehicle) != departure.call {
      is_needed(deck, shunting, departures, departure)
    }
  } by {
    if departure.call == call {
      is_needed_if_it_frees(deck, shunting, on_arrival, is_shunted, departures, departure)
    }
  }

  prove every order: List<Departure> {
    if is_possible(deck, shunting, order) { has_kept_up(deck, on_sailing, order, call + 1) }
  } by {
    no_order_does_better(deck, on_arrival, order, call, permissions(deck, shunting))
  }
}

proof fn is_needed_if_it_frees(
  deck: Deck,
  shunting: Shunting,
  on_arrival: [Bool],
  is_shunted: [Bool],
  departures: [Departure],
  shunt: Departure,
) {
  spec call = shunt.call

  require on_arrival.size == deck.vehicles.size
  require frees_another(deck, call, on_arrival, is_shunted, shunt.vehicle)
  require every order: List<Departure> {
    if is_possible(deck, shunting, order) { has_kept_up(deck, on_arrival, order, call) }
  }

  require every id in 0..deck.vehicles.size {
    if times_at(departures, call, id) > 0 {
      may_leave(deck, call, is_shunted, id)
    } else {
      port_of(deck, id) != call or is_trapped(deck, call, on_arrival, is_shunted, id)
    }
  }

  claim is_needed(deck, shunting, departures, shunt)

  spec rest = is_shunted.with_item_at(shunt.vehicle, false)
  prove every order: List<Departure> {
    if is_possible(deck, shunting, order) and leaves_out(deck, departures, shunt, order) {
      every id in 0..deck.vehicles.size {
        if is_trapped(deck, call, on_arrival, rest, id) { times_at(order, call, id) == 0 }
      }
    }
  } by {
    no_order_does_better(deck, on_arrival, order, call, rest)
  }
}

// Whether two lists of departures differ at no call but this one.
spec fn differ_only_at(before: [Departure], after: [Departure], call: Int) -> Bool {
  every other: Int, id: Int {
    other == call or times_at(after, other, id) == times_at(before, other, id)
  }
}

// A visit doesn't change which vehicles were aboard as the ferry sailed from an earlier port.
proof fn leaves_the_past_alone(deck: Deck, shunting: Shunting, earlier: [Departure], visit: Visit) {
  require comes_next(deck, shunting, earlier, visit)

  spec departures = earlier + visit.departures
  claim every departure in visit.departures { departure.call == visit.call }
  claim differ_only_at(earlier, departures, visit.call)
  claim aboard_after(deck, departures, visit.call - 1) == visit.on_arrival
  claim aboard_after(deck, departures, visit.call) == aboard_on_sailing(deck, visit)
  claim every past: Int {
    if past < visit.call {
      aboard_after(deck, departures, past) == aboard_after(deck, earlier, past)
    }
  }
}

proof fn reloadings_add_up(
  deck: Deck,
  shunting: Shunting,
  earlier: [Departure],
  reloaded: [Departure],
  visit: Visit,
) {
  spec departures = earlier + visit.departures

  require comes_next(deck, shunting, earlier, visit)
  require are_reloaded(deck, earlier, reloaded), are_clear_back(deck, earlier, reloaded)

  claim every back in visit.reloadings { back.call == visit.call }
  claim are_reloaded(deck, departures, reloaded + visit.reloadings)
  claim are_clear_back(deck, departures, reloaded + visit.reloadings)

  departures_add_up(deck, shunting, earlier, visit)
  leaves_the_past_alone(deck, shunting, earlier, visit)
  prove is_reloading(deck, visit.call, visit.departures, visit.reloadings)
  prove every id: Int {
    times_at(earlier, visit.call, id) == 0 and times_at(reloaded, visit.call, id) == 0
  }

  prove are_clear_back(deck, departures, reloaded)
  prove every at, back in visit.reloadings {
    every turn, departure in visit.departures {
      if departure == back
          and has_reloaded(deck, visit.departures[turn + 1..], visit.call, visit.reloadings[..at]) {
        is_clear_back(deck, departures, reloaded + visit.reloadings[..at], back)
      }
    }
  } by {
    is_still_clear(deck, departures, earlier.size + turn, reloaded + visit.reloadings[..at])
  }
}

// Those that were ashore as a vehicle left haven't left since, so they aren't back before it is.
proof fn is_still_clear(deck: Deck, departures: [Departure], turn: Int, reloadings: [Departure]) {
  require 0 <= turn < departures.size, is_workable(deck, departures)

  spec back = departures[turn]

  require has_reloaded(deck, departures[turn + 1..], back.call, reloadings)
  require every id in 0..deck.vehicles.size { times_ashore(deck, departures, back.call, id) <= 1 }

  claim is_clear_back(deck, departures, reloadings, back)

  prove every call: Int, id: Int {
    times_at(departures, call, id)
      >= times_at(departures[..turn], call, id) + times_at(departures[turn + 1..], call, id)
  }
}

// Whether the blocked are just those that are still aboard for the ports before this call.
spec fn are_right_blocked(
  deck: Deck,
  departures: [Departure],
  blocked: [Blocked],
  call: Int,
  is_aboard: [Bool],
) -> Bool {
  are_explained(deck, departures, blocked)
    and (every entry in blocked { port_of(deck, entry.vehicle) < call })
    and every id in 0..is_aboard.size {
      times_blocked(blocked, id) == if is_aboard[id] and port_of(deck, id) < call { 1 } else { 0 }
    }
}

proof fn blocked_add_up(
  deck: Deck,
  shunting: Shunting,
  earlier: [Departure],
  blocked: [Blocked],
  visit: Visit,
) {
  require comes_next(deck, shunting, earlier, visit)
  require are_right_blocked(deck, earlier, blocked, visit.call, visit.on_arrival)
  claim are_right_blocked(
    deck,
    earlier + visit.departures,
    blocked + visit.blocked,
    visit.call + 1,
    aboard_on_sailing(deck, visit),
  )

  leaves_the_past_alone(deck, shunting, earlier, visit)
}
