// Why the kept vehicles that survive the rehearsals are the ones that strand a port's vehicles.
part of voyage

// Driving a vehicle off by a clear route doesn't change which are trapped, and if none can go, all
// that are left are in a jam.
proof fn can_unload_all_but_the_trapped(
  deck: Deck,
  call: Size,
  is_aboard: [Bool],
  may_shunt: [Bool],
  ids: [VehicleId],
) {
  require is_aboard.size == deck.vehicles.size
  decreases is_aboard.count(it_is => it_is)
  claim can_unload(deck, call, is_aboard, may_shunt, ids)
    == every id in ids { not is_trapped(deck, call, is_aboard, may_shunt, id) }

  prove every next: VehicleId, route: Route {
    if is_aboard.get(next) == true
        and may_leave(deck, call, may_shunt, next)
        and is_clear(deck, is_aboard, call, next, route) {
      can_unload(deck, call, is_aboard.with_item_at(next, false), may_shunt, ids)
        == every id in ids { not is_trapped(deck, call, is_aboard, may_shunt, id) }
    }
  } by {
    can_unload_all_but_the_trapped(deck, call, is_aboard.with_item_at(next, false), may_shunt, ids)
  }
}

// Whether the stranded are just this port's vehicles that are trapped, but not if nothing is kept.
spec fn are_stranded(
  deck: Deck,
  call: Size,
  on_arrival: [Bool],
  kept: [VehicleId],
  stranded: [VehicleId],
) -> Bool {
  every id: VehicleId {
    stranded.has(id)
      == (port_of(deck, id) == call
        and is_trapped(deck, call, on_arrival, shuntable_with(deck, kept, []), id)
        and not is_trapped(deck, call, on_arrival, shuntable_with(deck, [], []), id))
  }
}

// Whether the port's vehicles that stay aboard are just those that no permitted shunts would free.
spec fn leaves_the_trapped(
  deck: Deck,
  call: Size,
  on_arrival: [Bool],
  may_shunt: [Bool],
  on_sailing: [Bool],
) -> Bool {
  on_sailing.size == deck.vehicles.size and every id in 0..deck.vehicles.size {
    if port_of(deck, id) == call {
      on_sailing[id] == is_trapped(deck, call, on_arrival, may_shunt, id)
    }
  }
}

proof fn names_the_stranded(
  deck: Deck,
  call: Size,
  on_arrival: [Bool],
  on_sailing: [Bool],
  kept: [VehicleId],
  stranded: [VehicleId],
) {
  require on_arrival.size == deck.vehicles.size,
    are_stranded(deck, call, on_arrival, kept, stranded)
  require leaves_the_trapped(deck, call, on_arrival, shuntable_with(deck, kept, []), on_sailing)
  claim every id: VehicleId {
    stranded.has(id)
      == (port_of(deck, id) == call
        and on_sailing.get(id) == true
        and can_unload(deck, call, on_arrival, shuntable_with(deck, [], []), [id]))
  } by {
    can_unload_all_but_the_trapped(deck, call, on_arrival, shuntable_with(deck, [], []), [id])
  }
}

// The kept vehicles that are left once the needless are dropped would free all the stranded, and
// each of them is needed for that.
proof fn names_the_kept(
  deck: Deck,
  call: Size,
  on_arrival: [Bool],
  kept: [VehicleId],
  order: [VehicleId],
  all: [Bool],
  is_shunted: [Bool],
  found: Stranding,
) {
  require on_arrival.size == deck.vehicles.size == all.size
  require every id in 0..all.size { all[id] == (on_arrival[id] and port_of(deck, id) != call) }
  require every id in 0..all.size { order.has(id) == (all[id] and kept.has(id)) }
  require has_dropped_needless(deck, call, on_arrival, order, all, is_shunted)
  require are_stranded(deck, call, on_arrival, kept, found.stranded)
  require every id: VehicleId {
    found.kept.has(id) == (order.has(id) and is_shunted.get(id) == true)
  }

  claim are_to_blame(deck, call, on_arrival, kept, found)

  spec may_shunt = shuntable_with(deck, kept, found.kept)
  stays_trapped(deck, call, on_arrival, shuntable_with(deck, [], []), all)
  stays_trapped(deck, call, on_arrival, is_shunted, shuntable_with(deck, [], []))
  stays_trapped(deck, call, on_arrival, is_shunted, may_shunt)
  can_unload_all_but_the_trapped(deck, call, on_arrival, may_shunt, found.stranded)
  prove every id in found.kept {
    not can_unload(deck, call, on_arrival, may_shunt.with_item_at(id, false), found.stranded)
  } by {
    spec rest = is_shunted.with_item_at(id, false)
    prove frees_another(deck, call, on_arrival, is_shunted, id)
    stays_trapped(deck, call, on_arrival, shuntable_with(deck, kept, []), rest)
    stays_trapped(deck, call, on_arrival, may_shunt.with_item_at(id, false), rest)
    can_unload_all_but_the_trapped(
      deck,
      call,
      on_arrival,
      may_shunt.with_item_at(id, false),
      found.stranded,
    )
  }
}
