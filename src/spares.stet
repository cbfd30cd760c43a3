// Drops the blockers that needn't be moved. The route with the fewest collisions can have some,
// since running into one vehicle twice counts as much as running into two.
part of search

// Goes through the blockers from the highest number down, and drops each that could stay put if the
// others still named were moved. The rest keep their order.
fn without_spares(
  deck: Deck,
  traffic: Traffic,
  id: VehicleId,
  chosen: [VehicleId],
) -> List<VehicleId> {
  proved require traffic.shows(deck)
  proved require every other in chosen { other != id and traffic.is_aboard.get(other) == true }
  proved require any route: Route { is_clear_but_for(deck, traffic.is_aboard, id, route, chosen) }
  claim any route: Route { is_blocked_by(deck, traffic.is_aboard, id, route, result) }
  claim every kept in result { is_needed(deck, traffic.is_aboard, id, result, kept) }

  var named = copy chosen
  highest_first = chosen.sorted_by(other => -other)
  for at, other in highest_first {
    invariant every one in named { chosen.has(one) }
    invariant any route: Route { is_clear_but_for(deck, traffic.is_aboard, id, route, named) }
    invariant every kept in highest_first[..at] {
      if named.has(kept) { is_needed(deck, traffic.is_aboard, id, named, kept) }
    }

    rest = named.filter(one => one != other)
    if could_leave_without(deck, traffic, id, rest) { named = rest }
  }

  prove every route: Route {
    if is_clear_but_for(deck, traffic.is_aboard, id, route, named) {
      is_blocked_by(deck, traffic.is_aboard, id, route, named)
    }
  }

  named
}

fn could_leave_without(deck: Deck, traffic: Traffic, id: VehicleId, moved: [VehicleId]) -> Bool {
  proved require traffic.shows(deck)
  claim result == any route: Route { is_clear_but_for(deck, traffic.is_aboard, id, route, moved) }

  var thinned = copy traffic
  for at, other in moved {
    invariant thinned.shows(deck) and every one in 0..deck.vehicles.size {
      thinned.is_aboard[one] == (traffic.is_aboard[one] and not moved[..at].has(one))
    }

    thinned.remove(deck, other)
  }

  prove every route: Route {
    is_clear(deck, thinned.is_aboard, id, route)
      == is_clear_but_for(deck, traffic.is_aboard, id, route, moved)
  }

  clear_route(deck, thinned, id) is not none
}
