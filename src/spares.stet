// Drops the blockers that needn't be moved. The route with the fewest collisions can have some,
// since running into one vehicle twice counts as much as running into two.
part of search

// Goes through the blockers from the highest number down, and drops each that could stay put if the
// others still named were moved. The rest keep their order.
fn without_spares(
  deck: Deck,
  traffic: Traffic,
  id: VehicleId,
  chosen: [VehicleId],
) -> List<VehicleId> {
  proved require traffic.shows(deck)
  proved require every other in chosen { other != id and traffic.is_aboard.get(other) == true }
  proved require any route: Route { is_clear_but_for(deck, traffic.is_aboard, id, route, chosen) }
  claim any route: Route { is_blocked_by(deck, traffic.is_aboard, id, route, result) }
  claim every blocker in result { must_move(deck, traffic.is_aboard, id, result, blocker) }

  // A search for each blocker would be too slow on a packed deck, where hardly any can be avoided.
  call = deck.vehicles[id].destination
  avoidable = Search.new(deck, traffic, call, id, goes_through_vehicles: true).avoidable(chosen)
  highest_first = avoidable.keys().sorted_by(other => -other)
  var named = copy chosen
  for at, other in highest_first {
    invariant every one in named { chosen.has(one) }
    invariant any route: Route { is_clear_but_for(deck, traffic.is_aboard, id, route, named) }
    invariant every blocker in named {
      highest_first[at..].has(blocker) or must_move(deck, traffic.is_aboard, id, named, blocker)
    }

    rest = named.filter(one => one != other)
    if could_leave_without(deck, traffic, id, rest) {
      proof still_must_move(deck, traffic.is_aboard, id, named, rest)
      named = rest
    } else {
      proof must_move_if_stuck(deck, traffic.is_aboard, id, named, rest, other)
    }
  }

  prove every route: Route {
    if is_clear_but_for(deck, traffic.is_aboard, id, route, named) {
      is_blocked_by(deck, traffic.is_aboard, id, route, named)
    }
  }

  named
}

fn could_leave_without(deck: Deck, traffic: Traffic, id: VehicleId, moved: [VehicleId]) -> Bool {
  proved require traffic.shows(deck)
  claim result == any route: Route { is_clear_but_for(deck, traffic.is_aboard, id, route, moved) }

  var thinned = copy traffic
  for at, other in moved {
    invariant thinned.shows(deck) and every one in 0..deck.vehicles.size {
      thinned.is_aboard[one] == (traffic.is_aboard[one] and not moved[..at].has(one))
    }

    thinned.remove(deck, other)
  }

  clear_route(deck, thinned, deck.vehicles[id].destination, id) is not none
}

// For each place that a sweep has yet to move on from, the blockers that some way to it avoids.
type Front = Map<Area, Set<VehicleId>>

// Returns each blocker that the vehicle could get past if all the others were gone, in one sweep.
fn Search.avoidable(self, blockers: [VehicleId]) -> Set<VehicleId> {
  proved require @call == port_of(@deck, @id)
  claim every other in blockers {
    if other < @deck.vehicles.size and not result.has(other) {
      must_move(@deck, @traffic.is_aboard, @id, blockers, other)
    }
  }

  var avoidable = Set<VehicleId>(), front = Map.of_pairs([(@start, Set.of(blockers))])

  // A column at a time, so that all the ways into a place are merged before any goes on.
  var left = @start.left
  while not front.is_empty() {
    invariant @follows_all(blockers, avoidable, front)

    for place in front.keys().filter(place => place.left == left) {
      invariant @follows_all(blockers, avoidable, front)

      @leave(place, blockers, edit avoidable, edit front)
    }

    left += @heading.step()
  }

  avoidable
}

// Replaces a place in the front with those that are one move further on.
fn Search.leave(
  self,
  place: Area,
  blockers: [VehicleId],
  edit avoidable: Set<VehicleId>,
  edit front: Front,
) {
  proved require @follows_all(blockers, avoidable, front)
  claim @follows_all(blockers, avoidable, front)

  spec before = front
  avoided = front.swap_remove(place) else panic("the place is in the front")
  if @is_at_ramp(place) { avoidable.add_all(avoided) }
  @move_on(place, 0, avoided, blockers, edit front)
  @move_on(place, -2, avoided, blockers, edit front)
  @move_on(place, 2, avoided, blockers, edit front)

  prove every rival: Route, other: VehicleId {
    if @gets_past(rival, blockers, other) and not avoidable.has(other) {
      @is_followed(rival, other, front)
    }
  } by {
    stays_followed(self, rival, blockers, other, place, before, front)
  }
}

// Adds a move to the front, unless it runs into the ship, or a vehicle that isn't a blocker.
fn Search.move_on(
  self,
  place: Area,
  rows: Int,
  avoided: Set<VehicleId>,
  blockers: [VehicleId],
  edit front: Front,
) {
  proved require @fits(place, place.left), rows == 0 or rows == -2 or rows == 2
  proved require every known, _ in front { @fits(known, known.left) }
  claim every known, _ in front { @fits(known, known.left) }
  claim every known: Area, other: VehicleId {
    if avoids_at(old front, known, other) { avoids_at(front, known, other) }
  }

  claim every other: VehicleId {
    if avoided.has(other) { @has_moved_on(place, rows, blockers, other, front) }
  }

  next = @after_move(place, rows)

  // On open deck most moves add nothing, and it's the cells that are slow to test.
  if front.get(next) is some(known) and known.has_all(avoided) { return }

  swept = place.joined(next)
  if not @all_cells(swept, cell => cell is :lane | :opening or (rows == 0 and cell is :line)) {
    return
  }

  touched = @traffic.vehicles_in(@deck, swept)
  if touched.any(other => other != @id and not blockers.has(other)) { return }

  var still_avoided = copy avoided
  for at, other in touched {
    invariant every one: VehicleId {
      still_avoided.has(one) == (avoided.has(one) and not touched[..at].has(one))
    }

    still_avoided.swap_remove(other)
  }

  prove every other: VehicleId {
    if avoided.has(other) and @can_move_past(place, rows, blockers, other) {
      still_avoided.has(other)
    }
  }

  if still_avoided.is_empty() { return }

  if edit front.get(next) is some(known) {
    known.add_all(still_avoided)
  } else {
    front[next] = still_avoided
  }
}
