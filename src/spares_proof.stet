// Why the sweep for avoidable blockers misses none. Take any route that gets past a blocker as a
// rival. The front always has a place on it at which that blocker is still avoided, until the ramp.
part of search

spec fn Search.gets_past(self, rival: [Area], blockers: [VehicleId], other: VehicleId) -> Bool {
  @call == port_of(@deck, @id)
    and blockers.has(other)
    and other < @deck.vehicles.size
    and is_clear_but_for(@deck, @traffic.is_aboard, @id, rival, blockers)
    and avoids(rival, @deck.vehicles[other].area)
}

spec fn avoids_at(front: Front, place: Area, other: VehicleId) -> Bool {
  front.get(place) is some(avoided) and avoided.has(other)
}

spec fn Search.is_followed(self, rival: [Area], other: VehicleId, front: Front) -> Bool {
  any place: Area {
    avoids_at(front, place, other) and any at in 0..rival.size { @is_on(place, rival, at) }
  }
}

spec fn Search.follows_all(
  self,
  blockers: [VehicleId],
  avoidable: Set<VehicleId>,
  front: Front,
) -> Bool {
  (every place, _ in front { @fits(place, place.left) }) and every rival: Route, other: VehicleId {
    if @gets_past(rival, blockers, other) {
      avoidable.has(other) or @is_followed(rival, other, front)
    }
  }
}

// Whether a move is lawful, and touches nothing but the vehicle's own place and other blockers.
spec fn Search.can_move_past(
  self,
  place: Area,
  rows: Int,
  blockers: [VehicleId],
  other: VehicleId,
) -> Bool {
  every row: Int, column: Int {
    if @move_sweeps(place, rows, row, column) {
      (cell_at(@deck, row, column) is :lane | :opening
          or (rows == 0 and cell_at(@deck, row, column) is :line))
        and if @traffic.occupant(row, column) is some(met) {
          met != other and (met == @id or blockers.has(met))
        }
    }
  }
}

spec fn Search.is_after_move(self, next: Area, place: Area, rows: Int) -> Bool {
  next.top == place.top + rows and @fits(next, place.left + @shift(rows))
}

spec fn Search.has_moved_on(
  self,
  place: Area,
  rows: Int,
  blockers: [VehicleId],
  other: VehicleId,
  front: Front,
) -> Bool {
  not @can_move_past(place, rows, blockers, other) or any next: Area {
    @is_after_move(next, place, rows) and avoids_at(front, next, other)
  }
}

proof fn follows_a_move(
  search: Search,
  rival: [Area],
  at: Int,
  blockers: [VehicleId],
  other: VehicleId,
  place: Area,
  front: Front,
) {
  require search.gets_past(rival, blockers, other),
    search.is_on(place, rival, at),
    at + 1 < rival.size
  require search.fits(place, place.left)

  spec rows = rival[at + 1].top - rival[at].top

  require search.has_moved_on(place, rows, blockers, other, front)

  claim search.is_followed(rival, other, front)

  prove every row: Int, column: Int {
    if sweeps(rival[at], rival[at + 1], row, column)
        and search.traffic.occupant(row, column) is some(met) {
      met != other and (met == search.id or blockers.has(met))
    }
  }
}

proof fn stays_followed(
  search: Search,
  rival: [Area],
  blockers: [VehicleId],
  other: VehicleId,
  place: Area,
  before: Front,
  front: Front,
) {
  require search.gets_past(rival, blockers, other), search.is_followed(rival, other, before)
  require search.fits(place, place.left)
  require every known: Area {
    if known != place and avoids_at(before, known, other) { avoids_at(front, known, other) }
  }

  require if avoids_at(before, place, other) {
    not meets_ramp(search.deck, search.heading, place, search.ramp)
      and search.has_moved_on(place, 0, blockers, other, front)
      and search.has_moved_on(place, -2, blockers, other, front)
      and search.has_moved_on(place, 2, blockers, other, front)
  }

  claim search.is_followed(rival, other, front)

  prove every at in 0..rival.size {
    if avoids_at(before, place, other) and search.is_on(place, rival, at) {
      search.is_followed(rival, other, front)
    }
  } by {
    follows_a_move(search, rival, at, blockers, other, place, front)
  }
}

proof fn still_must_move(
  deck: Deck,
  is_aboard: [Bool],
  id: VehicleId,
  named: [VehicleId],
  rest: [VehicleId],
) {
  require every other in rest { named.has(other) }
  claim every blocker in rest {
    if must_move(deck, is_aboard, id, named, blocker) {
      must_move(deck, is_aboard, id, rest, blocker)
    }
  }
}

proof fn must_move_if_stuck(
  deck: Deck,
  is_aboard: [Bool],
  id: VehicleId,
  named: [VehicleId],
  rest: [VehicleId],
  blocker: VehicleId,
) {
  require every other in named { other == blocker or rest.has(other) }
  require every route: Route { not is_clear_but_for(deck, is_aboard, id, route, rest) }
  claim if blocker < deck.vehicles.size { must_move(deck, is_aboard, id, named, blocker) }
}
