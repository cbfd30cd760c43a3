// Why the search is right. Each way that it keeps can be traced back to the start by lawful legs.
// And it misses no route: take any other as a rival, and at each column the search has a way at the
// rival's place, or at the start of the lane change that the rival is making, which has changed
// lanes no more often, until it has one at the ramp.
part of search

spec fn Search.may_enter(self, row: Int, column: Int) -> Bool {
  @goes_through_vehicles or (@traffic.occupant(row, column) else @id) == @id
}

spec fn Search.may_enter_all(self, area: Area) -> Bool {
  every row: Int, column: Int {
    if area.covers(row, column) { @may_enter(row, column) }
  }
}

spec fn Search.move_sweeps(self, place: Area, rows: Int, row: Int, column: Int) -> Bool {
  place.top + min(rows, 0) <= row <= place.bottom + max(rows, 0)
    and place.left + min(@shift(rows), 0) <= column <= place.right + max(@shift(rows), 0)
}

// Whether the rules allow a move forward and `rows` down.
spec fn Search.can_move(self, place: Area, rows: Int) -> Bool {
  every row: Int, column: Int {
    if @move_sweeps(place, rows, row, column) {
      @may_enter(row, column)
        and (cell_at(@deck, row, column) is :lane | :opening
          or (rows == 0 and cell_at(@deck, row, column) is :line))
    }
  }
}

spec fn Search.forward(self, columns: Int) -> Int {
  if @heading is :right { columns } else { -columns }
}

spec fn Search.step(self) -> Int { @forward(1) }

spec fn Search.run_size(self) -> Int { (@start.right - @start.left + 3) / 3 }

// The change in column for a move of `rows` down.
spec fn Search.shift(self, rows: Int) -> Int {
  @forward(if rows == 0 { 1 } else { @run_size() })
}

// Whether the vehicle could stand in this place, with its left end at column `left`.
spec fn Search.fits(self, place: Area, left: Int) -> Bool {
  place.left == left
    and place.top % 2 == 1
    and place.right - place.left == @start.right - @start.left
    and place.bottom - place.top == @start.bottom - @start.top
}

spec fn Search.may_stand(self, place: Area) -> Bool {
  place.top <= place.bottom
    and place.left <= place.right
    and @may_enter_all(place)
    and every row: Int, column: Int {
      if place.covers(row, column) { cell_at(@deck, row, column) is :lane | :line | :opening }
    }
}

// Whether a leg is lawful, and enters only the cells that this search may.
spec fn Search.is_leg(self, from: Area, to: Area) -> Bool {
  is_lawful_leg(@deck, @heading, from, to) and every row: Int, column: Int {
    if sweeps(from, to, row, column) { @may_enter(row, column) }
  }
}

spec fn Search.are_legs(self, route: [Area]) -> Bool {
  every leg in 1..route.size { @is_leg(route[leg - 1], route[leg]) }
}

spec fn Search.runs_straight(self, from: Area, to: Area) -> Bool {
  from == to or (from.top == to.top and @is_leg(from, to))
}

// Whether the way runs straight from its last lane change, or else the start, and has counted it.
spec fn Search.is_linked(self, way: Way, changes: [LaneChange]) -> Bool {
  if way.last_change is some(index) {
    index < changes.size
      and way.change_count == changes[index].from.change_count + 1
      and @runs_straight(changes[index].to, way.place)
  } else {
    way.change_count == 0 and @runs_straight(@start, way.place)
  }
}

spec fn Search.are_linked(self, changes: [LaneChange]) -> Bool {
  every change in changes {
    @is_linked(change.from, changes) and @is_leg(change.from.place, change.to)
  }
}

spec fn Search.is_way(self, way: Way, changes: [LaneChange]) -> Bool {
  @is_linked(way, changes)
    and @may_stand(way.place)
    and (@goes_through_vehicles or way.vehicles_met == 0)
}

spec fn Search.are_ways(self, ways: [Way], left: Int, changes: [LaneChange]) -> Bool {
  every way in ways { @is_way(way, changes) and @fits(way.place, left) }
}

spec fn Search.are_recent(self, recent: [List<Way>], left: Int, changes: [LaneChange]) -> Bool {
  recent.size == @run_size()
    and every back, ways in recent { @are_ways(ways, left - @forward(back), changes) }
}

// Whether `recent` is one column further on than `earlier`.
spec fn follows(recent: [List<Way>], earlier: [List<Way>]) -> Bool {
  recent.size == earlier.size and every back in 1..recent.size { recent[back] == earlier[back - 1] }
}

spec fn Search.are_next_ways(self, next_ways: [Way?], left: Int, changes: [LaneChange]) -> Bool {
  2 * next_ways.size == @deck.rows.size + 1 and every lane, slot in next_ways {
    if slot is some(way) {
      @is_way(way, changes) and @fits(way.place, left) and way.place.top == 2 * lane - 1
    }
  }
}

// A search that goes through vehicles may accept more lane changes, to meet fewer of them.
spec fn Search.is_within(self, slot: Way?, change_count: Int) -> Bool {
  slot is some(way) and (@goes_through_vehicles or way.change_count <= change_count)
}

spec fn Search.is_no_worse(self, now: Way?, before: Way?) -> Bool {
  if before is some(way) { @is_within(now, way.change_count) } else { true }
}

spec fn Search.are_no_worse(self, now: [Way?], before: [Way?]) -> Bool {
  now.size == before.size and every lane in 0..now.size { @is_no_worse(now[lane], before[lane]) }
}

// Whether `next_ways` has a way that's as good as this move, if the move is allowed.
spec fn Search.has_tried(self, way: Way, rows: Int, next_ways: [Way?]) -> Bool {
  lane = (way.place.top + rows + 1) / 2
  change_count = way.change_count + if rows == 0 { 0 } else { 1 }
  not @can_move(way.place, rows)
    or (0 <= lane < next_ways.size and @is_within(next_ways[lane], change_count))
}

spec fn Search.has_tried_all(self, ways: [Way], turning: [Way], next_ways: [Way?]) -> Bool {
  (every way in ways { @has_tried(way, 0, next_ways) }) and every way in turning {
    @has_tried(way, -2, next_ways) and @has_tried(way, 2, next_ways)
  }
}

spec fn Search.has_tried_ramp(self, ways: [Way], best: Way?) -> Bool {
  every way in ways {
    if meets_ramp(@deck, @heading, way.place, @ramp) { @is_within(best, way.change_count) }
  }
}

spec fn Search.is_route(self, route: [Area]) -> Bool {
  is_lawful(@deck, @call, @id, route) and @are_legs(route)
}

// Whether this is the rival's place number `at`, or on a straight leg from there to the next.
spec fn Search.is_on(self, place: Area, rival: [Area], at: Int) -> Bool {
  if not 0 <= at < rival.size { return false }

  is_on_the_leg = at + 1 < rival.size
    and place.top == rival[at].top == rival[at + 1].top
    and @fits(rival[at], rival[at].left)
    and min(rival[at].left, rival[at + 1].left)
      < place.left
      < max(rival[at].left, rival[at + 1].left)

  place == rival[at] or is_on_the_leg
}

// Whether a way is there, and would have no more lane changes than the rival if it followed it.
spec fn Search.keeps_up(self, way: Way, rival: [Area], at: Int) -> Bool {
  @is_on(way.place, rival, at) and @is_within(way, lane_changes(rival) - lane_changes(rival[at..]))
}

spec fn turns_at(rival: [Area], at: Int) -> Bool {
  0 <= at and at + 1 < rival.size and rival[at].top != rival[at + 1].top
}

spec fn Search.is_matched(self, rival: [Area], recent: [List<Way>], best: Way?) -> Bool {
  @is_within(best, lane_changes(rival)) or any back, ways in recent {
    any way in ways {
      any at in 0..rival.size {
        @keeps_up(way, rival, at) and (back == 0 or turns_at(rival, at))
      }
    }
  }
}

proof fn clear_means_free_cells(search: Search, route: [Area]) {
  require not search.goes_through_vehicles
  claim if is_clear(search.deck, search.traffic.is_aboard, search.call, search.id, route) {
    search.is_route(route)
  }

  claim if search.is_route(route) {
    is_clear(search.deck, search.traffic.is_aboard, search.call, search.id, route)
  }

  if not is_clear(search.deck, search.traffic.is_aboard, search.call, search.id, route) { return }
  prove every leg in 1..route.size {
    every row: Int, column: Int {
      if sweeps(route[leg - 1], route[leg], row, column) { search.may_enter(row, column) }
    }
  } by {
    if search.traffic.occupant(row, column) is some(other) and other != search.id {
      prove avoids(route, search.deck.vehicles[other].area)
    }
  }
}

proof fn may_stand_where_parked(search: Search) {
  claim search.may_stand(search.start)

  prove every row: Int, column: Int {
    if search.start.covers(row, column) { search.may_enter(row, column) }
  }
}

// A way that keeps up with a rival is at the ramp, or has a successor that keeps up too.
proof fn keeps_up_after_a_move(
  search: Search,
  rival: [Area],
  at: Int,
  way: Way,
  next_ways: [Way?],
  changes: [LaneChange],
) {
  require search.is_route(rival), search.keeps_up(way, rival, at), at + 1 < rival.size
  require search.fits(way.place, way.place.left)

  spec rows = rival[at + 1].top - rival[at].top

  require search.are_next_ways(next_ways, way.place.left + search.shift(rows), changes)
  require search.has_tried(way, rows, next_ways)

  spec lane = (rival[at + 1].top + 1) / 2
  claim 0 <= lane < next_ways.size
    and next_ways[lane] is some(next)
    and (search.keeps_up(next, rival, at) or search.keeps_up(next, rival, at + 1))

  prove search.can_move(way.place, rows)
}

proof fn stays_matched(
  search: Search,
  rival: [Area],
  earlier: [List<Way>],
  left: Int,
  best: Way?,
  next_ways: [Way?],
  changes: [LaneChange],
  recent: [List<Way>],
) {
  require search.is_route(rival), search.is_matched(rival, earlier, best)
  require earlier.size == search.run_size() > 0, follows(recent, earlier)
  require every back, ways in earlier {
    every way in ways { search.fits(way.place, left - search.forward(back)) }
  }

  require search.has_tried_ramp(earlier[0], best)
  require search.has_tried_all(earlier[0], earlier[earlier.size - 1], next_ways)
  require search.are_next_ways(next_ways, left + search.step(), changes)
  require every slot in next_ways {
    if slot is some(way) { recent[0].has(way) }
  }

  claim search.is_matched(rival, recent, best)

  prove every back, ways in earlier {
    every way in ways {
      every at in 0..rival.size {
        if search.keeps_up(way, rival, at) and (back == 0 or turns_at(rival, at)) {
          search.is_matched(rival, recent, best)
        }
      }
    }
  } by {
    // In the middle of a lane change, the same way still matches, one column further back.
    is_mid_change = turns_at(rival, at) and back + 1 < earlier.size
    if at + 1 < rival.size and not is_mid_change {
      keeps_up_after_a_move(search, rival, at, way, next_ways, changes)
    }
  }
}
