// Finds a vehicle's route to a ramp, or what stops it. Every move goes forward, so the search
// sweeps along the deck, and keeps the best way into each lane at the current column.
part search_proof, spares, spares_proof

import ./deck { Area, Cell, Deck, Heading, Ramp, VehicleId, lane_number }
import ./driving {
  Route, avoids, cell_at, is_clear, is_lawful, is_lawful_leg, lane_changes, meets_ramp, port_of,
  sweeps,
}
import ./traffic { Traffic }

// Why a vehicle can't leave.
pub type Cause =
  | facing_away
  | dead_end(column: Int)  // Even on an empty deck, its nose couldn't get beyond this column.
  | behind(blockers: List<VehicleId>)

// Whether the route is lawful, and the blockers are just the others aboard that it would touch. So
// each is in the way, and the route is clear once they're gone.
spec fn is_blocked_by(
  deck: Deck,
  is_aboard: [Bool],
  id: VehicleId,
  route: [Area],
  blockers: [VehicleId],
) -> Bool {
  is_lawful(deck, port_of(deck, id), id, route) and every other: VehicleId {
    blockers.has(other)
      == (other != id
        and is_aboard.get(other) == true
        and deck.vehicles.get(other) is some(parked)
        and not avoids(route, parked.area))
  }
}

// Whether the route is lawful, and touches no other vehicle aboard that isn't among the blockers.
spec fn is_clear_but_for(
  deck: Deck,
  is_aboard: [Bool],
  id: VehicleId,
  route: [Area],
  blockers: [VehicleId],
) -> Bool {
  is_lawful(deck, port_of(deck, id), id, route) and every other in 0..deck.vehicles.size {
    if other != id and is_aboard.get(other) == true and not blockers.has(other) {
      avoids(route, deck.vehicles[other].area)
    }
  }
}

// Whether `blocker`, if it stayed put, would trap the vehicle though all the others were gone.
spec fn must_move(
  deck: Deck,
  is_aboard: [Bool],
  id: VehicleId,
  blockers: [VehicleId],
  blocker: VehicleId,
) -> Bool {
  blocker < deck.vehicles.size and every route: Route {
    if is_clear_but_for(deck, is_aboard, id, route, blockers) {
      not avoids(route, deck.vehicles[blocker].area)
    }
  }
}

spec fn faces_away(deck: Deck, id: VehicleId) -> Bool {
  vehicle = deck.vehicles.get(id) else return false
  deck.ports.get(vehicle.destination) is some(stop) and vehicle.heading != stop.ramp_end
}

// Whether a cause is true. This says nothing of a dead end's column.
pub spec fn is_cause(deck: Deck, is_aboard: [Bool], id: VehicleId, cause: Cause) -> Bool {
  match cause {
    :facing_away => faces_away(deck, id)
    :dead_end(_) => not faces_away(deck, id)
      and every route: Route { not is_lawful(deck, port_of(deck, id), id, route) }
    :behind(blockers) => (any route: Route { is_blocked_by(deck, is_aboard, id, route, blockers) })
      and every blocker in blockers { must_move(deck, is_aboard, id, blockers, blocker) }
  }
}

// Returns a clear route to the ramp that's used at a call, with the fewest lane changes.
pub fn clear_route(deck: Deck, traffic: Traffic, call: Size, id: VehicleId) -> Route? {
  proved require traffic.shows(deck)
  claim if result is some(route) { is_clear(deck, traffic.is_aboard, call, id, route) }
  claim every rival: Route {
    if is_clear(deck, traffic.is_aboard, call, id, rival) {
      result is some(route) and lane_changes(route) <= lane_changes(rival)
    }
  }

  search = Search.new(deck, traffic, call, id, goes_through_vehicles: false)

  // The search is proved in terms of cells, and these claims are in terms of vehicles.
  prove every route: Route {
    is_clear(deck, traffic.is_aboard, call, id, route) == search.is_route(route)
  } by {
    clear_means_free_cells(search, route)
  }

  search.explore().route
}

// The blockers are those on the route that runs into vehicles least often, in the order it does,
// less any that could stay put.
pub fn find_cause(deck: Deck, traffic: Traffic, id: VehicleId) -> Cause {
  proved require traffic.shows(deck)
  claim is_cause(deck, traffic.is_aboard, id, result)

  vehicle = deck.vehicles[id]
  if vehicle.heading != deck.ports[vehicle.destination].ramp_end { return :facing_away }

  outcome =
    Search.new(deck, traffic, vehicle.destination, id, goes_through_vehicles: true).explore()
  route = outcome.route else return :dead_end(outcome.furthest_column)

  blockers = vehicles_on(deck, traffic, route, id).sorted_by(other => {
    parked = deck.vehicles[other].area
    match vehicle.heading {
      :left => -parked.right
      :right => parked.left
    }
  })

  :behind(without_spares(deck, traffic, id, blockers))
}

// Returns the other vehicles that this one would touch on a route, each once.
fn vehicles_on(deck: Deck, traffic: Traffic, route: [Area], id: VehicleId) -> List<VehicleId> {
  proved require traffic.shows(deck), route.size > 0
  claim every other: VehicleId {
    result.has(other)
      == (other != id
        and other < deck.vehicles.size
        and traffic.is_aboard[other]
        and not avoids(route, deck.vehicles[other].area))
  }

  var met = Set<VehicleId>()
  for leg in 1..route.size {
    invariant every other: VehicleId {
      met.has(other)
        == (other != id
          and other < deck.vehicles.size
          and traffic.is_aboard[other]
          and not avoids(route[..leg], deck.vehicles[other].area))
    }

    swept = route[leg - 1].joined(route[leg])
    found = traffic.vehicles_in(deck, swept)
    spec before = met
    for at, other in found {
      invariant every one: VehicleId {
        met.has(one) == (before.has(one) or (one != id and found[..at].has(one)))
      }

      if other != id { met.add(other) }
    }
  }

  met.keys()
}

// One way to get to `place`. `last_change` is a position in the search's list of lane changes.
data Way { place: Area, vehicles_met: Int = 0, change_count: Int = 0, last_change: Size? = none }

fn Way.beats(self, other: Way?) -> Bool {
  rival = other else return true
  (@vehicles_met, @change_count) < (rival.vehicles_met, rival.change_count)
}

data LaneChange { from: Way, to: Area }

data Outcome { route: Route?, furthest_column: Int }

type Search {
  deck: read Deck,
  traffic: read Traffic,
  call: Size,
  id: VehicleId,
  start: Area,
  heading: Heading,
  ramp: Ramp,
  goes_through_vehicles: Bool,
}
  claim @id < @deck.vehicles.size and @start == @deck.vehicles[@id].area
  claim @traffic.shows(@deck)
  claim @heading == @deck.vehicles[@id].heading
  claim @call < @deck.ports.size and @ramp == @deck.ports[@call].ramp

fn Search.new(
  deck: Deck,
  traffic: Traffic,
  call: Size,
  id: VehicleId,
  goes_through_vehicles: Bool,
) -> Search {
  proved require traffic.shows(deck)

  vehicle = deck.vehicles[id]
  ramp = deck.ports[call].ramp
  Search {
    deck,
    traffic,
    call,
    id,
    start: vehicle.area,
    heading: vehicle.heading,
    ramp,
    goes_through_vehicles,
  }
}

fn Search.explore(self) -> Outcome {
  claim if result.route is some(route) { @is_route(route) }
  claim every rival: Route {
    if @is_route(rival) {
      result.route is some(route)
        and (@goes_through_vehicles or lane_changes(route) <= lane_changes(rival))
    }
  }

  proof may_stand_where_parked(self)

  // `recent[n]` has the ways as they were n columns back, as far as a lane change reaches.
  var recent = List.filled(@start.run(), List<Way>())
  recent[0].push(Way { place: @start })
  var best: Way? = none
  var next_ways: List<Way?> = List.filled(lane_number(@deck.rows.size), none)
  var changes = List<LaneChange>(), furthest_column = @start.nose(@heading)
  var left = @start.left

  while recent.any(ways => not ways.is_empty()) {
    invariant @are_linked(changes) and if best is some(way) { @is_way(way, changes) }
    invariant if best is some(way) { meets_ramp(@deck, @heading, way.place, @ramp) }
    invariant @are_recent(recent, left, changes)
    invariant every rival: Route {
      if @is_route(rival) { @is_matched(rival, recent, best) }
    }

    if recent[0].first() is some(way) { furthest_column = way.place.nose(@heading) }
    @keep_best_at_ramp(recent[0], edit best)
    left += @heading.step()
    @advance(recent[0], recent[recent.size - 1], edit next_ways, edit changes, proof_only(left))

    spec (earlier, arrivals) = (recent, next_ways)
    gather(edit next_ways, edit recent)
    prove every rival: Route {
      if @is_route(rival) { @is_matched(rival, recent, best) }
    } by {
      stays_matched(self, rival, earlier, left - @step(), best, arrivals, changes, recent)
    }
  }

  Outcome { route: best.map(way => @route_of(way, changes)), furthest_column }
}

fn Search.keep_best_at_ramp(self, ways: [Way], edit best: Way?) {
  proved require @goes_through_vehicles or every way in ways { way.vehicles_met == 0 }
  proved require @goes_through_vehicles or if best is some(way) { way.vehicles_met == 0 }
  proved require every way in ways { @fits(way.place, way.place.left) }
  claim best == old best
    or (best is some(way) and ways.has(way) and meets_ramp(@deck, @heading, way.place, @ramp))
  claim @is_no_worse(best, old best) and @has_tried_ramp(ways, best)

  for way in ways {
    if way.beats(best) and @is_at_ramp(way.place) { best = way }
  }
}

fn Search.is_at_ramp(self, place: Area) -> Bool {
  @all_cells(@just_ahead(place), cell => cell == :ramp(@ramp))
}

// Fills `next_ways` with the best way into each lane at the next column, which `ways` reach by
// going straight, and `turning` by changing lanes.
fn Search.advance(
  self,
  ways: [Way],
  turning: [Way],
  edit next_ways: [Way?],
  edit changes: List<LaneChange>,
  left: ProofOnly<Int>,
) {
  proved require @are_ways(ways, left - @step(), changes)
  proved require @are_ways(turning, left - @shift(2), changes)
  proved require @are_linked(changes) and @are_next_ways(next_ways, left, changes)
  claim @are_linked(changes) and @are_next_ways(next_ways, left, changes)
  claim (old changes).is_prefix_of(changes) and @has_tried_all(ways, turning, next_ways)

  for at, way in ways {
    invariant @are_next_ways(next_ways, left, changes)
    invariant every done in 0..at { @has_tried(ways[done], 0, next_ways) }

    @go_straight(way, edit next_ways, proof_only(changes))
  }

  // These come second so that, of two equal ways, the one that changed lanes earlier is blocker.
  for at, way in turning {
    invariant every done in 0..at {
      @has_tried(turning[done], -2, next_ways) and @has_tried(turning[done], 2, next_ways)
    }

    @change_lane(way, -2, edit next_ways, edit changes)
    @change_lane(way, 2, edit next_ways, edit changes)
  }
}

// Moves the ways in `next_ways` to the front of `recent`, and drops the oldest.
fn gather(edit next_ways: [Way?], edit recent: List<List<Way>>) {
  proved require recent.size > 0
  claim every slot in next_ways { slot is none }
  claim follows(recent, old recent)
  claim every slot in old next_ways {
    if slot is some(way) { recent[0].has(way) }
  }

  claim every way in recent[0] { (old next_ways).has(way) }

  var ways = recent.remove(recent.size - 1)
  ways.clear()
  for edit slot in next_ways {
    if slot.take() is some(way) { ways.push(way) }
  }

  recent.insert(0, ways)
}

// Keeps the way in `next_ways`, if it can go on and is the best so far.
fn Search.go_straight(
  self,
  way: Way,
  edit next_ways: [Way?],
  changes: ProofOnly<List<LaneChange>>,
) {
  proved require @is_way(way, changes) and @fits(way.place, way.place.left)
  proved require @are_next_ways(next_ways, way.place.left + @step(), changes)
  claim @are_next_ways(next_ways, way.place.left + @step(), changes)
  claim @are_no_worse(next_ways, old next_ways) and @has_tried(way, 0, next_ways)

  ahead = @just_ahead(way.place)
  if not @all_cells(ahead, cell => cell is :lane | :line | :opening) { return }

  vehicles_met = @meet(way, ahead) else return
  moved = Way { ..way, place: way.place.moved(0, @heading.step()), vehicles_met }
  edit slot = next_ways[lane_number(way.place.top)]
  if moved.beats(slot) { slot = moved }
}

// Keeps the changed way in `next_ways`, if it's possible and the best so far.
fn Search.change_lane(
  self,
  way: Way,
  rows: Int,
  edit next_ways: [Way?],
  edit changes: List<LaneChange>,
) {
  proved require rows == -2 or rows == 2
  proved require @is_way(way, changes) and @fits(way.place, way.place.left)
  spec left = way.place.left + @shift(rows)
  proved require @are_linked(changes) and @are_next_ways(next_ways, left, changes)
  claim @are_linked(changes) and @are_next_ways(next_ways, left, changes)
  claim (old changes).is_prefix_of(changes)
  claim @are_no_worse(next_ways, old next_ways) and @has_tried(way, rows, next_ways)

  place = @after_move(way.place, rows)
  prove if @can_move(way.place, rows) { cell_at(@deck, place.top, place.left) is not :outside }
  edit slot = next_ways.get(lane_number(place.top)) else return
  var changed = Way { ..way, place, change_count: way.change_count + 1, last_change: changes.size }

  // Most changes would lose even if they met no vehicle, and it's the cells that are slow to test.
  if not changed.beats(slot) { return }

  swept = way.place.joined(place)
  if not @all_cells(swept, cell => cell is :lane | :opening) { return }

  changed.vehicles_met = @meet(way, swept) else return
  if changed.beats(slot) {
    slot = changed
    changes.push(LaneChange { from: way, to: place })
  }
}

// Returns how many vehicles the way has met once it has swept `area` too, or none if it may not.
fn Search.meet(self, way: Way, area: Area) -> Int? {
  proved require @may_stand(way.place) and (@goes_through_vehicles or way.vehicles_met == 0)
  claim if result is some(met) { @goes_through_vehicles or met == 0 }
  claim (result is not none) == @may_enter_all(area)

  prove every other in 0..@deck.vehicles.size {
    parked = @deck.vehicles[other].area
    if other != @id and @traffic.is_aboard[other] and not @goes_through_vehicles {
      not parked.overlaps(way.place)
    }
  } by {
    parked = @deck.vehicles[other].area
    prove if parked.overlaps(way.place) {
      @traffic.occupant(max(parked.top, way.place.top), max(parked.left, way.place.left)) == other
    }
  }

  met = way.vehicles_met + @traffic.count_in(@deck, area, (other, parked) => {
    other != @id and not parked.overlaps(way.place)
  })

  if met == 0 or @goes_through_vehicles { met } else { none }
}

// Returns the place that's one column ahead if `rows` is 0, and otherwise at the end of a run.
fn Search.after_move(self, place: Area, rows: Int) -> Area {
  columns = if rows == 0 { 1 } else { @start.run() }
  place.moved(rows, if @heading is :right { columns } else { -columns })
}

fn Search.just_ahead(self, place: Area) -> Area {
  column = place.nose(@heading) + @heading.step()
  Area { ..place, left: column, right: column }
}

fn Search.all_cells(self, area: Area, accepts: fn(Cell) -> Bool) -> Bool {
  claim result == every row: Int, column: Int {
    if area.covers(row, column) { accepts(cell_at(@deck, row, column)) }
  }

  for column in area.left..area.right + 1 {
    invariant every r: Int, c: Int {
      if area.covers(r, c) and c < column { accepts(cell_at(@deck, r, c)) }
    }

    for row in area.top..area.bottom + 1 {
      if not accepts(@deck.cell(row, column)) { return false }
    }
  }

  true
}

// Works back from the last place. There may be no straight leg before or after a lane change.
fn Search.route_of(self, last: Way, changes: [LaneChange]) -> Route {
  proved require @is_linked(last, changes) and @are_linked(changes)
  claim lane_changes(result) <= last.change_count
  claim @are_legs(result)
    and result.size > 0
    and result[0] == @start
    and result[result.size - 1] == last.place

  var route: Route = [last.place], way = last
  while way.last_change is some(index) {
    invariant @is_linked(way, changes) and route.size > 0 and route[0] == way.place
    invariant way.change_count + lane_changes(route) <= last.change_count

    change = changes[index]
    if change.to != way.place { route.insert(0, change.to) }
    route.insert(0, change.from.place)
    way = change.from
  }

  if way.place != @start { route.insert(0, @start) }
  route
}
