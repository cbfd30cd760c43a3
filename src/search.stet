// Finds a vehicle's route to its ramp, or what stops it. Every move goes one column forward, so the
// search sweeps along the deck, and keeps the best way into each lane at the current column.
import ./deck { Area, Cell, Deck, Heading, Ramp, VehicleId, lane_number }
import ./driving { Route }
import ./traffic { Traffic }

// Why a vehicle can't leave.
pub type Cause =
  | facing_away
  | dead_end(column: Int)  // Even on an empty deck, its nose couldn't get beyond this column.
  | behind(blockers: List<VehicleId>)

// Returns a clear route with the fewest lane changes.
pub fn clear_route(deck: Deck, traffic: Traffic, id: VehicleId) -> Route? {
  Search.new(deck, traffic, id, goes_through_vehicles: false).run().route
}

// The blockers are those on the route that runs into vehicles least often, in the order it does.
pub fn find_cause(deck: Deck, traffic: Traffic, id: VehicleId) -> Cause {
  vehicle = deck.vehicles[id]
  if vehicle.heading != deck.ports[vehicle.destination].ramp_end { return :facing_away }

  outcome = Search.new(deck, traffic, id, goes_through_vehicles: true).run()
  route = outcome.route else return :dead_end(outcome.furthest_column)

  var met = Set<VehicleId>()
  for leg in 1..route.size {
    traffic.each_in(deck, route[leg - 1].joined(route[leg]), other => {
      if other != id { met.add(other) }
    })
  }

  :behind(met.keys().sorted_by(other => {
    parked = deck.vehicles[other].area
    match vehicle.heading {
      :left => -parked.right
      :right => parked.left
    }
  }))
}

// One way to get to `place`. `last_change` is a position in the search's list of lane changes.
data Way { place: Area, vehicles_met: Int = 0, change_count: Int = 0, last_change: Size? = none }

fn Way.beats(self, other: Way?) -> Bool {
  rival = other else return true
  (@vehicles_met, @change_count) < (rival.vehicles_met, rival.change_count)
}

data LaneChange { from: Way, to: Area }

data Outcome { route: Route?, furthest_column: Int }

type Search {
  deck: read Deck,
  traffic: read Traffic,
  id: VehicleId,
  start: Area,
  heading: Heading,
  ramp: Ramp,
  goes_through_vehicles: Bool,
}

fn Search.new(deck: Deck, traffic: Traffic, id: VehicleId, goes_through_vehicles: Bool) -> Search {
  vehicle = deck.vehicles[id]
  ramp = deck.ports[vehicle.destination].ramp
  Search {
    deck,
    traffic,
    id,
    start: vehicle.area,
    heading: vehicle.heading,
    ramp,
    goes_through_vehicles,
  }
}

fn Search.run(self) -> Outcome {
  var ways: List<Way> = [Way { place: @start }]
  var best: Way? = none
  var by_lane: List<Way?> = List.filled(lane_number(@deck.rows.size), none)
  var changes = List<LaneChange>(), furthest_column = @start.nose(@heading)

  while not ways.is_empty() {
    furthest_column = ways[0].place.nose(@heading)
    @keep_best_at_ramp(ways, edit best)
    @advance(ways, edit by_lane, edit changes)
    gather(edit by_lane, edit ways)
  }

  Outcome { route: best.map(way => @route_of(way, changes)), furthest_column }
}

fn Search.keep_best_at_ramp(self, ways: [Way], edit best: Way?) {
  for way in ways {
    if way.beats(best) and @all_cells(@just_ahead(way.place), cell => cell == :ramp(@ramp)) {
      best = way
    }
  }
}

// Fills `by_lane` with the best way into each lane, one column further on.
fn Search.advance(self, ways: [Way], edit by_lane: [Way?], edit changes: List<LaneChange>) {
  for way in ways { @go_straight(way, edit by_lane) }

  // These come second so that, of two equal ways, the one that changed lanes earlier is kept.
  for way in ways {
    @change_lane(way, -2, edit by_lane, edit changes)
    @change_lane(way, 2, edit by_lane, edit changes)
  }
}

// Replaces the ways with those in `by_lane`, and leaves that empty.
fn gather(edit by_lane: [Way?], edit ways: List<Way>) {
  ways.clear()
  for edit slot in by_lane {
    if slot.take() is some(way) { ways.push(way) }
  }
}

// Keeps the way in `by_lane`, if it can go on and is the best so far.
fn Search.go_straight(self, way: Way, edit by_lane: [Way?]) {
  ahead = @just_ahead(way.place)
  if not @all_cells(ahead, cell => cell is :lane | :line | :opening) { return }

  vehicles_met = @meet(way, ahead) else return
  moved = Way { ..way, place: way.place.moved(0, @heading.step()), vehicles_met }
  edit slot = by_lane[lane_number(way.place.top)]
  if moved.beats(slot) { slot = moved }
}

// Keeps the changed way in `by_lane`, if it's possible and the best so far.
fn Search.change_lane(
  self,
  way: Way,
  rows: Int,
  edit by_lane: [Way?],
  edit changes: List<LaneChange>,
) {
  place = way.place.moved(rows, @heading.step())
  edit slot = by_lane.get(lane_number(place.top)) else return
  var changed = Way { ..way, place, change_count: way.change_count + 1, last_change: changes.size }

  // Most changes would lose even if they met no vehicle, and it's the cells that are slow to test.
  if not changed.beats(slot) { return }

  swept = way.place.joined(place)
  if not @all_cells(swept, cell => cell is :lane | :opening) { return }

  changed.vehicles_met = @meet(way, swept) else return
  if changed.beats(slot) {
    slot = changed
    changes.push(LaneChange { from: way, to: place })
  }
}

// Returns how many vehicles the way has met once it has swept `area` too, or none if it may not.
fn Search.meet(self, way: Way, area: Area) -> Int? {
  var met = way.vehicles_met
  @traffic.each_in(@deck, area, other => {
    if other != @id and not @deck.vehicles[other].area.overlaps(way.place) { met += 1 }
  })

  if met == 0 or @goes_through_vehicles { met } else { none }
}

fn Search.just_ahead(self, place: Area) -> Area {
  column = place.nose(@heading) + @heading.step()
  Area { ..place, left: column, right: column }
}

fn Search.all_cells(self, area: Area, accepts: fn(Cell) -> Bool) -> Bool {
  for column in area.left..=area.right {
    for row in area.top..=area.bottom {
      if not accepts(@deck.cell(row, column)) { return false }
    }
  }

  true
}

// Works back from the last place. There may be no straight run before or after a lane change.
fn Search.route_of(self, last: Way, changes: [LaneChange]) -> Route {
  var route: Route = [last.place], way = last
  while way.last_change is some(index) {
    change = changes[index]
    if change.to != way.place { route.insert(0, change.to) }
    route.insert(0, change.from.place)
    way = change.from
  }

  if way.place != @start { route.insert(0, @start) }
  route
}
