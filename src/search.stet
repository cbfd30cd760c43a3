// Finds a vehicle's route to its ramp, or what stops it. Every move goes one column forward, so the
// search sweeps along the deck, and keeps the best way into each lane at the current column.
import ./deck { Area, Cell, Deck, Heading, Ramp, VehicleId, lane_number }
import ./driving { Route }
import ./traffic { Traffic }

// Why a vehicle can't leave.
pub type Cause =
  | facing_away
  | dead_end(column: Int)  // Even on an empty deck, its nose couldn't get beyond this column.
  | behind(blockers: List<VehicleId>)

// Returns a clear route with the fewest lane changes.
pub fn clear_route(deck: Deck, traffic: Traffic, id: VehicleId) -> Route? {
  var search = Search.new(deck, traffic, id, goes_through_vehicles: false)
  search.run()
}

// The blockers are those on the route that runs into vehicles least often, in the order it does.
pub fn find_cause(deck: Deck, traffic: Traffic, id: VehicleId) -> Cause {
  vehicle = deck.vehicles[id]
  if vehicle.heading != deck.ports[vehicle.destination].ramp_end { return :facing_away }

  var search = Search.new(deck, traffic, id, goes_through_vehicles: true)
  route = search.run() else return :dead_end(search.furthest_column)

  var met = Set<VehicleId>()
  for leg in 1..route.size {
    traffic.each_in(deck, route[leg - 1].joined(route[leg]), other => {
      if other != id { met.add(other) }
    })
  }

  :behind(met.keys().sorted_by(other => {
    parked = deck.vehicles[other].area
    match vehicle.heading {
      :left => -parked.right
      :right => parked.left
    }
  }))
}

// One way to get to `place`. `last_change` is a position in the search's `changes`.
data Way { place: Area, vehicles_met: Int = 0, change_count: Int = 0, last_change: Size? = none }

fn Way.beats(self, other: Way?) -> Bool {
  rival = other else return true
  (@vehicles_met, @change_count) < (rival.vehicles_met, rival.change_count)
}

data LaneChange { from: Area, to: Area, previous: Size? }

type Search {
  deck: read Deck,
  traffic: read Traffic,
  id: VehicleId,
  heading: Heading,
  ramp: Ramp,
  goes_through_vehicles: Bool,
  furthest_column: Int,
  changes: List<LaneChange> = [],
}

fn Search.new(deck: Deck, traffic: Traffic, id: VehicleId, goes_through_vehicles: Bool) -> Search {
  vehicle = deck.vehicles[id]
  Search {
    deck,
    traffic,
    id,
    heading: vehicle.heading,
    ramp: deck.ports[vehicle.destination].ramp,
    goes_through_vehicles,
    furthest_column: vehicle.area.nose(vehicle.heading),
  }
}

fn Search.run(edit self) -> Route? {
  var ways: List<Way> = [Way { place: @deck.vehicles[@id].area }]
  var best: Way? = none
  var by_lane: List<Way?> = List.filled(lane_number(@deck.rows.size), none)

  while not ways.is_empty() {
    @furthest_column = ways[0].place.nose(@heading)
    for way in ways {
      if way.beats(best) and @all_cells(@just_ahead(way.place), cell => cell == :ramp(@ramp)) {
        best = way
      }

      by_lane[lane_number(way.place.top)] = @go_straight(way)
    }

    // These come second so that, of two equal ways, the one that changed lanes earlier is kept.
    for way in ways {
      for rows in [-2, 2] { @change_lane(way, rows, edit by_lane) }
    }

    ways.clear()
    for edit slot in by_lane {
      if slot.take() is some(way) { ways.push(way) }
    }
  }

  @route_of(try best)
}

fn Search.go_straight(self, way: Way) -> Way? {
  ahead = @just_ahead(way.place)
  if not @all_cells(ahead, cell => cell is :lane | :line | :opening) { return none }
  Way { ..way, place: way.place.moved(0, @heading.step()), vehicles_met: try @meet(way, ahead) }
}

// Keeps the changed way in `by_lane`, if it's possible and the best so far.
fn Search.change_lane(edit self, way: Way, rows: Int, edit by_lane: [Way?]) {
  place = way.place.moved(rows, @heading.step())
  edit slot = by_lane.get(lane_number(place.top)) else return
  var changed = Way { ..way, place, change_count: way.change_count + 1, last_change: @changes.size }

  // Most changes would lose even if they met no vehicle, and it's the cells that are slow to test.
  if not changed.beats(slot) { return }

  swept = way.place.joined(place)
  if not @all_cells(swept, cell => cell is :lane | :opening) { return }

  changed.vehicles_met = @meet(way, swept) else return
  if changed.beats(slot) {
    slot = changed
    @changes.push(LaneChange { from: way.place, to: place, previous: way.last_change })
  }
}

// Returns how many vehicles the way has met once it has swept `area` too, or none if it may not.
fn Search.meet(self, way: Way, area: Area) -> Int? {
  var met = way.vehicles_met
  @traffic.each_in(@deck, area, other => {
    if other != @id and not @deck.vehicles[other].area.overlaps(way.place) { met += 1 }
  })

  if met == 0 or @goes_through_vehicles { met } else { none }
}

fn Search.just_ahead(self, place: Area) -> Area {
  column = place.nose(@heading) + @heading.step()
  Area { ..place, left: column, right: column }
}

fn Search.all_cells(self, area: Area, accepts: fn(Cell) -> Bool) -> Bool {
  for column in area.left..=area.right {
    for row in area.top..=area.bottom {
      if not accepts(@deck.cell(row, column)) { return false }
    }
  }

  true
}

fn Search.route_of(self, way: Way) -> Route {
  var route: Route = [way.place], link = way.last_change
  while link is some(index) {
    change = @changes[index]
    route.extend([change.to, change.from])
    link = change.previous
  }

  route.push(@deck.vehicles[@id].area)
  route.reverse()
  route.dedup()  // There may be no straight run before or after a lane change.
  route
}
