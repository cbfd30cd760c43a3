// A slow, plain model, which drives vehicles over the drawn characters.
import ./deck { VehicleId }
import ./random_decks { Drawn, Sample }
import ./search { Cause }
import ./voyage { Priority }

// The model numbers vehicles with plain Ints.
pub fn as_ints(ids: [VehicleId]) -> List<Int> { ids.map(id => Int(id)) }

pub fn blockers_of(cause: Cause) -> List<Int> {
  if cause is :behind(blockers) { as_ints(blockers) } else { [] }
}

fn touches(a: Drawn, b: Drawn) -> Bool {
  max(a.top, b.top) < min(a.top + a.rows, b.top + b.rows)
    and max(a.left, b.left) < min(a.left + a.length, b.left + b.length)
}

fn has_only(drawn: Sample, space: Drawn, symbols: [u8]) -> Bool {
  for row in space.top..space.top + space.rows {
    for column in space.left..space.left + space.length {
      cells = drawn.bare.get(row) else return false
      symbol = cells.get(column) else return false
      if not symbols.has(symbol) { return false }
    }
  }

  true
}

pub fn is_at_its_ramp(drawn: Sample, vehicle: Drawn) -> Bool {
  ahead = vehicle.nose() + if vehicle.faces_right { 1 } else { -1 }
  has_only(drawn, Drawn { ..vehicle, left: ahead, length: 1 }, [drawn.calls[vehicle.call].ramp])
}

// `touched` has each of the given vehicles that the move would touch.
pub data Move { to: Drawn, touched: List<Int> }

// Moves forward, with the top on `top`: by one column, or by a third of the vehicle's length if
// that's in another lane. Returns none if the deck itself forbids that.
pub fn move(drawn: Sample, from: Drawn, top: Int, others: [Int]) -> Move? {
  if (top - from.top).abs() > 2 { return none }

  var run = 1
  while top != from.top and 3 * run < from.length { run += 1 }

  to = Drawn { ..from, top, left: from.left + if from.faces_right { run } else { -run } }
  swept = Drawn {
    ..from,
    top: min(from.top, top),
    left: min(from.left, to.left),
    rows: from.rows + (top - from.top).abs(),
    length: from.length + run,
  }

  if not has_only(drawn, swept, if top == from.top { ".:-" } else { ".:" }) { return none }
  Move { to, touched: others.filter(other => touches(swept, drawn.vehicles[other])) }
}

data Cost { collisions: Int, changes: Int }
Cost is Ordered

fn Cost.after(self, drawn: Sample, from: Drawn, step: Move) -> Cost {
  newly_hit = step.touched.count(other => not touches(from, drawn.vehicles[other]))
  Cost {
    collisions: @collisions + newly_hit,
    changes: @changes + if step.to.top == from.top { 0 } else { 1 },
  }
}

// Returns every place that a vehicle can get to, and the least that it costs. It has to keep clear
// of the `solid` vehicles, and may run into the `soft` ones.
fn explore(drawn: Sample, id: Int, solid: [Int], soft: [Int] = []) -> Map<Drawn, Cost> {
  others = (solid + soft).filter(other => other != id)
  var costs = Map.of_pairs([(drawn.vehicles[id], Cost { collisions: 0, changes: 0 })])
  var to_try = Deque<Drawn>()
  to_try.push_back(drawn.vehicles[id])
  while to_try.pop_front() is some(from) {
    for top in [from.top - 2, from.top, from.top + 2] {
      step = move(drawn, from, top, others) else continue
      if step.touched.any(other => solid.has(other)) { continue }

      cost = costs[from].after(drawn, from, step)
      if costs.get(step.to) is some(known) and known <= cost { continue }
      costs[step.to] = cost
      to_try.push_back(step.to)
    }
  }

  costs
}

fn cheapest_exit(drawn: Sample, id: Int, solid: [Int]) -> Cost? {
  exits = explore(drawn, id, solid).filter_map((place, cost) => {
    if is_at_its_ramp(drawn, place) { cost } else { none }
  })

  exits.min()
}

// Returns none if the vehicle can't get off while the others in `aboard` stay where they are.
pub fn fewest_changes(drawn: Sample, id: Int, aboard: [Int]) -> Int? {
  cheapest_exit(drawn, id, aboard)?.changes
}

pub fn can_leave(drawn: Sample, id: Int, aboard: [Int]) -> Bool {
  cheapest_exit(drawn, id, aboard) is not none
}

// A shunted vehicle drives just as it would if it were bound for this call.
pub fn with_shunts(drawn: Sample, call: Int, shunted: [Int]) -> Sample {
  var changed = copy drawn
  for id in shunted { changed.vehicles[id].call = call }
  changed
}

// Returns the vehicles that leave at a call, in order. They're tried nearest the ramp first,
// perhaps a lane at a time, and one that can't go yet is tried again after the rest.
pub fn departure_order(
  drawn: Sample,
  call: Int,
  on_arrival: [Int],
  priority: Priority = :by_distance,
) -> List<Int> {
  nearest_first = on_arrival.filter(id => drawn.vehicles[id].call == call).sorted_by(id => {
    vehicle = drawn.vehicles[id]
    if drawn.calls[call].is_on_the_right { -(vehicle.left + vehicle.length) } else { vehicle.left }
  })

  waiting = if priority is :by_lane { lane_by_lane(drawn, nearest_first) } else { nearest_first }
  var order = List<Int>()
  loop {
    gone_before = order.size
    for id in waiting {
      aboard = on_arrival.filter(other => not order.has(other))
      if aboard.has(id) and can_leave(drawn, id, aboard) { order.push(id) }
    }

    if order.size == gone_before { return order }
  }
}

// Goes through the lanes from the top, and takes each vehicle in the first that it covers.
fn lane_by_lane(drawn: Sample, ids: [Int]) -> List<Int> {
  var listed = List<Int>()
  for row in 1..drawn.bare.size by 2 {
    for id in ids {
      vehicle = drawn.vehicles[id]
      if vehicle.covers(row, vehicle.left) { listed.push_unique(id) }
    }
  }

  listed
}

pub fn count_unloaded(drawn: Sample, call: Int, on_arrival: [Int], shunted: [Int]) -> Int {
  departure_order(with_shunts(drawn, call, shunted), call, on_arrival)
    .count(id => drawn.vehicles[id].call == call)
}

// Returns all that could be shunted at a call, perhaps after other shunts, in order of number.
pub fn shuntable(drawn: Sample, call: Int, on_arrival: [Int], kept: [Int]) -> List<Int> {
  permitted = on_arrival.filter(id => {
    vehicle = drawn.vehicles[id]
    faces_the_ramp = vehicle.faces_right == drawn.calls[call].is_on_the_right
    vehicle.call != call and faces_the_ramp and not kept.has(id)
  })

  order = departure_order(with_shunts(drawn, call, permitted), call, on_arrival)
  permitted.filter(id => order.has(id))
}

// Goes through `all` once, and drops each that could stay put with no fewer unloaded. `named` has
// those that would be blockers if nothing were shunted, which come second.
pub fn drop_shunts(
  drawn: Sample,
  call: Int,
  on_arrival: [Int],
  all: [Int],
  named: [Int],
) -> List<Int> {
  most = count_unloaded(drawn, call, on_arrival, all)
  highest_first = all.reversed()
  var shunted = copy all
  for id in highest_first.filter(id => not named.has(id))
      + highest_first.filter(id => named.has(id)) {
    rest = shunted.filter(other => other != id)
    if count_unloaded(drawn, call, on_arrival, rest) >= most { shunted = rest }
  }

  shunted
}

pub fn frees_all(drawn: Sample, call: Int, on_arrival: [Int], shunted: [Int], ids: [Int]) -> Bool {
  order = departure_order(with_shunts(drawn, call, shunted), call, on_arrival)
  ids.all(id => order.has(id))
}

// Returns the blocked vehicles that could be unloaded if nothing were kept.
pub fn stranded_among(drawn: Sample, call: Int, on_arrival: [Int], blocked: [Int]) -> List<Int> {
  order = departure_order(with_shunts(drawn, call, on_arrival), call, on_arrival)
  blocked.filter(id => order.has(id)).sorted()
}

// Starts with every kept vehicle that's aboard for another port, and drops each that could stay
// kept with all the stranded still freed. `named` has the blockers, which come second.
pub fn kept_to_list(
  drawn: Sample,
  call: Int,
  on_arrival: [Int],
  kept: [Int],
  stranded: [Int],
  named: [Int],
) -> List<Int> {
  not_kept = on_arrival.filter(id => not kept.has(id))
  var listed = on_arrival.filter(id => kept.has(id) and drawn.vehicles[id].call != call).sorted()
  highest_first = listed.reversed()
  for id in highest_first.filter(id => not named.has(id))
      + highest_first.filter(id => named.has(id)) {
    rest = listed.filter(other => other != id)
    if frees_all(drawn, call, on_arrival, not_kept + rest, stranded) { listed = rest }
  }

  listed
}

// `aboard` has the vehicles that are left once the blocked one's port has been unloaded.
pub fn check_cause(drawn: Sample, id: Int, aboard: [Int], cause: Cause) {
  vehicle = drawn.vehicles[id]
  expect not can_leave(drawn, id, aboard)
  expect can_leave(drawn, id, []) == (cause is :behind(_))
  expect (cause is :facing_away)
    == (vehicle.faces_right != drawn.calls[vehicle.call].is_on_the_right)

  match cause {
    :facing_away => {}
    :dead_end(column) => {
      noses = explore(drawn, id, []).keys().map(place => place.nose())
      expect column == if vehicle.faces_right { noses.max() } else { noses.min() }
    }
    :behind(blockers) => check_blockers(drawn, id, aboard, as_ints(blockers))
  }
}

fn check_blockers(drawn: Sample, id: Int, aboard: [Int], blockers: [Int]) {
  expect blockers.all(other => other != id and aboard.has(other))
  expect Set.of(blockers).size == blockers.size

  // Moving them all frees the vehicle.
  rest = aboard.filter(other => not blockers.has(other))
  expect can_leave(drawn, id, rest)

  // None can be spared.
  for blocker in blockers { expect not can_leave(drawn, id, rest + [blocker]) }

  // They're what's left of those on a route with the fewest collisions.
  choices = first_choices(drawn, id, aboard)
  expect choices.any(chosen => drop_spares(drawn, id, aboard, chosen) == blockers.sorted())
}

// Returns the vehicles on each of the cheapest routes through the traffic, in order of number.
pub fn first_choices(drawn: Sample, id: Int, aboard: [Int]) -> List<List<Int>> {
  others = aboard.filter(other => other != id)
  costs = explore(drawn, id, [], others)
  start = drawn.vehicles[id]
  var met = Map.of_pairs([(start, Set.of([List<Int>()]))])
  for from in costs.keys().sorted_by(place => (place.left - start.left).abs()) {
    for top in [from.top - 2, from.top, from.top + 2] {
      step = move(drawn, from, top, others) else continue
      if costs[from].after(drawn, from, step) != costs[step.to] { continue }

      longer = met[from].map(ids => Set.of(ids + step.touched).keys().sorted())
      met.get_or_insert(step.to, Set()).extend(longer)
    }
  }

  exits = costs.keys().filter(place => is_at_its_ramp(drawn, place))
  least = exits.map(place => costs[place]).min()
  exits.filter(place => costs[place] == least).flat_map(place => met[place].keys())
}

// From the highest number down, drops each that could stay put if the others still named moved.
pub fn drop_spares(drawn: Sample, id: Int, aboard: [Int], chosen: [Int]) -> List<Int> {
  var named = copy chosen
  for other in reverse chosen {
    staying = aboard.filter(one => one == other or not named.has(one))
    if can_leave(drawn, id, staying) { named.retain(one => one != other) }
  }

  named
}
