import ./model { check_cause, departure_order, fewest_changes, first_choices }
import ./random_decks { Sample, jam, sample }
import ./sketch { read_sketch }

// The ferry calls at A, by ramp 1, and then at B, by ramp 2.
fn outcome(rows: [Str]) -> (List<VehicleId>, List<Blocked>) {
  hull = "#".repeat(rows[0].size)
  deck = read_sketch("port A via ramp 1\nport B via ramp 2\n{hull}\n{rows.join("\n")}\n{hull}")
  voyage = plan_voyage(deck)
  (voyage.departures.map(departure => departure.vehicle), voyage.blocked)
}

fn behind(vehicle: VehicleId, blockers: [VehicleId]) -> Blocked {
  Blocked { vehicle, cause: :behind(blockers) }
}

test "an empty deck has nothing to unload" { expect outcome(["2...1"]) == ([], []) }

test "each port's vehicles leave by its ramp, the nearest first" {
  expect outcome(["2<B]<B][A>[A>1"]) == ([3, 2, 0, 1], [])
}

test "a vehicle for a later port stays, and traps those behind it" {
  expect outcome(["2[A>[A><B].1"]).1.first_items(2) == [behind(0, [1, 2]), behind(1, [2])]
}

test "a vehicle that misses its port stays aboard, and blocks a later one" {
  expect outcome(["2<A].<B].1"])
    == ([], [Blocked { vehicle: 0, cause: :facing_away }, behind(1, [0])])
}

test "a vehicle that has left frees its lane for a later port" {
  expect outcome(["2........[A>1", "#::::-------#", "#<B]........1"])
    == ([0], [Blocked { vehicle: 1, cause: :dead_end(1) }])
  expect outcome(["2[A>........1", "#-----::::--#", "#.......<B].1"]) == ([0, 1], [])
}

test "a vehicle waits for one that's farther from the ramp to make room" {
  expect outcome(["#..[A>.O..#", "#--::::---#", "#.[A>.....1", "#---------#", "2.........#"])
    == ([1, 0], [])
}

fn change_count(route: Route) -> Int { route.chunks_by(place => place.top).size - 1 }

// Replays the program's answer in the model.
fn check_against_model(drawn: Sample, voyage: Voyage) {
  var aboard = List.filled_by(drawn.vehicles.size, id => Int(id))
  for call in 0..drawn.calls.size {
    departures = voyage.departures.filter(entry => drawn.vehicles[entry.vehicle].call == call)
    expect departures.map(entry => Int(entry.vehicle)) == departure_order(drawn, call, aboard)
    for departure in departures {
      expect fewest_changes(drawn, departure.vehicle, aboard) == change_count(departure.route)
      aboard.retain(id => id != departure.vehicle)
    }

    blocked = voyage.blocked.filter(entry => drawn.vehicles[entry.vehicle].call == call)
    expect blocked.map(entry => Int(entry.vehicle))
      == aboard.filter(id => drawn.vehicles[id].call == call)

    for entry in blocked { check_cause(drawn, entry.vehicle, aboard, entry.cause) }
  }
}

test "a voyage agrees with the model" (seed: u64) {
  drawn = sample(seed)
  check_against_model(drawn, plan_voyage(read_sketch(drawn.sketch())))
}

test "the random decks reach the hard cases, and agree with the model there" {
  set_time_limit(120s)
  var weaving = 0, slaloms = 0, wide_changes = 0, long_changes = 0
  var several_blockers = 0, dead_ends = 0
  for seed in 0..10_000 {
    drawn = sample(u64(seed))
    voyage = plan_voyage(read_sketch(drawn.sketch()))
    check_against_model(drawn, voyage)

    for departure in voyage.departures {
      changes = change_count(departure.route)
      if changes > 1 { weaving += 1 }
      if changes > 4 { slaloms += 1 }
      if changes > 0 and drawn.vehicles[departure.vehicle].rows > 1 { wide_changes += 1 }
      if changes > 0 and drawn.vehicles[departure.vehicle].length > 12 { long_changes += 1 }
    }

    several_blockers += voyage.blocked.count(entry => entry.cause is :behind([_, _, ..]))
    dead_ends += voyage.blocked.count(entry => entry.cause is :dead_end(_))
  }

  expect weaving >= 50
  expect slaloms >= 50
  expect wide_changes >= 50
  expect long_changes >= 50
  expect several_blockers >= 50
  expect dead_ends >= 50
}

test "in jams, where the first choice of blockers may have spares, none is named" {
  set_time_limit(120s)
  var spared = 0
  for seed in 0..3_000 {
    drawn = jam(u64(seed))
    voyage = plan_voyage(read_sketch(drawn.sketch()))
    check_against_model(drawn, voyage)

    [Blocked { vehicle, cause: :behind(blockers) }, ..] = voyage.blocked else continue
    if drawn.vehicles[vehicle].call != 0 { continue }

    choices = first_choices(drawn, vehicle, List.filled_by(drawn.vehicles.size, id => Int(id)))
    if choices.all(chosen => chosen.size > blockers.size) { spared += 1 }
  }

  expect spared >= 20
}
