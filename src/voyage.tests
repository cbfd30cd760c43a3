import ./sketch { read_sketch }

// The ferry calls at A, by ramp 1, and then at B, by ramp 2.
fn outcome(rows: [Str]) -> (List<VehicleId>, List<Blocked>) {
  hull = "#".repeat(rows[0].size)
  deck = read_sketch("port A via ramp 1\nport B via ramp 2\n{hull}\n{rows.join("\n")}\n{hull}")
  voyage = plan_voyage(deck)
  (voyage.departures.map(departure => departure.vehicle), voyage.blocked)
}

fn behind(vehicle: VehicleId, blockers: [VehicleId]) -> Blocked {
  Blocked { vehicle, cause: :behind(blockers) }
}

test "an empty deck has nothing to unload" { expect outcome(["2...1"]) == ([], []) }

test "each port's vehicles leave by its ramp, the nearest first" {
  expect outcome(["2<B]<B][A>[A>1"]) == ([3, 2, 0, 1], [])
}

test "a vehicle for a later port stays, and traps those behind it" {
  expect outcome(["2[A>[A><B].1"]).1.first_items(2) == [behind(0, [1, 2]), behind(1, [2])]
}

test "a vehicle that misses its port stays aboard, and blocks a later one" {
  expect outcome(["2<A].<B].1"])
    == ([], [Blocked { vehicle: 0, cause: :facing_away }, behind(1, [0])])
}

test "a vehicle that has left frees its lane for a later port" {
  expect outcome(["2........[A>1", "#::::-------#", "#<B]........1"])
    == ([0], [Blocked { vehicle: 1, cause: :dead_end(1) }])
  expect outcome(["2[A>........1", "#-----::::--#", "#.......<B].1"]) == ([0, 1], [])
}

test "a vehicle waits for one that's farther from the ramp to make room" {
  expect outcome(["#..[A>.O..#", "#--::::---#", "#.[A>.....1", "#---------#", "2.........#"])
    == ([1, 0], [])
}
