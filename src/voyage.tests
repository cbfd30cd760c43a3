import ./expected_choices { expected_shunts, expected_stranding }
import ./model {
  as_ints, blockers_of, check_cause, departure_order, drop_shunts, fewest_changes, first_choices,
  kept_to_list, shuntable, with_shunts,
}
import ./random_decks { Sample, jam, many_vehicles, mixed_load, sample, some_vehicles }
import ./sketch { read_sketch }
import ./small_decks { deck_of }

// The ferry calls at A, by ramp 1, and then at B, by ramp 2.
fn outcome(
  rows: [Str],
  shunting: Shunting = :off,
  priority: Priority = :by_distance,
) -> (List<VehicleId>, List<Blocked>) {
  deck = deck_of(rows, "port A via ramp 1\nport B via ramp 2")
  voyage = plan_voyage(deck, shunting, priority)
  departures = voyage.flat_map(visit => visit.departures)
  (departures.map(departure => departure.vehicle), blocked_on(voyage))
}

fn blocked_on(voyage: Voyage) -> List<Blocked> { voyage.flat_map(visit => visit.blocked) }

fn behind(vehicle: VehicleId, blockers: [VehicleId]) -> Blocked {
  Blocked { vehicle, cause: :behind(blockers) }
}

test "an empty deck has nothing to unload" { expect outcome(["2...1"]) == ([], []) }

test "each port's vehicles leave by its ramp, the nearest first" {
  expect outcome(["2<B]<B][A>[A>1"]) == ([3, 2, 0, 1], [])
}

test "a vehicle for a later port stays, and traps those behind it" {
  expect outcome(["2[A>[A><B].1"]).1.first_items(2) == [behind(0, [1, 2]), behind(1, [2])]
}

test "a vehicle that misses its port stays aboard, and blocks a later one" {
  expect outcome(["2<A].<B].1"])
    == ([], [Blocked { vehicle: 0, cause: :facing_away }, behind(1, [0])])
}

test "a vehicle that has left frees its lane for a later port" {
  expect outcome(["2........[A>1", "#::::-------#", "#<B]........1"])
    == ([0], [Blocked { vehicle: 1, cause: :dead_end(1) }])
  expect outcome(["2[A>........1", "#-----::::--#", "#.......<B].1"]) == ([0, 1], [])
}

test "a vehicle waits for one that's farther from the ramp to make room" {
  expect outcome(["#..[A>.O..#", "#--::::---#", "#.[A>.....1", "#---------#", "2.........#"])
    == ([1, 0], [])
}

test "a vehicle is shunted only if it frees another, faces the ramp and isn't kept" {
  expect outcome(["2[B>[A>[B>1"], :on([])).0 == [2, 1]
  expect outcome(["2[B>[A>[B>1"], :on([2])).0 == []
  expect outcome(["2[A><B][B>1"], :on([])).0 == []
}

test "a vehicle that has missed its port can be shunted, and stays aboard" {
  expect outcome(["2<A].<B].1"], :on([])) == ([0, 1], [Blocked { vehicle: 0, cause: :facing_away }])
}

test "by lane, a vehicle whose way out is held by a later lane waits for the next round" {
  rows: List<Str> = [
    "#[A>[A>...#",
    "#---::::--#",
    "#......[A>1",
    "#---------1",
    "2[A>[A>...1",
  ]

  expect outcome(rows, :off, :by_lane) == ([2, 4, 3, 1, 0], [])
}

test "by lane, a wide vehicle waits for one that's ahead of it in its second lane" {
  rows: List<Str> = ["#[A>[A>....1", "#---[=>----1", "2[A>[=>[A>.1"]
  expect outcome(rows, :off, :by_lane) == ([3, 1, 0, 2], [])
}

test "by lane, a vehicle waits for a shunt in a later lane" {
  rows: List<Str> = ["#[A>......#", "#::::-----#", "2....[B>..1"]
  expect outcome(rows, :on([]), :by_lane) == ([1, 0], [Blocked { vehicle: 1, cause: :facing_away }])
}

fn change_count(route: Route) -> Int { route.chunks_by(place => place.top).size - 1 }

fn blockers_named(blocked: [Blocked]) -> List<Int> {
  blocked.flat_map(entry => blockers_of(entry.cause))
}

// Replays the program's answer in the model.
fn check_against_model(drawn: Sample, voyage: Voyage, shunting: Shunting = :off) {
  var aboard = drawn.all_ids()
  expect voyage.size == drawn.calls.size
  for call, visit in voyage {
    on_arrival = aboard
    expect visit.call == call and visit.on_arrival == drawn.all_ids().map(id => aboard.has(id))

    shunted = expected_shunts(drawn, call, aboard, shunting)
    here = with_shunts(drawn, call, shunted)
    departures = visit.departures
    expect departures.map(entry => Int(entry.vehicle)) == departure_order(here, call, aboard)
    for departure in departures {
      expect fewest_changes(here, departure.vehicle, aboard) == change_count(departure.route)
      aboard.retain(id => id != departure.vehicle)
    }

    expect visit.reloadings == departures.filter(entry => shunted.has(entry.vehicle)).reversed()
    aboard = (aboard + shunted).sorted()

    blocked = visit.blocked
    expect blocked.map(entry => Int(entry.vehicle))
      == aboard.filter(id => drawn.vehicles[id].call == call)

    for entry in blocked { check_cause(drawn, entry.vehicle, aboard, entry.cause) }

    blocked_ids = blocked.map(entry => Int(entry.vehicle))
    expect (as_ints(visit.stranding.stranded), as_ints(visit.stranding.kept))
      == expected_stranding(drawn, call, on_arrival, shunting, blocked_ids, blockers_named(blocked))
  }
}

test "a voyage agrees with the model" (seed: u64) {
  drawn = sample(seed)
  check_against_model(drawn, plan_voyage(read_sketch(drawn.sketch())))
}

test "the random decks reach the hard cases, and agree with the model there" {
  set_time_limit(120s)
  var weaving = 0, slaloms = 0, wide_changes = 0, long_changes = 0
  var several_blockers = 0, dead_ends = 0
  for seed in 0..10_000 {
    drawn = sample(u64(seed))
    voyage = plan_voyage(read_sketch(drawn.sketch()))
    check_against_model(drawn, voyage)

    for departure in voyage.flat_map(visit => visit.departures) {
      changes = change_count(departure.route)
      if changes > 1 { weaving += 1 }
      if changes > 4 { slaloms += 1 }
      if changes > 0 and drawn.vehicles[departure.vehicle].rows > 1 { wide_changes += 1 }
      if changes > 0 and drawn.vehicles[departure.vehicle].length > 12 { long_changes += 1 }
    }

    several_blockers += blocked_on(voyage).count(entry => entry.cause is :behind([_, _, ..]))
    dead_ends += blocked_on(voyage).count(entry => entry.cause is :dead_end(_))
  }

  expect weaving >= 50
  expect slaloms >= 50
  expect wide_changes >= 50
  expect long_changes >= 50
  expect several_blockers >= 50
  expect dead_ends >= 50
}

test "in jams, where the first choice of blockers may have spares, none is named" {
  set_time_limit(120s)
  var spared = 0
  for seed in 0..3_000 {
    drawn = jam(u64(seed))
    voyage = plan_voyage(read_sketch(drawn.sketch()))
    check_against_model(drawn, voyage)

    [Blocked { vehicle, cause: :behind(blockers) }, ..] = voyage[0].blocked else continue
    choices = first_choices(drawn, vehicle, drawn.all_ids())
    if choices.all(chosen => chosen.size > blockers.size) { spared += 1 }
  }

  expect spared >= 20
}

fn checked_shunts(drawn: Sample, kept: [VehicleId]) -> Voyage {
  voyage = plan_voyage(read_sketch(drawn.sketch()), :on(kept))
  check_against_model(drawn, voyage, :on(kept))
  voyage
}

test "a voyage with shunts agrees with the model" (seed: u64) {
  drawn = if each(false, true) { mixed_load(seed) } else { sample(seed) }
  _ = checked_shunts(drawn, some_vehicles(drawn, seed))
}

test "mixed loads reach the hard cases of shunting, and agree with the model there" {
  set_time_limit(120s)
  var weaving = 0, wide = 0, missed = 0, repeated = 0, blockers_too = 0, order_matters = 0
  for seed in 0..4_000 {
    drawn = mixed_load(u64(seed))
    kept = some_vehicles(drawn, u64(seed))
    voyage = checked_shunts(drawn, kept)
    shunts = voyage.flat_map(visit => visit.reloadings)
    for shunt in shunts {
      if change_count(shunt.route) > 0 { weaving += 1 }
      if drawn.vehicles[shunt.vehicle].rows > 1 { wide += 1 }
      if drawn.vehicles[shunt.vehicle].call < shunt.call { missed += 1 }
      if shunts.count(other => other.vehicle == shunt.vehicle) > 1 { repeated += 1 }
      blockers_too += voyage[shunt.call].blocked.count(entry => {
        entry.cause is :behind(blockers) and blockers.has(shunt.vehicle)
      })
    }

    // The first port's shunts would be different ones if the blockers didn't come last.
    aboard = drawn.all_ids()
    all = shuntable(drawn, 0, aboard, as_ints(kept))
    shunted = voyage[0].reloadings.map(shunt => Int(shunt.vehicle))
    if shunted.sorted() != drop_shunts(drawn, 0, aboard, all, []) { order_matters += 1 }
  }

  expect weaving >= 50
  expect wide >= 50
  expect missed >= 50
  expect repeated >= 50
  expect blockers_too >= 50
  expect order_matters >= 50
}

test "with many vehicles kept, the strandings agree with the model" (seed: u64) {
  drawn = if each(false, true) { mixed_load(seed) } else { sample(seed) }
  _ = checked_shunts(drawn, many_vehicles(drawn, seed))
}

test "mixed loads reach the hard cases of stranding, and agree with the model there" {
  set_time_limit(120s)
  var several = 0, unnamed = 0, missed = 0, not_all_blocked = 0, order_matters = 0
  for seed in 0..10_000 {
    drawn = mixed_load(u64(seed))
    kept = many_vehicles(drawn, u64(seed))
    voyage = checked_shunts(drawn, kept)
    for call, visit in voyage {
      stranding = visit.stranding
      if stranding.stranded.is_empty() { continue }

      blocked = visit.blocked
      if stranding.kept.size > 1 { several += 1 }
      if stranding.stranded.size < blocked.size { not_all_blocked += 1 }
      unnamed += stranding.kept.count(id => not blockers_named(blocked).has(id))
      missed += stranding.kept.count(id => drawn.vehicles[id].call < call)
    }

    // The first port would list different ones if the blockers didn't come last.
    aboard = drawn.all_ids()
    first = voyage[0].stranding
    plain = kept_to_list(drawn, 0, aboard, as_ints(kept), as_ints(first.stranded), [])
    if as_ints(first.kept) != plain { order_matters += 1 }
  }

  expect several >= 50
  expect unnamed >= 50
  expect missed >= 50
  expect not_all_blocked >= 50
  expect order_matters >= 50
}

test "batches of any size drop the same shunts as one pass does" {
  set_time_limit(120s)
  batch_size = each(1, 2, 5)
  for seed in 0..1_000 {
    deck = read_sketch(mixed_load(u64(seed)).sketch())
    order = blockers_last(deck, blocked_on(plan_voyage(deck)))
    var in_one_pass = deck.vehicles.map(vehicle => vehicle.destination != 0)
    var in_batches = copy in_one_pass, routes = RouteCache(deck)
    drop_in_batches(deck, 0, Traffic(deck), order, edit in_batches, edit routes, batch_size)
    drop_needless(deck, 0, Traffic(deck), order, edit in_one_pass, edit routes)
    expect in_batches == in_one_pass
  }
}
