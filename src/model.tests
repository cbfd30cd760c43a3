// Compares the program with a slow, plain model, which drives vehicles over the drawn characters.
import ./random_decks { Drawn, Sample, sample }
import ./sketch { read_sketch }
import ./voyage { Voyage, plan_voyage }

// Whether the vehicle can get off, if the others in `aboard` stay where they are.
fn can_leave(drawn: Sample, id: Int, aboard: Set<Int>) -> Bool {
  vehicle = drawn.vehicles[id]
  others = aboard.keys().filter(other => other != id).map(other => drawn.vehicles[other])
  var seen = Set<(Int, Int)>(), to_try: List<(Int, Int)> = [(vehicle.top, vehicle.left)]
  while to_try.pop() is some((top, left)) {
    if seen.has((top, left)) { continue }
    seen.add((top, left))

    ahead = if vehicle.faces_right { left + vehicle.length } else { left - 1 }
    ramp = drawn.calls[vehicle.call].ramp
    if is_free(drawn, others, Drawn { ..vehicle, top, left: ahead, length: 1 }, [ramp]) {
      return true
    }

    next_left = if vehicle.faces_right { left + 1 } else { left - 1 }
    for next_top in [top - 2, top, top + 2] {
      swept = Drawn {
        ..vehicle,
        top: min(top, next_top),
        left: min(left, next_left),
        rows: vehicle.rows + (next_top - top).abs(),
        length: vehicle.length + 1,
      }

      symbols = if next_top == top { ".:-" } else { ".:" }
      if is_free(drawn, others, swept, symbols) { to_try.push((next_top, next_left)) }
    }
  }

  false
}

fn is_free(drawn: Sample, others: [Drawn], space: Drawn, symbols: [u8]) -> Bool {
  for row in space.top..space.top + space.rows {
    for column in space.left..space.left + space.length {
      cells = drawn.bare.get(row) else return false
      symbol = cells.get(column) else return false
      if not symbols.has(symbol) or others.any(other => other.covers(row, column)) { return false }
    }
  }

  true
}

// Replays the program's answer in the model.
fn check_against_model(drawn: Sample, voyage: Voyage) {
  var aboard = Set.of(List.filled_by(drawn.vehicles.size, id => Int(id)))
  for call in 0..drawn.calls.size {
    for departure in voyage.departures {
      if drawn.vehicles[departure.vehicle].call != call { continue }
      expect aboard.has(departure.vehicle) and can_leave(drawn, departure.vehicle, aboard)
      aboard.swap_remove(departure.vehicle)
    }

    blocked = voyage.blocked.filter(entry => drawn.vehicles[entry.vehicle].call == call)
    expect blocked.map(entry => Int(entry.vehicle))
      == aboard.keys().filter(id => drawn.vehicles[id].call == call).sorted()

    for entry in blocked {
      expect not can_leave(drawn, entry.vehicle, aboard)
      expect can_leave(drawn, entry.vehicle, Set()) == (entry.cause is :behind(_))
      vehicle = drawn.vehicles[entry.vehicle]
      expect (entry.cause is :facing_away)
        == (vehicle.faces_right != drawn.calls[call].is_on_the_right)
      if entry.cause is :behind(blockers) {
        check_blockers(drawn, entry.vehicle, aboard, blockers.map(id => Int(id)))
      }
    }
  }
}

// The blockers are aboard, moving them all frees the vehicle, and none is named needlessly.
fn check_blockers(drawn: Sample, id: Int, aboard: Set<Int>, blockers: [Int]) {
  expect aboard.has_all(Set.of(blockers)) and not blockers.has(id)
  rest = aboard.difference(Set.of(blockers))
  expect can_leave(drawn, id, rest)
  for kept in blockers { expect not can_leave(drawn, id, rest.union(Set.of([kept]))) }
}

test "a voyage agrees with the model" (seed: u64) {
  drawn = sample(seed)
  check_against_model(drawn, plan_voyage(read_sketch(drawn.sketch())))
}

test "the random decks reach the hard cases, and agree with the model there" {
  set_time_limit(120s)
  var weaving = 0, wide_changes = 0, several_blockers = 0, dead_ends = 0
  for seed in 0..10_000 {
    drawn = sample(u64(seed))
    voyage = plan_voyage(read_sketch(drawn.sketch()))
    check_against_model(drawn, voyage)

    for departure in voyage.departures {
      lanes_used = departure.route.chunks_by(place => place.top).size
      if lanes_used > 2 { weaving += 1 }
      if lanes_used > 1 and drawn.vehicles[departure.vehicle].rows > 1 { wide_changes += 1 }
    }

    several_blockers += voyage.blocked.count(entry => entry.cause is :behind([_, _, ..]))
    dead_ends += voyage.blocked.count(entry => entry.cause is :dead_end(_))
  }

  expect weaving >= 50
  expect wide_changes >= 50
  expect several_blockers >= 50
  expect dead_ends >= 50
}
