// Checks the printed report for random decks, from its text alone.
import ./printed_lists { Entry, Page, read_pages }
import ./printed_reports { check_report }
import ./random_decks { Sample, many_vehicles, mixed_load, sample, some_vehicles }
import ./sketch { read_sketch }
import ./voyage { Priority, plan_voyage }

fn checked_pages(
  drawn: Sample,
  shunting: Shunting = :off,
  priority: Priority = :by_distance,
) -> List<Page> {
  deck = read_sketch(drawn.sketch())
  report = write_report(deck, shunting, plan_voyage(deck, shunting, priority), :plain)
  check_report(drawn, report, shunting, priority)
}

test "the printed report is true of the drawn deck" (seed: u64) { _ = checked_pages(sample(seed)) }

test "the random decks reach each kind of direction and reason, and the report is true there" {
  set_time_limit(120s)
  var lines = List<Text>()
  for seed in 0..10_000 {
    drawn = sample(u64(seed))
    for page in checked_pages(drawn) {
      for entry in page.departures + page.blocked {
        side = if drawn.vehicles[entry.id].faces_right { "right" } else { "left" }
        lines.push("{side}: {entry.words}")
      }
    }
  }

  directions: List<Str> = ["to lane ", "to lanes ", ", then ", "lane 10"]
  reasons: List<Str> = ["faces away", "stops at", "(for ", "(missed ", "(also blocked)", ") and #"]
  namesakes: List<Str> = ["(for Visby, ", "(missed Visby, "]
  for side in ["left", "right"] {
    rare = (directions + reasons + namesakes).filter(words => {
      lines.count(line => line.starts_with(side) and line.contains(words)) < 10
    })

    expect rare == []
  }
}

test "mixed loads reach each kind of line about a shunt, and the report is true there" {
  set_time_limit(120s)
  var lines = List<Text>()
  for seed in 0..6_000 {
    drawn = mixed_load(u64(seed))
    for page in checked_pages(drawn, :on(some_vehicles(drawn, u64(seed)))) {
      lines.extend((page.departures + page.reloadings).map(entry => entry.words))
    }
  }

  kinds: List<Str> = [
    "shunt: straight", "shunt: to lane ", "for C", "missed A", "for Visby, ", "missed Visby, ",
  ]
  expect kinds.filter(words => lines.count(line => line.starts_with(words)) < 10) == []
}

test "the random decks have blockers too short for their numbers, and each can be found" {
  set_time_limit(120s)
  var lines = List<Text>()
  for seed in 0..2_000 {
    for page in checked_pages(mixed_load(u64(seed))) {
      lines.extend(page.unnumbered.map(entry => entry.words))
    }
  }

  kinds: List<Str> = ["for C", "missed A", "for Visby, "]
  expect kinds.filter(words => lines.count(line => line.starts_with(words)) < 10) == []
}

// Checks the report by lane, and that only its two orders differ from the usual one's.
fn checked_pages_by_lane(drawn: Sample, shunting: Shunting) -> List<Page> {
  pages = checked_pages(drawn, shunting, :by_lane)
  deck = read_sketch(drawn.sketch())
  (usual, _) = read_pages(drawn, write_report(deck, shunting, plan_voyage(deck, shunting), :plain))
  expect pages.map(without_order) == usual.map(without_order)
  pages
}

fn without_order(page: Page) -> Page {
  Page {
    ..page,
    departures: page.departures
      .sorted_by(entry => entry.id)
      .map(entry => Entry { ..entry, words: "" }),
    reloadings: page.reloadings.sorted_by(entry => entry.id),
  }
}

test "by lane, the report is true, and only its orders and directions change" (seed: u64) {
  drawn = if each(false, true) { mixed_load(seed) } else { sample(seed) }
  _ = checked_pages_by_lane(
    drawn,
    if each(false, true) { :on(some_vehicles(drawn, seed)) } else { :off },
  )
}

test "mixed loads reach each kind of line about a kept vehicle, and it's the same by lane" {
  set_time_limit(120s)
  var lines = List<Text>()
  for seed in 0..4_000 {
    drawn = mixed_load(u64(seed))
    for page in checked_pages_by_lane(drawn, :on(many_vehicles(drawn, u64(seed)))) {
      lines.extend(page.kept.map(entry => entry.words))
    }
  }

  kinds: List<Str> = ["for C", "missed A", "for Visby, ", "missed Visby, "]
  expect kinds.filter(words => lines.count(line => line.starts_with(words)) < 10) == []
}

test "the random decks make vehicles wait for a later lane, and the report is true there" {
  set_time_limit(120s)
  var cars = 0, wide = 0, shunts_waiting = 0
  for seed in 0..4_000 {
    drawn = mixed_load(u64(seed))
    for page in checked_pages_by_lane(drawn, :on(some_vehicles(drawn, u64(seed)))) {
      for turn, entry in page.departures {
        vehicle = drawn.vehicles[entry.id]
        has_waited =
          page.departures[..turn].any(other => drawn.vehicles[other.id].top > vehicle.top)
        if not has_waited { continue }

        if vehicle.rows == 1 { cars += 1 } else { wide += 1 }
        if entry.words.starts_with("shunt: ") { shunts_waiting += 1 }
      }
    }
  }

  expect cars >= 50
  expect wide >= 50
  expect shunts_waiting >= 50
}

test "a blocker's port has its code just if another port has exactly the same name" {
  (other_name, shown) =
    each(("Visby", "Visby, B"), ("visby", "Visby"), ("Visby hamn", "Visby"), ("", "Visby"))

  // The other port needn't be the blocked vehicle's, or have any vehicles.
  ports = "port A via ramp 1\nport B Visby via ramp 1\nport C {other_name} via ramp 1"
  deck = read_sketch("{ports}\n########\n#[A>[B>1\n########")
  expect write_report(deck, :off, plan_voyage(deck), :plain)
    .contains("blocked by #2 (for {shown})\n")
}
