// Checks the printed report for random decks, from its text alone.
import ./printed_lists { Page, check_lists, read_pages }
import ./printed_plans { check_plan }
import ./random_decks { Sample, sample }
import ./sketch { read_sketch }
import ./voyage { plan_voyage }

// Returns the report's pages.
pub fn check_report(drawn: Sample, report: Str) -> List<Page> {
  (pages, ending) = read_pages(drawn, report)
  var aboard = List.filled_by(drawn.vehicles.size, id => Int(id))
  for call, page in pages {
    stop = drawn.calls[call]
    name = if stop.name.is_empty() { stop.code } else { "{stop.name} ({stop.code})" }
    counts = "{page.departures.size} unloaded, {page.blocked.size} blocked"
    expect page.heading == "{name}, by ramp {Char(stop.ramp)}: {counts}"

    blockers = check_lists(drawn, call, aboard, page)
    check_plan(drawn, aboard, page, blockers)
    aboard.retain(id => not page.departures.any(entry => entry.id == id))
  }

  total = drawn.vehicles.size
  vehicles = if total == 1 { "1 vehicle" } else { "{total} vehicles" }
  expect ending.lines()[1..]
    == ["{vehicles}: {total - aboard.size} unloaded, {aboard.size} blocked"]
  pages
}

fn checked_pages(drawn: Sample) -> List<Page> {
  deck = read_sketch(drawn.sketch())
  check_report(drawn, write_report(deck, :off, plan_voyage(deck), :plain))
}

test "the printed report is true of the drawn deck" (seed: u64) { _ = checked_pages(sample(seed)) }

test "the random decks reach each kind of direction and reason, and the report is true there" {
  set_time_limit(120s)
  var lines = List<Text>()
  for seed in 0..10_000 {
    drawn = sample(u64(seed))
    for page in checked_pages(drawn) {
      for entry in page.departures + page.blocked {
        side = if drawn.vehicles[entry.id].faces_right { "right" } else { "left" }
        lines.push("{side}: {entry.words}")
      }
    }
  }

  directions: List<Str> = ["to lane ", "to lanes ", ", then ", "lane 10"]
  reasons: List<Str> = ["faces away", "stops at", "(for ", "(missed ", "(also blocked)", ") and #"]
  namesakes: List<Str> = ["(for Visby, ", "(missed Visby, "]
  for side in ["left", "right"] {
    rare = (directions + reasons + namesakes).filter(words => {
      lines.count(line => line.starts_with(side) and line.contains(words)) < 10
    })

    expect rare == []
  }
}

test "a blocker's port has its code just if another port has exactly the same name" {
  (other_name, shown) =
    each(("Visby", "Visby, B"), ("visby", "Visby"), ("Visby hamn", "Visby"), ("", "Visby"))

  // The other port needn't be the blocked vehicle's, or have any vehicles.
  ports = "port A via ramp 1\nport B Visby via ramp 1\nport C {other_name} via ramp 1"
  deck = read_sketch("{ports}\n########\n#[A>[B>1\n########")
  expect write_report(deck, :off, plan_voyage(deck), :plain)
    .contains("blocked by #2 (for {shown})\n")
}
