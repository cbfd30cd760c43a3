// Checks a whole printed report against the drawn deck, from its text alone.
import ./expected_choices { expected_shunts, expected_stranding }
import ./printed_lists { Page, check_lists, read_pages }
import ./printed_plans { check_blockers_can_be_found, check_plan }
import ./random_decks { Sample }
import ./voyage { Priority, Shunting }

// Returns the report's pages.
pub fn check_report(
  drawn: Sample,
  report: Str,
  shunting: Shunting = :off,
  priority: Priority = :by_distance,
) -> List<Page> {
  (pages, ending) = read_pages(drawn, report)
  var aboard = drawn.all_ids()
  for call, page in pages {
    stop = drawn.calls[call]
    name = if stop.name.is_empty() { stop.code } else { "{stop.name} ({stop.code})" }
    shunted = expected_shunts(drawn, call, aboard, shunting)
    unloaded = page.departures.map(entry => entry.id).filter(id => not shunted.has(id))
    counts = "{unloaded.size} unloaded, {page.blocked.size} blocked{shunts(shunting, shunted.size)}"
    expect page.heading == "{name}, by ramp {Char(stop.ramp)}: {counts}"

    blockers = check_lists(drawn, call, aboard, shunted, priority, page)
    check_plan(drawn, aboard, page, blockers)
    check_blockers_can_be_found(drawn, page, blockers)

    blocked = page.blocked.map(entry => entry.id)
    expect (page.stranded, page.kept.map(entry => entry.id))
      == expected_stranding(drawn, call, aboard, shunting, blocked, blockers)
    aboard.retain(id => not unloaded.has(id))
  }

  total = drawn.vehicles.size
  vehicles = if total == 1 { "1 vehicle" } else { "{total} vehicles" }
  all_shunts = shunts(shunting, pages.sum(page => page.reloadings.size))
  expect ending.lines()[1..]
    == ["{vehicles}: {total - aboard.size} unloaded, {aboard.size} blocked{all_shunts}"]
  expect ending.lines()[0].ends_with("   *4*> is shunted") == (shunting is :on(_))
  pages
}

fn shunts(shunting: Shunting, count: Int) -> Text {
  if shunting is :off { "" } else if count == 1 { ", 1 shunt" } else { ", {count} shunts" }
}
