import random
import ./model { can_leave, drop_spares }
import ./random_decks { jam, sample }
import ./sketch { read_sketch }
import ./small_decks { deck_of }

// Returns the top left corner of each place on the first vehicle's route, or nothing.
fn corners(rows: [Str]) -> List<(Int, Int)> {
  deck = deck_of(rows)
  route = clear_route(deck, Traffic(deck), 0, 0) else return []
  route.map(place => (place.top, place.left))
}

fn cause(rows: [Str], id: VehicleId = 0) -> Cause {
  deck = deck_of(rows)
  expect clear_route(deck, Traffic(deck), 0, id) is none
  find_cause(deck, Traffic(deck), id)
}

test "a vehicle goes straight if it can" {
  expect corners(["#[T>.....1", "#::::::::1", "#........1"]) == [(1, 1), (1, 6)]
  expect corners(["1.....<T]#"]) == [(1, 6), (1, 1)]
  expect corners(["#[T>1"]) == [(1, 1)]
}

test "a vehicle goes around a pillar, and back, by the openings" {
  expect corners(["#[T>...O......1", "#-::::---::::-#", "#.............#"])
    == [(1, 1), (1, 2), (3, 3), (3, 9), (1, 10), (1, 11)]
}

test "at another port, a vehicle drives to the ramp that's used there, if it faces it" {
  ports = "port A via ramp 1\nport B via ramp 2\nport T via ramp 3"
  deck = read_sketch("{ports}\n######\n1[T>.3\n#::::#\n#....2\n######")
  (call, last_row) = each((0, none), (1, 3), (2, 1))
  expect clear_route(deck, Traffic(deck), call, 0)?.last()?.top == last_row
}

test "a wide vehicle changes lanes where both of its lines are open" {
  rows: List<Str> = ["#[T>.....#", "#[=>::::-#", "#[=>.....1", "#---::::-1", "#........1"]
  expect corners(rows) == [(1, 1), (1, 4), (3, 5), (3, 6)]
  expect cause([rows[0], "#[=>-----#", rows[2], rows[3], rows[4]]) == :dead_end(8)
}

test "a vehicle is stopped by its heading, or by the deck itself" {
  expect cause(["#.<T]....1"]) == :facing_away
  expect cause(["#[T==>...#", "#--:::::-#", "#........1"]) == :dead_end(8)
  expect cause(["#[T>.....1", "#[=>--O--1", "#[=>.....1"]) == :dead_end(5)
}

test "the blockers are those on the least obstructed route, nearest first" {
  expect cause(["1<T]<T]<T]#"], 2) == :behind([1, 0])
  expect cause(["#[T>.[T>[T>1", "#----------1", "#......[T>.1"]) == :behind([1, 2])
  expect cause(["#[T>.[T>[T>1", "#::::------1", "#......[T>.1"]) == :behind([3])
}

test "a vehicle alongside can block a lane change" {
  expect cause(["#.[T>O...#", "#-::::---#", "#[T>.....1"]) == :dead_end(4)
  expect cause(["#.[T>.O..#", "#-::::---#", "#[T>.....1"]) == :behind([1])
}

test "a car on the chosen route isn't named if running into a truck twice would avoid it" {
  var rows: List<Str> = [
    "#.................O...#",
    "#:::::::::::::::::::::#",
    "#[T>..................1",
    "#[=>:::::::O::::::::::1",
    "#[=>[T===============>1",
    "#:::::::::::::::::::::1",
    "#..........[T>........1",
  ]

  expect cause(rows) == :behind([1])

  // Moving the long truck alone does free it.
  rows[4] = "#[=>..................1"
  expect not corners(rows).is_empty()
}

test "of two blockers that can't both be spared, the one with the higher number is dropped" {
  deck = deck_of(["#[T>...[T>...1", "#::::::::::::1", "#......[T>...1"])
  expect without_spares(deck, Traffic(deck), 0, each([1, 2], [2, 1])) == [1]
}

// Starting from every other vehicle gives far more spares than the best route does.
test "spares are dropped as in the model, and the rest keep their order" {
  set_time_limit(120s)
  is_jam = each(false, true)
  for seed in 0..1_000 {
    drawn = if is_jam { jam(u64(seed)) } else { sample(u64(seed)) }
    deck = read_sketch(drawn.sketch())
    aboard = drawn.all_ids()
    var rng = random.new(u64(seed))
    for id in aboard.filter(id => can_leave(drawn, id, [])) {
      others = aboard.filter(other => other != id)
      named = drop_spares(drawn, id, aboard, others)

      var chosen = others.map(other => Size(other))
      rng.shuffle(edit chosen)
      expect without_spares(deck, Traffic(deck), Size(id), chosen)
        == chosen.filter(other => named.has(other))
    }
  }
}
