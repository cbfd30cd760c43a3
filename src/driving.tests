import ./sketch { read_sketch }
import ./small_decks { deck_of }

// Checks a route for a deck's first vehicle, given as the top left corner of each place.
fn is_safe(rows: [Str], corners: [(Int, Int)], others_are_aboard: Bool = true) -> Bool {
  deck = deck_of(rows)
  parked = deck.vehicles[0].area
  route = corners.map(((top, left)) => Area {
    top,
    bottom: top + parked.bottom - parked.top,
    left,
    right: left + parked.right - parked.left,
  })

  is_safe_route(deck, List.filled(deck.vehicles.size, others_are_aboard), 0, 0, route)
}

test "a route runs from where the vehicle is parked to its own ramp" {
  expect is_safe(["#[T>.....1"], [(1, 1), (1, 6)])
  expect is_safe(["1.....<T]#"], [(1, 6), (1, 1)])
  expect is_safe(["#.....[T>1"], [(1, 6)])
  expect not is_safe(["#[T>.....1"], [])
  expect not is_safe(["#[T>.....1"], [(1, 2), (1, 6)])
  expect not is_safe(["#[T>.....1"], [(1, 1), (1, 5)])
  expect not is_safe(["1[T>.....2"], [(1, 1), (1, 6)])
}

test "at another port, a route has to end at the ramp that's used there" {
  deck = read_sketch("port A via ramp 1\nport T via ramp 2\n#####\n#[T>1\n#---#\n#[T>2\n#####")
  (call, id) = (each(0, 1), each(0, 1))
  expect is_safe_route(deck, [true, true], call, id, [deck.vehicles[id].area]) == (call == id)
}

test "a vehicle can't reverse" { expect not is_safe(["#.[T>....1"], [(1, 2), (1, 1), (1, 6)]) }

test "a route can't pass through a pillar, or a vehicle that's still aboard" {
  expect not is_safe(["#[T>.O...1"], [(1, 1), (1, 6)])
  expect not is_safe(["#[T>.[T>.1"], [(1, 1), (1, 6)])
  expect is_safe(["#[T>.[T>.1"], [(1, 1), (1, 6)], others_are_aboard: false)
}

test "a wide vehicle needs its whole width" {
  route = [(1, 1), (1, 6)]
  expect is_safe(["#[T>.....1", "#[T>-----1", "#[T>.....1"], route)
  expect not is_safe(["#[T>.....1", "#[T>--O--1", "#[T>.....1"], route)
  expect not is_safe(["#[T>.....1", "#[T>-----1", "#[T>..[T>1"], route)
  expect not is_safe(["#[T>.....1", "#[T>-----1", "#[T>.....#"], route)
}

test "a lane change takes a third of the vehicle's length, rounded up, and no other distance" {
  (length, run) = each((3, 1), (4, 2), (6, 2), (7, 3), (15, 5))
  forward = each(0..=6)
  rows: List<Text> = [
    "#[T{"=".repeat(length - 3)}>......#",
    "#{":".repeat(length + 6)}#",
    "#{".".repeat(length + 7)}1",
  ]
  expect is_safe([rows[0], rows[1], rows[2]], [(1, 1), (3, 1 + forward), (3, 8)])
    == (forward == run)
}

test "a lane change needs an opening and a clear deck for the vehicle's length and its run" {
  route = [(1, 1), (3, 2), (3, 6)]
  expect is_safe(["#[T>.....#", "#::::----#", "#........1"], route)
  expect not is_safe(["#[T>.....#", each("#:::-----#", "#-:::----#"), "#........1"], route)
  expect not is_safe(["#[T>O....#", "#::::----#", "#........1"], route)
  expect not is_safe(["#[T>.....#", "#::::----#", "#O.......1"], route)
  expect not is_safe(["#[T>.....#", "#::::::::#", "#........1"], [(1, 1), (3, 1), (3, 6)])
}
