// Which vehicle stands on each cell, so that a search needn't look at them all.
import ./deck { Area, Deck, VehicleId }

pub type Traffic { pub readonly is_aboard: List<Bool>, occupants: List<List<VehicleId?>> }

pub spec fn Traffic.occupant(self, row: Int, column: Int) -> VehicleId? {
  is_drawn = 0 <= row < @occupants.size and 0 <= column < @occupants[row].size
  if is_drawn { @occupants[row][column] } else { none }
}

// Whether each vehicle that's aboard is on the cells where it's parked, and nothing else is on any.
pub spec fn Traffic.shows(self, deck: Deck) -> Bool {
  @is_aboard.size == deck.vehicles.size and @shows_first(deck, deck.vehicles.size) and @spans(deck)
}

spec fn Traffic.spans(self, deck: Deck) -> Bool {
  @occupants.size == deck.rows.size
    and every row in 0..deck.rows.size { @occupants[row].size == deck.rows[row].size }
}

// The traffic keeps no trace of the order in which vehicles came and went.
pub proof fn is_settled_by_whats_aboard(deck: Deck, a: Traffic, b: Traffic) {
  require a.shows(deck), b.shows(deck), a.is_aboard == b.is_aboard
  claim identical(a, b)
}

spec fn Traffic.shows_first(self, deck: Deck, count: Int) -> Bool {
  every row: Int, column: Int, id: VehicleId {
    (@occupant(row, column) == id)
      == (id < count
        and @is_aboard.get(id) == true
        and id < deck.vehicles.size
        and deck.vehicles[id].area.covers(row, column))
  }
}

// Every vehicle starts aboard.
pub fn Traffic.new(deck: Deck) -> Traffic {
  claim result.shows(deck) and result.is_aboard.all(is_aboard => is_aboard)

  var traffic = Traffic {
    is_aboard: List.filled(deck.vehicles.size, true),
    occupants: deck.rows.map(cells => List.filled(cells.size, none)),
  }

  for id, vehicle in deck.vehicles {
    invariant traffic.shows_first(deck, id)

    traffic.fill(vehicle.area, id)
  }

  traffic
}

pub fn Traffic.remove(edit self, deck: Deck, id: VehicleId) {
  proved require @shows(deck)
  claim @shows(deck) and @is_aboard == (old @is_aboard).with_item_at(id, false)

  @is_aboard[id] = false
  @fill(deck.vehicles[id].area, none)
}

pub fn Traffic.put_back(edit self, deck: Deck, id: VehicleId) {
  proved require @shows(deck)
  claim @shows(deck) and @is_aboard == (old @is_aboard).with_item_at(id, true)

  @is_aboard[id] = true
  @fill(deck.vehicles[id].area, id)
}

fn Traffic.fill(edit self, area: Area, occupant: VehicleId?) {
  claim every row: Int, column: Int {
    @occupant(row, column)
      == if area.covers(row, column) { occupant } else { (old self).occupant(row, column) }
  }

  for row in area.top..area.bottom + 1 {
    for column in area.left..area.right + 1 {
      invariant every r: Int, c: Int {
        @occupant(r, c)
          == if area.covers(r, c) and (r < row or (r == row and c < column)) {
            occupant
          } else {
            (old self).occupant(r, c)
          }
      }

      @occupants[row][column] = occupant
    }
  }
}

pub spec fn Traffic.reaches_into(self, id: VehicleId, area: Area) -> Bool {
  any row: Int, column: Int { area.covers(row, column) and @occupant(row, column) == id }
}

// The same, for the part of the area that comes before a cell, in reading order.
spec fn Traffic.is_seen_before(self, id: VehicleId, area: Area, row: Int, column: Int) -> Bool {
  any r: Int, c: Int {
    area.covers(r, c) and (r < row or (r == row and c < column)) and @occupant(r, c) == id
  }
}

// Returns each vehicle that reaches into the area, once. The area has to be on the deck.
pub fn Traffic.vehicles_in(self, deck: Deck, area: Area) -> List<VehicleId> {
  proved require @shows(deck)
  claim every id: VehicleId { result.has(id) == @reaches_into(id, area) }

  var found = List<VehicleId>()
  for row in area.top..area.bottom + 1 {
    for column in area.left..area.right + 1 {
      invariant every id: VehicleId { found.has(id) == @is_seen_before(id, area, row, column) }

      if @first_seen_at(deck, area, row, column) is some(id) { found.push(id) }
    }
  }

  found
}

// Counts those of them that pass the test, which gets each with its parking place. This makes no
// list, since a search calls it at each move.
pub fn Traffic.count_in(self, deck: Deck, area: Area, counts: fn(VehicleId, Area) -> Bool) -> Int {
  proved require @shows(deck)
  claim result >= 0
  claim (result > 0) == any id in 0..deck.vehicles.size {
    @reaches_into(id, area) and counts(id, deck.vehicles[id].area)
  }

  var count = 0
  for row in area.top..area.bottom + 1 {
    for column in area.left..area.right + 1 {
      invariant count >= 0
        and (count > 0) == any id in 0..deck.vehicles.size {
          @is_seen_before(id, area, row, column) and counts(id, deck.vehicles[id].area)
        }

      if @first_seen_at(deck, area, row, column) is some(id)
          and counts(id, deck.vehicles[id].area) {
        count += 1
      }
    }
  }

  count
}

// Returns the vehicle on a cell, unless it's also on an earlier cell of the area.
inline fn Traffic.first_seen_at(self, deck: Deck, area: Area, row: Int, column: Int) -> VehicleId? {
  proved require @shows(deck) and area.covers(row, column)
  claim if result is some(id) { @occupant(row, column) == id }
  claim if result is none and @occupant(row, column) is some(id) {
    @is_seen_before(id, area, row, column)
  }

  id = try @occupants[row][column]
  parked = deck.vehicles[id].area
  prove @occupant(max(parked.top, area.top), max(parked.left, area.left)) == id
  if row == max(parked.top, area.top) and column == max(parked.left, area.left) { id } else { none }
}
