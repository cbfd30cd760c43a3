// Which vehicle stands on each cell, so that a search needn't look at them all.
import ./deck { Area, Deck, VehicleId }

pub type Traffic { pub readonly is_aboard: List<Bool>, occupants: List<List<VehicleId?>> }

pub spec fn Traffic.occupant(self, row: Int, column: Int) -> VehicleId? {
  is_drawn = 0 <= row < @occupants.size and 0 <= column < @occupants[row].size
  if is_drawn { @occupants[row][column] } else { none }
}

// Whether each vehicle that's aboard is on the cells where it's parked, and nothing else is on any.
pub spec fn Traffic.shows(self, deck: Deck) -> Bool {
  @is_aboard.size == deck.vehicles.size and @shows_first(deck, deck.vehicles.size)
}

spec fn Traffic.shows_first(self, deck: Deck, count: Int) -> Bool {
  every row: Int, column: Int, id: VehicleId {
    (@occupant(row, column) == id)
      == (id < count
        and @is_aboard.get(id) == true
        and id < deck.vehicles.size
        and deck.vehicles[id].area.covers(row, column))
  }
}

// Every vehicle starts aboard.
pub fn Traffic.new(deck: Deck) -> Traffic {
  claim result.shows(deck) and result.is_aboard.all(is_aboard => is_aboard)

  var traffic = Traffic {
    is_aboard: List.filled(deck.vehicles.size, true),
    occupants: deck.rows.map(cells => List.filled(cells.size, none)),
  }

  for id, vehicle in deck.vehicles {
    invariant traffic.shows_first(deck, id)

    traffic.fill(vehicle.area, id)
  }

  traffic
}

pub fn Traffic.remove(edit self, deck: Deck, id: VehicleId) {
  proved require @shows(deck)
  claim @shows(deck) and @is_aboard == (old @is_aboard).with_item_at(id, false)

  @is_aboard[id] = false
  @fill(deck.vehicles[id].area, none)
}

fn Traffic.fill(edit self, area: Area, occupant: VehicleId?) {
  claim every row: Int, column: Int {
    @occupant(row, column)
      == if area.covers(row, column) { occupant } else { (old self).occupant(row, column) }
  }

  for row in area.top..area.bottom + 1 {
    invariant every r: Int, c: Int {
      @occupant(r, c)
        == if area.covers(r, c) and r < row { occupant } else { (old self).occupant(r, c) }
    }

    for column in area.left..area.right + 1 {
      invariant every r: Int, c: Int {
        @occupant(r, c)
          == if area.covers(r, c) and (r < row or (r == row and c < column)) {
            occupant
          } else {
            (old self).occupant(r, c)
          }
      }

      @occupants[row][column] = occupant
    }
  }
}

// Visits each vehicle that reaches into the area, once. The area has to be on the deck.
pub fn Traffic.each_in(self, deck: Deck, area: Area, visit: fn(VehicleId)) {
  for row in area.top..=area.bottom {
    for column in area.left..=area.right {
      id = @occupants[row][column] else continue
      parked = deck.vehicles[id].area
      if row == max(parked.top, area.top) and column == max(parked.left, area.left) { visit(id) }
    }
  }
}
