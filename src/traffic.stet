// Which vehicle stands on each cell, so that a search needn't look at them all.
import ./deck { Area, Deck, VehicleId }

pub type Traffic { occupants: List<List<VehicleId?>> }

// Every vehicle starts aboard.
pub fn Traffic.new(deck: Deck) -> Traffic {
  var traffic = Traffic { occupants: deck.rows.map(cells => List.filled(cells.size, none)) }
  for id, vehicle in deck.vehicles { traffic.fill(vehicle.area, id) }
  traffic
}

pub fn Traffic.clear(edit self, area: Area) { @fill(area, none) }

fn Traffic.fill(edit self, area: Area, occupant: VehicleId?) {
  for row in area.top..=area.bottom {
    for column in area.left..=area.right { @occupants[row][column] = occupant }
  }
}

// Visits each vehicle that reaches into the area, once. The area has to be on the deck.
pub fn Traffic.each_in(self, deck: Deck, area: Area, visit: fn(VehicleId)) {
  for row in area.top..=area.bottom {
    for column in area.left..=area.right {
      id = @occupants[row][column] else continue
      parked = deck.vehicles[id].area
      if row == max(parked.top, area.top) and column == max(parked.left, area.left) { visit(id) }
    }
  }
}
