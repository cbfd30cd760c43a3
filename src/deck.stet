// The deck as it was drawn, seen from above. Rows and columns are those of the drawing, and count
// from 0. The even rows are the hull and the lane lines, and the odd rows are the lanes.

pub type Ramp = Int where 1 <= it <= 9

// What the deck itself has at one place, whether or not a vehicle is parked there.
pub type Cell =
  | outside
  | wall
  | pillar
  | lane
  | line     // A lane line, which a wide vehicle may straddle but nothing may cross.
  | opening  // A stretch of a lane line that may be crossed.
  | ramp(Ramp)

// A direction along the lanes.
pub type Heading = left | right

pub data Port { code: Text, name: Text, ramp: Ramp, ramp_end: Heading }

// A rectangle of cells, which includes its bottom row and its right column.
pub data Area { top: Int, bottom: Int, left: Int, right: Int }

pub data Vehicle {
  area: Area,
  heading: Heading,
  destination: Size,  // This is a position in the deck's ports.
}

// A position in the deck's vehicles.
pub type VehicleId = Size

pub type Deck {
  pub readonly rows: List<List<Cell>>,
  pub readonly ports: List<Port>,        // These are in the order that the ferry calls at them.
  pub readonly vehicles: List<Vehicle>,  // These are in reading order, by their top left corners.
}
  where rows.size % 2 == 1 and every vehicle in vehicles {
    vehicle.destination < ports.size and vehicle.area.starts_on_a_lane()
  }
  claim are_parked(@rows, @vehicles)

// Whether each vehicle stands on bare deck or paint, with no other in its place.
pub spec fn are_parked(rows: [List<Cell>], vehicles: [Vehicle]) -> Bool {
  every id, vehicle in vehicles {
    every row: Int, column: Int {
      if vehicle.area.covers(row, column) {
        0 <= row < rows.size
          and 0 <= column < rows[row].size
          and rows[row][column] is :lane | :line
          and every other in 0..id { not vehicles[other].area.covers(row, column) }
      }
    }
  }
}

pub fn Deck.new(
  take rows: List<List<Cell>>,
  take ports: List<Port>,
  take vehicles: List<Vehicle>,
) -> Deck {
  proved require are_parked(rows, vehicles)

  Deck { rows, ports, vehicles }
}

pub fn is_lane_row(row: Int) -> Bool { row % 2 == 1 }

// Rows may differ in length, and whatever wasn't drawn is outside the ship.
pub fn Deck.cell(self, row: Int, column: Int) -> Cell {
  claim if 0 <= row < @rows.size and 0 <= column < @rows[row].size {
    result == @rows[row][column]
  } else {
    result is :outside
  }

  cells = @rows.get(row) else return :outside
  cells.get(column) else :outside
}

// Returns the change in column for one step forward.
pub fn Heading.step(self) -> Int {
  match self {
    :left => -1
    :right => 1
  }
}

// Lanes count from 1, at the top of the drawing.
pub fn lane_number(row: Int) -> Int { (row + 1) / 2 }

pub fn Area.starts_on_a_lane(self) -> Bool {
  is_lane_row(@top) and @top <= @bottom and @left <= @right
}

pub spec fn Area.covers(self, row: Int, column: Int) -> Bool {
  @top <= row <= @bottom and @left <= column <= @right
}

pub fn Area.nose(self, heading: Heading) -> Int {
  match heading {
    :left => @left
    :right => @right
  }
}

// Returns how many columns a vehicle of this length moves forward as it changes lanes.
pub fn Area.run(self) -> Int { (@right - @left + 1).ceil_div(3) }

pub fn Area.moved(self, rows: Int, columns: Int) -> Area {
  Area { top: @top + rows, bottom: @bottom + rows, left: @left + columns, right: @right + columns }
}

// Returns the smallest area that holds both.
pub fn Area.joined(self, other: Area) -> Area {
  Area {
    top: min(@top, other.top),
    bottom: max(@bottom, other.bottom),
    left: min(@left, other.left),
    right: max(@right, other.right),
  }
}

pub fn Area.overlaps(self, other: Area) -> Bool {
  @top <= other.bottom and other.top <= @bottom and @left <= other.right and other.left <= @right
}
