// Reads the vehicles that `--keep` names.
import ./deck { VehicleId }

pub data NotAVehicle { text: Text }

// Reads lists of vehicle numbers, such as "3,7".
pub fn read_kept(lists: [Text], vehicle_count: Size) -> List<VehicleId> {
  lists.flat_map(list => list.split(',').map(text => {
    read_number(text, vehicle_count) else fail NotAVehicle { text }
  }))
}

// A number has to be written as it's printed, or "1,001" would pass for vehicle 1.
fn read_number(text: Str, vehicle_count: Size) -> VehicleId? {
  number = try text.to_int()
  if 1 <= number <= vehicle_count and text == "{number}" { number - 1 } else { none }
}
