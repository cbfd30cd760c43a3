// Which vehicles the crew may drive ashore and back in again, to let others off.
import ./deck { VehicleId }

pub type Shunting = off | on(kept: List<VehicleId>)

pub fn Shunting.allows(self, id: VehicleId) -> Bool { self is :on(kept) and not kept.has(id) }
