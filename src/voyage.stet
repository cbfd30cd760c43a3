// A planned voyage, and what's promised of it, in the terms of voyage_spec.stet. What happens at a
// port is in visit.stet, and why that keeps the promises is in voyage_proof.stet.
part rehearsal, shunts, strandings, visit, voyage_spec
part by_lane_proof, jam_proof, rehearsal_proof, strandings_proof, visit_proof, voyage_proof

import ./deck { Area, Deck, VehicleId }
import ./driving { Route, avoids, is_clear, is_lawful, is_safe_route, lane_changes, port_of }
import ./search { Cause, clear_route, find_cause, is_cause }
import ./traffic { Traffic, is_settled_by_whats_aboard }

// Which vehicles the crew may drive ashore and back in again, to let others off.
pub type Shunting = off | on(kept: List<VehicleId>)

fn Shunting.allows(self, id: VehicleId) -> Bool { self is :on(kept) and not kept.has(id) }

// Which vehicles are tried first: those nearest the ramp, or those in the lowest-numbered lane.
pub type Priority = by_distance | by_lane

// A vehicle drives ashore at a call. It's unloaded if that's its own port, and otherwise shunted.
pub data Departure { vehicle: VehicleId, call: Size, route: Route }
pub data Blocked { vehicle: VehicleId, cause: Cause }

// `stranded` has one port's blocked vehicles that could be unloaded there if nothing were kept. It
// would be enough to shunt those in `kept`. Both go from the lowest number up.
pub data Stranding { stranded: List<VehicleId> = [], kept: List<VehicleId> = [] }

// What happens at one port.
pub data Visit {
  call: Size,                   // This is the port's position in the deck's ports.
  on_arrival: List<Bool>,       // This says for each vehicle whether it's aboard.
  departures: List<Departure>,  // These are in order, and include the shunts.
  reloadings: List<Departure>,  // The shunts back in again in this order, along their routes.
  blocked: List<Blocked>,
  stranding: Stranding,
}

// There's one visit for each port, in the order of call.
pub type Voyage = List<Visit>

pub fn Departure.is_shunt(self, deck: Deck) -> Bool { deck.vehicles[@vehicle].destination != @call }

pub fn plan_voyage(
  deck: Deck,
  shunting: Shunting = :off,
  priority: Priority = :by_distance,
) -> Voyage {
  spec departures = all_departures(result)
  spec reloadings = all_reloadings(result)
  spec blocked = all_blocked(result)

  // Each port has a visit, which holds just what happens there.
  claim result.size == deck.ports.size
  claim every call, visit in result { is_visit_to(deck, departures, call, visit) }

  // Each route follows the rules of driving, and is clear of every vehicle aboard at its turn.
  claim is_workable(deck, departures)

  // No vehicle gets out of the way for an earlier port's traffic by leaving before it.
  claim is_in_port_order(departures)

  // A kept vehicle is never shunted, nor is any if shunting is off.
  claim is_permitted(deck, shunting, departures)

  // No vehicle drives off twice at one call, or is shunted after it has been unloaded.
  claim every call in 0..deck.ports.size {
    every id in 0..deck.vehicles.size { times_ashore(deck, departures, call, id) <= 1 }
  }

  // Each shunted vehicle is back in its own place before the ferry sails, and hits nothing on the
  // way.
  claim are_reloaded(deck, departures, reloadings)
  claim are_clear_back(deck, departures, reloadings)

  claim every id in 0..deck.vehicles.size {
    times_unloaded(deck, departures, id) + times_blocked(blocked, id) == 1
  }

  // No vehicle is called blocked if some other order, by any routes and shunts, would get it off.
  claim every order: List<Departure> {
    if is_possible(deck, shunting, order) {
      every entry in blocked { times_unloaded(deck, order, entry.vehicle) == 0 }
    }
  }

  // No shunt is needless. By the claim above, no order unloads a vehicle that this one doesn't, so
  // with any shunt left out, fewer are unloaded at that port.
  claim are_needed(deck, shunting, departures)

  // Each cause is true of the deck as the ferry sails from that vehicle's port. So the blockers are
  // really in the way: with them gone, the vehicle could leave, and with any one left, it couldn't.
  claim are_explained(deck, departures, blocked)

  // The stranded are just the blocked vehicles that could be unloaded if nothing were kept.
  // Shunting the kept ones that are listed would free them all, but not with any one of those still
  // kept.
  claim are_strandings(deck, shunting, departures, result.map(visit => visit.stranding))

  // No route that's clear at a vehicle's turn has fewer lane changes than the one it's given.
  claim are_straightest(deck, departures)

  voyage = visit_each_port(deck, shunting, priority)
  proof visits_add_up(deck, shunting, voyage)
  voyage
}

// Going lane by lane never changes which vehicles are unloaded, shunted or blocked, at any port.
pub proof fn lanes_change_only_the_order(
  deck: Deck,
  shunting: Shunting,
  usual: Voyage,
  by_lane: Voyage,
) {
  require usual == plan_voyage(deck, shunting, :by_distance)
  require by_lane == plan_voyage(deck, shunting, :by_lane)

  claim every call in 0..deck.ports.size {
    every id in 0..deck.vehicles.size {
      times_at(all_departures(by_lane), call, id) == times_at(all_departures(usual), call, id)
    }
  }

  claim every id in 0..deck.vehicles.size {
    times_blocked(all_blocked(by_lane), id) == times_blocked(all_blocked(usual), id)
  }

  unfold plan_voyage
  depart_alike(deck, shunting, by_lane, usual)
}
