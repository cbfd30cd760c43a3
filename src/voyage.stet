// Unloads the deck at each port in turn.
part rehearsal, shunts, strandings, visit, voyage_spec
part jam_proof, rehearsal_proof, strandings_proof, voyage_proof

import ./deck { Area, Deck, VehicleId }
import ./driving { Route, avoids, is_clear, is_lawful, is_safe_route, lane_changes, port_of }
import ./search { Cause, clear_route, find_cause, is_cause }
import ./traffic { Traffic, is_settled_by_whats_aboard }

// Which vehicles the crew may drive ashore and back in again, to let others off.
pub type Shunting = off | on(kept: List<VehicleId>)

fn Shunting.allows(self, id: VehicleId) -> Bool { self is :on(kept) and not kept.has(id) }

// Which vehicles are tried first: those nearest the ramp, or those in the lowest-numbered lane.
pub type Priority = by_distance | by_lane

// A vehicle drives ashore at a call. It's unloaded if that's its own port, and otherwise shunted.
pub data Departure { vehicle: VehicleId, call: Size, route: Route }
pub data Blocked { vehicle: VehicleId, cause: Cause }

// `stranded` has one port's blocked vehicles that could be unloaded there if nothing were kept. It
// would be enough to shunt those in `kept`. Both go from the lowest number up.
pub data Stranding { stranded: List<VehicleId> = [], kept: List<VehicleId> = [] }

// Each list runs through the whole voyage, a port at a time. `reloadings` has the departures that
// are shunts, in the order that they back in again along their routes.
pub data Voyage {
  departures: List<Departure>,
  reloadings: List<Departure>,
  blocked: List<Blocked>,
  strandings: List<Stranding>,  // There's one for each port.
}

pub fn Departure.is_shunt(self, deck: Deck) -> Bool { deck.vehicles[@vehicle].destination != @call }

pub fn plan_voyage(
  deck: Deck,
  shunting: Shunting = :off,
  priority: Priority = :by_distance,
) -> Voyage {
  claim is_workable(deck, result.departures)

  // No vehicle gets out of the way for an earlier port's traffic by leaving before it.
  claim is_in_port_order(result.departures)

  // A kept vehicle is never shunted, nor is any if shunting is off.
  claim is_permitted(deck, shunting, result.departures)

  // No vehicle drives off twice at one call, or is shunted after it has been unloaded.
  claim every call in 0..deck.ports.size {
    every id in 0..deck.vehicles.size { times_ashore(deck, result.departures, call, id) <= 1 }
  }

  // Each shunted vehicle is back in its own place before the ferry sails, and hits nothing on the
  // way.
  claim are_reloaded(deck, result.departures, result.reloadings)
  claim are_clear_back(deck, result.departures, result.reloadings)

  claim every id in 0..deck.vehicles.size {
    times_unloaded(deck, result.departures, id) + times_blocked(result.blocked, id) == 1
  }

  // No vehicle is called blocked if some other order, by any routes and shunts, would get it off.
  claim every order: List<Departure> {
    if is_possible(deck, shunting, order) {
      every entry in result.blocked { times_unloaded(deck, order, entry.vehicle) == 0 }
    }
  }

  // No shunt is needless. By the claim above, no order unloads a vehicle that this one doesn't, so
  // with any shunt left out, fewer are unloaded at that port.
  claim are_needed(deck, shunting, result.departures)

  // Each cause is true of the deck as the ferry sails from that vehicle's port. So the blockers are
  // really in the way: with them gone, the vehicle could leave, and with any one left, it couldn't.
  claim are_explained(deck, result.departures, result.blocked)

  // The stranded are just the blocked vehicles that could be unloaded if nothing were kept.
  // Shunting the kept ones that are listed would free them all, but not with any one of those still
  // kept.
  claim result.strandings.size == deck.ports.size
  claim are_strandings(deck, shunting, result.departures, result.strandings)

  // No route that's clear at a vehicle's turn has fewer lane changes than the one it's given.
  claim are_straightest(deck, result.departures)

  // Which vehicles drive off at a call depends only on which are aboard on arrival.
  claim every call in 0..deck.ports.size {
    any arrival: Traffic {
      arrival.shows(deck)
        and arrival.is_aboard == aboard_after(deck, result.departures, call - 1)
        and all_but_the_trapped(
          deck,
          call,
          arrival.is_aboard,
          choose_shunts(deck, call, arrival, permissions(deck, shunting)),
          result.departures,
        )
    }
  }

  may_shunt = permissions(deck, shunting)
  var traffic = Traffic(deck), blocked = List<Blocked>(), strandings = List<Stranding>()
  var departures = List<Departure>(), reloadings = List<Departure>()
  for call in 0..deck.ports.size {
    invariant every id in 0..deck.vehicles.size {
      times_blocked(blocked, id)
        == if traffic.is_aboard[id] and port_of(deck, id) < call { 1 } else { 0 }
    }

    invariant every order: List<Departure> {
      if is_possible(deck, shunting, order) { has_kept_up(deck, traffic.is_aboard, order, call) }
    }

    // On arrival, every shunt is back, so just the unloaded vehicles are missing.
    invariant traffic.shows(deck) and accounts_for(deck, departures, call, traffic.is_aboard)
    invariant every departure in departures { departure.call < call }
    invariant is_possible(deck, shunting, departures) and are_straightest(deck, departures)
    invariant every past in 0..call {
      every id in 0..deck.vehicles.size { times_ashore(deck, departures, past, id) <= 1 }
    }

    invariant are_reloaded(deck, departures, reloadings)
      and are_clear_back(deck, departures, reloadings)
    invariant are_needed(deck, shunting, departures)
    invariant are_explained(deck, departures, blocked)
    invariant strandings.size == call and are_strandings(deck, shunting, departures, strandings)
    invariant every entry in blocked { 0 <= port_of(deck, entry.vehicle) < call }

    invariant every past in 0..call {
      any arrival: Traffic {
        arrival.shows(deck)
          and arrival.is_aboard == aboard_after(deck, departures, past - 1)
          and all_but_the_trapped(
            deck,
            past,
            arrival.is_aboard,
            choose_shunts(deck, past, arrival, may_shunt),
            departures,
          )
      }
    }

    arrived = copy traffic
    spec (earlier, on_arrival) = (departures, traffic.is_aboard)
    is_shunted = choose_shunts(deck, call, traffic, may_shunt)
    unload(deck, call, is_shunted, priority, edit departures, edit traffic)
    prove every id in 0..deck.vehicles.size {
      if traffic.is_aboard[id] { is_trapped(deck, call, on_arrival, is_shunted, id) }
    }

    prove all_but_the_trapped(deck, call, on_arrival, is_shunted, departures) by {
      no_order_does_better(deck, on_arrival, departures, call, is_shunted)
    }

    prove every past in 0..=call {
      aboard_after(deck, departures, past - 1) == aboard_after(deck, earlier, past - 1)
    }

    prove every departure in departures {
      if port_of(deck, departure.vehicle) != departure.call {
        is_needed(deck, shunting, departures, departure)
      }
    } by {
      if departure.call == call {
        is_needed_if_it_frees(deck, shunting, on_arrival, is_shunted, departures, departure)
      }
    }

    reload(deck, call, departures, edit reloadings, edit traffic)

    // Every shunt is back, so only this port's vehicles have come or gone.
    prove every id in 0..deck.vehicles.size {
      port_of(deck, id) == call or traffic.is_aboard[id] == on_arrival[id]
    }

    prove aboard_after(deck, departures, call) == traffic.is_aboard
    prove every order: List<Departure> {
      if is_possible(deck, shunting, order) {
        has_kept_up(deck, traffic.is_aboard, order, call + 1)
      }
    } by {
      no_order_does_better(deck, on_arrival, order, call, may_shunt)
    }

    newly_blocked = left_behind(deck, call, traffic)
    prove leaves_the_trapped(deck, call, on_arrival, may_shunt, traffic.is_aboard) by {
      stays_trapped(deck, call, on_arrival, is_shunted, may_shunt)
    }

    strandings.push(
      find_stranding(deck, call, arrived, shunting, newly_blocked, proof_only(traffic.is_aboard))
    )
    blocked.append(newly_blocked)
  }

  Voyage { departures, reloadings, blocked, strandings }
}

// Going lane by lane never changes which vehicles are unloaded, shunted or blocked, at any port.
pub proof fn lanes_change_only_the_order(
  deck: Deck,
  shunting: Shunting,
  usual: Voyage,
  by_lane: Voyage,
) {
  require usual == plan_voyage(deck, shunting, :by_distance)
  require by_lane == plan_voyage(deck, shunting, :by_lane)

  claim every call in 0..deck.ports.size {
    every id in 0..deck.vehicles.size {
      times_at(by_lane.departures, call, id) == times_at(usual.departures, call, id)
    }
  }

  claim every id in 0..deck.vehicles.size {
    times_blocked(by_lane.blocked, id) == times_blocked(usual.blocked, id)
  }

  prove every id in 0..deck.vehicles.size {
    times_unloaded(deck, by_lane.departures, id) == times_unloaded(deck, usual.departures, id)
  }

  prove every call in 0..deck.ports.size {
    aboard_after(deck, by_lane.departures, call - 1)
      == aboard_after(deck, usual.departures, call - 1)
  }

  prove every a: Traffic, b: Traffic {
    if a.shows(deck) and b.shows(deck) and a.is_aboard == b.is_aboard { identical(a, b) }
  } by {
    is_settled_by_whats_aboard(deck, a, b)
  }
}

fn permissions(deck: Deck, shunting: Shunting) -> List<Bool> {
  List.filled_by(deck.vehicles.size, id => shunting.allows(id))
}
