// Unloads the deck at each port in turn.
part rehearsal, rehearsal_proof, shunts, strandings, strandings_proof, voyage_proof

import ./deck { Area, Deck, VehicleId }
import ./driving { Route, avoids, is_clear, is_lawful, is_safe_route, lane_changes, port_of }
import ./search { Cause, clear_route, find_cause, is_cause }
import ./traffic { Traffic, is_settled_by_whats_aboard }

// Which vehicles the crew may drive ashore and back in again, to let others off.
pub type Shunting = off | on(kept: List<VehicleId>)

fn Shunting.allows(self, id: VehicleId) -> Bool { self is :on(kept) and not kept.has(id) }

// Which vehicles are tried first: those nearest the ramp, or those in the lowest-numbered lane.
pub type Priority = by_distance | by_lane

// A vehicle drives ashore at a call. It's unloaded if that's its own port, and otherwise shunted.
pub data Departure { vehicle: VehicleId, call: Size, route: Route }
pub data Blocked { vehicle: VehicleId, cause: Cause }

// `stranded` has one port's blocked vehicles that could be unloaded there if nothing were kept. It
// would be enough to shunt those in `kept`. Both go from the lowest number up.
pub data Stranding { stranded: List<VehicleId> = [], kept: List<VehicleId> = [] }

// Each list runs through the whole voyage, a port at a time. `reloadings` has the departures that
// are shunts, in the order that they back in again along their routes.
pub data Voyage {
  departures: List<Departure>,
  reloadings: List<Departure>,
  blocked: List<Blocked>,
  strandings: List<Stranding>,  // There's one for each port.
}

pub fn Departure.is_shunt(self, deck: Deck) -> Bool { deck.vehicles[@vehicle].destination != @call }

spec fn times_at(departures: [Departure], call: Int, id: Int) -> Int {
  departures.count(departure => departure.vehicle == id and departure.call == call)
}

spec fn times_unloaded(deck: Deck, departures: [Departure], id: Int) -> Int {
  times_at(departures, port_of(deck, id), id)
}

spec fn times_blocked(blocked: [Blocked], id: Int) -> Int {
  blocked.count(entry => entry.vehicle == id)
}

// Counts the times that a vehicle has driven off at this call, or been unloaded at an earlier one.
// An earlier call's shunts don't count, since they're back aboard.
spec fn times_ashore(deck: Deck, earlier: [Departure], call: Int, id: Int) -> Int {
  unloaded_before = if port_of(deck, id) < call { times_unloaded(deck, earlier, id) } else { 0 }
  unloaded_before + times_at(earlier, call, id)
}

spec fn is_ashore(deck: Deck, earlier: [Departure], call: Int, id: Int) -> Bool {
  times_ashore(deck, earlier, call, id) > 0
}

// Whether a route is lawful, and avoids the parking place of every vehicle that isn't ashore.
spec fn is_clear_after(
  deck: Deck,
  earlier: [Departure],
  call: Int,
  id: VehicleId,
  route: [Area],
) -> Bool {
  is_lawful(deck, call, id, route) and every other, parked in deck.vehicles {
    other == id or is_ashore(deck, earlier, call, other) or avoids(route, parked.area)
  }
}

spec fn is_workable(deck: Deck, departures: [Departure]) -> Bool {
  every turn, departure in departures {
    is_clear_after(deck, departures[..turn], departure.call, departure.vehicle, departure.route)
  }
}

spec fn is_straightest(deck: Deck, earlier: [Departure], departure: Departure) -> Bool {
  every rival: Route {
    if is_clear_after(deck, earlier, departure.call, departure.vehicle, rival) {
      lane_changes(departure.route) <= lane_changes(rival)
    }
  }
}

spec fn are_straightest(deck: Deck, departures: [Departure]) -> Bool {
  every turn, departure in departures { is_straightest(deck, departures[..turn], departure) }
}

spec fn is_in_port_order(departures: [Departure]) -> Bool {
  every turn in 1..departures.size { departures[turn - 1].call <= departures[turn].call }
}

// Whether each vehicle leaves only at its own port, unless it may be shunted.
spec fn is_permitted(deck: Deck, shunting: Shunting, departures: [Departure]) -> Bool {
  every departure in departures {
    departure.call == port_of(deck, departure.vehicle)
      or (shunting is :on(kept) and not kept.has(departure.vehicle))
  }
}

// Whether a crew could carry out these departures, and would be allowed to.
spec fn is_possible(deck: Deck, shunting: Shunting, order: [Departure]) -> Bool {
  is_workable(deck, order) and is_in_port_order(order) and is_permitted(deck, shunting, order)
}

// Says for each vehicle whether it's aboard as the ferry sails from a port.
spec fn aboard_after(deck: Deck, departures: [Departure], call: Int) -> [Bool] {
  range_list(0, deck.vehicles.size)
    .map(id => port_of(deck, id) > call or times_unloaded(deck, departures, id) == 0)
}

spec fn are_explained(deck: Deck, departures: [Departure], blocked: [Blocked]) -> Bool {
  every entry in blocked {
    is_cause(
      deck,
      aboard_after(deck, departures, port_of(deck, entry.vehicle)),
      entry.vehicle,
      entry.cause,
    )
  }
}

// Whether each shunt is reloaded once, by its own route and at its own call, and nothing else is.
spec fn are_reloaded(deck: Deck, departures: [Departure], reloadings: [Departure]) -> Bool {
  (every reloading in reloadings { departures.has(reloading) }) and every call: Int, id: Int {
    times_at(reloadings, call, id)
      == if port_of(deck, id) == call { 0 } else { times_at(departures, call, id) }
  }
}

// Whether a route back in avoids every vehicle that has stayed aboard, or has already backed in.
spec fn is_clear_back(
  deck: Deck,
  departures: [Departure],
  earlier: [Departure],
  back: Departure,
) -> Bool {
  every other, parked in deck.vehicles {
    is_away =
      is_ashore(deck, departures, back.call, other) and times_at(earlier, back.call, other) == 0
    other == back.vehicle or is_away or avoids(back.route, parked.area)
  }
}

spec fn are_clear_back(deck: Deck, departures: [Departure], reloadings: [Departure]) -> Bool {
  every turn, back in reloadings { is_clear_back(deck, departures, reloadings[..turn], back) }
}

// Whether all that `order` shunts at this shunt's call are other vehicles that `departures` does.
spec fn leaves_out(
  deck: Deck,
  departures: [Departure],
  shunt: Departure,
  order: [Departure],
) -> Bool {
  every other in order {
    if other.call == shunt.call and port_of(deck, other.vehicle) != shunt.call {
      other.vehicle != shunt.vehicle and times_at(departures, shunt.call, other.vehicle) > 0
    }
  }
}

// Whether any order that leaves this shunt out fails to unload a vehicle that `departures` does
// there.
spec fn is_needed(
  deck: Deck,
  shunting: Shunting,
  departures: [Departure],
  shunt: Departure,
) -> Bool {
  every order: List<Departure> {
    if is_possible(deck, shunting, order) and leaves_out(deck, departures, shunt, order) {
      any id in 0..deck.vehicles.size {
        port_of(deck, id) == shunt.call
          and times_at(departures, shunt.call, id) > 0
          and times_at(order, shunt.call, id) == 0
      }
    }
  }
}

spec fn are_needed(deck: Deck, shunting: Shunting, departures: [Departure]) -> Bool {
  every departure in departures {
    port_of(deck, departure.vehicle) == departure.call
      or is_needed(deck, shunting, departures, departure)
  }
}

// Whether these vehicles could all be got off at a call, by driving one vehicle after another along
// a clear route. Only that port's own may go, and those in `may_shunt`.
spec fn can_unload(
  deck: Deck,
  call: Size,
  is_aboard: [Bool],
  may_shunt: [Bool],
  ids: [VehicleId],
) -> Bool {
  decreases is_aboard.count(it_is => it_is)

  (every id in ids { is_aboard.get(id) != true }) or any next: VehicleId, route: Route {
    is_aboard.get(next) == true
      and may_leave(deck, call, may_shunt, next)
      and is_clear(deck, is_aboard, call, next, route)
      and can_unload(deck, call, is_aboard.with_item_at(next, false), may_shunt, ids)
  }
}

// Says for each vehicle whether it could be shunted, if those in `driven` were no longer kept.
spec fn shuntable_with(deck: Deck, kept: [VehicleId], driven: [VehicleId]) -> [Bool] {
  range_list(0, deck.vehicles.size).map(id => not kept.has(id) or driven.has(id))
}

// Whether shunting the kept vehicles that were found would free all the stranded, and each is
// needed.
spec fn are_to_blame(
  deck: Deck,
  call: Size,
  on_arrival: [Bool],
  kept: [VehicleId],
  found: Stranding,
) -> Bool {
  may_shunt = shuntable_with(deck, kept, found.kept)
  can_unload(deck, call, on_arrival, may_shunt, found.stranded) and every id in found.kept {
    id < may_shunt.size
      and kept.has(id)
      and on_arrival.get(id) == true
      and port_of(deck, id) != call
      and not can_unload(deck, call, on_arrival, may_shunt.with_item_at(id, false), found.stranded)
  }
}

spec fn is_stranding(
  deck: Deck,
  shunting: Shunting,
  call: Size,
  on_arrival: [Bool],
  on_sailing: [Bool],
  found: Stranding,
) -> Bool {
  opaque

  :on(kept) = shunting else return found.stranded.is_empty() and found.kept.is_empty()
  are_to_blame(deck, call, on_arrival, kept, found) and every id: VehicleId {
    found.stranded.has(id)
      == (port_of(deck, id) == call
        and on_sailing.get(id) == true
        and can_unload(deck, call, on_arrival, shuntable_with(deck, [], []), [id]))
  }
}

spec fn are_strandings(
  deck: Deck,
  shunting: Shunting,
  departures: [Departure],
  strandings: [Stranding],
) -> Bool {
  every call, found in strandings {
    is_stranding(
      deck,
      shunting,
      call,
      aboard_after(deck, departures, call - 1),
      aboard_after(deck, departures, call),
      found,
    )
  }
}

pub fn plan_voyage(
  deck: Deck,
  shunting: Shunting = :off,
  priority: Priority = :by_distance,
) -> Voyage {
  claim is_workable(deck, result.departures)

  // No vehicle gets out of the way for an earlier port's traffic by leaving before it.
  claim is_in_port_order(result.departures)

  // A kept vehicle is never shunted, nor is any if shunting is off.
  claim is_permitted(deck, shunting, result.departures)

  // No vehicle drives off twice at one call, or is shunted after it has been unloaded.
  claim every call in 0..deck.ports.size {
    every id in 0..deck.vehicles.size { times_ashore(deck, result.departures, call, id) <= 1 }
  }

  // Each shunted vehicle is back in its own place before the ferry sails, and hits nothing on the
  // way.
  claim are_reloaded(deck, result.departures, result.reloadings)
  claim are_clear_back(deck, result.departures, result.reloadings)

  claim every id in 0..deck.vehicles.size {
    times_unloaded(deck, result.departures, id) + times_blocked(result.blocked, id) == 1
  }

  // No vehicle is called blocked if some other order, by any routes and shunts, would get it off.
  claim every order: List<Departure> {
    if is_possible(deck, shunting, order) {
      every entry in result.blocked { times_unloaded(deck, order, entry.vehicle) == 0 }
    }
  }

  // No shunt is needless. By the claim above, no order unloads a vehicle that this one doesn't, so
  // with any shunt left out, fewer are unloaded at that port.
  claim are_needed(deck, shunting, result.departures)

  // Each cause is true of the deck as the ferry sails from that vehicle's port. So the blockers are
  // really in the way: with them gone, the vehicle could leave, and with any one left, it couldn't.
  claim are_explained(deck, result.departures, result.blocked)

  // The stranded are just the blocked vehicles that could be unloaded if nothing were kept.
  // Shunting the kept ones that are listed would free them all, but not with any one of those still
  // kept.
  claim result.strandings.size == deck.ports.size
  claim are_strandings(deck, shunting, result.departures, result.strandings)

  // No route that's clear at a vehicle's turn has fewer lane changes than the one it's given.
  claim are_straightest(deck, result.departures)

  // Which vehicles drive off at a call depends only on which are aboard on arrival.
  claim every call in 0..deck.ports.size {
    any arrival: Traffic {
      arrival.shows(deck)
        and arrival.is_aboard == aboard_after(deck, result.departures, call - 1)
        and all_but_the_trapped(
          deck,
          call,
          arrival.is_aboard,
          choose_shunts(deck, call, arrival, permissions(deck, shunting)),
          result.departures,
        )
    }
  }

  may_shunt = permissions(deck, shunting)
  var traffic = Traffic(deck), blocked = List<Blocked>(), strandings = List<Stranding>()
  var departures = List<Departure>(), reloadings = List<Departure>()
  for call in 0..deck.ports.size {
    invariant every id in 0..deck.vehicles.size {
      times_blocked(blocked, id)
        == if traffic.is_aboard[id] and port_of(deck, id) < call { 1 } else { 0 }
    }

    invariant every order: List<Departure> {
      if is_possible(deck, shunting, order) { has_kept_up(deck, traffic.is_aboard, order, call) }
    }

    // On arrival, every shunt is back, so just the unloaded vehicles are missing.
    invariant traffic.shows(deck) and accounts_for(deck, departures, call, traffic.is_aboard)
    invariant every departure in departures { departure.call < call }
    invariant is_possible(deck, shunting, departures) and are_straightest(deck, departures)
    invariant every past in 0..call {
      every id in 0..deck.vehicles.size { times_ashore(deck, departures, past, id) <= 1 }
    }

    invariant are_reloaded(deck, departures, reloadings)
      and are_clear_back(deck, departures, reloadings)
    invariant are_needed(deck, shunting, departures)
    invariant are_explained(deck, departures, blocked)
    invariant strandings.size == call and are_strandings(deck, shunting, departures, strandings)
    invariant every entry in blocked { 0 <= port_of(deck, entry.vehicle) < call }

    invariant every past in 0..call {
      any arrival: Traffic {
        arrival.shows(deck)
          and arrival.is_aboard == aboard_after(deck, departures, past - 1)
          and all_but_the_trapped(
            deck,
            past,
            arrival.is_aboard,
            choose_shunts(deck, past, arrival, may_shunt),
            departures,
          )
      }
    }

    arrived = copy traffic
    spec (earlier, on_arrival) = (departures, traffic.is_aboard)
    is_shunted = choose_shunts(deck, call, traffic, may_shunt)
    unload(deck, call, is_shunted, priority, edit departures, edit traffic)
    prove every id in 0..deck.vehicles.size {
      if traffic.is_aboard[id] { is_trapped(deck, call, on_arrival, is_shunted, id) }
    }

    prove all_but_the_trapped(deck, call, on_arrival, is_shunted, departures) by {
      no_order_does_better(deck, on_arrival, departures, call, is_shunted)
    }

    prove every past in 0..=call {
      aboard_after(deck, departures, past - 1) == aboard_after(deck, earlier, past - 1)
    }

    prove every departure in departures {
      if port_of(deck, departure.vehicle) != departure.call {
        is_needed(deck, shunting, departures, departure)
      }
    } by {
      if departure.call == call {
        is_needed_if_it_frees(deck, shunting, on_arrival, is_shunted, departures, departure)
      }
    }

    reload(deck, call, departures, edit reloadings, edit traffic)

    // Every shunt is back, so only this port's vehicles have come or gone.
    prove every id in 0..deck.vehicles.size {
      port_of(deck, id) == call or traffic.is_aboard[id] == on_arrival[id]
    }

    prove aboard_after(deck, departures, call) == traffic.is_aboard
    prove every order: List<Departure> {
      if is_possible(deck, shunting, order) {
        has_kept_up(deck, traffic.is_aboard, order, call + 1)
      }
    } by {
      no_order_does_better(deck, on_arrival, order, call, may_shunt)
    }

    newly_blocked = left_behind(deck, call, traffic)
    prove leaves_the_trapped(deck, call, on_arrival, may_shunt, traffic.is_aboard) by {
      stays_trapped(deck, call, on_arrival, is_shunted, may_shunt)
    }

    strandings.push(
      find_stranding(deck, call, arrived, shunting, newly_blocked, proof_only(traffic.is_aboard))
    )
    blocked.append(newly_blocked)
  }

  Voyage { departures, reloadings, blocked, strandings }
}

// Going lane by lane never changes which vehicles are unloaded, shunted or blocked, at any port.
pub proof fn lanes_change_only_the_order(
  deck: Deck,
  shunting: Shunting,
  usual: Voyage,
  by_lane: Voyage,
) {
  require usual == plan_voyage(deck, shunting, :by_distance)
  require by_lane == plan_voyage(deck, shunting, :by_lane)

  claim every call in 0..deck.ports.size {
    every id in 0..deck.vehicles.size {
      times_at(by_lane.departures, call, id) == times_at(usual.departures, call, id)
    }
  }

  claim every id in 0..deck.vehicles.size {
    times_blocked(by_lane.blocked, id) == times_blocked(usual.blocked, id)
  }

  prove every id in 0..deck.vehicles.size {
    times_unloaded(deck, by_lane.departures, id) == times_unloaded(deck, usual.departures, id)
  }

  prove every call in 0..deck.ports.size {
    aboard_after(deck, by_lane.departures, call - 1)
      == aboard_after(deck, usual.departures, call - 1)
  }

  prove every a: Traffic, b: Traffic {
    if a.shows(deck) and b.shows(deck) and a.is_aboard == b.is_aboard { identical(a, b) }
  } by {
    is_settled_by_whats_aboard(deck, a, b)
  }
}

fn permissions(deck: Deck, shunting: Shunting) -> List<Bool> {
  List.filled_by(deck.vehicles.size, id => shunting.allows(id))
}

// Drives off every vehicle that can leave at this call. A departure never blocks another vehicle,
// so trying them all until none can go unloads as many as any order would.
fn unload(
  deck: Deck,
  call: Size,
  is_shunted: [Bool],
  priority: Priority,
  edit departures: List<Departure>,
  edit traffic: Traffic,
) {
  proved require accounts_for(deck, departures, call, traffic.is_aboard)
  proved require is_workable(deck, departures), is_in_port_order(departures)
  proved require every departure in departures { departure.call <= call }
  proved require traffic.shows(deck), are_straightest(deck, departures)
  claim traffic.shows(deck) and are_straightest(deck, departures)
  claim is_jam(deck, call, old traffic.is_aboard, is_shunted, traffic.is_aboard)
  claim accounts_for(deck, departures, call, traffic.is_aboard)
  claim is_workable(deck, departures) and is_in_port_order(departures)
  claim every departure in departures { departure.call <= call }
  claim differ_only_at(old departures, departures, call)
    and (old departures).is_prefix_of(departures)
  claim every departure in departures[(old departures).size..] {
    departure.call == call and may_leave(deck, call, is_shunted, departure.vehicle)
  }

  queue = line_up(deck, call, is_shunted, priority)
  loop {
    gone_before = departures.size
    for at, id in queue {
      invariant is_workable(deck, departures)
        and accounts_for(deck, departures, call, traffic.is_aboard)
      invariant departures.size > gone_before or every tried in queue[..at] {
        if traffic.is_aboard[tried] { is_stuck(deck, traffic.is_aboard, call, tried) }
      }

      if not traffic.is_aboard[id] { continue }
      route = clear_route(deck, traffic, call, id) else continue
      if not is_safe_route(deck, traffic.is_aboard, call, id, route) {
        panic("the search found an unsafe route")
      }

      departures.push(Departure { vehicle: id, call, route })
      traffic.remove(deck, id)
    }

    if departures.size == gone_before { return }
  }
}

// Backs this call's shunts in again, last off, first on. Each then finds only vehicles aboard that
// were there as it left, so its route is still clear.
fn reload(
  deck: Deck,
  call: Size,
  departures: [Departure],
  edit reloadings: List<Departure>,
  edit traffic: Traffic,
) {
  proved require traffic.shows(deck), accounts_for(deck, departures, call, traffic.is_aboard)
  proved require is_workable(deck, departures), are_clear_back(deck, departures, reloadings)
  proved require every back in reloadings { back.call < call and departures.has(back) }
  claim are_clear_back(deck, departures, reloadings)
    and differ_only_at(old reloadings, reloadings, call)
  claim every back in reloadings { departures.has(back) }
  claim has_reloaded(deck, departures, call, reloadings)
  claim traffic.shows(deck) and every id in 0..deck.vehicles.size {
    traffic.is_aboard[id]
      == ((old traffic.is_aboard)[id]
        or (port_of(deck, id) != call and times_at(departures, call, id) > 0))
  }

  for turn, departure in reverse departures {
    invariant has_reloaded(deck, departures[turn..], call, reloadings)
    invariant traffic.shows(deck) and every id in 0..deck.vehicles.size {
      traffic.is_aboard[id]
        == ((old traffic.is_aboard)[id]
          or (port_of(deck, id) != call and times_at(departures[turn..], call, id) > 0))
    }

    if departure.call == call and departure.is_shunt(deck) {
      proof is_still_clear(deck, departures, turn, reloadings)
      reloadings.push(departure)
      traffic.put_back(deck, departure.vehicle)
    }
  }
}

// Returns the vehicles that may leave at this call, in the order that they're tried.
fn line_up(deck: Deck, call: Size, is_shunted: [Bool], priority: Priority) -> List<VehicleId> {
  claim every id in result {
    id < deck.vehicles.size and may_leave(deck, call, is_shunted, id)
  }

  claim every id in 0..deck.vehicles.size {
    if may_leave(deck, call, is_shunted, id) { result.has(id) }
  }

  var ids = List<VehicleId>()
  for id, vehicle in deck.vehicles {
    if vehicle.destination == call or is_shunted[id] { ids.push(id) }
  }

  ramp_end = deck.ports[call].ramp_end
  ids.sort_by(id => -ramp_end.step() * deck.vehicles[id].area.nose(ramp_end))

  // The sort is stable, so each lane's vehicles stay nearest the ramp first.
  if priority is :by_lane { ids.sort_by(id => deck.vehicles[id].area.top) }
  ids
}

fn left_behind(deck: Deck, call: Size, traffic: Traffic) -> List<Blocked> {
  proved require traffic.shows(deck)
  claim every entry in result {
    port_of(deck, entry.vehicle) == call
      and is_cause(deck, traffic.is_aboard, entry.vehicle, entry.cause)
  }

  claim every id in 0..deck.vehicles.size {
    times_blocked(result, id)
      == if traffic.is_aboard[id] and port_of(deck, id) == call { 1 } else { 0 }
  }

  var blocked = List<Blocked>()
  for id, vehicle in deck.vehicles {
    invariant every other in 0..deck.vehicles.size {
      times_blocked(blocked, other)
        == if other < id and traffic.is_aboard[other] and port_of(deck, other) == call {
          1
        } else {
          0
        }
    }

    if vehicle.destination == call and traffic.is_aboard[id] {
      blocked.push(Blocked { vehicle: id, cause: find_cause(deck, traffic, id) })
    }
  }

  blocked
}
