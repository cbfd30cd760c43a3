// Tries out a port's unloading with different shunts, to find which of them are needed. Both the
// shunts (shunts.stet) and the kept vehicles that strand others (strandings.stet) are chosen so.
part of voyage

// Says for each vehicle whether it could be a shunt at this call, if it weren't kept.
fn aboard_for_other_ports(deck: Deck, call: Size, traffic: Traffic) -> List<Bool> {
  List.filled_by(deck.vehicles.size, id => {
    traffic.is_aboard[id] and deck.vehicles[id].destination != call
  })
}

// The route that each vehicle last took in a port's rehearsals, or none if it has yet to get off.
// It's usually still clear in the next rehearsal, and is quicker to check than to find.
type RouteCache { last_taken: List<Route?> }

fn RouteCache.new(deck: Deck) -> RouteCache {
  RouteCache { last_taken: List.filled(deck.vehicles.size, none) }
}

// Whether the vehicle has any clear route.
fn RouteCache.finds_a_way(
  edit self,
  deck: Deck,
  traffic: Traffic,
  call: Size,
  id: VehicleId,
) -> Bool {
  proved require traffic.shows(deck)
  claim result == not is_stuck(deck, traffic.is_aboard, call, id)

  if @last_taken[id] is some(route) and is_safe_route(deck, traffic.is_aboard, call, id, route) {
    return true
  }

  found = clear_route(deck, traffic, call, id) else return false
  @last_taken[id] = found
  true
}

// Returns what's left aboard once this port's vehicles and the shunted ones have left, if they can.
//
// `unload` has a loop like this one, but it has to search at every turn, since the crew is given
// the straightest route. A port may have hundreds of rehearsals, which only ask who gets off. So
// here any clear route will do, and no departure is recorded.
fn rehearse(
  deck: Deck,
  call: Size,
  on_arrival: Traffic,
  is_shunted: [Bool],
  edit routes: RouteCache,
) -> Traffic {
  proved require on_arrival.shows(deck)
  claim result.shows(deck) and every id in 0..deck.vehicles.size {
    result.is_aboard[id] == is_trapped(deck, call, on_arrival.is_aboard, is_shunted, id)
  }

  var traffic = copy on_arrival

  // Every order leaves the same vehicles aboard, so a rehearsal needn't follow the crew's.
  queue = line_up(deck, call, is_shunted, :by_distance)
  loop {
    invariant traffic.shows(deck) and is_within(traffic.is_aboard, on_arrival.is_aboard)
    invariant every jam: List<Bool> {
      if is_jam(deck, call, on_arrival.is_aboard, is_shunted, jam) {
        is_within(jam, traffic.is_aboard)
      }
    }

    var has_moved = false
    for at, id in queue {
      invariant has_moved or every tried in queue[..at] {
        if traffic.is_aboard[tried] { is_stuck(deck, traffic.is_aboard, call, tried) }
      }

      if not traffic.is_aboard[id] { continue }
      if not routes.finds_a_way(deck, traffic, call, id) { continue }

      // A route that's clear of all that's aboard is clear of any jam among them, so it's in none.
      prove every jam: List<Bool> {
        if is_within(jam, traffic.is_aboard) { not is_stuck(deck, jam, call, id) }
      }

      traffic.remove(deck, id)
      has_moved = true
    }

    prove has_moved or is_jam(deck, call, on_arrival.is_aboard, is_shunted, traffic.is_aboard)
    if not has_moved { return traffic }
  }
}

// Returns every vehicle, from the highest number down, except that those which are named as
// blockers come last. So they're the least likely to be dropped.
fn blockers_last(deck: Deck, blocked: [Blocked]) -> List<VehicleId> {
  claim every id in 0..deck.vehicles.size { result.has(id) }

  var named = Set<VehicleId>()
  for entry in blocked {
    if entry.cause is :behind(blockers) { named.extend(blockers) }
  }

  List.filled_by(deck.vehicles.size, id => Size(id)).sorted_by(id => (named.has(id), -id))
}

// Goes through `order` once, and drops each shunt that could stay put, with no fewer unloaded.
fn drop_needless(
  deck: Deck,
  call: Size,
  traffic: Traffic,
  order: [VehicleId],
  edit is_shunted: [Bool],
  edit routes: RouteCache,
) {
  proved require traffic.shows(deck), is_shunted.size == deck.vehicles.size
  claim has_dropped_needless(deck, call, traffic.is_aboard, order, old is_shunted, is_shunted)

  best = rehearse(deck, call, traffic, is_shunted, edit routes)
  for at, id in order {
    // Dropping a shunt frees no vehicle, so one that was needed stays so, and one pass is enough.
    invariant every other in 0..deck.vehicles.size {
      if is_shunted[other] and order[..at].has(other) {
        traps_without(deck, call, traffic.is_aboard, is_shunted, other, best.is_aboard)
      }
    }

    invariant every own in 0..deck.vehicles.size {
      if port_of(deck, own) == call and is_trapped(deck, call, traffic.is_aboard, is_shunted, own) {
        best.is_aboard[own]
      }
    }

    if not is_shunted[id] { continue }

    is_shunted[id] = false
    trial = rehearse(deck, call, traffic, is_shunted, edit routes)
    if unloads_fewer(deck, call, trial, best) { is_shunted[id] = true }
  }

  // All that get off at best still do, so a shunt that one of them needs really frees it.
  prove every id in 0..deck.vehicles.size {
    if order.has(id) and is_shunted[id] {
      frees_another(deck, call, traffic.is_aboard, is_shunted, id)
    }
  }
}

// Whether one of this port's vehicles is still aboard after `trial`, but not after `best`.
fn unloads_fewer(deck: Deck, call: Size, trial: Traffic, best: Traffic) -> Bool {
  claim result == any id in 0..deck.vehicles.size {
    port_of(deck, id) == call
      and trial.is_aboard.get(id) == true
      and best.is_aboard.get(id) == false
  }

  for id, vehicle in deck.vehicles {
    if vehicle.destination == call and trial.is_aboard[id] and not best.is_aboard[id] {
      return true
    }
  }

  false
}

// This affects only the speed. Each batch costs one rehearsal of the whole deck, but a larger batch
// holds up more vehicles, which are rehearsed again for each of its members. On the decks of
// test/keep_speed.sh, 16 and 32 are about equally quick, and 4 or 64 can take half as long again.
const usual_batch_size = 16

// Drops just what `drop_needless` would. Stranded vehicles stay aboard, so with many kept, every
// port has a full deck to rehearse. But a vehicle that can leave with a whole batch in place
// needn't be rehearsed again for each in that batch.
fn drop_in_batches(
  deck: Deck,
  call: Size,
  traffic: Traffic,
  order: [VehicleId],
  edit is_shunted: [Bool],
  edit routes: RouteCache,
  batch_size: Int = usual_batch_size,
) {
  proved require traffic.shows(deck), is_shunted.size == deck.vehicles.size
  claim has_dropped_needless(deck, call, traffic.is_aboard, order, old is_shunted, is_shunted)

  var done = 0
  while done < order.size {
    // The batches so far have dropped their needless shunts, as one pass over them would have.
    invariant has_dropped_needless(
      deck,
      call,
      traffic.is_aboard,
      order[..done],
      old is_shunted,
      is_shunted,
    )

    batch = order[done..].first_items(batch_size)
    others = List.filled_by(deck.vehicles.size, id => is_shunted[id] and not batch.has(id))
    held_up = rehearse(deck, call, traffic, others, edit routes)
    spec before = is_shunted
    drop_needless(deck, call, held_up, batch, edit is_shunted, edit routes)
    proof drops_the_same_later(
      deck, call, traffic.is_aboard, others, held_up.is_aboard, batch, before, is_shunted,
    )
    proof drops_add_up(
      deck,
      call,
      traffic.is_aboard,
      order[..done],
      batch,
      old is_shunted,
      before,
      is_shunted,
    )
    done += batch.size
  }
}
