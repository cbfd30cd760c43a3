// What it means to have dropped the needless shunts, and why dropping them in batches is sound.
part of voyage

// Whether leaving out one shunt would trap a vehicle for this port that isn't in `aboard_at_best`.
spec fn traps_without(
  deck: Deck,
  call: Int,
  on_arrival: [Bool],
  is_shunted: [Bool],
  shunt: Int,
  aboard_at_best: [Bool],
) -> Bool {
  0 <= shunt < is_shunted.size and any id in 0..deck.vehicles.size {
    port_of(deck, id) == call
      and aboard_at_best.get(id) == false
      and is_trapped(deck, call, on_arrival, is_shunted.with_item_at(shunt, false), id)
  }
}

// Whether a vehicle for this port gets off with all the shunts, but is trapped without this one.
spec fn frees_another(
  deck: Deck,
  call: Int,
  on_arrival: [Bool],
  is_shunted: [Bool],
  shunt: Int,
) -> Bool {
  0 <= shunt < is_shunted.size and any id in 0..deck.vehicles.size {
    port_of(deck, id) == call
      and not is_trapped(deck, call, on_arrival, is_shunted, id)
      and is_trapped(deck, call, on_arrival, is_shunted.with_item_at(shunt, false), id)
  }
}

// Whether `after` unloads as many as `before`, and has just those of the tried shunts that it
// needs.
spec fn has_dropped_needless(
  deck: Deck,
  call: Int,
  on_arrival: [Bool],
  tried: [VehicleId],
  before: [Bool],
  after: [Bool],
) -> Bool {
  after.size == deck.vehicles.size
    and is_within(after, before)
    and every id in 0..deck.vehicles.size {
      (tried.has(id) or after[id] == before[id])
        and (if tried.has(id) and after[id] { frees_another(deck, call, on_arrival, after, id) })
        and if port_of(deck, id) == call and is_trapped(deck, call, on_arrival, after, id) {
          is_trapped(deck, call, on_arrival, before, id)
        }
    }
}

// Driving off all that a few shunts free doesn't change which vehicles more shunts leave trapped.
proof fn traps_the_same_later(
  deck: Deck,
  call: Int,
  on_arrival: [Bool],
  few: [Bool],
  held_up: [Bool],
  many: [Bool],
) {
  require is_within(few, many), held_up.size == on_arrival.size
  require every id in 0..held_up.size { held_up[id] == is_trapped(deck, call, on_arrival, few, id) }
  claim every id: Int {
    is_trapped(deck, call, held_up, many, id) == is_trapped(deck, call, on_arrival, many, id)
  }

  prove is_within(held_up, on_arrival)
}

proof fn drops_the_same_later(
  deck: Deck,
  call: Int,
  on_arrival: [Bool],
  others: [Bool],
  held_up: [Bool],
  batch: [VehicleId],
  before: [Bool],
  after: [Bool],
) {
  require held_up.size == on_arrival.size, others.size == before.size
  require every id in 0..others.size { others[id] == (before[id] and not batch.has(id)) }
  require every id in 0..held_up.size {
    held_up[id] == is_trapped(deck, call, on_arrival, others, id)
  }

  require has_dropped_needless(deck, call, held_up, batch, before, after)
  claim has_dropped_needless(deck, call, on_arrival, batch, before, after)

  traps_the_same_later(deck, call, on_arrival, others, held_up, before)
  traps_the_same_later(deck, call, on_arrival, others, held_up, after)
  prove every id in 0..after.size {
    if batch.has(id) and after[id] { frees_another(deck, call, on_arrival, after, id) }
  } by {
    traps_the_same_later(deck, call, on_arrival, others, held_up, after.with_item_at(id, false))
  }
}

// Dropping a shunt frees no vehicle, so one that an earlier batch needed stays needed.
proof fn drops_add_up(
  deck: Deck,
  call: Int,
  on_arrival: [Bool],
  earlier: [VehicleId],
  batch: [VehicleId],
  at_first: [Bool],
  before: [Bool],
  after: [Bool],
) {
  require has_dropped_needless(deck, call, on_arrival, earlier, at_first, before)
  require has_dropped_needless(deck, call, on_arrival, batch, before, after)
  claim has_dropped_needless(deck, call, on_arrival, earlier + batch, at_first, after)
}
