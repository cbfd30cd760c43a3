// Why dropping shunts in batches is sound.
part of voyage

// Driving off all that a few shunts free doesn't change which vehicles more shunts leave trapped.
proof fn traps_the_same_later(
  deck: Deck,
  call: Int,
  on_arrival: [Bool],
  few: [Bool],
  held_up: [Bool],
  many: [Bool],
) {
  require is_within(few, many), held_up.size == on_arrival.size
  require every id in 0..held_up.size { held_up[id] == is_trapped(deck, call, on_arrival, few, id) }
  claim every id: Int {
    is_trapped(deck, call, held_up, many, id) == is_trapped(deck, call, on_arrival, many, id)
  }

  prove is_within(held_up, on_arrival)
  prove every jam: List<Bool> {
    if is_jam(deck, call, on_arrival, many, jam) {
      is_jam(deck, call, on_arrival, few, jam) and is_jam(deck, call, held_up, many, jam)
    }
  }

  prove every jam: List<Bool> {
    if is_jam(deck, call, held_up, many, jam) { is_jam(deck, call, on_arrival, many, jam) }
  }
}

proof fn drops_the_same_later(
  deck: Deck,
  call: Int,
  on_arrival: [Bool],
  others: [Bool],
  held_up: [Bool],
  batch: [VehicleId],
  before: [Bool],
  after: [Bool],
) {
  require held_up.size == on_arrival.size, others.size == before.size
  require every id in 0..others.size { others[id] == (before[id] and not batch.has(id)) }
  require every id in 0..held_up.size {
    held_up[id] == is_trapped(deck, call, on_arrival, others, id)
  }

  require has_dropped_needless(deck, call, held_up, batch, before, after)
  claim has_dropped_needless(deck, call, on_arrival, batch, before, after)

  traps_the_same_later(deck, call, on_arrival, others, held_up, before)
  traps_the_same_later(deck, call, on_arrival, others, held_up, after)
  prove every id in 0..after.size {
    if batch.has(id) and after[id] { frees_another(deck, call, on_arrival, after, id) }
  } by {
    traps_the_same_later(deck, call, on_arrival, others, held_up, after.with_item_at(id, false))
  }
}

proof fn drops_add_up(
  deck: Deck,
  call: Int,
  on_arrival: [Bool],
  earlier: [VehicleId],
  batch: [VehicleId],
  at_first: [Bool],
  before: [Bool],
  after: [Bool],
) {
  require has_dropped_needless(deck, call, on_arrival, earlier, at_first, before)
  require has_dropped_needless(deck, call, on_arrival, batch, before, after)
  claim has_dropped_needless(deck, call, on_arrival, earlier + batch, at_first, after)

  prove every id in 0..after.size {
    if earlier.has(id) and after[id] { frees_another(deck, call, on_arrival, after, id) }
  } by {
    stays_trapped(
      deck,
      call,
      on_arrival,
      after.with_item_at(id, false),
      before.with_item_at(id, false),
    )
  }
}
