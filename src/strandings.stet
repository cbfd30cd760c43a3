// Finds the vehicles that are blocked only because others are kept, and the kept ones to blame.
// It's all rehearsal, so no kept vehicle moves.
part of voyage

// `blocked` has the vehicles that this call leaves behind, and `traffic` is the deck on arrival.
fn find_stranding(
  deck: Deck,
  call: Size,
  traffic: Traffic,
  shunting: Shunting,
  blocked: [Blocked],
) -> Stranding {
  proved require traffic.shows(deck)

  :on(kept) = shunting else return Stranding {}
  if kept.is_empty() or blocked.is_empty() { return Stranding {} }

  var is_shunted = List.filled_by(deck.vehicles.size, id => {
    traffic.is_aboard[id] and deck.vehicles[id].destination != call
  })

  var routes = List.filled(deck.vehicles.size, Route())
  best = rehearse(deck, call, traffic, is_shunted, edit routes)
  stranded = blocked.map(entry => entry.vehicle).filter(id => not best.is_aboard[id])
  if stranded.is_empty() { return Stranding {} }

  // The port's other vehicles get off with every kept one in place, or don't with none. So to
  // unload no fewer is to free all the stranded.
  order = blockers_last(deck, blocked).filter(id => is_shunted[id] and kept.has(id))
  drop_in_batches(deck, call, traffic, order, edit is_shunted, edit routes)
  Stranding { stranded, kept: order.filter(id => is_shunted[id]).sorted() }
}

// Drops just what `drop_needless` would. Stranded vehicles stay aboard, so with many kept, every
// port has a full deck to rehearse. But a vehicle that can leave with a whole batch in place
// needn't be rehearsed again for each in that batch.
fn drop_in_batches(
  deck: Deck,
  call: Size,
  traffic: Traffic,
  order: [VehicleId],
  edit is_shunted: [Bool],
  edit routes: [Route],
  batch_size: Int = 16,
) {
  proved require traffic.shows(deck), is_shunted.size == deck.vehicles.size
  claim has_dropped_needless(deck, call, traffic.is_aboard, order, old is_shunted, is_shunted)

  var done = 0
  while done < order.size {
    invariant 0 <= done <= order.size
    invariant has_dropped_needless(
      deck,
      call,
      traffic.is_aboard,
      order[..done],
      old is_shunted,
      is_shunted,
    )

    batch = order[done..].first_items(batch_size)
    others = List.filled_by(deck.vehicles.size, id => is_shunted[id] and not batch.has(id))
    held_up = rehearse(deck, call, traffic, others, edit routes)
    spec before = is_shunted
    drop_needless(deck, call, held_up, batch, edit is_shunted, edit routes)
    proof drops_the_same_later(
      deck, call, traffic.is_aboard, others, held_up.is_aboard, batch, before, is_shunted,
    )
    proof drops_add_up(
      deck,
      call,
      traffic.is_aboard,
      order[..done],
      batch,
      old is_shunted,
      before,
      is_shunted,
    )
    prove order[..done] + batch == order[..done + batch.size]
    done += batch.size
  }
}
