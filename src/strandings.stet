// Finds the vehicles that are blocked only because others are kept, and the kept ones to blame.
// It's all rehearsal, so no kept vehicle moves.
part of voyage

// `blocked` has the vehicles that this call leaves behind, and `traffic` is the deck on arrival.
// `on_sailing` says which vehicles are aboard as the ferry sails.
fn find_stranding(
  deck: Deck,
  call: Size,
  traffic: Traffic,
  shunting: Shunting,
  blocked: [Blocked],
  on_sailing: ProofOnly<List<Bool>>,
) -> Stranding {
  proved require traffic.shows(deck)
  proved require leaves_the_trapped(
    deck,
    call,
    traffic.is_aboard,
    permissions(deck, shunting),
    on_sailing,
  )
  proved require every entry in blocked { port_of(deck, entry.vehicle) == call }
  proved require every id in 0..deck.vehicles.size {
    (times_blocked(blocked, id) > 0) == (on_sailing.get(id) == true and port_of(deck, id) == call)
  }

  claim is_stranding(deck, shunting, call, traffic.is_aboard, on_sailing, result)

  :on(kept) = shunting else return Stranding {}
  prove permissions(deck, shunting) == shuntable_with(deck, kept, [])
  if kept.is_empty() or blocked.is_empty() {
    proof names_the_stranded(deck, call, traffic.is_aboard, on_sailing, kept, [])
    return Stranding {}
  }

  var is_shunted = aboard_for_other_ports(deck, call, traffic)
  spec all = is_shunted
  proof stays_trapped(deck, call, traffic.is_aboard, all, shuntable_with(deck, [], []))
  proof stays_trapped(deck, call, traffic.is_aboard, shuntable_with(deck, [], []), all)

  var routes = RouteCache(deck)
  best = rehearse(deck, call, traffic, is_shunted, edit routes)
  stranded = blocked.map(entry => entry.vehicle).filter(id => not best.is_aboard[id])
  proof names_the_stranded(deck, call, traffic.is_aboard, on_sailing, kept, stranded)
  if stranded.is_empty() { return Stranding {} }

  // Only the stranded depend on a kept vehicle's moving, so to unload no fewer is to free them all.
  order = blockers_last(deck, blocked).filter(id => is_shunted[id] and kept.has(id))
  drop_in_batches(deck, call, traffic, order, edit is_shunted, edit routes)
  found = Stranding { stranded, kept: order.filter(id => is_shunted[id]).sorted() }
  proof names_the_kept(deck, call, traffic.is_aboard, kept, order, all, is_shunted, found)
  found
}
