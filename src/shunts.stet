// Chooses the vehicles to shunt at one port, by rehearsing the unloading without each in turn.
part of voyage

// Says for each vehicle whether to shunt it. Starts with all that could be shunted, and drops each
// that could stay put, with no fewer unloaded.
fn choose_shunts(deck: Deck, call: Size, traffic: Traffic, shunting: Shunting) -> List<Bool> {
  proved require traffic.shows(deck)
  spec may_shunt = permissions(deck, shunting)
  claim are_well_chosen(deck, call, traffic.is_aboard, may_shunt, result)

  could_be_shunt = aboard_for_other_ports(deck, call, traffic)
  var is_shunted =
    List.filled_by(deck.vehicles.size, id => could_be_shunt[id] and shunting.allows(id))

  proof stays_trapped(deck, call, traffic.is_aboard, may_shunt, is_shunted)
  if not is_shunted.has(true) { return is_shunted }

  var routes = RouteCache(deck)
  unaided = rehearse(deck, call, traffic, List.filled(deck.vehicles.size, false), edit routes)
  order = blockers_last(deck, left_behind(deck, call, unaided))
  drop_needless(deck, call, traffic, order, edit is_shunted, edit routes)
  is_shunted
}
