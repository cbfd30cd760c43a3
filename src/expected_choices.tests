// The shunts and the kept vehicles that the model would choose at a port. Each choice is also
// checked against the rule that it's there to meet.
import ./model {
  as_ints, blockers_of, check_cause, count_unloaded, departure_order, drop_shunts, frees_all,
  kept_to_list, shuntable, stranded_among,
}
import ./random_decks { Sample }
import ./search { find_cause }
import ./sketch { read_sketch }
import ./traffic { Traffic }
import ./voyage { Shunting }

pub fn expected_shunts(drawn: Sample, call: Int, aboard: [Int], shunting: Shunting) -> List<Int> {
  :on(kept) = shunting else return []
  all = shuntable(drawn, call, aboard, as_ints(kept))
  shunted = drop_shunts(drawn, call, aboard, all, unaided_blockers(drawn, call, aboard))

  // As many are unloaded as with every shunt, and fewer with any one left out.
  most = count_unloaded(drawn, call, aboard, all)
  expect count_unloaded(drawn, call, aboard, shunted) == most
  for id in shunted {
    expect count_unloaded(drawn, call, aboard, shunted.filter(other => other != id)) < most
  }

  shunted
}

// Returns the blockers that are named if nothing is shunted at this call. The model leaves the
// choice between equally good routes open, so this asks the search, and checks what it says.
fn unaided_blockers(drawn: Sample, call: Int, on_arrival: [Int]) -> List<Int> {
  unloaded = departure_order(drawn, call, on_arrival)
  aboard = on_arrival.filter(id => not unloaded.has(id))
  deck = read_sketch(drawn.sketch())
  var traffic = Traffic(deck)
  for id in 0..drawn.vehicles.size {
    if not aboard.has(id) { traffic.remove(deck, id) }
  }

  aboard.filter(id => drawn.vehicles[id].call == call).flat_map(id => {
    cause = find_cause(deck, traffic, Size(id))
    check_cause(drawn, id, aboard, cause)
    blockers_of(cause)
  })
}

// Returns the stranded, and the kept vehicles that strand them. `named` has this call's blockers.
pub fn expected_stranding(
  drawn: Sample,
  call: Int,
  aboard: [Int],
  shunting: Shunting,
  blocked: [Int],
  named: [Int],
) -> (List<Int>, List<Int>) {
  :on(ids) = shunting else return ([], [])
  kept = as_ints(ids)
  stranded = stranded_among(drawn, call, aboard, blocked)
  listed = kept_to_list(drawn, call, aboard, kept, stranded, named)

  // Shunting those that are listed would free all the stranded, but not with any one still kept.
  permitted = aboard.filter(id => listed.has(id) or not kept.has(id))
  expect frees_all(drawn, call, aboard, permitted, stranded)
  for id in listed {
    expect not frees_all(drawn, call, aboard, permitted.filter(other => other != id), stranded)
  }

  expect listed.is_empty() == stranded.is_empty()
  (stranded, listed)
}
