// Why the order in which vehicles are tried never changes which of them drive off.
part of voyage

// Whether the vehicles that drive off are just those that can, with the shunts that are chosen for
// the deck on arrival. That choice isn't told the order.
spec fn follows_from_arrival(deck: Deck, shunting: Shunting, visit: Visit) -> Bool {
  any arrival: Traffic {
    arrival.shows(deck)
      and arrival.is_aboard == visit.on_arrival
      and choose_shunts(deck, visit.call, arrival, shunting) returns _
      and all_but_the_trapped(
        deck,
        visit.call,
        visit.on_arrival,
        choose_shunts(deck, visit.call, arrival, shunting),
        visit.departures,
      )
  }
}

spec fn follow_from_arrivals(deck: Deck, shunting: Shunting, voyage: [Visit]) -> Bool {
  every visit in voyage { follows_from_arrival(deck, shunting, visit) }
}

// Two voyages that reach a port with the same vehicles aboard drive the same ones off there, and so
// reach the next port alike too.
proof fn sail_alike(deck: Deck, shunting: Shunting, one: [Visit], other: [Visit], call: Int) {
  require 0 <= call < one.size == other.size
  require are_right_visits(deck, shunting, one), are_right_visits(deck, shunting, other)
  require follow_from_arrivals(deck, shunting, one), follow_from_arrivals(deck, shunting, other)
  claim aboard_on_sailing(deck, one[call]) == aboard_on_sailing(deck, other[call])
  claim every id in 0..deck.vehicles.size {
    times_at(one[call].departures, call, id) == times_at(other[call].departures, call, id)
  }

  if call > 0 { sail_alike(deck, shunting, one, other, call - 1) }
  prove one[call].on_arrival == other[call].on_arrival
  prove every a: Traffic, b: Traffic {
    if a.shows(deck) and b.shows(deck) and a.is_aboard == b.is_aboard { identical(a, b) }
  } by {
    is_settled_by_whats_aboard(deck, a, b)
  }
}

proof fn depart_alike(deck: Deck, shunting: Shunting, one: [Visit], other: [Visit]) {
  require one.size == other.size
  require are_right_visits(deck, shunting, one), are_right_visits(deck, shunting, other)
  require follow_from_arrivals(deck, shunting, one), follow_from_arrivals(deck, shunting, other)
  claim every call in 0..one.size {
    every id in 0..deck.vehicles.size {
      times_at(all_departures(one), call, id) == times_at(all_departures(other), call, id)
    }
  } by {
    sail_alike(deck, shunting, one, other, call)
  }

  visits_add_up(deck, shunting, one)
  visits_add_up(deck, shunting, other)
}
