#!/bin/sh
# With --shunt, a packed deck of 500 cars in ten lanes, with three ports mixed at random, takes ten
# seconds at most, and so it does with --by-lane too. Open lines and cars of different lengths give
# the most routes to try.
set -eu
. "$(dirname "$0")/decks.sh"

# Leaves out the directions and the order of the lines, but keeps each with its port.
without_order() {
  awk '/, by ramp / { port++ } { sub(/(straight ahead|to lane .*)$/, ""); print port, $0 }' "$1" |
    sort
}

for paint in - :; do
  for lengths in 1 3; do
    mixed_deck 10 3 "$lengths" "$paint" wide > mixed.deck

    # The limit is on processor time, so that a busy machine doesn't fail the test.
    (ulimit -t 10; exec "$PROGRAM" --shunt mixed.deck) > out

    # Each car is unloaded once, and each shunt is reloaded.
    awk '/straight ahead|at column/ && !/shunt: / { print substr($1, 2) }' out | sort -n > unloaded
    seq 500 | diff - unloaded
    shunts=$(grep -c 'shunt: ' out)
    [ "$(grep -c '  for [A-Z]*$' out)" = "$shunts" ]
    [ "$(tail -n 1 out)" = "500 vehicles: 500 unloaded, 0 blocked, $shunts shunts" ]

    (ulimit -t 10; exec "$PROGRAM" --shunt --by-lane mixed.deck) > by_lane
    without_order out > usual
    without_order by_lane | diff usual -
  done
done
