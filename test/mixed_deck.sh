#!/bin/sh
# With --shunt, a packed deck of 500 cars in ten lanes, with three ports mixed at random, takes ten
# seconds at most, and so it does with --by-lane too. Open lines and cars of different lengths give
# the most routes to try.
set -eu

# Leaves out the directions and the order of the lines, but keeps each with its port.
without_order() {
  awk '/, by ramp / { port++ } { sub(/(straight ahead|to lane .*)$/, ""); print port, $0 }' "$1" |
    sort
}

for paint in - :; do
  for lengths in 1 3; do
    awk -v paint="$paint" -v lengths="$lengths" '
      function below(n) { seed = seed * 16807 % 2147483647; return seed % n }
      BEGIN {
        seed = 1
        split("MHQ TKU HEL", codes, " ")
        for (n = 1; n <= 3; n++) print "port " codes[n] " via ramp 1"

        width = 50 * (5 + lengths)
        for (column = 1; column <= width; column++) {
          hull = hull "#"
          line = line paint
        }
        print "#" hull "#"
        for (n = 1; n <= 10; n++) {
          lane = ""
          for (car = 1; car <= 50; car++) {
            lane = lane "[" codes[1 + below(3)] substr("==", 1, below(lengths)) ">."
          }
          while (length(lane) < width) lane = lane "."
          if (n > 1) print "#" line "1"
          print "#" lane "1"
        }
        print "#" hull "#"
      }' > mixed.deck

    # The limit is on processor time, so that a busy machine doesn't fail the test.
    (ulimit -t 10; exec "$PROGRAM" --shunt mixed.deck) > out

    # Each car is unloaded once, and each shunt is reloaded.
    awk '/straight ahead|at column/ && !/shunt: / { print substr($1, 2) }' out | sort -n > unloaded
    seq 500 | diff - unloaded
    shunts=$(grep -c 'shunt: ' out)
    [ "$(grep -c '  for [A-Z]*$' out)" = "$shunts" ]
    [ "$(tail -n 1 out)" = "500 vehicles: 500 unloaded, 0 blocked, $shunts shunts" ]

    (ulimit -t 10; exec "$PROGRAM" --shunt --by-lane mixed.deck) > by_lane
    without_order out > usual
    without_order by_lane | diff usual -
  done
done
