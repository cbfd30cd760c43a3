#!/bin/sh
# A packed deck of 500 cars takes two seconds at most. The fewer its lanes, the more blockers each
# car has, and every one has to be shown to be needed.
set -eu

for lanes in 1 2 10; do
  # The cars are all for Turku, except that the one at the front of each lane is for Helsinki.
  awk -v lanes="$lanes" 'BEGIN {
    print "port TKU Turku via ramp 1"
    print "port HEL Helsinki via ramp 1"
    for (car = 1; car <= 500 / lanes; car++) {
      hull = hull "######"
      line = line "::::::"
      lane = lane (car == 500 / lanes ? "[HEL>." : "[TKU>.")
    }
    print "#" hull "#"
    for (n = 1; n <= lanes; n++) {
      if (n > 1) print "#" line "1"
      print "#" lane "1"
    }
    print "#" hull "#"
  }' > packed.deck

  # The limit is on processor time, so that a busy machine doesn't fail the test.
  code=0
  (ulimit -t 2; exec "$PROGRAM" packed.deck) > out || code=$?
  [ "$code" = 1 ] || { echo "in $lanes lanes: expected exit code 1, but got $code"; exit 1; }
  [ "$(tail -n 1 out)" = "500 vehicles: $lanes unloaded, $((500 - lanes)) blocked" ]

  # The first car needs every other in its lane moved.
  awk '$1 == "#1"' out | grep -o '#[0-9]*' | tr -d '#' | sort -n > named
  seq $((500 / lanes)) | diff - named
done
