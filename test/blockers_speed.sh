#!/bin/sh
# A packed deck of 500 cars takes two seconds at most. The fewer its lanes, the more blockers each
# car has, and every one has to be shown to be needed.
set -eu
. "$(dirname "$0")/decks.sh"

for lanes in 1 2 10; do
  # The cars are all for Turku, except that the one at the front of each lane is for Helsinki.
  cars=$((500 / lanes))
  barred_deck "$lanes" "$cars" "$cars" > packed.deck

  # The limit is on processor time, so that a busy machine doesn't fail the test.
  code=0
  (ulimit -t 2; exec "$PROGRAM" packed.deck) > out || code=$?
  [ "$code" = 1 ] || { echo "in $lanes lanes: expected exit code 1, but got $code"; exit 1; }
  [ "$(tail -n 1 out)" = "500 vehicles: $lanes unloaded, $((500 - lanes)) blocked" ]

  # The first car needs every other in its lane moved.
  awk '$1 == "#1"' out | grep -o '#[0-9]*' | tr -d '#' | sort -n > named
  seq "$cars" | diff - named
done
