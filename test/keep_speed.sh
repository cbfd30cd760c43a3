#!/bin/sh
# With --keep too, a packed deck of 500 cars takes ten seconds at most. It's slowest when all are
# kept, since most then stay aboard for every port, and when they have to weave to a narrow ramp.
set -eu
. "$(dirname "$0")/decks.sh"

# Prints the first port's list that has this title.
first_list() {
  awk -v title="$1" '
    /, by ramp / { port++ }
    /^$/ { on = 0 }
    $0 ~ title { on = 1 }
    on && port == 1' "$2"
}

for shape in '1 3' '10 3' '10 6'; do
  set -- $shape
  lanes=$1 ports=$2
  mixed_deck "$lanes" "$ports" 3 : narrow > kept.deck

  # The limit is on processor time, so that a busy machine doesn't fail the test.
  code=0
  (ulimit -t 10; exec "$PROGRAM" --shunt --keep "$(seq -s , 500)" kept.deck) > out || code=$?
  [ "$code" = 1 ] || { echo "for $shape: expected exit code 1, but got $code"; exit 1; }
  tail -n 1 out | grep -q ', 0 shunts$'

  # Every car faces the ramp, so all that are blocked are stranded.
  first_list '^  Blocked' out | awk 'NR > 1 { print $1 }' > blocked
  first_list '^  Kept' out | head -n 1 | grep -o '#[0-9]*' | diff blocked -

  # With a driver for each car that's listed, the first port has none blocked.
  first_list '^  Kept' out | awk 'NR > 1 { print substr($1, 2) }' > listed
  still_kept=$(seq 500 | grep -vxFf listed | paste -s -d , -)
  (ulimit -t 10; exec "$PROGRAM" --shunt --keep "$still_kept" kept.deck) > freed || [ $? = 1 ]
  head -n 1 freed | grep -q ", 0 blocked, $(grep -c . listed) shunts$"
done
