#!/bin/sh
# Runs the built program on a deck several times the size of the largest ferry's: 20 lanes of 100
# cars. Every lane line is open from end to end, which gives the search the most to do.
set -eu
. "$(dirname "$0")/decks.sh"

# The cars are all for Turku, except that a row of cars for Helsinki stands across the middle.
barred_deck 20 100 50 > full.deck

code=0
"$PROGRAM" full.deck > out || code=$?
[ "$code" = 1 ]
[ "$(tail -n 1 out)" = '2,000 vehicles: 1,020 unloaded, 980 blocked' ]

numbers() { awk '$1 ~ /^#[0-9]+$/ { print substr($1, 2) }'; }

# A car has room for three digits, so the blockers with four are listed with their places.
sed -n '/^  Unnumbered blockers$/,/^$/p' out | numbers > unnumbered
seq 1050 100 1950 | diff - unnumbered

# Otherwise each vehicle is listed once, and each blocked one is behind a car for Helsinki.
sed '/^  Unnumbered blockers$/,/^$/d' out | numbers | sort -n > listed
seq 2000 | diff - listed
[ "$(grep -c 'blocked by #[0-9]* (for Helsinki)' out)" = 980 ]
