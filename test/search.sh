#!/bin/sh
# Checks that a player can reach every suspect with the full search, by following the game's advice
# to try divisors at the very top of the column. All fifty searches get 30 seconds between them.
set -eu

sh "$(dirname "$0")/suspects.sh" "$PROGRAM" | awk '
  { print "search", $1, "?", substr($1, 1, 1) (substr($1, 2, 1) == "0" ? "7" : "F") "FF" }' > moves
[ "$(grep -c search moves)" = 50 ]

timeout 30 "$PROGRAM" --seed 1 < moves > out
hits=$(grep -c '^ 1  .* hit at step' out)
[ "$hits" = 50 ] || { echo "only $hits suspects were reached"; cat out; exit 1; }
