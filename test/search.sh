#!/bin/sh
# Checks that a player can reach every suspect with the full search, by following the game's advice
# to try divisors at the very top of the column. All fifty searches get 30 seconds between them.
set -eu

echo board | "$PROGRAM" --seed 1 | awk '
  /^  [89A-F][08] / {
    top = substr($1, 1, 1) (substr($1, 2, 1) == "0" ? "7" : "F") "FF"
    for (i = 2; i <= NF; i++) if ($i ~ /^[+-]/) print "search", $1 $i, "?", top
  }' > moves
[ "$(grep -c search moves)" = 50 ]

timeout 30 "$PROGRAM" --seed 1 < moves > out
hits=$(grep -c '^ 1  .* hit at step' out)
[ "$hits" = 50 ] || { echo "only $hits suspects were reached"; cat out; exit 1; }
