#!/bin/sh
# Plays ten whole games at full size, and checks every byte of them against a checksum, so that no
# reply changes by accident. If a rule or a message is changed on purpose, the checksum changes too.
set -eu

sh "$(dirname "$0")/load.sh" "$PROGRAM"
for seed in 1 2 3 4 5 6 7 8 9 10; do "$PROGRAM" --seed "$seed" < "$seed.moves"; done > played

[ "$(grep -c '> search' played)" = 450 ]
sum=$(cksum < played)
[ "$sum" = "3194459274 375970" ] || { echo "the games' checksum is now $sum"; exit 1; }

# These searches are unlike the load's: every try ties, or none changes anything, or the cell is off
# the table or in its middle.
for search in '80+8 900000' 'F8+63' '80-64' 'A0-1 ? A00000' '80+0' 'B8+31 800BF6 BFFFFC' \
  'C8-17 ?F?F?F ??0?0'; do
  echo "search $search"
done | "$PROGRAM" --seed 18446744073709551615 > unusual
[ "$(cksum < unusual)" = "4207589451 2896" ] || { echo "these have changed:"; cat unusual; exit 1; }
