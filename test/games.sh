#!/bin/sh
# Plays ten whole games at full size, and checks every byte of them against what the game printed
# before it was tuned. If a rule or a message is changed on purpose, the checksum has to change too.
set -eu

sh "$(dirname "$0")/load.sh" "$PROGRAM"
for seed in 1 2 3 4 5 6 7 8 9 10; do "$PROGRAM" --seed "$seed" < "$seed.moves"; done > played

[ "$(grep -c '> search' played)" = 450 ]
sum=$(cksum < played)
[ "$sum" = "4081488410 372020" ] || { echo "the games have changed: their checksum is $sum"; exit 1; }
