#!/bin/sh
# Checks that the short game in README.md runs as it's shown there.
set -eu

sed -n '/^```$/,/^```$/p' "$(dirname "$0")/../README.md" | grep -v '^```$' > shown
sed -n 's/^day [1-5], [^>]*> //p' shown > moves
[ -s moves ]
"$PROGRAM" --seed 7 < moves | sed -n '/^Day 1\./,$p' > played
head -n "$(wc -l < shown)" played | diff -u shown -
