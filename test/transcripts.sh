#!/bin/sh
# Replays each game in transcripts/ at full size, and checks every byte of it. A transcript has its
# moves after the prompts, and its options on the last line.
set -eu

for transcript in "$(dirname "$0")"/transcripts/*.txt; do
  sed -n 's/^day [1-5], [^>]*> //p' "$transcript" > moves
  options=$(sed -n '$s/.* start with //p' "$transcript")
  "$PROGRAM" $options < moves > played
  diff -u "$transcript" played
done
