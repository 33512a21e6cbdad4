#!/bin/sh
# Plays whole games with the built program, $PROGRAM, at full size. It runs in an empty folder.
set -eu

expect_text() {
  grep -qF -- "$2" "$1" || { echo "expected '$2' in $1, but got: $(cat "$1")"; exit 1; }
}

# With no moves, the chip ships with every blank, and four million divisions price the recall.
timeout 10 "$PROGRAM" --seed 7 < /dev/null > lost
[ "$(grep -c MISSED lost)" = 5 ]
[ "$(grep -c ' 1,000,000 ' lost)" = 4 ]
expect_text lost 'Recall: 5 new masks'

# Each revealed division fails on the bench, and fixing them all leaves no customer a wrong answer.
awk '/MISSED/ { print "test", $3, $5; print "fix", $1; if (++n == 3) print "next" }' lost > moves
timeout 10 "$PROGRAM" --seed 7 < moves > won
[ "$(grep -c '^FAIL' won)" = 5 ]
[ "$(grep -c ' 1,000,000  *0  *0  *\$0$' won)" = 4 ]
expect_text won 'No recall.'

# A game with no seed names its own, and that replays it exactly, searches and recall included.
printf 'search B8+30\ntest 1\nnext\nsearch D0-37 EA\ntrace 1\n\377\033 junk\nship\n' > moves
timeout 10 "$PROGRAM" < moves > first
seed=$(sed -n 's/^DIVIDER RECALL, seed //p' first)
timeout 10 "$PROGRAM" --seed "$seed" < moves > second
diff first second
expect_text first "That isn't a command."

# Each reply comes before the next line is needed, even if part of that line has arrived.
mkfifo typed
timeout 20 "$PROGRAM" --seed 7 < typed > live &
exec 3> typed
printf 'search B8+30\ntra' >&3
timeout 10 sh -c 'until grep -q "at step" live; do sleep 0.01; done'
printf 'ce 1\nsearch B8+30\n' >&3
exec 3>&-
wait $!
printf 'search B8+30\ntrace 1\nsearch B8+30' | "$PROGRAM" --seed 7 | diff live -

# A file of several batches is played in order, up to the line that ships.
awk 'BEGIN { for (i = 0; i < 700; i++) print (i == 600 ? "ship" : i % 50 ? "# " i : "s 80+20") }' \
  > moves
timeout 20 "$PROGRAM" --seed 7 < moves > long
sed -n 's/^day 1, 3 tests left> //p' long > echoed
head -n 601 moves | diff - echoed
grep -v -e '^#' moves | "$PROGRAM" --seed 7 | grep 'at step' > short
grep 'at step' long | diff short -
