# Writes the moves of ten whole games to 1.moves ... 10.moves, for the seeds 1 to 10. It's the load
# that the game is tuned on. Run it as `sh load.sh PROGRAM`, in an empty folder.
set -eu

sh "$(dirname "$0")/suspects.sh" "$1" > suspects

for seed in 1 2 3 4 5 6 7 8 9 10; do
  # A stride of 17 takes the ten games through all 50 suspects three times.
  awk -v seed="$seed" '
    { name[NR - 1] = $0 }
    END { for (i = 0; i < 15; i++) print "search", name[(15 * seed + i) * 17 % NR] }
  ' suspects > aims

  # As the help advises, one search tries the top of the column, and one keeps a result's start.
  "$1" --seed "$seed" < aims | awk '
    /> search/ { cell = $NF }
    /^ 1  / {
      if (tests % 3 == 0) print (tests ? "next\nboard" : "board")
      top = substr(cell, 1, 1) (substr(cell, 2, 1) == "0" ? "7" : "F") (++tests % 2 ? "FF" : "F")
      print "search", cell
      print "search", cell, "?", top
      print "search", cell, substr($2, 1, 2 + tests % 3), substr($4, 1, 3)
      print "trace 1\ntest 1\nfix", cell
    }
    END { print "ship" }' > "$seed.moves"
done
