# Prints the name of each suspect on the board, one to a line. Run it as `sh suspects.sh PROGRAM`.
set -eu

echo board | "$1" --seed 1 | awk '
  /^  [89A-F][08] / { for (i = 2; i <= NF; i++) if ($i ~ /^[+-]/) print $1 $i }'
