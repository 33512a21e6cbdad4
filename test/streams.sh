#!/bin/sh
# Checks the built program's exit codes when its standard streams don't work.
set -eu

# Runs the program with one kind of broken output, and expects an exit code and a line that says why.
expect_exit() {
  wanted=$1 output=$2
  shift 2
  code=0
  case $output in
    full) "$PROGRAM" "$@" < /dev/null > /dev/full 2> said || code=$? ;;
    closed) "$PROGRAM" "$@" < /dev/null >&- 2> said || code=$? ;;
    unread) "$PROGRAM" "$@" < /dev/null >&4 2> said || code=$? ;;
  esac
  if [ "$code" != "$wanted" ] || [ "$(wc -l < said)" != 1 ] || ! grep -q '^divider-recall: ' said; then
    echo "$* with $output output exited with $code, not $wanted, and said: $(cat said)"
    exit 1
  fi
}

# Descriptor 4 is a pipe whose reader has gone.
mkfifo pipe
exec 3<> pipe 4> pipe 3<&-

for output in full closed unread; do
  expect_exit 1 $output --help
  expect_exit 1 $output -h
  expect_exit 1 $output --seed 7 --hard --help
  expect_exit 1 $output --seed 7
  expect_exit 1 $output --hard
  expect_exit 2 $output --seed x
done
