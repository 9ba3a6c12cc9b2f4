#!/bin/sh
# However large N is, `top` stays under 2 GB, whatever takes the memory. It takes some minutes. From
# an empty folder, run it with the built program in $PROGRAM.
set -eu
helpers=$(dirname "$0")/../test/helpers
. "$helpers/run.sh"
. "$helpers/checks.sh"
. "$helpers/shapes.sh"
. "$helpers/tied_shapes.sh"

# Ranks $1 models of the file `tree`, which has to exit with $2. The rows are only counted.
try_limit() {
  rm -f pipe
  mkfifo pipe
  wc -l < pipe > lines &
  "$PROGRAM" top tree -n "$1" > pipe 2> err &
  watch top
  wait
  echo "$peak KB"
  [ "$code" -eq "$2" ]
  rows=$(($(cat lines) - 1))
  if [ "$2" -eq 0 ]; then [ "$rows" -eq "$1" ]; else grep -q "room for $rows rows" err; fi
}

echo "the most candidates, and dropping half of them when they have nearly all the room"
left_behind 5000 > tree
try_limit 999999999 2
try_limit 12300000 0

echo "candidates, after ties have taken their share"
for tied in 'nested 19' 'one_condition 2400'; do
  $tied | sed -n '/^define/p' > tree
  echo "choice tied [no: 0.999, yes: 0.001 [$($tied | sed '/^define/d')]]" >> tree
  left_behind 5000 >> tree
  try_limit 999999999 2
done

echo "ten million rows of 30 choices"
flat 30 > tree
try_limit 10000000 0
