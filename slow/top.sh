#!/bin/sh
# However large N is, `top` stays under 2 GB, whatever takes the memory. It takes some minutes. From
# an empty folder, run it with the built program in $PROGRAM.
set -eu
helpers=$(dirname "$0")/../test/helpers
. "$helpers/run.sh"
. "$helpers/checks.sh"
. "$helpers/shapes.sh"
. "$helpers/tied_shapes.sh"

# Asks for $1 models of the file `tree`, and only counts the `rows`.
rank() {
  run_through 'wc -l' top tree -n "$1"
  rows=$(($(cat out) - 1))
  echo "$peak KB"
}

ranks_all() {
  rank "$1"
  [ "$code" -eq 0 ]
  [ "$rows" -eq "$1" ]
}

stops_early() {
  rank 999999999
  ran_out_of_room "$rows"
}

echo "the most candidates, and dropping half of them when they have nearly all the room"
left_behind 5000 > tree
stops_early
ranks_all 12300000

echo "candidates, after ties have taken their share"
for tied in 'nested 19' 'one_condition 2400'; do
  $tied | sed -n '/^define/p' > tree
  echo "choice tied [no: 0.999, yes: 0.001 [$($tied | sed '/^define/d')]]" >> tree
  left_behind 5000 >> tree
  stops_early
done

echo "ten million rows of 30 choices"
flat 30 > tree
ranks_all 10000000
