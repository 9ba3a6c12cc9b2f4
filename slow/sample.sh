#!/bin/sh
# The largest sample that the limit allows stays under 2 GB, whatever takes the memory. It takes
# some minutes. From an empty folder, run it with the built program in $PROGRAM.
set -eu
helpers=$(dirname "$0")/../test/helpers
. "$helpers/run.sh"
. "$helpers/shapes.sh"
. "$helpers/tied_shapes.sh"

# Tallies as many draws as there's room for, less $1 for the weights, from the tree that follows.
try_shape() {
  spare=$1
  shift
  echo "$1 $2"
  "$@" > tree
  run sample tree -n 1000000
  [ "$code" -eq 2 ]
  run sample tree -n $(($(sed 's/.*room for \([0-9]*\) draws/\1/' err) - spare)) --tally
  [ "$code" -eq 0 ]
}

independent() { repeat "$1" "choice i& $halves"; }
nested_and_independent() { nested "$1"; independent 400; }

try_shape 0 independent 500
try_shape 0 independent 800000
try_shape 0 labeled 1000
try_shape 2000 nested_and_independent 19

echo "a tally needs a weight for each choice, which may be far longer than its count"
long="[x: 0.$(repeat 100 7 | tr -d '\n')7, y: 0.$(repeat 100 2 | tr -d '\n')3]"
chain 8000 "$long" > tree
run sample tree -n 1 --tally
[ "$code" -eq 2 ]
[ ! -s out ]
grep -q "exact weights wouldn't fit" err
