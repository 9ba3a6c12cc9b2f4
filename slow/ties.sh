#!/bin/sh
# Each way that a tie can take memory, at a size that would take far more than 2 GB. It takes some
# minutes. From an empty folder, run it with the built program in $PROGRAM.
set -eu
helpers=$(dirname "$0")/../test/helpers
. "$helpers/run.sh"
. "$helpers/checks.sh"
. "$helpers/shapes.sh"
. "$helpers/tied_shapes.sh"

# Every tree starts with a choice that isn't tied, and mustn't be blamed.
try_shape() {
  echo "$1 $2"
  { echo "choice untied $halves"; "$@"; } > tree
  refused '[^u][^ ]*' count tree
}

try_shape nested 30
try_shape shared 30
try_shape shared 30 "[x: 0.5 $(repeat 200 'a&: 1/400')]"
try_shape shared 30 "[x: 0.5 [choice e [x: 1 [$(repeat 40000 "choice i& $halves")]]] y: 0.5]"
try_shape shared 17 "[x: 0.5 [choice e [x: 1 [$(repeat 80000 "choice i& $halves")]]] y: 0.5]"
try_shape shared 20 "[x: 0.5 [$(repeat 5000 "choice i& $halves")] y: 0.5]"
try_shape tested_last 30
try_shape one_condition 6000
try_shape one_condition 2000 "$(repeat 1000 f | tr -d '\n')"
try_shape one_condition 2000 f "$(repeat 20 not | tr '\n' ' ')"
try_shape deeply_nested 50000
try_shape labeled 20000
try_shape wrapped 50000
try_shape beside_each_level 50000
try_shape one_for_each 15000
try_shape chain 40000

echo "trees that took under 500 MB before there was a limit"
nested 18 > tree
answered 387682633
chain 14000 > tree
answered 14002
one_for_each 5000 > tree
run check tree
[ "$(cat out)" = ok ]

echo "top needs a weight for each case, which may be far longer than its count"
long_weights 17 > tree
run top tree -n 1
[ "$code" -eq 0 ]
[ "$(wc -l < out)" -eq 2 ]
