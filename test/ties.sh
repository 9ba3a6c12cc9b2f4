#!/bin/sh
# However conditions tie a tree's choices together, the built program, $PROGRAM, answers or refuses
# it within 2 GB.
set -eu
helpers=$(dirname "$0")/helpers
. "$helpers/run.sh"
. "$helpers/checks.sh"
. "$helpers/shapes.sh"
. "$helpers/tied_shapes.sh"

nested 30 > tree
refused 'f[0-9]*/dip\|f[0-9]*/rate\|deformation' count tree
nested 16 > tree
answered 43112257
reordered 30 > tree
answered 205892205836473

echo "ties that grow with the square, or double"
tested_last 30 > tree
refused 'f[0-9]*\|s[0-9]*\|last' check tree
one_condition 6000 > tree
refused 'f[0-9]*\|last' top tree
one_condition 2000 > tree
run check tree
[ "$(cat out)" = ok ]

echo "every command gives the same refusal"
labeled 20000 > tree
refused 'n[0-9]*/s' check tree
mv err expected
for command in 'count tree' 'show tree 1' 'list tree' 'top tree' 'sample tree -n 1' \
    'prune tree f1=x'; do
  refused 'n[0-9]*/s' $command
  cmp err expected
done

echo "prune doesn't print a tree that's too tied to be read again"
held_open 14 > tree
run check tree
[ "$(cat out)" = ok ]
run prune tree z=r
[ "$code" -eq 2 ]
[ ! -s out ]
grep -q "^logictree: can't remove z=r: .*tied together" err
