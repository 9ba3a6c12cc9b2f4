#!/bin/sh
# Counts trees that have very wide choices with the built program, $PROGRAM.
set -eu
. "$(dirname "$0")/shapes.sh"

equal() { repeat "$1" "a&: 1/$1 ${2-}"; }

echo "a condition on half of 100,000 alternatives"
echo "choice r [$(equal 100000)] choice m when $(repeat 49999 'r = a& or') r = a50000 $halves" > tree
[ "$(timeout 15 "$PROGRAM" count tree)" = 150000 ]

echo "a wide choice with a condition on another"
echo "choice r [$(equal 50000)] choice s when not r = a1 [$(equal 50000)]" > tree
[ "$(timeout 15 "$PROGRAM" count tree)" = 2499950001 ]
