#!/bin/sh
# Ranks the models of large trees with the built program, $PROGRAM.
set -eu
. "$(dirname "$0")/shapes.sh"

echo "a large N gives the same first rows, within 2 GB"
flat 10000 > tree
"$PROGRAM" top tree -n 200 > expected
run_for_rows 200 top tree -n 1000000
cmp out expected
