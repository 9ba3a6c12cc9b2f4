#!/bin/sh
# However conditions tie a tree's choices together, the built program, $PROGRAM, answers or refuses
# it within 2 GB.
set -eu
. "$(dirname "$0")/shapes.sh"

nested 30 > tree
refused 'f[0-9]*/dip\|f[0-9]*/rate\|deformation' count tree
nested 16 > tree
answered 43112257
reordered 30 > tree
answered 205892205836473
