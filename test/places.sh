#!/bin/sh
# Rounds the shares of a large sample with the built program, $PROGRAM.
set -eu
helpers=$(dirname "$0")/helpers
. "$helpers/run.sh"
. "$helpers/shapes.sh"

echo "nearly a million rounded shares are above zero, and add up to one"
echo "choice a [$(repeat 5000 '&: 1/5000')] choice b [$(repeat 5000 '&: 1/5000')]" > tree
run sample tree -n 999999 --places 6
[ "$code" -eq 0 ]
tail -n +2 out | cut -f 3 > shares
[ "$(grep -c -v '^0\.00000[1-9]$' shares)" -eq 0 ]
[ "$(awk '{ sum += substr($0, 3) } END { print sum }' shares)" -eq 1000000 ]

echo "the other columns are as they are without --places"
"$PROGRAM" sample tree -n 999999 | cut -f 1,2,4 > exact
cut -f 1,2,4 out | cmp - exact
