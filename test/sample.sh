#!/bin/sh
# Draws large samples with the built program, $PROGRAM.
set -eu
helpers=$(dirname "$0")/helpers
. "$helpers/run.sh"
. "$helpers/checks.sh"
. "$helpers/shapes.sh"
. "$helpers/tied_shapes.sh"

# Adds up the column $1 of `out`, over the rows that match $2.
total() { awk -F '\t' "NR > 1 && /${2-.}/ { sum += \$$1 } END { print sum }" out; }

sampled() {
  run sample tree "$@"
  [ "$code" -eq 0 ]
}

echo "10,000 draws from 2,000 choices, grouped by fault"
reordered 1000 > tree
sampled -n 10000
[ "$(total 2)" -eq 10000 ]
slow_slips=$(total 2 'f1000\/rate=low')
tail -n 1 out | cut -f 1,4 > last
"$PROGRAM" list tree --from "$(cut -f 1 last)" -n 1 | tail -n 1 | cut -f 1,4 | cmp - last
sampled -n 10000 --tally
[ "$(grep -c '/dip=shallow.0\.4.0\.4.4000$' out)" -eq 1000 ]
[ "$(total 4 'f1000\/rate=low')" -eq "$slow_slips" ]

echo "a million draws from that tree are refused"
run sample tree -n 1000000
[ "$code" -eq 2 ]
[ ! -s out ]
grep -q "wouldn't fit in 2 GB" err

echo "a million draws from a small one"
reordered 2 > tree
sampled -n 1000000 --tally
[ "$(total 4 'f1\/dip=steep')" -eq 600000 ]

echo "a wide subtree under each of a wide choice's alternatives takes no time for each pair"
echo "define s [choice b [$(repeat 50000 '&: 1/50000')]]" > tree
echo "choice a [$(repeat 50000 '&: 1/50000 [use s]')]" >> tree
timeout 30 "$PROGRAM" sample tree -n 100000 > out
[ "$(total 2)" -eq 100000 ]
timeout 30 "$PROGRAM" sample tree -n 100000 --tally > out
[ "$(grep -c '^b=[0-9]*.2e-5.0\.00002.[0-9]*$' out)" -eq 50000 ]

echo "100 draws from 100,000 choices take seconds"
flat 100000 > tree
timeout 45 "$PROGRAM" sample tree -n 100 > out
[ "$(total 2 'c100000=mid')" -eq 63 ]

echo "on drawn trees, the time follows the draws times the choices"
seed=0
for around in '%s' 'choice s [x: 0.9 [%s], y: 0.1]' "choice s $halves choice t when s = y [x: 1 [%s]]"; do
  seed=$((seed + 1))
  printf "%s $around" "$fault_and_one_use" "$(varied 500 $seed)" > tree
  sampled -n 6000
  few=$ticks
  printf "%s $around" "$fault_and_one_use" "$(varied 60000 $seed)" > tree
  sampled -n 50
  took_about "$few"
done
