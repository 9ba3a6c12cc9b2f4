#!/bin/sh
# Ranks the models of large trees with the built program, $PROGRAM.
set -eu
helpers=$(dirname "$0")/helpers
. "$helpers/run.sh"
. "$helpers/checks.sh"
. "$helpers/shapes.sh"

echo "a large N gives the same first rows, within 2 GB"
flat 10000 > tree
"$PROGRAM" top tree -n 200 > expected
run_through 'head -n 201' top tree -n 1000000
cmp out expected

echo "on drawn trees, memory follows the rows that have been printed, and not those asked for"
for seed in 1 2 3; do
  { echo "$fault_and_one_use"; varied $((seed * seed * 200)) "$seed"; } > tree
  run top tree -n 400
  mv out expected
  needed=$peak
  run_through 'head -n 401' top tree -n 999999999
  cmp out expected
  echo "seed $seed: $peak KB, against $needed KB"
  [ "$peak" -le $((needed + 30000)) ]
done

echo "10,000 choices under one alternative are ranked in seconds, as they are by themselves"
flat 10000 > tree
{ echo source=smoothed; "$PROGRAM" top tree -n 9 | sed '1d; s/.*\t/source=faults /'; } > expected
echo "choice source [faults: 0.6 [$(flat 10000)], smoothed: 0.4]" > tree
timeout 30 "$PROGRAM" top tree > out
tail -n +2 out | cut -f 4 | cmp - expected

echo "drawn choices take about as long to rank, however they're nested"
for seed in 1 2 3; do
  many=$(varied 3000 "$seed")
  echo "$fault_and_one_use $many" > tree
  run top tree -n 30
  alone=$ticks
  for nested in \
      "choice s [x: 0.6 [$many], y: 0.4]" \
      "choice s [x: 0.1, y: 0.9 [choice t [x: 0.7 [$many], y: 0.3]]]" \
      "choice s $halves choice t when s = y [x: 1 [$many]]" \
      "define all [$many] choice s [x: 0.3 [use all], y: 0.3, z: 0.4 [use all as n]]"; do
    echo "$fault_and_one_use $nested" > tree
    run top tree -n 30
    took_about "$alone"
  done
done

echo "when there's no room to go on, it stops after a whole row, and says how many there were"
left_behind 1000 "$(flat 10000)" > tree
run top tree -n 999999999
rows=$(($(wc -l < out) - 1))
ran_out_of_room "$rows"
[ "$rows" -eq 46924 ]
awk -v rows="$rows" 'BEGIN {
  for (i = 0; i < rows; i++) print "a=" int(i / 1000) + 1 " b=" i % 1000 + 1 " rare=no"
}' > expected
tail -n +2 out | cut -f 4 | cmp - expected
