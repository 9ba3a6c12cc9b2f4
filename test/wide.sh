#!/bin/sh
# Counts trees that have very wide choices with the built program, $PROGRAM.
set -eu
helpers=$(dirname "$0")/helpers
. "$helpers/run.sh"
. "$helpers/checks.sh"
. "$helpers/shapes.sh"

equal() { repeat "$1" "a&: 1/$1 ${2-}"; }

echo "a condition on half of 100,000 alternatives"
echo "choice r [$(equal 100000)] choice m when $(repeat 49999 'r = a& or') r = a50000 $halves" > tree
[ "$(timeout 15 "$PROGRAM" count tree)" = 150000 ]

echo "a wide choice with a condition on another"
echo "choice r [$(equal 50000)] choice s when not r = a1 [$(equal 50000)]" > tree
[ "$(timeout 15 "$PROGRAM" count tree)" = 2499950001 ]

# Prints a condition on the $1 alternatives of r, which the seed $2 draws. It picks some in runs, and
# writes each run in one of several ways. The file `picked` gets the number of them.
drawn_condition() {
  awk -v width="$1" -v seed="$2" "$draw"'
    BEGIN {
      split("( ;not (not ;(g = x or g = y) and (;not not (", starts, ";")
      split(" or ; and not ; or ; or not not ", joints, ";")
      for (i = 1; i <= width; i++) {
        if (below(3) == 0) continue
        if (!picked++ || below(2000) == 0) {
          way = 1 + below(4)
          printf "%s", (picked > 1 ? ") or " : "") starts[way]
        } else printf "%s", joints[way]
        print "r = a" i
      }
      print ")"
      print picked > "picked"
    }'
}

echo "drawn conditions on a wide choice add little to the time, wherever they are"
width=20000
for seed in 1 2 3 4 5 6 7 8; do
  condition=$(drawn_condition $width "$seed")
  later=$((seed % 2 ? width : 3))
  models=$((2 * (width + $(cat picked) * (later - 1))))
  under=
  if [ $((seed / 2 % 2)) -eq 1 ]; then
    under="[choice k $halves choice j when k = x $halves]"
    models=$((3 * models))
  fi

  around='%s'
  if [ "$seed" -gt 4 ]; then around='choice outer [x: 1 [%s]]'; fi
  before="choice r [$(equal $width "$under")] choice g $halves"
  printf "%s $around" "$before" "choice m [$(equal $later)]" > tree
  run count tree
  plain=$ticks
  printf "%s $around" "$before" "choice m when $condition [$(equal $later)]" > tree
  answered $models
  took_about "$plain"
done

echo "100,000 alternatives whose ratios all have different denominators"
ratios=$(seq 99999 | awk '{ printf "a%d: 1/%.0f\n", $1, $1 * ($1 + 1) }')
echo "choice r [$ratios z: 1/100000]" > tree
answered 100000

echo "100,000 alternatives, with 100,000 choices under the first"
echo "choice r [first: 1/100000 [$(flat 100000)] $(repeat 99999 'a&: 1/100000')]" > tree
run count tree
[ "$code" -eq 0 ]
[ "$("$PROGRAM" list tree --from "$(cat out)" | tail -n +2 | cut -f 4)" = r=a99999 ]

echo "top on 100,000 alternatives that all lead to one long weight"
echo "choice r [$(equal 100000)] choice m when not r = a1 [x: 1 [$(flat 15000)]]" > tree
run top tree -n 3
[ "$code" -eq 0 ]
[ "$(tail -n +2 out | cut -f 4 | cut -d ' ' -f 1 | tr '\n' ' ')" = 'r=a1 r=a2 r=a3 ' ]

# Prints $1 alternatives in an order that the seed $2 draws, as it does their weights: the gaps in a
# falling row of unit fractions. Three of them use the subtree s.
drawn_alternatives() {
  awk -v width="$1" -v seed="$2" "$draw"'
    BEGIN {
      low = 1
      for (i = 1; i < width; i++) {
        high = low + 1 + below(seed)
        place = seed % 2 ? below(width) : i
        printf "%d a%d: %d/%.0f %s\n", place, i, high - low, low * high, i <= 3 ? "[use s]" : ""
        low = high
      }
      print width " z: 1/" low
    }' | sort -n | cut -d ' ' -f 2-
}

echo "on drawn wide choices, memory follows the number of choices and alternatives"
for seed in 1 2 3; do
  nested=$((seed * 3000))
  echo "$fault_and_one_use define s [$(varied $nested "$seed")]" > tree
  echo "choice w [$(drawn_alternatives $width "$seed")]" >> tree
  for command in 'count tree' 'list tree -n 3' 'top tree' 'prune tree w=a2'; do
    run $command
    echo "seed $seed, $command: $peak KB"
    [ "$code" -eq 0 ]
    [ "$peak" -le $((2 * width + 6 * nested)) ]
  done
done
