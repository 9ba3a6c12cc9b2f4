#!/bin/sh
# Runs every command of the built program, $PROGRAM, on large trees of several shapes.
set -eu
. "$(dirname "$0")/helpers/shapes.sh"

# Checks a tree's count, and its count without f0=x. The last model has to be found too.
try_tree() {
  [ "$("$PROGRAM" check "$1")" = ok ]
  [ "$("$PROGRAM" count "$1")" = "$2" ]
  "$PROGRAM" show "$1" "$2" > out
  grep -q "^model $2 of $2," out
  "$PROGRAM" list "$1" --from "$2" > out
  [ "$(cut -f 1 out | tail -n +2)" = "$2" ]
  "$PROGRAM" top "$1" > out
  [ "$(wc -l < out)" -eq 11 ]
  "$PROGRAM" sample "$1" -n 20 > out
  [ "$(awk 'NR > 1 { draws += $2 } END { print draws }' out)" -eq 20 ]
  "$PROGRAM" sample "$1" -n 20 --tally > out
  [ "$(awk '/^f0=/ { draws += $4 } END { print draws }' out)" -eq 20 ]
  "$PROGRAM" prune "$1" f0=x > pruned
  [ "$("$PROGRAM" count pruned)" = "$3" ]
}

zeros() { repeat "$1" 0 | tr -d '\n'; }

fifths='[a: 0.1, b: 0.1, c: 0.2, d: 0.2, e: 0.4]'

echo "10,000 independent choices"
{
  echo "choice f0 $halves"
  repeat 4999 "choice f& $halves"
  repeat 5000 "choice d& $fifths"
} > flat
try_tree flat "1$(zeros 5000)" "5$(zeros 4999)"

echo "a chain of 1,000 conditions"
chain 1000 > chain
try_tree chain 1002 1

echo "100,000 alternatives"
{ echo 'choice f0 [x: 0.00001'; repeat 99999 'x&: 0.00001'; echo ']'; } > wide
try_tree wide 100000 99999
timeout 30 "$PROGRAM" list wide > out
[ "$(wc -l < out)" -eq 100001 ]

echo "the deepest nesting, around the deepest condition"
{
  echo "choice f0 $halves"
  repeat 2000 'choice c& [x: 0.5, y: 0.5 ['
  echo 'choice last when'
  repeat 2000 'f0 = y and (f0 = x or'
  echo 'f0 = y'
  repeat 2000 ')'
  echo "$halves"
  repeat 2000 ']]'
} > deep
try_tree deep 4003 2002

# Prints three subtrees. s0 has one choice, and the others each nest $1 around the one before.
layers() {
  echo "define s0 [choice core $halves]"
  for n in 1 2; do
    echo "define s$n ["
    repeat "$1" "choice c$n.& [x: 1 ["
    echo "use s$((n - 1))"
    repeat "$1" ']]'
    echo ']'
  done
}

echo "subtrees that are only too deep together are refused, and any that fit can be pruned"
for top in 'a0: 1/3 [use s0], a1: 1/3 [use s1], a2: 1/3 [use s2]' \
    'a2: 1/3 [use s2], a1: 1/3 [use s1], a0: 1/3 [use s0]'; do
  { layers 1500; echo "choice r [$top]"; } > layered
  "$PROGRAM" check layered 2> out && exit 1
  [ "$(cat out)" = 'layered:4506:1: this is nested more than 2000 levels deep' ]

  { layers 998; echo "choice r [$top]"; } > layered
  "$PROGRAM" prune layered r=a1 > pruned
  [ "$("$PROGRAM" count pruned)" = 4 ]
done

echo "a list that could never finish starts at once, and stops when its reader does"
[ "$("$PROGRAM" list flat | head -n 3 | cut -f 1 | tr '\n' ' ')" = 'model 1 2 ' ]

echo "a pruned tree that can't be written isn't taken for a success"
if [ -w /dev/full ]; then
  code=0
  "$PROGRAM" prune chain f0=x > /dev/full 2> out || code=$?
  [ "$code" -eq 101 ]
  grep -q '^logictree: output was lost' out
fi
