#!/bin/sh
# Printing a model mustn't take time for each alternative that it doesn't take. Each command here
# needs under a second, and would need minutes if it did.
set -eu
. "$(dirname "$0")/helpers/shapes.sh"

width=50000

# Prints a choice's alternatives, from 1 to $width, each followed by $1.
wide() { echo '['; repeat "$width" "&: 1/$width ${1-}"; echo ']'; }

# The models of each tree weigh the same, so `top` has to print just what `list` does. $1 has the
# choices of each model, in order.
try_rows() {
  count=$(wc -l < "$1")
  timeout 30 "$PROGRAM" list tree > listed
  tail -n +2 listed | cut -f 4 | cmp - "$1"
  timeout 30 "$PROGRAM" top tree -n $((count)) > ranked
  cmp listed ranked
}

echo "a wide choice before another"
echo "choice w $(wide) choice a $halves" > tree
repeat "$width" 'w=& a=x\nw=& a=y' > expected
try_rows expected

echo "a wide choice after another"
echo "choice a $halves choice w $(wide)" > tree
for a in x y; do repeat "$width" "a=$a w=&"; done > expected
try_rows expected

echo "a wide choice in a subtree, under a condition"
echo "define s [choice w when /a = x $(wide)] choice a [x: 1 [use s as n]]" > tree
repeat "$width" 'a=x n/w=&' > expected
try_rows expected

echo "a wide choice with a choice under each alternative"
echo "choice w $(wide '[choice a [x: 1]]')" > tree
repeat "$width" 'w=& a=x' > expected
try_rows expected

echo "the heaviest models, which all pass over a wide choice's light alternatives"
light=$(repeat "$width" "&: 1/$((2 * width))")
echo "choice w $(wide) choice a [$light usual: 0.5]" > tree
repeat "$width" 'w=& a=usual' > expected
timeout 30 "$PROGRAM" top tree -n "$width" > ranked
tail -n +2 ranked | cut -f 4 | cmp - expected
