# The pieces of large trees, and the plain shapes.

halves='[x: 0.5, y: 0.5]'

# Prints a line of text for each number from 1 to $1, with that number in place of &.
repeat() { seq "$1" | sed "s|.*|$2|"; }

# Each of the $1 times $1 heaviest models leaves a light one waiting, which has the choices $2.
left_behind() {
  echo "choice a [$(repeat "$1" "&: 1/$1")] choice b [$(repeat "$1" "&: 1/$1")]"
  echo "choice rare [no: 0.9, yes: 0.1 [${2-}]]"
}

# So many independent choices.
flat() { repeat "$1" 'choice c& [lo: 0.185, mid: 0.63, hi: 0.185]'; }

# So many independent choices and uses of `fault`, whose widths and weights the seed $2 draws. Their
# names start with $3.
varied() {
  awk -v count="$1" -v seed="$2" -v name="${3-v}" "$draw"'
    BEGIN {
      for (i = 1; i <= count; i++) {
        if (below(4) < seed % 3) { print "use fault as " name i; continue }
        printf "choice %s%d [", name, i
        left = 1000
        for (k = 1 + below(3); k > 0; k--) {
          share = 1 + below(300)
          left -= share
          printf "a%d: %d/1000, ", k, share
        }
        print "z: " left "/1000]"
      }
    }'
}

# For awk, whose own random numbers differ between machines.
draw='function below(n) { state = (state * 16807 + seed * 7919) % 2147483647; return state % n }'

# Goes before a tree that may use `fault`. It has one use, as an unused subtree is refused.
fault_and_one_use='define fault [choice r [s: 0.713, c: 0.287] choice m when r = c [lo: 0.37, hi: 0.63]]
use fault'

# The choice f0, and $1 more that each depend on the one before. $2 may give their alternatives.
chain() {
  echo "choice f0 ${2-$halves}"
  seq "$1" | awk -v rest="${2-$halves}" '{ print "choice f" $1 " when f" $1 - 1 " = x " rest }'
}
