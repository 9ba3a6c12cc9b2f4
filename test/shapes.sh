# Large trees, and what to expect of them.

halves='[x: 0.5, y: 0.5]'

# Prints a line of text for each number from 1 to $1, with that number in place of &.
repeat() { seq "$1" | sed "s|.*|$2|"; }

# Runs a command into `out` and `err`, and sets `code`. It's killed if it's seen to hold 2 GB, so
# that a bug can't use up the machine's memory.
run() {
  "$PROGRAM" "$@" > out 2> err &
  watch "$@"
}

# Like `run`, for the command that follows $1, whose reader stops after so many rows.
run_for_rows() {
  rm -f pipe
  mkfifo pipe
  head -n $(($1 + 1)) < pipe > out &
  shift
  "$PROGRAM" "$@" > pipe 2> err &
  watch "$@"
  wait
}

# Waits for the command that was started last. Sets `peak` to the most kilobytes that it held, and
# `ticks` to the hundredths of a second that it spent on a processor.
watch() {
  peak=0
  ticks=0
  while kilobytes=$(grep -s VmRSS "/proc/$!/status" | tr -cd 0-9) && [ -n "$kilobytes" ]; do
    if [ "$kilobytes" -ge 1953125 ]; then echo "$* reached 2 GB"; kill $!; break; fi
    if [ "$kilobytes" -gt "$peak" ]; then peak=$kilobytes; fi
    if spent=$(cut -d ' ' -f 14 "/proc/$!/stat" 2> /dev/null); then ticks=$spent; fi
    sleep 0.05
  done

  code=0
  wait $! || code=$?
  cat err
}

# The last command succeeded, in about the $1 ticks that another took.
took_about() {
  echo "$ticks ticks, against $1"
  [ "$code" -eq 0 ]
  [ "$ticks" -le $((3 * $1 + 100)) ]
}

# The file `tree` has $1 models.
answered() {
  run count tree
  [ "$code" -eq 0 ]
  [ "$(cat out)" = "$1" ]
}

# The command that follows $1 is refused, at the place of a choice whose name matches $1.
refused() {
  names=$1
  shift
  run "$@"
  [ "$code" -eq 1 ]
  [ ! -s out ]
  grep -q "^tree:[0-9]*:[0-9]*: \\($names\\) .*tied together" err
  IFS=': ' read -r _ line column name _ < err
  sed -n "${line}p" tree | cut -c "$column"- | grep -q "^choice ${name##*/} "
}

# `top` stops early on the file `tree`, after so many `rows`.
out_of_room() {
  run top tree -n 999999999
  [ "$code" -eq 2 ]
  rows=$(($(wc -l < out) - 1))
  [ "$(cat err)" = "logictree: more rows wouldn't fit in 2 GB: there was room for $rows rows" ]
}

# Each of the $1 times $1 heaviest models leaves a light one waiting, which has the choices $2.
left_behind() {
  echo "choice a [$(repeat "$1" "&: 1/$1")] choice b [$(repeat "$1" "&: 1/$1")]"
  echo "choice rare [no: 0.9, yes: 0.1 [${2-}]]"
}

flat() { repeat "$1" 'choice c& [lo: 0.185, mid: 0.63, hi: 0.185]'; }

# So many independent choices and uses of `fault`, whose widths and weights the seed $2 draws. Their
# names start with $3.
varied() {
  awk -v count="$1" -v seed="$2" -v name="${3-v}" "$draw"'
    BEGIN {
      for (i = 1; i <= count; i++) {
        if (below(4) < seed % 3) { print "use fault as " name i; continue }
        printf "choice %s%d [", name, i
        left = 1000
        for (k = 1 + below(3); k > 0; k--) {
          share = 1 + below(300)
          left -= share
          printf "a%d: %d/1000, ", k, share
        }
        print "z: " left "/1000]"
      }
    }'
}

# For awk, whose own random numbers differ between machines.
draw='function below(n) { state = (state * 16807 + seed * 7919) % 2147483647; return state % n }'

# Goes before a tree that may use it.
fault='define fault [choice r [s: 0.713, c: 0.287] choice m when r = c [lo: 0.37, hi: 0.63]]
use fault'

# Some faults, and then one choice under which each gets a slip rate.
nested() {
  echo 'define fault [choice dip [steep: 0.6, shallow: 0.4]]'
  echo 'define slip [choice rate when dip = shallow [low: 0.5, high: 0.5]]'
  repeat "$1" 'use fault as f&'
  echo "choice deformation [geologic: 0.5 [$(repeat "$1" 'use slip as f&')], geodetic: 0.5]"
}

# The same choices, in the order that the refusal suggests.
reordered() {
  echo 'define fault [choice dip [steep: 0.6, shallow: 0.4]'
  echo 'choice rate when dip = shallow and /deformation = geologic [low: 0.5, high: 0.5]]'
  echo 'choice deformation [geologic: 0.5, geodetic: 0.5]'
  repeat "$1" 'use fault as f&'
}

# Some faults, then the choice $2, and then a choice for each fault that tests both.
shared() {
  repeat "$1" "choice f& $halves"
  echo "choice d ${2-$halves}"
  repeat "$1" "choice s& when f& = x and d = x $halves"
}

# Some faults, a choice that depends on each, and a last condition that tests them all.
tested_last() {
  repeat "$1" "choice f& $halves"
  repeat "$1" "choice s& when f& = x $halves"
  echo "choice last when $(repeat "$1" 'f& = x and s& = x or') f1 = y $halves"
}

# One condition on many choices. Their names start with $2, and each test with $3.
one_condition() {
  repeat "$1" "choice ${2-f}& $halves"
  echo "choice last when $(repeat "$1" "${3-} ${2-f}& = x and") ${2-f}1 = x $halves"
}

chain() {
  echo "choice f0 $halves"
  seq "$1" | awk -v h="$halves" '{ print "choice f" $1 " when f" $1 - 1 " = x " h }'
}

# A choice of many alternatives, and a later choice that each of them rules out.
one_for_each() {
  echo "choice f [$(repeat "$1" "a&: 1/$1")]"
  repeat "$1" "choice s& when not f = a& $halves"
}

# Many choices are tested from outside the 1,900 that they're nested in.
deeply_nested() {
  repeat 1900 'choice c& [x: 1 ['
  repeat "$1" "choice f& $halves"
  repeat 1900 ']]'
  repeat "$1" "choice s& when f& = x $halves"
}

# A subtree with a long condition is used under many labels.
labeled() {
  echo "define s [choice s when $(repeat 2000 '/f& = x or') /f1 = y $halves]"
  repeat 2000 "choice f& $halves"
  repeat "$1" 'use s as n&'
}

# A subtree with a long condition is inside 1,900 others.
wrapped() {
  echo "define s0 [choice last when $(repeat "$1" 'f& = x or') f1 = y $halves]"
  seq 1900 | awk '{ print "define s" $1 " [use s" $1 - 1 "]" }'
  repeat "$1" "choice f& $halves"
  echo 'use s1900'
}

# A subtree with a long condition is used beside each of 1,900 choices that are nested in each other.
beside_each_level() {
  echo "define s [choice last when $(repeat "$1" 'f& = x or') f1 = y $halves]"
  repeat "$1" "choice f& $halves"
  repeat 1900 'choice c& [x: 0.5 [use s], y: 0.5 ['
  repeat 1900 ']]'
}

# Like `nested`, with 3,000 more choices under the last one, so each model's weight is long.
long_weights() {
  repeat "$1" "choice f& $halves"
  echo "choice d [x: 1 [$(repeat "$1" "choice s& when f& = x $halves")"
  echo "choice e [x: 1 [$(repeat 3000 'choice i& [x: 0.777777, y: 0.222223]')]]]]"
}

# While z = r can keep each later choice, the last condition needn't be rewritten for each fault.
held_open() {
  long=$(repeat 3000 s | tr -d '\n')
  repeat "$1" "choice f& $halves"
  echo 'choice z [r: 0.5, other: 0.5]'
  repeat "$1" "choice $long& when z = r or f& = x $halves"
  echo "choice last when $(repeat "$1" "$long& = x or") z = other $halves"
}
