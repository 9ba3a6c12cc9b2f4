# Large trees whose conditions tie many choices together, each in its own way. These need shapes.sh.

# Some faults, and then one choice under which each gets a slip rate.
nested() {
  echo 'define fault [choice dip [steep: 0.6, shallow: 0.4]]'
  echo 'define slip [choice rate when dip = shallow [low: 0.5, high: 0.5]]'
  repeat "$1" 'use fault as f&'
  echo "choice deformation [geologic: 0.5 [$(repeat "$1" 'use slip as f&')], geodetic: 0.5]"
}

# The same choices, in the order that the refusal suggests.
reordered() {
  echo 'define fault [choice dip [steep: 0.6, shallow: 0.4]'
  echo 'choice rate when dip = shallow and /deformation = geologic [low: 0.5, high: 0.5]]'
  echo 'choice deformation [geologic: 0.5, geodetic: 0.5]'
  repeat "$1" 'use fault as f&'
}

# Some faults, then the choice $2, and then a choice for each fault that tests both.
shared() {
  repeat "$1" "choice f& $halves"
  echo "choice d ${2-$halves}"
  repeat "$1" "choice s& when f& = x and d = x $halves"
}

# Some faults, a choice that depends on each, and a last condition that tests them all.
tested_last() {
  repeat "$1" "choice f& $halves"
  repeat "$1" "choice s& when f& = x $halves"
  echo "choice last when $(repeat "$1" 'f& = x and s& = x or') f1 = y $halves"
}

# One condition on many choices. Their names start with $2, and each test with $3.
one_condition() {
  repeat "$1" "choice ${2-f}& $halves"
  echo "choice last when $(repeat "$1" "${3-} ${2-f}& = x and") ${2-f}1 = x $halves"
}

# A choice of many alternatives, and a later choice that each of them rules out.
one_for_each() {
  echo "choice f [$(repeat "$1" "a&: 1/$1")]"
  repeat "$1" "choice s& when not f = a& $halves"
}

# Many choices are tested from outside the 1,900 that they're nested in.
deeply_nested() {
  repeat 1900 'choice c& [x: 1 ['
  repeat "$1" "choice f& $halves"
  repeat 1900 ']]'
  repeat "$1" "choice s& when f& = x $halves"
}

# A subtree with a long condition is used under many labels.
labeled() {
  echo "define s [choice s when $(repeat 2000 '/f& = x or') /f1 = y $halves]"
  repeat 2000 "choice f& $halves"
  repeat "$1" 'use s as n&'
}

# A subtree with a long condition is inside 1,900 others.
wrapped() {
  echo "define s0 [choice last when $(repeat "$1" 'f& = x or') f1 = y $halves]"
  seq 1900 | awk '{ print "define s" $1 " [use s" $1 - 1 "]" }'
  repeat "$1" "choice f& $halves"
  echo 'use s1900'
}

# A subtree with a long condition is used beside each of 1,900 choices that are nested in each other.
beside_each_level() {
  echo "define s [choice last when $(repeat "$1" 'f& = x or') f1 = y $halves]"
  repeat "$1" "choice f& $halves"
  repeat 1900 'choice c& [x: 0.5 [use s], y: 0.5 ['
  repeat 1900 ']]'
}

# Like `nested`, with 3,000 more choices under the last one, so each model's weight is long.
long_weights() {
  repeat "$1" "choice f& $halves"
  echo "choice d [x: 1 [$(repeat "$1" "choice s& when f& = x $halves")"
  echo "choice e [x: 1 [$(repeat 3000 'choice i& [x: 0.777777, y: 0.222223]')]]]]"
}

# While z = r can keep each later choice, the last condition needn't be rewritten for each fault.
held_open() {
  long=$(repeat 3000 s | tr -d '\n')
  repeat "$1" "choice f& $halves"
  echo 'choice z [r: 0.5, other: 0.5]'
  repeat "$1" "choice $long& when z = r or f& = x $halves"
  echo "choice last when $(repeat "$1" "$long& = x or") z = other $halves"
}
