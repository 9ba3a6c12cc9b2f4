# What to expect of a command. These need run.sh.

# The last command succeeded, in about the $1 ticks that another took.
took_about() {
  echo "$ticks ticks, against $1"
  [ "$code" -eq 0 ]
  [ "$ticks" -le $((3 * $1 + 100)) ]
}

# The file `tree` has $1 models.
answered() {
  run count tree
  [ "$code" -eq 0 ]
  [ "$(cat out)" = "$1" ]
}

# The command that follows $1 is refused, at the place of a choice whose name matches $1.
refused() {
  names=$1
  shift
  run "$@"
  [ "$code" -eq 1 ]
  [ ! -s out ]
  grep -q "^tree:[0-9]*:[0-9]*: \\($names\\) .*tied together" err
  IFS=': ' read -r _ line column name _ < err
  sed -n "${line}p" tree | cut -c "$column"- | grep -q "^choice ${name##*/} "
}

# The last command was a `top` that stopped early, after $1 rows.
ran_out_of_room() {
  [ "$code" -eq 2 ]
  [ "$(cat err)" = "logictree: more rows wouldn't fit in 2 GB: there was room for $1 rows" ]
}
