# Runs the built program, $PROGRAM, and measures its time and memory.

# Runs a command into `out` and `err`, and sets `code`. It's killed if it's seen to hold 2 GB, so
# that a bug can't use up the machine's memory.
run() {
  "$PROGRAM" "$@" > out 2> err &
  watch "$@"
}

# Like `run`, for the command that follows $1. Its output goes through $1, such as `wc -l`.
run_through() {
  rm -f pipe
  mkfifo pipe
  $1 < pipe > out &
  shift
  "$PROGRAM" "$@" > pipe 2> err &
  watch "$@"
  wait
}

# Waits for the command that was started last. Sets `peak` to the most kilobytes that it held, and
# `ticks` to the hundredths of a second that it spent on a processor.
watch() {
  peak=0
  ticks=0
  while kilobytes=$(grep -s VmRSS "/proc/$!/status" | tr -cd 0-9) && [ -n "$kilobytes" ]; do
    if [ "$kilobytes" -ge 1953125 ]; then echo "$* reached 2 GB"; kill $!; break; fi
    if [ "$kilobytes" -gt "$peak" ]; then peak=$kilobytes; fi
    if spent=$(cut -d ' ' -f 14 "/proc/$!/stat" 2> /dev/null); then ticks=$spent; fi
    sleep 0.05
  done

  code=0
  wait $! || code=$?
  cat err
}
