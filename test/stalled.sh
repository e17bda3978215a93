#!/bin/sh
# Nobody reads the output, or the log, as when a pager is left open or a terminal's connection hangs.
# A pass has to run and be saved all the same.
set -eu

awk 'BEGIN {
  print "queue camera 1 1GB"
  for (i = 0; i < 20000; i++) print "add camera product-" i, "1kB"
}' > products

# Repeats a line more often than a pipe has room for its answers.
repeat() { yes "$1" | head -n "$2"; }
{ echo 'pass one 1GB +1s 1s'; repeat 'list camera' 10; } > floods_output
{ echo 'pass one 1GB +1s 1s'; repeat 'add camera product-1 1kB' 30000; } > floods_log

# Asks a copy of the state, since the folder itself is locked.
is_pass_saved() {
  rm -rf copy
  mkdir copy
  cp state/station copy
  echo 'report one' | "$PROGRAM" copy 2> /dev/null | grep -q '^report one: sent 20MB of 1GB'
}

# Takes a feed, and where the output and the log go.
try_stalled() {
  rm -rf state
  "$PROGRAM" state products > /dev/null
  "$PROGRAM" state "$1" > "$2" 2> "$3" &
  sleep 3
  tries=0
  until is_pass_saved || [ $((tries += 1)) -gt 100 ]; do sleep 0.2; done
  kill -KILL $!
  wait
  is_pass_saved || { echo "$1: the pass wasn't saved"; failed=1; }
}

mkfifo unread
exec 3<> unread
failed=0
try_stalled floods_output unread /dev/null
try_stalled floods_log /dev/null unread
exit $failed
