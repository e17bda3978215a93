#!/bin/sh
# Nobody reads the output, or the log, as when a pager is left open or a terminal's connection hangs.
# A pass has to run and be saved all the same, and the unread answers mustn't fill memory.
set -eu

awk 'BEGIN {
  print "queue camera 1 1GB"
  for (i = 0; i < 20000; i++) print "add camera product-" i, "1kB"
}' > products

# Repeats a line more often than a pipe has room for its answers.
repeat() { yes "$1" | head -n "$2"; }
{ echo 'pass one 1GB +1s 1s'; repeat 'list camera' 10; } > floods_output
{ echo 'pass one 1GB +1s 1s'; repeat 'add camera product-1 1kB' 30000; } > floods_log

# Asks a copy of the state, since the folder itself is locked.
ask() {
  rm -rf copy
  mkdir copy
  cp state/station copy
  echo "$1" | "$PROGRAM" copy 2> /dev/null
}

is_pass_saved() { ask 'report one' | grep -q '^report one: sent 20MB of 1GB'; }

# Takes a feed, and where the output and the log go.
try_stalled() {
  rm -rf state
  "$PROGRAM" state products > /dev/null
  "$PROGRAM" state "$1" > "$2" 2> "$3" &
  sleep 3
  tries=0
  until is_pass_saved || [ $((tries += 1)) -gt 100 ]; do sleep 0.2; done
  kill -KILL $!
  wait
  is_pass_saved || { echo "$1: the pass wasn't saved"; failed=1; }
}

mkfifo unread
exec 3<> unread
failed=0
try_stalled floods_output unread /dev/null
try_stalled floods_log /dev/null unread

# These answers come to 80 MB. The feed has to wait for the reader, and then go on.
{ repeat 'list camera' 200; echo 'queue last 1 1MB'; } > asks_much
rm -rf state
"$PROGRAM" state products > /dev/null
"$PROGRAM" state asks_much | {
  sleep 4
  ask status > early
  grep -c -e '^list camera' -e '^ok queue last' > count
}
if grep -q 'queue last' early; then echo "the feed ran on with 80 MB unread"; failed=1; fi
[ "$(cat count)" = 201 ] || { echo "expected 201 answers, but got $(cat count)"; failed=1; }
exit $failed
