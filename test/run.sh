#!/bin/sh
# Tests the output and exit codes of the built program, $PROGRAM. It runs in an empty folder.
set -eu

# Runs a command, saves what it prints in the files out and err, and checks its exit code.
expect_exit() {
  expected_code=$1
  shift
  code=0
  "$@" > out 2> err || code=$?
  if [ "$code" != "$expected_code" ]; then
    echo "$*: expected exit code $expected_code, but got $code: $(cat err)"
    exit 1
  fi
}

expect_text() {
  grep -qF -- "$2" "$1" || { echo "expected '$2' in $1, but got: $(cat "$1")"; exit 1; }
}

expect_exit 2 "$PROGRAM" state missing
expect_text err 'no such file or folder'

expect_exit 0 "$PROGRAM" --help
expect_text out 'add QUEUE PRODUCT SIZE'

# A pipe that has no writer yet doesn't hold up the other feed, or the pass that it adds.
mkfifo team
printf 'queue camera 1 1MB\nadd camera a 1MB\npass one 5MB now 1s\n' > operators
: > out
{
  tries=0
  until grep -q 'report one' out || [ $((tries += 1)) -gt 300 ]; do sleep 0.1; done
  printf 'add camera b 2MB\npass two 5MB now 0s\n' > team
} &
expect_exit 0 "$PROGRAM" state team operators
wait
grep -v '^ok' out > reports
diff - reports <<'END'
report one: sent 1MB of 5MB
  camera: sent 1MB, holds nothing, carryover 0B
    downlinked a
report two: sent 2MB of 5MB
  camera: sent 2MB, holds nothing, carryover 0B
    downlinked b
END

# A pipe's writer dies in mid-line, where the rest would have named one product.
printf 'received one\nreceived two' | expect_exit 1 "$PROGRAM" state
expect_text err ':2: the line has no newline'
printf 'ok received one: 1MB\n  free camera a\n' | diff - out

# Two readers of one pipe would each get pieces of its lines, so it can't be named twice.
ln -s team alias
for feeds in 'team team' 'team operators alias' '- /dev/stdin' '/dev/fd/0 -'; do
  echo 'guarantee 2' | expect_exit 2 timeout 5 "$PROGRAM" twice $feeds
  expect_text err 'are the same pipe'
  [ ! -e twice ] || { echo "$feeds: it started"; exit 1; }
done

# Different pipes are fine, and so is a file that's read twice.
echo 'guarantee 2' > change
echo 'guarantee 3' > team &
echo 'guarantee 4' | expect_exit 0 "$PROGRAM" twice team - change change
[ "$(grep -c '^ok guarantee' out)" = 4 ] || { echo "expected 4 replies: $(cat out)"; exit 1; }
