#!/bin/sh
# Once a named pipe's feed has ended, a writer has to wait or fail, since nobody will read its lines.
set -eu

fail() { echo "$*"; exit 1; }

# Waits for a reply.
expect_reply() {
  tries=0
  until grep -q "^$1" out; do
    [ $((tries += 1)) -le 300 ] || fail "expected '$1', but got: $(cat out)"
    sleep 0.1
  done
}

can_write() { timeout 1 sh -c "echo 'add camera ridge 50MB' > team"; }

# Each case has a folder of its own, and a pass to come that keeps the program running.
prepare() {
  cd "$(mktemp -d case.XXXXXX)"
  trap '{ kill -KILL $! && wait $!; } 2> /dev/null || true' EXIT
  mkfifo team operators
  ln -s team alias
  printf 'queue camera 1 1GB\npass p 1GB +1h 1m\n' > setup
  : > out
  "$PROGRAM" state setup > out 2> log &
  expect_reply 'ok pass p'
  kill $!
  wait $! 2> /dev/null || true
}

# Takes how the pipe is given to the program, and what follows the first writer's line.
try_ending() (
  prepare
  eval "exec \"\$PROGRAM\" state $1 > out 2> log" &
  printf "add camera crater 60MB$2" > team
  expect_reply 'ok add camera crater'
  sleep 1
  if can_write; then fail "a line was swallowed, with the feeds $1"; fi
  kill -0 $! || fail "it didn't wait for its pass, with the feeds $1"
)

try_other_feeds() (
  prepare
  "$PROGRAM" state team operators > out 2> log &
  exec 3> operators
  echo 'add camera crater 60MB' > team
  expect_reply 'ok add camera crater'
  sleep 1
  if can_write; then fail 'a line was swallowed, beside another feed'; fi
  printf 'cancel p\npass q 1GB +1s 0s\n' >&3
  exec 3>&-
  wait $!
  expect_reply 'report q: sent 60MB'
)

# As README.md shows it.
try_holding_open() (
  prepare
  "$PROGRAM" state team > out 2> log &
  exec 3> team
  for product in crater ridge dune; do
    echo "add camera $product 1MB" > team
    expect_reply "ok add camera $product"
  done
  echo 'cancel p' > team
  exec 3>&-
  wait $!
)

cases=
start() { "$@" & cases="$cases $!"; }
for feeds in 'team' 'alias' '< team' '- < team' '/dev/stdin < team' 'team < team'; do
  for ending in '\n' '' '\n# done'; do start try_ending "$feeds" "$ending"; done
done
start try_other_feeds
start try_holding_open

failed=0
for each in $cases; do wait "$each" || failed=1; done
exit $failed
