#!/bin/sh
# Once a named pipe's feed has ended, a writer has to wait or fail, since nobody will read its lines.
set -eu

fail() { echo "$*"; exit 1; }

# Waits for a reply.
expect_reply() {
  tries=0
  until grep -q "^$1" out; do
    [ $((tries += 1)) -le 300 ] || fail "expected '$1', but got: $(cat out)"
    sleep 0.1
  done
}

can_write() { timeout 1 sh -c "echo 'add camera ridge 50MB' > team"; }

trap 'kill -KILL $! 2> /dev/null || true' EXIT
mkfifo team operators
: > out
"$PROGRAM" state team operators > out 2> log &
exec 3> operators
printf 'queue camera 1 1GB\npass p 1GB +1h 1m\n' >&3
expect_reply 'ok pass p'
echo 'add camera crater 60MB' > team
expect_reply 'ok add camera crater'
sleep 1
if can_write; then fail 'a line was swallowed'; fi

# The other feed and the passes go on.
printf 'cancel p\npass q 1GB +1s 0s\n' >&3
exec 3>&-
wait $!
expect_reply 'report q: sent 60MB'
