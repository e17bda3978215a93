#!/bin/sh
# A million products are each received or lost on a line of their own, in a scattered order. The lost
# ones go again over many passes, and in the end each product has to be freed exactly once.
set -eu

# Work that's quadratic would take far over the limit.
time_limit=120
. "$(dirname "$0")/feed.sh"

feed 'print "queue q 1 1GB"; for (i = 0; i < n; i++) print "add q", i, "1kB"
  print "pass first 1GB now 0s"' > /dev/null
feed 'for (i = 0; i < n; i++) { p = i * 7919 % n; print (p % 2 ? "lost" : "received"), "first q", p }
  ' > replies

# Each of these passes loses the earliest product again, which lies far behind the rest that wait.
feed 'for (i = 0; i < 2000; i++) print "pass", i, "251kB now 0s\nlost", i, "q 1\nreceived", i
  print "pass last 1GB now 0s\nreceived last\nunconfirmed"' >> replies

[ "$(tail -1 replies)" = 'unconfirmed: 0B' ] || { echo "it ended with $(tail -1 replies)"; exit 1; }
awk '$1 == "free" { print $3 }' replies | sort -n > freed
awk 'BEGIN { for (i = 0; i < 1000000; i++) print i }' | cmp - freed
