#!/bin/sh
# A million downlinked products grow and shrink again, in a scattered order and during a pass. In the
# end each has to be freed exactly once, with just its last size sent.
set -eu

# Work that's quadratic would take far over the limit.
time_limit=120
. "$(dirname "$0")/feed.sh"

feed 'print "queue q 1 1GB"; for (i = 0; i < n; i++) print "add q", i, "1kB"
  print "pass first 1GB now 0s"' > /dev/null
feed 'for (i = 0; i < n; i++) print "resize q", i * 7919 % n, "1GB"' > /dev/null

# This pass has just one byte, which can only come from the earliest product.
feed 'print "pass slow 1B now 2s"
  for (i = 0; i < n; i++) { p = i * 7919 % n; print "resize q", p, (p % 2 ? "1kB" : "3kB") }' > /dev/null
feed 'print "received first\nreceived slow\npass last 1TB now 0s\nreceived last"' > replies

grep '^ok received' replies > totals
printf 'ok received first: 1GB\nok received slow: 1B\nok received last: 999.999999MB\n' | diff - totals
awk '$1 == "free" { print $3 }' replies | sort -n > freed
awk 'BEGIN { for (i = 0; i < 1000000; i++) print i }' | cmp - freed
