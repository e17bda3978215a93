#!/bin/sh
# A million products that were freed long ago mustn't slow down `plan`.
set -eu

# Runs the feed that an awk program prints. Going over the products each time would take minutes.
feed() { awk "BEGIN { n = 1000000; $1 }" | timeout 60 "$PROGRAM" state 2> log; }

feed 'print "queue q 1 1GB"; for (i = 0; i < n; i++) print "add q product-" i, "1kB"
  print "pass first 1GB now 0s\nreceived first"' > /dev/null
feed 'print "pass next 1GB +1h 10m"; for (i = 0; i < 5000; i++) print "add q new-" i, "1kB\nplan"
  print "cancel next"' > replies || { echo "plan was too slow"; exit 1; }
grep -qx 'plan next: 5MB of 1GB' replies
