#!/bin/sh
# Four teams add a million products while passes run. The program is killed partway and started
# again on the same feeds, and each product has to be in exactly one report.
set -eu

for team in 1 2 3 4; do
  awk -v team="$team" 'BEGIN {
    print "queue q" team, team % 2, "10GB"
    for (i = 0; i < 250000; i++) print "add q" team, team "-" i, "1.5MB"
  }' > "team$team"
done
printf 'pass a 50GB now 0.2s\npass b 50GB +0.3s 1.5s\n' > operators

: > first
"$PROGRAM" state operators team1 team2 team3 team4 > first 2> log &
tries=0
until { grep -q '^ok pass b' first && grep -q '^report a' first; } ||
  [ $((tries += 1)) -gt 600 ]; do sleep 0.1; done
kill -KILL $! 2> /dev/null || true
wait

# The products that the first run saved are refused this time, which is what exit code 1 says.
code=0
"$PROGRAM" state team1 team2 team3 team4 > second 2> log || code=$?
[ "$code" = 1 ] || { echo "expected exit code 1, but got $code"; exit 1; }
if grep '^downlink:' log | grep -v 'that product was added before$'; then exit 1; fi

# No product that was confirmed had been forgotten.
cat first second | grep '^ok add .*MB$' | sort | uniq -d > twice
[ ! -s twice ] || { echo "confirmed twice: $(head -1 twice)"; exit 1; }

printf 'pass c 2TB now 0s\n' | "$PROGRAM" state > /dev/null 2> log
printf 'report a\nreport b\nreport c\n' | "$PROGRAM" state > reports
awk '$1 == "downlinked" { print $2 }' reports | sort > downlinked
awk '$1 == "add" { print $3 }' team1 team2 team3 team4 | sort | cmp - downlinked
