#!/bin/sh
# A million products, whether freed or waiting, mustn't slow down a command that isn't about them.
set -eu

# Copying the products each time would take minutes.
time_limit=60
. "$(dirname "$0")/feed.sh"

# Takes a pass's name, its start, and the command that gets rid of it.
try_commands() {
  feed 'print "pass '"$1"' 1GB '"$2"' 1000h"
    for (i = 0; i < 5000; i++) {
      name = "'"$1"'-" i
      print "add small", name, "1B\nresize small", name, "2B\nqueue small 2", i + 1 "MB\nguarantee 1"
      print "pass", name, "1GB +2000h 1m\ncapacity", name, "2GB\ncancel", name
      print "received first large 0\nlost first large 0\nplan\nstatus\nlist empty"
    }
    print "'"$3 $1"'"' > replies || [ $? = 1 ] || { echo "$1: it was too slow"; exit 1; }

  # Only the word is refused, since it has been given before.
  [ "$(grep -c '^downlink:' log)" = 10000 ] && [ "$(grep -c "^plan $1:" replies)" = 5000 ] ||
    { echo "$1: the wrong lines were refused"; exit 1; }
}

feed 'print "queue large 1 1GB\nqueue small 2 1MB\nqueue empty 3 1MB"
  for (i = 0; i < n; i++) print "add large", i, "1kB"
  print "pass first 500MB now 0s\nreceived first"' > /dev/null
try_commands current now end
try_commands next +1h cancel
