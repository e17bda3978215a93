# The scripts that try a million products read this with `.`, after they set time_limit in seconds.

# Runs the feed that an awk program prints, in which n is a million.
feed() { awk "BEGIN { n = 1000000; $1 }" | timeout "$time_limit" "$PROGRAM" state 2> log; }
