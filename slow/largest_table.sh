#!/bin/sh
# Has the built program, $PROGRAM, print a table of 12.5 GB, which is only counted. It runs in an
# empty folder. It can take over a minute, so it's run by hand.
set -eu

{
  echo "hives $(seq 65535 | sed 's/.*/40/' | tr '\n' ' ')"
  seq 2 2 65535 | sed 's/^/signout /'
  echo show
} > script

# Each scale misses every odd hive but its own.
awk 'BEGIN {
  for (id = 1; id <= 65535; id += 2) odd += length(id ",")
  bytes = length("  0:00:00  the yard:\n           scale  hive kg   shows   truth  state\n")
  for (id = 1; id <= 65535; id++) {
    bytes += length("           65535   40.000  40.000  40.000  misses ") + odd
    if (id % 2) bytes -= length(id ",")
    else bytes += length("signed out, ") + length("  0:00:00  signout " id "\n")
  }
  printf "%d %.0f\n", 32767 + 2 + 65535, bytes
}' > expected

{ "$PROGRAM" run script && touch succeeded; } | wc -lc | awk '{ print $1, $2 }' > out
[ -e succeeded ]
diff expected out
