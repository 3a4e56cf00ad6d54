#!/bin/sh
# Runs the built program, $PROGRAM, on a yard of 65,535 scales. It runs in an empty folder.
set -eu

hives="hives $(seq 65535 | tr '\n' ' ')"

# Plays the steps three times over, in this layout, and expects this exit code. That takes about a
# second of CPU time, and work that grows with the square of the yard takes nearer a minute.
play() {
  printf '%s\n' "$hives" "$1" "$2" "$2" "$2" > script
  code=0
  (ulimit -t 15; exec "$PROGRAM" run script > out) || code=$?
  [ "$code" = "$3" ] && return
  echo "'$(echo "$2" | tail -n 1)' after '$(echo "$1" | tail -n 1)' exited with $code, and not $3"
  exit 1
}

play 'layout grid 256' check 1
grep -qx ' *300  *300.000  *300.000  32768.000  misses 1-299,301-65535' out
