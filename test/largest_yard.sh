#!/bin/sh
# Runs the built program, $PROGRAM, on a yard of 65,535 scales, and checks that no command is slow
# there. It runs in an empty folder.
set -eu

hives="hives $(seq 65535 | tr '\n' ' ')"

# Plays the steps three times over, in this layout, and expects this exit code. That takes about a
# second of CPU time, and work that grows with the square of the yard takes nearer a minute.
play() {
  printf '%s\n' "$hives" "$1" "$2" "$2" "$2" > script
  code=0
  (ulimit -t 15; exec "$PROGRAM" run script > out) || code=$?
  [ "$code" = "$3" ] && return
  echo "'$(echo "$2" | tail -n 1)' after '$(echo "$1" | tail -n 1)' exited with $code, and not $3"
  exit 1
}

# Prints a command once for each scale but the first, with its number in place of the &.
for_each_scale() { seq 2 65535 | sed "s/.*/$1/"; }

# These are one long chain, a grid, a hub that hears all, and scales that are nearly all alone. A
# mesh is refused at this size, and has its own script.
for layout in 'layout row' 'layout grid 256' "$(for_each_scale 'link 1 &')" 'link 1 2'; do
  play "$layout" 'wait 1m' 0
  play "$layout" show 0
  play "$layout" check 1
  play "$layout" 'settle 1s' 1
  for command in 'weigh & 40' 'crash &' 'restart &' 'remove &' 'return &' 'read &' 'cut 1 2' \
    'mend 1 2' 'network loss 5%' 'signout &' 'signin &' 'roll &' 'replace &'; do
    play "$layout" "$(for_each_scale "$command")" 0
  done

  # With every scale on its own, the check passes.
  play "$layout" "$(for_each_scale 'remove &'; echo check)" 0

  # So it does once every hive is signed out, and the calls have landed.
  play "$layout" "$(for_each_scale 'signout &'; printf '%s\n' 'signout 1' 'wait 0s' check show)" 0
done

play 'layout grid 256' check 1
grep -qx ' *300  *300.000  *300.000  32768.000  misses 1-299,301-65535' out

play 'layout grid 256' "$(printf '%s\n' 'signout 300' 'wait 0s' 'roll 301')" 0
grep -q 'scale 301: counted 301; signed out 300; not heard 1-299,302-65535$' out

play "$(for_each_scale 'link 1 &')" "$(for_each_scale 'signout &'; echo 'wait 0s'; echo 'roll 1')" 0
grep -q 'scale 1: counted 1; signed out 2-65535$' out

# The hub had every hive down as signed out, and counts each spare once its button says so.
play "$(for_each_scale 'link 1 &')" \
  "$(for_each_scale 'signout &'; echo 'wait 0s'; for_each_scale 'replace &'; for_each_scale 'signout &'
  for_each_scale 'signin &'; echo 'wait 0s'; echo 'roll 1')" 0
[ "$(grep -c 'scale 1: counted 1-65535$' out)" = 3 ]
