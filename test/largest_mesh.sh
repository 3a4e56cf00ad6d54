#!/bin/sh
# Runs the built program, $PROGRAM, on the largest mesh, and on one that's far too large. It runs in
# an empty folder.
set -eu

hives() { echo "hives $(seq "$1" | sed 's/.*/9/' | tr '\n' ' ')"; }

printf '%s\n' "$(hives 2000)" 'layout mesh' 'cut 1 2000' 'read 2000' | "$PROGRAM" run > out
diff - out <<END
  0:00:00  cut 1 2000
  0:00:00  scale 2000 shows 9.000 kg, over 1 hive
END

printf '%s\n' "$(hives 2000)" 'layout mesh' 'signout 2000' 'remove 2000' 'wait 0s' 'roll 1999' \
  | "$PROGRAM" run > out
diff - out <<END
  0:00:00  signout 2000
  0:00:00  remove 2000
  0:00:00  scale 1999: counted 1999; signed out 2000; not heard 1-1998
END

# The limit on CPU time stops a program that starts on the links, before it has used much memory.
printf '%s\n' "$(hives 65535)" 'layout mesh' 'read 1' > script
code=0
(ulimit -t 2; exec "$PROGRAM" run script > out 2> err) || code=$?
[ "$code" = 2 ] || { echo "a mesh of 65,535 exited with $code, and not 2"; exit 1; }
diff /dev/null out
echo 'apiary: line 2: a mesh can have at most 2,000 scales' | diff - err
