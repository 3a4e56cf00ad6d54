#!/bin/sh
# Runs the built program, $PROGRAM, through a pipe and on large yards. It runs in an empty folder.
set -eu

expect_line() {
  grep -qF -- "$1" out || { echo "expected '$1', but got: $(cut -c1-200 out)"; exit 1; }
}

# A saved storm and a piped one are the same run.
"$PROGRAM" storm --scales 60 --seed 3 > saved
"$PROGRAM" run saved > first
"$PROGRAM" storm --scales 60 --seed 3 | "$PROGRAM" run > out
cmp first out
expect_line '  settled'

# Hive n weighs n kg, so the averages are easy to work out by hand.
"$PROGRAM" run > out <<END
hives $(seq 200 | tr '\n' ' ')
layout grid 20
network loss 20% repeat 20% delay 2m
settle 2d
remove 200
settle 7d
weigh 200 400
return 200
settle 2d
END
expect_line '100.500 kg on scales 1-200'
expect_line '100.000 kg on scales 1-199; 200.000 kg on scale 200'
expect_line '101.500 kg on scales 1-200'

# A mesh of 500 settles in 8 hours, from the start and after a change.
"$PROGRAM" run > out <<END
hives $(seq 500 | sed 's/.*/40/' | tr '\n' ' ')
layout mesh
wait 8h
check
weigh 250 90
restart 1
wait 8h
read 1
read 2
check
END
diff - out <<END
  8:00:00  settled: 40.000 kg on scales 1-500
  8:00:00  weigh 250 90
  8:00:00  restart 1
 16:00:00  scale 1 shows 40.100 kg, over 500 hives
 16:00:00  scale 2 shows 40.100 kg, over 500 hives
 16:00:00  settled: 40.100 kg on scales 1-500
END

# The largest yard runs. It would take far too long to settle, so this only starts it.
"$PROGRAM" run > out <<END
hives $(seq 65535 | tr '\n' ' ')
layout grid 256
wait 2m
read 65535
END
expect_line 'scale 65535 shows 65535.000 kg'
