#!/bin/sh
# Tries the built program, $PROGRAM, on real files. It runs in an empty folder.
set -eu

printf 'supply 16 16 16\n0:00:00 arrive A L1 6 32\n' > good
"$PROGRAM" good > out
printf '0:00:00 car arrives at A: 6 to 32 A on L1\n0:00:00 send #1 to A: 16 A on L1\n' | diff - out

{ cat good; echo '0:00:05 arrive A L2 6 32'; } > bad
code=0
"$PROGRAM" bad > out 2> err || code=$?
test "$code" = 1
echo 'chargers: line 3: that charger already has a car' | diff - err
