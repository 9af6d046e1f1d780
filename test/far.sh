#!/bin/sh
# Runs the longest piece that the ranges allow through the built program, $PROGRAM: a million seconds
# at the fastest tempo. A whole note lasts 24 ms, so the nearest one starts 8 ms after the last note.
set -eu

echo -1000000 1000000 > times
"$PROGRAM" --tempo 10000 --meters 999/1 --shortest 1/1 --max-depth 0 --error-cost 1000000 --notes \
  times > out

grep -qE '^ +2 +41709 +1000000\.000000 +1000000\.008000 +8\.000$' out
grep -qE '^timing error \(ms\) +1000000008 +1000000 +1000000008000000$' out
