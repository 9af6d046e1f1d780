#!/bin/sh
# Runs the longest piece that the ranges allow through the built program, $PROGRAM: a million seconds
# at the fastest tempo. A whole note lasts 24 ms, so the nearest one starts 8 ms after the last note.
# It takes over a minute, so run it by hand, in an empty folder.
set -eu

echo -1000000 1000000 > times
"$PROGRAM" --tempo 10000 --meters 999/1 --shortest 1/1 --max-depth 0 --error-cost 1000000 --notes \
  times > out

grep -qE '^ +2 +41709 +1000000\.000000 +1000000\.008000 +8\.000$' out
grep -qE '^timing error \(ms\) +1000000008 +1000000 +1000000008000000$' out

# Two taps give the same tempo from the earliest time there is, so this piece is twice as long.
echo -1000000 -999976.024 > taps
"$PROGRAM" --downbeats taps --meters 999/1 --shortest 1/1 --max-depth 0 --error-cost 1000000 \
  --bars --notes times > out

grep -qE '^83417 +999982\.016000 +10000\.000$' out
grep -qE '^ +2 +83417 +1000000\.000000 +999999\.992000 +-8\.000$' out

# One note that's held for as long has the same bars.
echo -1000000 | "$PROGRAM" --downbeats taps --meters 999/1 --shortest 1/1 --max-depth 0 --bars \
  --end 1000000 > out

test "$(grep -c '|' out)" = 83417
grep -qE '^83417 +999982\.016000 +10000\.000$' out
