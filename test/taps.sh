#!/bin/sh
# Runs a long piece with a wandering tempo through the built program, $PROGRAM, and checks that no
# drift builds up.
set -eu

# 2,500 bars of 4/4, with a tap on every beat. Each has two quarters, and a triplet across a tap.
awk 'BEGIN {
  tap[0] = -100
  for (beat = 0; beat < 10000; beat++) tap[beat + 1] = tap[beat] + int(500 + 200 * sin(beat / 7)) / 1000
  for (beat = 0; beat <= 10000; beat++) printf "%.6f\n", tap[beat] > "taps"
  for (beat = 0; beat < 10000; beat += 4) {
    printf "%.6f %.6f %.6f ", tap[beat], tap[beat + 1], tap[beat + 2]
    printf "%.6f ", (tap[beat + 2] + 2 * tap[beat + 3]) / 3
    printf "%.6f\n", (2 * tap[beat + 3] + tap[beat + 4]) / 3
  }
}' > times

"$PROGRAM" --beats taps --bars times > out

test "$(grep -cF '4/4  | 1/4 1/4 3:2[1/4 1/4 1/4] |' out)" = 2500
grep -qE '^timing error \(ms\) +0 ' out

# Each bar starts at its tap.
awk 'NR % 4 == 1 && NR < 10000' taps > bar_lines
awk 'NF == 3 && $1 ~ /^[0-9]+$/ { print $2 }' out | cmp - bar_lines
