#!/bin/sh
# Runs a long piece through the built program, $PROGRAM, and checks every bar.
set -eu

# 1,500 times over, a bar of 3/4 with a nested tuplet and a bar of 5/8 whose first note is early.
# That is 15,000 notes. The first comes long before its bar, and one more follows an hour of silence.
awk 'BEGIN {
  count = split("0 1 1.3333 1.6667 1.7778 1.8889 2 2.98 4 5", beats, " ")
  print -60
  for (pair = 0; pair < 1500; pair++)
    for (note = 1; note <= count; note++)
      if (pair > 0 || note > 1) printf "%.4f\n", pair * 5.5 + beats[note]
  print 1500 * 5.5 + 3600
}' > times
meters=$(awk 'BEGIN { for (pair = 0; pair < 1500; pair++) printf "3/4,5/8,"; print "4/4" }')

"$PROGRAM" --tempo 60 --meters "$meters" --error-cost 2 times > out

test "$(grep -cF '3/4  | 1/4 3:2[1/8 1/8 3:2[1/16 1/16 1/16]] 1/4 |' out)" = 1500
test "$(grep -cF '5/8  | 1/4 1/4 1/8 |' out)" = 1500
test "$(grep -cF '4/4  | ~1/1 |' out)" = 900
grep -qF '3901  4/4  | 1/1 |' out

# A last note that's held for an hour.
echo 0 1 2 | "$PROGRAM" --tempo 120 --end 3602.9 > out
test "$(grep -cF '4/4  | ~1/1 |' out)" = 1799
grep -qE '^total +26985$' out
