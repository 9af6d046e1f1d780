#!/bin/sh
# Runs a thousand notes that have to move a long way through the built program, $PROGRAM, and checks
# that none takes minutes. They're meant to take under 30 s each, which slow/waits.sh checks. The
# limit here leaves room for a slow machine.
set -eu

# Expects the run to end within a minute of processor time, with this total and this many bars.
expect_run() {
  total=$1 bars=$2
  shift 2
  (ulimit -t 60; exec "$PROGRAM" "$@") > "out$total" || { echo "$*: didn't finish"; exit 1; }
  grep -qE "^total +$total\$" "out$total" || { echo "$*: the total isn't $total"; exit 1; }
  test "$(grep -c '|' "out$total")" = "$bars" || { echo "$*: there aren't $bars bars"; exit 1; }
}

seq 0 0.25 249.75 > eighths
(seq 0 0.5 100; seq 160 0.5 250) > taps
(cat eighths; echo 370) > stray
(seq 0 0.25 124.75; seq 245 0.25 369.75) > pause

runs=
expect_run 3510336.59 96 --beats taps --bars eighths & runs="$runs $!"
expect_run 3490714303672 96 --beats taps --error-cost 1000000 eighths & runs="$runs $!"
expect_run 11157.5 253 -t 120 -m 2/4 --error-cost 0.01 stray & runs="$runs $!"
expect_run 2066429.714 185 -t 120 --tie-cost 1000000 pause & runs="$runs $!"
expect_run 4064001 185 -t 120 --tie-cost 1000000 --end 370 eighths & runs="$runs $!"
expect_run 249755000 500 -t 120 -m 6/8 --beam-cost 1000000 eighths & runs="$runs $!"
expect_run 24827344.442 200 -t 120 -m 3/4 --beam-cost 1000000 eighths & runs="$runs $!"

failures=0
for run in $runs; do wait "$run" || failures=$((failures + 1)); done
test "$failures" = 0
