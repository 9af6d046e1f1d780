#!/bin/sh
# Draws pieces of a thousand notes that have to move a long way, for each cause and each ordinary
# meter, and checks that the built program, $PROGRAM, finishes each within 30 s of processor time.
# It takes some minutes, so run it by hand, in an empty folder. An argument gives another seed.
set -eu

seed=${1:-1}
failures=0
for meter in 2/4 3/4 4/4 3/8 5/8 6/8 7/8; do
  for cause in hole stray pause held beams; do
    seed=$((seed + 1))

    # This writes the notes and the taps, and prints the options. The playing is even, or else it
    # mixes lengths and is up to 40 ms off. The gap is anywhere, and from a quarter to all of its
    # longest length.
    options=$(awk -v seed="$seed" -v meter="$meter" -v cause="$cause" 'BEGIN {
      srand(seed)
      is_even = rand() < 0.3
      gap_at = int(rand() * 1000)
      gap = 120 * (0.25 + 0.75 * rand())
      split("0.125 0.25 0.25 0.25 0.375 0.5", lengths, " ")
      for (note = 0; note < 1000; note++) {
        if (note == gap_at) hole_at = time
        if (cause == "pause" && note == gap_at || cause == "stray" && note == 999) time += gap
        printf "%.3f\n", time + (is_even ? 0 : 0.08 * rand() - 0.04) > "times"
        time += is_even ? 0.25 : lengths[1 + int(6 * rand())]
      }

      # A hole of over 120 beats is too slow a tempo, and is refused.
      beat = meter == "6/8" ? 0.75 : meter ~ /8/ ? 0.25 : 0.5
      for (tap = 0; tap <= time; tap += beat)
        if (tap <= hole_at + beat || tap >= hole_at + (gap - 1) * beat) print tap > "taps"

      if (cause == "hole") print "--beats taps"
      if (cause == "stray") print "-t 120 --error-cost 0.01"
      if (cause == "pause") print "-t 120 --tie-cost 1000000"
      if (cause == "held") printf "-t 120 --tie-cost 1000000 --end %.3f\n", time + gap
      if (cause == "beams") print "-t 120 --beam-cost 1000000"
    }')

    began=$(date +%s)
    if (ulimit -t 30; exec "$PROGRAM" -m "$meter" $options times) > out; then
      echo "$cause in $meter: $(($(date +%s) - began)) s"
    else
      echo "$cause in $meter: FAILED, with -m $meter $options"
      failures=$((failures + 1))
    fi
  done
done

test "$failures" = 0
