// Where a note or a bracket may stand in its meter, by the usual rules of engraving.
part proofs/placement

import ./rhythm { Meter, Plain, is_compound }

// The rule as README.md gives it, for a note or a bracket that runs from `start` to `end`.
pub spec fn leaves_beat_in_view(meter: Meter, start: Int, end: Int) -> Bool {
  opaque

  if meter.count <= 3 or meter.count % 3 != 0 {
    return fits_pulses(meter.unit, meter.count % 2 == 1, start, end)
  }

  // It covers whole beats of three pulses, or stays in one, which is read as a bar of three.
  beat = 3 * meter.unit
  offset = start % beat
  (offset == 0 and end % beat == 0)
    or (offset + end - start <= beat
      and fits_pulses(meter.unit, true, offset, offset + end - start))
}

// It's on pulses, on the fourths of a pair of them, or on the fourths of one or of a part of one.
spec fn fits_pulses(pulse: Plain, is_odd: Bool, start: Int, end: Int) -> Bool {
  pairs_every = if is_odd { pulse } else { 2 * pulse }
  are_on(pulse, start, end)
    or (pulse >= 2
      and are_on(pulse / 2, start, end)
      and start % pairs_every + end - start <= 2 * pulse)
    or any fourth: Plain { 4 * fourth <= pulse and is_in_block(fourth, start, end) }
}

spec fn are_on(step: Int, start: Int, end: Int) -> Bool {
  step > 0 and start % step == 0 and end % step == 0
}

spec fn is_in_block(fourth: Plain, start: Int, end: Int) -> Bool {
  are_on(fourth, start, end) and start % (4 * fourth) + end - start <= 4 * fourth
}

// Whether a reader can still see the beat if one note or bracket runs from `start` to `end`.
pub fn shows_the_beat(meter: Meter, start: Int, end: Int) -> Bool {
  require 0 <= start < end
  claim result == leaves_beat_in_view(meter, start, end)

  if is_compound(meter) {
    beat = 3 * meter.unit
    offset = start % beat
    if offset == 0 and end % beat == 0 { return true }

    end_in_beat = offset + end - start
    return end_in_beat <= beat and shows_the_pulse(meter.unit, true, offset, end_in_beat)
  }

  shows_the_pulse(meter.unit, meter.count % 2 == 1, start, end)
}

fn shows_the_pulse(pulse: Plain, is_odd: Bool, start: Int, end: Int) -> Bool {
  require 0 <= start < end
  claim result == fits_pulses(pulse, is_odd, start, end)

  // The grain is the longest plain length that both ends are multiples of.
  grain = 1 << (start | end).trailing_zeros()
  proof grain_divides(start, end, grain)
  if grain >= pulse { return true }

  // Anything finer than the pulse has to stay within a block of four grains, as 1/8 1/4 1/8 does.
  // An odd meter has no fixed pairs of pulses, so there a block of two may start on any pulse.
  proof only_the_grain_matters(pulse, is_odd, start, end, grain)
  block = 4 * grain
  alignment = if is_odd { min(block, pulse) } else { block }
  start % alignment + end - start <= block
}
