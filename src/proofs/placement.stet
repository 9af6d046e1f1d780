// Why trying one grain is the same as trying every block.
part of placement

spec fn is_grain(grain: Int, start: Int, end: Int) -> Bool {
  every plain: Plain { are_on(plain, start, end) == (plain <= grain) }
}

proof fn grain_divides(start: Int, end: Int, grain: Int) {
  require 0 <= start < end <= Int.max_value(), grain == 1 << (start | end).trailing_zeros()
  claim 1 <= grain <= end and grain.is_power_of_two()
  claim is_grain(grain, start, end)

  prove every plain: Plain { are_on(plain, start, end) == (plain <= grain) } by {
    masks_tell_the_grain(start, end, plain)
  }
}

proof fn masks_tell_the_grain(start: Int, end: Int, plain: Plain) {
  require 0 <= start < end <= Int.max_value()
  claim (start & (plain - 1) == 0 and end & (plain - 1) == 0)
    == (plain <= 1 << (start | end).trailing_zeros()) by bits
}

proof fn only_the_grain_matters(pulse: Plain, is_odd: Bool, start: Int, end: Int, grain: Plain) {
  require 0 <= start < end <= Int.max_value(), grain < pulse, is_grain(grain, start, end)
  claim fits_pulses(pulse, is_odd, start, end)
    == (start % (if is_odd { min(4 * grain, pulse) } else { 4 * grain }) + end - start <= 4 * grain)

  prove every fourth: Plain {
    if 4 * fourth <= pulse and is_in_block(fourth, start, end) {
      start % min(4 * grain, pulse) + end - start <= min(4 * grain, pulse)
        and start % (4 * grain) + end - start <= 4 * grain
    }
  } by {
    rhythm.plain_divides(fourth, grain)
    rhythm.plain_divides(4 * fourth, pulse)
    wider_block(start, end - start, 4 * fourth, 4 * grain)
    wider_block(start, end - start, 4 * fourth, pulse)
  }
}

// What stays in one block also stays in one that's made of such blocks.
proof fn wider_block(start: Int, length: Int, block: Int, wider: Int) {
  require start >= 0, 0 < block <= wider, wider % block == 0, start % block + length <= block
  claim start % wider + length <= wider

  blocks = wider / block
  index = start % wider / block
  division_is_unique(start, block, start / wider * blocks + index, start % wider % block)
}
