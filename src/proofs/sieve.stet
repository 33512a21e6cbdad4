// Why the sieve misses no remainder.
part of sieve

spec fn sign_of(middle: Amount) -> rounding.Sign {
  if middle < 0 { 1 << 31 } else { 0 }
}

spec fn is_window(start: F32, width: i32, middle: Amount, radius: Radius, column: Column) -> Bool {
  identical(start, rounding.window_start(i32(max(middle, -middle) - radius), column))
    and width == rounding.window_width(radius, column)
}

// One lane of `sift`.
pub spec fn Sieve.passes(self, prepared: Prepared, k: Lane) -> Bool {
  opaque

  (high, low) =
    rounding.quotient_words(prepared.dividends[k], prepared.divisors[k], prepared.reciprocals[k])
  start = rounding.start_bits(@starts[k], prepared.reciprocals[k])
  has_phase_within(high, low, start, up_to_rim(start, @widths[k]))
}

// The 32 bits that have the phases of this step and of the one that's eight later.
spec fn window(high: u32, low: u32, step: Int) -> u32 {
  require 0 <= step < 8

  if step == 0 { high } else { (high <<% (2 * step)) | (low >> (32 - 2 * step)) }
}

spec fn early_gap(word: u32, start: u32) -> u16 { u16.wrap(word >> 16) -% u16.wrap(start) }

spec fn late_gap(word: u32, start: u32) -> u16 { u16.wrap(word) -% u16.wrap(start) }

spec fn is_nearer(late: u16, early: u16, word: u32, start: u32) -> Bool {
  late <= late_gap(word, start) and early <= early_gap(word, start)
}

spec fn has_phase_within(high: u32, low: u32, start: u32, width: i32) -> Bool {
  opaque

  any step in 0..8 {
    early_gap(window(high, low, step), start) < width
      or late_gap(window(high, low, step), start).saturating_sub(16) < width
  }
}

// A step's phase, before it's taken round the circle.
spec fn phase(quotient: Int, step: Int) -> Int {
  require 0 <= step < divider.step_count

  (quotient * (1 << (2 * step))).floor_div(1 << 28)
}

proof fn window_has_phases(high: u32, low: u32, step: Int) {
  spec quotient = Int(high) * (1 << 12) + Int(low) / (1 << 20)

  require 0 <= step < 8, low % (1 << 20) == 0

  claim u16.wrap(window(high, low, step) >> 16) == phase(quotient, step) % 65_536
  claim u16.wrap(window(high, low, step)) == phase(quotient, step + 8) % 65_536
}

proof fn turns_keep_phase(quotient: Int, other: Int, step: Int) {
  require 0 <= step < divider.step_count, (quotient - other) % (1 << 44) == 0
  claim (phase(quotient, step) - phase(other, step)) % 65_536 == 0
}

// Less `turns` whole turns, the phase is the remainder in units, rounded down, or a little over
// that.
proof fn phase_is_close(
  quotient: Int,
  dividend: Int,
  divisor: Int,
  step: Int,
  turns: Int,
  remainder: Int,
) {
  spec units = phase(quotient, step) - 65_536 * turns

  require 0 <= step < divider.step_count, divisor > 0
  require 0 <= quotient * divisor - dividend * (1 << 42) <= 4 * divisor
  require remainder == dividend * (1 << (2 * step)) - 4 * turns * divisor

  claim remainder * 16_384 < (units + 1) * divisor by { cases step }
  claim (units - 16) * divisor <= remainder * 16_384
  claim step >= 8 or 100 * units * divisor <= 100 * remainder * 16_384 + divisor
}

// `units` is a phase less its slack, and `start` is the window's.
proof fn is_inside(
  divisor: divider.Operand,
  remainder: Int,
  low: Int,
  radius: Radius,
  start: Int,
  units: Int,
  width: Int,
) {
  require low <= remainder <= low + 2 * radius, 3 * remainder <= 8 * divisor
  require 0 <= 100 * (low * 16_384 - start * divisor) <= 155 * divisor
  require 100 * units * divisor <= 100 * remainder * 16_384 + divisor
  require 0 < width,
    width == 65_536 or 200 * radius <= (100 * width - 157) * 32 * (16 + divider.column_of(divisor))
  claim units <= rim and start <= rim
  claim width == 65_536 or units - start < width

  if width != 65_536 {
    least = (1 << 19) * (16 + divider.column_of(divisor))
    mul_monotonic(least, divisor, 100 * width - 157)
  }
}

proof fn gap_is_small(word: u16, start: u32, units: Int) {
  spec first = Int(start) - rounding.zero_bits

  require (word - units) % 65_536 == 0, first <= units

  claim word -% u16.wrap(start) <= units - first
}

proof fn step_is_caught(
  division: Division,
  step: Int,
  middle: Amount,
  radius: Radius,
  window_start: F32,
  width: i32,
) {
  spec sign = sign_of(middle)
  spec reciprocal = 1.0 / rounding.as_float(division.divisor)
  spec words = rounding.quotient_words(
    rounding.as_float(division.dividend, sign),
    rounding.as_float(division.divisor),
    reciprocal,
  )
  spec start = rounding.start_bits(window_start, reciprocal)

  require 0 <= step < divider.step_count,
    is_window(window_start, width, middle, radius, division.column())
  require (division.remainder_at(step) - 32 * middle).abs() <= 32 * radius

  claim has_phase_within(words.0, words.1, start, up_to_rim(start, width))

  Division { dividend, divisor } = division
  quotient = rounding.fixed_quotient(dividend, divisor, sign)
  turns = rounding.signed(division.quotient_at(step), sign)
  remainder = rounding.signed(division.remainder_at(step) / 32, sign)
  low = max(middle, -middle) - radius
  first = Int(start) - rounding.zero_bits
  units = phase(quotient, step) - 65_536 * turns
  divider.path_is_exact(division, step)
  rounding.quotient_is_close(dividend, divisor, sign)
  rounding.start_is_close(i32(low), divisor)
  phase_is_close(quotient, rounding.signed(dividend, sign), divisor, step, turns, remainder)
  prove first * divisor < (units + 1) * divisor
  is_inside(
    divisor,
    remainder,
    low,
    radius,
    first,
    if step < 8 { units } else { units - 16 },
    width,
  )
  phase_is_caught(words.0, words.1, quotient, step, turns, start, width)
}

proof fn phase_is_caught(
  high: u32,
  low: u32,
  quotient: Int,
  step: Int,
  turns: Int,
  start: u32,
  width: i32,
) {
  spec first = Int(start) - rounding.zero_bits
  spec units = phase(quotient, step) - 65_536 * turns
  spec less_slack = if step < 8 { units } else { units - 16 }

  require 0 <= step < divider.step_count, rounding.has_low_bits((high, low), quotient)
  require -(1 << 20) <= first <= min(units, rim), less_slack <= rim
  require 0 < width, width == 65_536 or less_slack - first < width

  claim has_phase_within(high, low, start, up_to_rim(start, width))

  word = window(high, low, step % 8)
  window_has_phases(high, low, step % 8)
  turns_keep_phase(Int(high) * (1 << 12) + Int(low) / (1 << 20), quotient, step)
  gap_is_small(if step < 8 { u16.wrap(word >> 16) } else { u16.wrap(word) }, start, units)
}
