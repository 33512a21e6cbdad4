// Float arithmetic whose results are read from their bits, as whole numbers. The sieve uses it in
// each lane, since a vector of floats can be divided and a vector of integers can't.
part proofs/rounding

import ./cells { Column }
import ./divider { Operand }

// A remainder or a distance between two, at an operand's scale, where 2^23 stands for 1.
pub type Amount = i32 where -(1 << 28) <= it <= 1 << 28

// A float's sign bit.
pub type Sign = u32 where it == 0 or it == 1 << 31

pub spec fn signed(number: Int, sign: Sign) -> Int {
  if sign == 0 { number } else { -number }
}

// An operand is a float's significand already. Flipping these bits gives it the exponent of 2^23.
const to_float: u32 = 0x4b80_0000

pub inline fn as_float(operand: Operand, sign: Sign = 0) -> F32 {
  F32.from_bits(operand ^ (to_float | sign))
}

// Adding one of these to a float rounds it to a fixed step, and adds the number of steps to the
// constant's bits. Their steps are 1, 2^-20 and 2^-42. The prover allows for a rounding error in
// proportion to the sum, so `whole_steps` is as low as it can be.
const whole_steps: F32 = 1.125 * 8_388_608.0
const coarse_steps = F32.from_bits(F32(12).bits() - (fine_base >> 22))
const fine_steps = F32.from_bits(fine_base + 2)

// When the two parts of a quotient are joined, `coarse_steps` cancels these bits of `fine_steps`.
// That leaves two fine steps extra, which is more than the rounding error, so it's never too low.
const fine_base = F32(1.5 / 524_288.0).bits()

// Returns the quotient's 2 bits before the point and 42 after it, at the top of two words.
pub inline fn quotient_words(dividend: F32, divisor: F32, reciprocal: F32) -> (u32, u32) {
  // A float is too short for the 44 bits that are needed, so what it leaves is divided again.
  coarse = coarse_part(dividend, reciprocal)
  fine = fine_part(dividend, divisor, reciprocal, coarse_steps - coarse).bits()
  ((coarse.bits() <<% 10) +% (fine >> 12), fine <<% 20)
}

inline fn coarse_part(dividend: F32, reciprocal: F32) -> F32 {
  dividend.mul_add(reciprocal, coarse_steps)
}

inline fn fine_part(dividend: F32, divisor: F32, reciprocal: F32, minus_coarse: F32) -> F32 {
  minus_coarse.mul_add(divisor, dividend).mul_add(reciprocal, fine_steps)
}

// The quotient in steps of 2^-42, of which `quotient_words` has the low 44 bits.
pub spec fn fixed_quotient(dividend: Operand, divisor: Operand, sign: Sign) -> Int {
  opaque

  (top, bottom) = (as_float(dividend, sign), as_float(divisor))
  coarse = coarse_part(top, 1.0 / bottom)
  fine = fine_part(top, bottom, 1.0 / bottom, coarse_steps - coarse)
  (Int(coarse.bits()) - coarse_steps.bits()) * (1 << 22) + Int(fine.bits()) - fine_base
}

pub spec fn has_low_bits(words: (u32, u32), quotient: Int) -> Bool {
  (Int(words.0) * (1 << 12) + Int(words.1) / (1 << 20) - quotient) % (1 << 44) == 0
    and words.1 % (1 << 20) == 0
}

// The quotient is never too low, and it's at most four steps too high.
pub proof fn quotient_is_close(dividend: Operand, divisor: Operand, sign: Sign) {
  spec (top, bottom) = (as_float(dividend, sign), as_float(divisor))
  spec quotient = fixed_quotient(dividend, divisor, sign)
  claim 0 <= quotient * divisor - signed(dividend, sign) * (1 << 42) <= 4 * divisor
  claim has_low_bits(quotient_words(top, bottom, 1.0 / bottom), quotient)

  unfold fixed_quotient(dividend, divisor, sign)
  operand_is_exact(dividend, sign)
  operand_is_exact(divisor, 0)
  coarse = coarse_part(top, 1.0 / bottom)
  coarse_is_close(top, bottom)
  coarse_is_exact(coarse)
  fine = fine_part(top, bottom, 1.0 / bottom, coarse_steps - coarse)
  fine_is_close(top, bottom, coarse_steps - coarse)
  fine_is_exact(fine)
  parts_add_up(
    top,
    bottom,
    coarse_steps - coarse,
    fine,
    signed(dividend, sign),
    divisor,
    Int(coarse.bits()) - coarse_steps.bits(),
    Int(fine.bits()) - fine_steps.bits(),
  )
  parts_are_joined(coarse.bits(), fine.bits())
}

// A *unit* is a 16,384th of the divisor, so it varies by a 16th at most across a column.
inline fn least_unit(column: Column) -> F32 { F32(32 * (16 + column)) }

inline fn most_unit(column: Column) -> F32 { F32(32 * (17 + column)) }

// The amount that a window starts at, scaled so that dividing it by a divisor gives units. It's
// moved back by more than that division can round up.
pub inline fn window_start(amount: Amount, column: Column) -> F32 {
  (F32(amount) - 0.75 * most_unit(column)) * 16_384.0
}

// The start in whole units, added to `zero_bits`.
pub inline fn start_bits(start: F32, reciprocal: F32) -> u32 {
  start.mul_add(reciprocal, whole_steps).bits()
}

pub const zero_bits = whole_steps.bits()

// A start is never too high, and it's at most 1.55 units too low.
pub proof fn start_is_close(amount: Amount, divisor: Operand) {
  spec column = divider.column_of(divisor)
  spec units = Int(start_bits(window_start(amount, column), 1.0 / as_float(divisor))) - zero_bits
  claim 0 <= 100 * (amount * 16_384 - units * divisor) <= 155 * divisor
  claim -(1 << 20) <= units <= 1 << 20

  operand_is_exact(divisor, 0)
  rounded = window_start(amount, column).mul_add(1.0 / as_float(divisor), whole_steps)
  start_is_rounded(amount, 32 * (17 + column), as_float(divisor))
  whole_is_exact(rounded)
  start_adds_up(amount, 32 * (17 + column), as_float(divisor), divisor, rounded, units)
}

// A width in units, with room for a start that's too low, and for the end itself.
pub inline fn window_width(radius: Amount, column: Column) -> i32 {
  require radius >= 0
  claim 0 < result <= 65_536
  claim result == 65_536 or 200 * radius <= (100 * result - 157) * 32 * (16 + column)

  i32((F32(2 * radius) / least_unit(column) + 2.6).to_int_clamped(0, 65_536))
}
