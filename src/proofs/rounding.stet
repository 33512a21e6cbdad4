// The error bounds of the float arithmetic.
//
// The prover knows how far each operation may round, but not what number a float's bits stand for.
// So the build tries every significand, at each of the exponents whose bits are read.
part of rounding

const significands = 1 << 23
type Significand = u32 where it < significands

// The bits of 2^23, 2^3 and 2^-19, from which floats go up in steps of 1, 2^-20 and 2^-42.
const least_whole: u32 = 0x4b00_0000
const least_coarse: u32 = 0x4100_0000
const least_fine: u32 = 0x3600_0000

const coarse_scale = 1_048_576.0
const fine_scale = 4_398_046_511_104.0

fn goes_up_in_steps(low_bits: Significand) -> Bool {
  steps = significands + Int(low_bits)
  coarse = F32.from_bits(least_coarse + low_bits)
  F64(F32.from_bits(least_whole + low_bits)) == F64(steps)
    and F64(F32.from_bits((1 << 31) + least_whole + low_bits)) == F64(-steps)
    and F64(coarse_steps - coarse) == F64(coarse_steps) - F64(coarse)
    and F64(coarse_steps - coarse) * coarse_scale
      == F64(Int(coarse_steps.bits()) - least_coarse - low_bits)
    and (F64(F32.from_bits(least_fine + low_bits)) - F64(fine_steps)) * fine_scale
      == F64(Int(least_fine + low_bits) - fine_steps.bits())
}

type Tried { count: u32 }
  claim every low_bits: Significand {
    if low_bits < @count { goes_up_in_steps(low_bits) }
  }

const tried = try_significands()

// Stops at the first that fails, which would leave `was_tried` unproved.
fn try_significands() -> Tried {
  var count: u32 = 0
  while count < significands and goes_up_in_steps(count) { count += 1 }

  Tried { count }
}

proof fn was_tried(low_bits: Significand) {
  claim goes_up_in_steps(low_bits)

  prove low_bits < tried.count
}

spec fn is_dividend(number: F32) -> Bool { -16_777_215.0 <= number <= 16_777_215.0 }

spec fn is_divisor(number: F32) -> Bool { 8_388_608.0 <= number <= 16_777_215.0 }

proof fn operand_is_exact(operand: Operand, sign: Sign) {
  spec number = as_float(operand, sign)
  claim F64(number) == F64(signed(operand, sign))
  claim is_dividend(number) and (sign != 0 or is_divisor(number))

  was_tried(operand - significands)
  prove operand ^ (to_float | sign) == sign + least_whole + (operand - significands)
}

proof fn coarse_is_exact(coarse: F32) {
  spec minus = coarse_steps - coarse

  require 9.0 <= coarse <= 15.0

  claim least_coarse <= coarse.bits() < least_coarse + significands
  claim F64(minus) == F64(coarse_steps) - F64(coarse)
  claim F64(minus) * coarse_scale == F64(Int(coarse_steps.bits()) - coarse.bits())

  was_tried(coarse.bits() - least_coarse)
}

proof fn fine_is_exact(fine: F32) {
  require F32.from_bits(least_fine) <= fine <= F32.from_bits(least_fine + significands - 1)
  claim least_fine <= fine.bits() < least_fine + significands
  claim (F64(fine) - F64(fine_steps)) * fine_scale == F64(Int(fine.bits()) - fine_steps.bits())

  was_tried(fine.bits() - least_fine)
}

proof fn coarse_is_close(dividend: F32, divisor: F32) {
  spec coarse = coarse_part(dividend, 1.0 / divisor)

  require is_dividend(dividend), is_divisor(divisor)

  claim 9.0 <= coarse <= 15.0
  claim (F64(coarse) - F64(coarse_steps) - F64(dividend) / F64(divisor)).abs()
    <= 0.99999 / coarse_scale
}

proof fn fine_is_close(dividend: F32, divisor: F32, minus_coarse: F32) {
  spec rest = F64(minus_coarse) + F64(dividend) / F64(divisor)
  spec fine = fine_part(dividend, divisor, 1.0 / divisor, minus_coarse)

  require is_dividend(dividend), is_divisor(divisor), -4.0 <= minus_coarse <= 4.0
  require rest.abs() <= 0.999995 / coarse_scale

  claim F32.from_bits(least_fine) <= fine <= F32.from_bits(least_fine + significands - 1)
  claim (F64(fine) - F64(fine_steps) - rest).abs() <= 1.7 / fine_scale

  left = minus_coarse.mul_add(divisor, dividend)
  prove (F64(left) / F64(divisor) - rest).abs() <= 0.3 / fine_scale by { cases left >= 0.0 }
}

proof fn parts_add_up(
  top: F32,
  bottom: F32,
  minus_coarse: F32,
  fine: F32,
  dividend: Int,
  divisor: Operand,
  coarse_count: Int,
  fine_count: Int,
) {
  spec quotient = coarse_count * (1 << 22) + fine_count

  require is_dividend(top), is_divisor(bottom), -4.0 <= minus_coarse <= 4.0, 0.0 <= fine <= 1.0
  require -0xff_ffff <= dividend <= 0xff_ffff,
    -significands <= coarse_count <= significands,
    -significands <= fine_count <= significands
  require F64(top) == F64(dividend), F64(bottom) == F64(divisor)
  require F64(minus_coarse) * coarse_scale == F64(-coarse_count)
  require (F64(fine) - F64(fine_steps)) * fine_scale == F64(fine_count)
  require (F64(fine) - F64(fine_steps) - (F64(minus_coarse) + F64(top) / F64(bottom))).abs()
    <= 1.7 / fine_scale

  claim -2 * divisor <= quotient * divisor - dividend * (1 << 42) <= 2 * divisor

  prove (F64(quotient) - F64(dividend) / F64(divisor) * fine_scale).abs() <= 1.8

  // This is a lemma of its own because the proof is slow with the floats above in view.
  multiplies_out(quotient, dividend, divisor)
}

proof fn multiplies_out(quotient: Int, dividend: Int, divisor: Operand) {
  require -0xff_ffff <= dividend <= 0xff_ffff, -(1 << 46) <= quotient <= 1 << 46
  require (F64(quotient) - F64(dividend) / F64(divisor) * fine_scale).abs() <= 1.8
  claim -2 * divisor <= quotient * divisor - dividend * (1 << 42) <= 2 * divisor
}

proof fn parts_are_joined(coarse: u32, fine: u32) {
  spec quotient = (Int(coarse) - coarse_steps.bits()) * (1 << 22) + Int(fine) - fine_base
  claim has_low_bits(((coarse <<% 10) +% (fine >> 12), fine <<% 20), quotient)
}

proof fn whole_is_exact(number: F32) {
  require is_divisor(number)
  claim least_whole <= number.bits() < least_whole + significands
  claim F64(number) == F64(significands + Int(number.bits()) - least_whole)

  was_tried(number.bits() - least_whole)
}

proof fn start_is_rounded(amount: Amount, unit: Int, divisor: F32) {
  spec rounded = ((F32(amount) - 0.75 * F32(unit)) * 16_384.0).mul_add(1.0 / divisor, whole_steps)

  require 512 <= unit <= 1024, is_divisor(divisor)

  claim is_divisor(rounded)
  claim (
    F64(rounded) - F64(whole_steps) - (F64(amount) - 0.75 * F64(unit)) * 16_384.0 / F64(divisor)
  ).abs() <= 0.73
}

proof fn start_adds_up(
  amount: Amount,
  unit: Int,
  bottom: F32,
  divisor: Operand,
  rounded: F32,
  units: Int,
) {
  require 544 <= unit <= 1024, (unit - 32) * 16_384 <= divisor <= unit * 16_384
  require is_divisor(bottom), is_divisor(rounded), -significands <= units <= significands
  require F64(bottom) == F64(divisor), F64(rounded) == F64(9_437_184 + units)
  require (
    F64(rounded) - F64(whole_steps) - (F64(amount) - 0.75 * F64(unit)) * 16_384.0 / F64(bottom)
  ).abs() <= 0.73
  claim 0 <= 100 * (amount * 16_384 - units * divisor) <= 155 * divisor
  claim -(1 << 20) <= units <= 1 << 20

  prove -74 * divisor <= 100 * (units * divisor - (4 * amount - 3 * unit) * 4096) <= 74 * divisor
}
