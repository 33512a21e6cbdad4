// Rules out divisions whose remainder never comes near a value, without running the divider.
//
// Whichever digits the table picks, the remainder at step j is 4^j times the dividend, less a
// multiple of four divisors. So on a circle that's four divisors round, it's at the fraction of
// 4^j * dividend / (4 * divisor). That's the quotient's own bits, from bit 2j on, and one
// floating-point division gives them for all sixteen steps. A place on the circle is a *phase*, in
// 65,536ths of a turn.
import masks
import ./cells { Column }
import ./lanes { Operands }

// A remainder or a distance between two, at an operand's scale, where 2^23 stands for 1.
pub type Amount = i32 where -(1 << 28) <= it <= 1 << 28

// For each lane, a window of remainders to look for. If they're negative, everything is mirrored:
// `mirror` is then a float's sign bit.
pub type Sieve { mirror: u32, starts: [F32; lanes.count], widths: [i32; lanes.count] }

// No remainder is beyond 8/3 of the divisor, which is two thirds of a turn.
const rim = 43_691

// Lane k looks for remainders within `radii[k]` of `middle`. The divisors are all in one column.
pub inline fn Sieve.new(middle: Amount, radii: [Amount; lanes.count], column: Column) -> Sieve {
  // These are how much of a remainder one 65,536th of a turn is, across the column.
  least_unit = F32(32 * (16 + column))
  most_unit = F32(32 * (17 + column))

  // A phase is rounded down, and a start to the nearest. So a start is moved back by over half a
  // unit, and a width has room for that, for the start's rounding, and for the end itself.
  var starts = [F32(0); lanes.count], widths = [i32(0); lanes.count]
  for k in 0..lanes.count {
    starts[k] = (F32(max(middle, -middle) - radii[k]) - 0.6 * most_unit) * 16_384.0
    widths[k] = i32((F32(2 * radii[k]) / least_unit + 2.25).to_int_clamped(0, 65_536))
  }

  Sieve { mirror: if middle < 0 { 1 << 31 } else { 0 }, starts, widths }
}

// Adding one of these to a float rounds it to a fixed step, and leaves the number of steps in the
// sum's low bits. Their steps are 1, 2^-20 and 2^-42.
const whole_steps: F32 = 12_582_912.0
const coarse_steps: F32 = 12.0
const fine_steps: F32 = 1.5 / 524_288.0

// The last eight steps' phases can be 17 too low or 4 too high, so their windows are wider.
const late_slack_below: [u16; 2] = [18, 0]
const late_slack: [u16; 2] = [18 + 5, 0]

// An operand is a float's significand already. Flipping these bits gives it the exponent of 2^23.
const to_float: u32 = 0x4b80_0000

// A division for each lane, with the slow part of its work done, which a caller can start early.
pub type Prepared {
  dividends: [F32; lanes.count],
  divisors: [F32; lanes.count],
  reciprocals: [F32; lanes.count],
}

pub inline fn Sieve.prepare(self, dividends: Operands, divisors: Operands) -> Prepared {
  var prepared = Prepared {
    dividends: [0.0; lanes.count],
    divisors: [0.0; lanes.count],
    reciprocals: [0.0; lanes.count],
  }

  for k in 0..lanes.count {
    prepared.dividends[k] = F32.from_bits(dividends[k] ^ (to_float | @mirror))
    prepared.divisors[k] = F32.from_bits(divisors[k] ^ to_float)
    prepared.reciprocals[k] = 1.0 / prepared.divisors[k]
  }

  prepared
}

// Returns a bit for each lane. It's set if some remainder of that lane's division is in the lane's
// window, and seldom otherwise.
pub inline fn Sieve.sift(self, prepared: Prepared) -> u16 {
  var coarse = [u32(0); lanes.count], fine = [i32(0); lanes.count]
  var starts = [u32(0); lanes.count], widths = [i32(0); lanes.count]
  for k in 0..lanes.count {
    (dividend, divisor, reciprocal) =
      (prepared.dividends[k], prepared.divisors[k], prepared.reciprocals[k])

    // A float is too short for the quotient, so what its first part leaves is divided again.
    first_part = dividend.mul_add(reciprocal, coarse_steps)
    left = (coarse_steps - first_part).mul_add(divisor, dividend)
    coarse[k] = first_part.bits()
    fine[k] = i32.wrap(left.mul_add(reciprocal, fine_steps).bits() -% fine_steps.bits())

    starts[k] = @starts[k].mul_add(reciprocal, whole_steps).bits()
    widths[k] = min(@widths[k], i32.wrap((whole_steps.bits() + rim + 1) -% starts[k]))
  }

  // A word of the quotient has step j's phase in its high half, and step j + 8's in its low half.
  var start_pairs = [u16(0); 2 * lanes.count], nearest = [u16(0); 2 * lanes.count]
  for k in 0..2 * lanes.count { start_pairs[k] = u16.wrap(starts[k / 2]) }
  for k in 0..2 * lanes.count { start_pairs[k] -%= late_slack_below[k % 2] }
  var words = [[u32(0); lanes.count]; 8]
  for step in 0..8 {
    for k in 0..lanes.count {
      // It's quicker to assemble every third word, and shift that for the next two.
      words[step][k] = if step % 3 == 0 {
        (coarse[k] <<% (10 + 2 * step)) +% u32.wrap(fine[k] >> (12 - 2 * step))
      } else {
        words[step - 1][k] <<% 2
      }
    }

    for k in 0..2 * lanes.count {
      past_start = u16.wrap(words[step][k / 2] >> (16 * (k % 2))) -% start_pairs[k]
      nearest[k] = if step == 0 { past_start } else { min(nearest[k], past_start) }
    }
  }

  for k in 0..2 * lanes.count { nearest[k] = nearest[k].saturating_sub(late_slack[k % 2]) }
  var pairs = [u32(0); lanes.count]
  for k in 0..lanes.count {
    pairs[k] = u32(nearest[2 * k]) | (u32(nearest[2 * k + 1]) << 16)
  }

  masks.bitmask_x16(k => i32(min(pairs[k] & 0xffff, pairs[k] >> 16)) < widths[k])
}
