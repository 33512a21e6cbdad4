// Rules out divisions whose remainder never comes near a value, without running the divider.
//
// Whichever digits the table picks, the remainder at step j is 4^j times the dividend, less a
// multiple of four divisors. So on a circle that's four divisors round, it's at the fraction of
// 4^j * dividend / (4 * divisor). That's the quotient's own bits, from bit 2j on, and one
// floating-point division gives them for all sixteen steps. A place on the circle is a *phase*, in
// 65,536ths of a turn.
import masks
import ./divider { Operand }
import ./lanes { Operands }

// A remainder or a distance between two, at an operand's scale, where 2^23 stands for 1.
pub type Amount = i32 where -(1 << 28) <= it <= 1 << 28

// For each lane, the remainders to look for. If they're negative, everything is mirrored by `sign`.
pub type Sieve { sign: F32, starts: [F32; lanes.count], widths: [i32; lanes.count] }

// Rounding leaves a phase up to 17 too low or 4 too high, and a window's start 1 out either way.
const slack_below = 20
const slack_above = 8

// No remainder is beyond 8/3 of the divisor, which is two thirds of a turn.
const rim = 43_691

// Lane k looks for remainders within `radii[k]` of `middle`.
pub inline fn Sieve.new(
  middle: Amount,
  radii: [Amount; lanes.count],
  least_divisor: Operand,
) -> Sieve {
  var starts = [F32(0); lanes.count], widths = [i32(0); lanes.count]
  for k in 0..lanes.count {
    starts[k] = F32(max(middle, -middle) - radii[k]) * 16_384.0
    width = F32(radii[k]) * (32_768.0 / F32(least_divisor))
    widths[k] = i32(width.to_int_clamped(0, 65_536)) + slack_below + slack_above
  }

  Sieve { sign: if middle < 0 { -1.0 } else { 1.0 }, starts, widths }
}

// Adding one of these to a float rounds it to a fixed step, and leaves the number of steps in the
// sum's low bits. Their steps are 1, 2^-20 and 2^-42.
const whole_steps: F32 = 12_582_912.0
const coarse_steps: F32 = 12.0
const fine_steps: F32 = 1.5 / 524_288.0

// Returns a bit for each lane. It's set if some remainder of that lane's division is one that the
// lane looks for, and seldom otherwise.
pub inline fn Sieve.sift(self, dividends: Operands, divisors: Operands) -> u16 {
  var coarse = [u32(0); lanes.count], fine = [i32(0); lanes.count]
  var starts = [u32(0); lanes.count], widths = [i32(0); lanes.count]
  for k in 0..lanes.count {
    dividend = @sign * F32(i32(dividends[k]))
    divisor = F32(i32(divisors[k]))
    reciprocal = 1.0 / divisor

    // A float is too short for the quotient, so what its first part leaves is divided again.
    first_part = dividend.mul_add(reciprocal, coarse_steps)
    left = (coarse_steps - first_part).mul_add(divisor, dividend)
    coarse[k] = first_part.bits()
    fine[k] = i32.wrap(left.mul_add(reciprocal, fine_steps).bits() -% fine_steps.bits())

    starts[k] = @starts[k].mul_add(reciprocal, whole_steps - F32(slack_below)).bits()
    to_rim = i32.wrap((whole_steps.bits() +% (rim + slack_above)) -% starts[k])
    widths[k] = min(@widths[k], to_rim)
  }

  // A word of the quotient has step j's phase in its high half, and step j + 8's in its low half.
  var start_pairs = [u16(0); 2 * lanes.count], nearest = [u16.max_value(); 2 * lanes.count]
  for k in 0..2 * lanes.count { start_pairs[k] = u16.wrap(starts[k / 2]) }
  var words = [[u32(0); lanes.count]; 8]
  for step in 0..8 {
    for k in 0..lanes.count {
      // It's quicker to assemble every third word, and shift that for the next two.
      words[step][k] = if step % 3 == 0 {
        (coarse[k] <<% (10 + 2 * step)) +% u32.wrap(fine[k] >> (12 - 2 * step))
      } else {
        words[step - 1][k] <<% 2
      }
    }

    for k in 0..2 * lanes.count {
      phase = u16.wrap(words[step][k / 2] >> (16 * (k % 2)))
      nearest[k] = min(nearest[k], phase -% start_pairs[k])
    }
  }

  var least = [u32(0); lanes.count]
  for k in 0..lanes.count { least[k] = u32(min(nearest[2 * k], nearest[2 * k + 1])) }
  masks.bitmask_x16(k => i32.wrap(least[k]) < widths[k])
}
