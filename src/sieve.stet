// Rules out divisions whose remainder never comes near a value, without running the divider.
//
// Whichever digits the table picks, the remainder at step j is 4^j times the dividend, less a
// multiple of four divisors. So on a circle that's four divisors round, it's at the fraction of
// 4^j * dividend / (4 * divisor). That's the quotient's own bits, from bit 2j on, and one
// floating-point division gives them for all sixteen steps. A place on the circle is a *phase*, in
// 65,536ths of a turn.
import masks
import ./cells { Column }
import ./lanes { Operands, Words }

// A remainder or a distance between two, at an operand's scale, where 2^23 stands for 1.
pub type Amount = i32 where -(1 << 28) <= it <= 1 << 28

// For each lane, a window of remainders to look for. If they're negative, everything is mirrored:
// `mirror` is then a float's sign bit.
pub type Sieve { mirror: u32, starts: [F32; lanes.count], widths: [i32; lanes.count] }

// No remainder is beyond 8/3 of the divisor, which is two thirds of a turn.
const rim = 43_691

// Lane k looks for remainders within `radii[k]` of `middle`. The divisors are all in one column.
pub inline fn Sieve.new(middle: Amount, radii: [Amount; lanes.count], column: Column) -> Sieve {
  // These are how much of a remainder one 65,536th of a turn is, across the column.
  least_unit = F32(32 * (16 + column))
  most_unit = F32(32 * (17 + column))

  // A phase is rounded down, and a start to the nearest. So a start is moved back by over half a
  // unit, and a width has room for that, for the start's rounding, and for the end itself.
  var starts = [F32(0); lanes.count], widths = [i32(0); lanes.count]
  for k in 0..lanes.count {
    starts[k] = (F32(max(middle, -middle) - radii[k]) - 0.6 * most_unit) * 16_384.0
    widths[k] = i32((F32(2 * radii[k]) / least_unit + 2.25).to_int_clamped(0, 65_536))
  }

  Sieve { mirror: if middle < 0 { 1 << 31 } else { 0 }, starts, widths }
}

// Adding one of these to a float rounds it to a fixed step, and adds the number of steps to the
// constant's bits. Their steps are 1, 2^-20 and 2^-42.
const whole_steps: F32 = 1.5 * 8_388_608.0
const coarse_steps = F32.from_bits(F32(12).bits() - (fine_base >> 22))
const fine_steps = F32.from_bits(fine_base + 1)

// When the two parts of a quotient are joined, `coarse_steps` cancels these bits of `fine_steps`.
// That leaves one fine step extra, which is more than the rounding error, so no phase is too low.
const fine_base = F32(1.5 / 524_288.0).bits()

// The last step's phase can be 8 too high. So the low half of each word gets that much slack.
const slack: [u16; 2] = [8, 0]

// An operand is a float's significand already. Flipping these bits gives it the exponent of 2^23.
const to_float: u32 = 0x4b80_0000

// A division for each lane, with the slow part of its work done, which a caller can start early.
pub type Prepared {
  dividends: [F32; lanes.count],
  divisors: [F32; lanes.count],
  reciprocals: [F32; lanes.count],
}

pub inline fn Sieve.prepare(self, dividends: Operands, divisors: Operands) -> Prepared {
  var prepared = Prepared {
    dividends: [0.0; lanes.count],
    divisors: [0.0; lanes.count],
    reciprocals: [0.0; lanes.count],
  }

  for k in 0..lanes.count {
    prepared.dividends[k] = F32.from_bits(dividends[k] ^ (to_float | @mirror))
    prepared.divisors[k] = F32.from_bits(divisors[k] ^ to_float)
    prepared.reciprocals[k] = 1.0 / prepared.divisors[k]
  }

  prepared
}

// Returns a bit for each lane. It's set if some remainder of that lane's division is in the lane's
// window, and seldom otherwise.
pub inline fn Sieve.sift(self, prepared: Prepared) -> u16 {
  var high_words = [u32(0); lanes.count], low_words = [u32(0); lanes.count]
  var starts = [u32(0); lanes.count], widths = [i32(0); lanes.count]
  for k in 0..lanes.count {
    (dividend, reciprocal) = (prepared.dividends[k], prepared.reciprocals[k])

    // A float is too short for the 44 bits that are needed, so what it leaves is divided again.
    coarse = dividend.mul_add(reciprocal, coarse_steps)
    left = (coarse_steps - coarse).mul_add(prepared.divisors[k], dividend)
    fine = left.mul_add(reciprocal, fine_steps).bits()
    (high_words[k], low_words[k]) = ((coarse.bits() <<% 10) +% (fine >> 12), fine <<% 20)

    starts[k] = @starts[k].mul_add(reciprocal, whole_steps).bits()
    widths[k] = min(@widths[k], i32.wrap((whole_steps.bits() + rim + 1) -% starts[k]))
  }

  // The 32 bits from bit 2j have step j's phase in their high half, and step j + 8's in the low.
  var start_pairs = [u16(0); 2 * lanes.count], nearest = [u16(0); 2 * lanes.count]
  for k in 0..2 * lanes.count { start_pairs[k] = u16.wrap(starts[k / 2]) }
  for k in 0..2 * lanes.count { nearest[k] = half(high_words, k) -% start_pairs[k] }
  var words = [[u32(0); lanes.count]; 8]
  for step in 1..8 {
    for k in 0..lanes.count {
      words[step][k] = (high_words[k] <<% (2 * step)) | (low_words[k] >> (32 - 2 * step))
    }

    for k in 0..2 * lanes.count {
      nearest[k] = min(nearest[k], half(words[step], k) -% start_pairs[k])
    }
  }

  for k in 0..2 * lanes.count { nearest[k] = nearest[k].saturating_sub(slack[k % 2]) }
  var early = joined(nearest)
  for k in 0..lanes.count { early[k] >>= 16 }
  for k in 0..2 * lanes.count { nearest[k] = min(nearest[k], half(early, k)) }
  least = joined(nearest)
  masks.bitmask_x16(k => i32.wrap(least[k]) < widths[k])
}

// These two look at one vector as words or as half words, and take no instruction.
inline fn half(words: Words, at: Int) -> u16 { u16.wrap(words[at / 2] >> (16 * (at % 2))) }

inline fn joined(halves: [u16; 2 * lanes.count]) -> Words {
  var words = [u32(0); lanes.count]
  for k in 0..lanes.count {
    words[k] = u32(halves[2 * k]) | (u32(halves[2 * k + 1]) << 16)
  }

  words
}
