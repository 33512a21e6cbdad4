// Rules out divisions whose remainder never comes near a value, without running the divider.
//
// Whichever digits the table picks, the remainder at step j is 4^j times the dividend, less a
// multiple of four divisors. So on a circle that's four divisors round, it's at the fraction of
// 4^j * dividend / (4 * divisor). That's the quotient's own bits, from bit 2j on, and one
// floating-point division gives them for all sixteen steps. A place on the circle is a *phase*, in
// 65,536ths of a turn.
import masks
import ./cells { Column }
import ./lanes { Operands, Words }
import ./rounding

pub type Amount = rounding.Amount
pub type Radius = Amount where it >= 0

// For each lane, a window of remainders to look for. If they're negative, everything is mirrored:
// `mirror` is then set.
pub type Sieve { mirror: rounding.Sign, starts: [F32; lanes.count], widths: [i32; lanes.count] }

// No remainder is beyond 8/3 of the divisor, which is two thirds of a turn.
const rim = 43_691

// Lane k looks for remainders within `radii[k]` of `middle`. The divisors are all in one column.
pub inline fn Sieve.new(middle: Amount, radii: [Radius; lanes.count], column: Column) -> Sieve {
  var starts = [F32(0); lanes.count], widths = [i32(0); lanes.count]
  for k in 0..lanes.count {
    starts[k] = rounding.window_start(max(middle, -middle) - radii[k], column)
    widths[k] = rounding.window_width(radii[k], column)
  }

  Sieve { mirror: if middle < 0 { 1 << 31 } else { 0 }, starts, widths }
}

// The last step's phase can be 16 too high. So the low half of each word gets that much slack.
const slack: [u16; 2] = [16, 0]

// A division for each lane, with the slow part of its work done, which a caller can start early.
pub type Prepared {
  dividends: [F32; lanes.count],
  divisors: [F32; lanes.count],
  reciprocals: [F32; lanes.count],
}

pub inline fn Sieve.prepare(self, dividends: Operands, divisors: Operands) -> Prepared {
  var prepared = Prepared {
    dividends: [0.0; lanes.count],
    divisors: [0.0; lanes.count],
    reciprocals: [0.0; lanes.count],
  }

  for k in 0..lanes.count {
    prepared.dividends[k] = rounding.as_float(dividends[k], @mirror)
    prepared.divisors[k] = rounding.as_float(divisors[k])
    prepared.reciprocals[k] = 1.0 / prepared.divisors[k]
  }

  prepared
}

// Returns a bit for each lane. It's set if some remainder of that lane's division is in the lane's
// window, and seldom otherwise.
pub inline fn Sieve.sift(self, prepared: Prepared) -> u16 {
  var high_words = [u32(0); lanes.count], low_words = [u32(0); lanes.count]
  var starts = [u32(0); lanes.count], widths = [i32(0); lanes.count]
  for k in 0..lanes.count {
    reciprocal = prepared.reciprocals[k]
    (high_words[k], low_words[k]) =
      rounding.quotient_words(prepared.dividends[k], prepared.divisors[k], reciprocal)
    starts[k] = rounding.start_bits(@starts[k], reciprocal)
    widths[k] = min(@widths[k], i32.wrap((rounding.zero_bits + rim + 1) -% starts[k]))
  }

  // The 32 bits from bit 2j have step j's phase in their high half, and step j + 8's in the low.
  var start_pairs = [u16(0); 2 * lanes.count], nearest = [u16(0); 2 * lanes.count]
  for k in 0..2 * lanes.count { start_pairs[k] = u16.wrap(starts[k / 2]) }
  for k in 0..2 * lanes.count { nearest[k] = half(high_words, k) -% start_pairs[k] }
  var words = [[u32(0); lanes.count]; 8]
  for step in 1..8 {
    for k in 0..lanes.count {
      words[step][k] = (high_words[k] <<% (2 * step)) | (low_words[k] >> (32 - 2 * step))
    }

    for k in 0..2 * lanes.count {
      nearest[k] = min(nearest[k], half(words[step], k) -% start_pairs[k])
    }
  }

  for k in 0..2 * lanes.count { nearest[k] = nearest[k].saturating_sub(slack[k % 2]) }
  var early = joined(nearest)
  for k in 0..lanes.count { early[k] >>= 16 }
  for k in 0..2 * lanes.count { nearest[k] = min(nearest[k], half(early, k)) }
  least = joined(nearest)
  masks.bitmask_x16(k => i32.wrap(least[k]) < widths[k])
}

// These two look at one vector as words or as half words, and take no instruction.
inline fn half(words: Words, at: Int) -> u16 { u16.wrap(words[at / 2] >> (16 * (at % 2))) }

inline fn joined(halves: [u16; 2 * lanes.count]) -> Words {
  var words = [u32(0); lanes.count]
  for k in 0..lanes.count {
    words[k] = u32(halves[2 * k]) | (u32(halves[2 * k + 1]) << 16)
  }

  words
}
