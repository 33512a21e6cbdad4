// Rules out divisions whose remainder never comes near a value, without running the divider.
//
// Whichever digits the table picks, the remainder at step j is 4^j times the dividend, less a
// multiple of four divisors. So on a circle that's four divisors round, it's at the fraction of
// 4^j * dividend / (4 * divisor). That's the quotient's own bits, from bit 2j on, and one
// floating-point division gives them for all sixteen steps. A place on the circle is a *phase*, in
// 65,536ths of a turn.
part proofs/sieve

import masks
import ./cells { Column }
import ./divider { Division }
import ./lanes { Lane, Operands, Words }
import ./rounding

pub type Amount = rounding.Amount
pub type Radius = Amount where it >= 0

// For each lane, a window of remainders to look for. If they're negative, everything is mirrored:
// `mirror` is then set.
pub type Sieve {
  mirror: rounding.Sign,
  starts: [F32; lanes.count],
  widths: [i32; lanes.count],
  pub readonly windows: ProofOnly<Windows>,
}
  claim @mirror == sign_of(@windows.middle)
  claim every k: Lane {
    is_window(@starts[k], @widths[k], @windows.middle, @windows.radii[k], @windows.column)
  }

// What a sieve was asked to look for.
pub spec data Windows { middle: Amount, radii: [Radius; lanes.count], column: Column }

// Whether some remainder on the division's path is in the lane's window.
pub spec fn Windows.catch_in(self, lane: Lane, division: Division) -> Bool {
  division.column() == @column and any step in 0..divider.step_count {
    (division.remainder_at(step) - 32 * @middle).abs() <= 32 * @radii[lane]
  }
}

// No remainder is beyond 8/3 of the divisor, which is two thirds of a turn.
const rim = 43_691

// Lane k looks for remainders within `radii[k]` of `middle`. The divisors are all in one column.
pub inline fn Sieve.new(middle: Amount, radii: [Radius; lanes.count], column: Column) -> Sieve {
  claim result.windows == Windows { middle, radii, column }

  var starts = [F32(0); lanes.count], widths = [i32(0); lanes.count]
  for k in 0..lanes.count {
    starts[k] = rounding.window_start(max(middle, -middle) - radii[k], column)
    widths[k] = rounding.window_width(radii[k], column)
  }

  Sieve {
    mirror: if middle < 0 { 1 << 31 } else { 0 },
    starts,
    widths,
    windows: proof_only(Windows { middle, radii, column }),
  }
}

// The last step's phase can be 16 too high. So the low half of each word gets that much slack.
const slack: [u16; 2] = [16, 0]

// A division for each lane, with the slow part of its work done, which a caller can start early.
pub type Prepared {
  dividends: [F32; lanes.count],
  divisors: [F32; lanes.count],
  reciprocals: [F32; lanes.count],
}

pub spec fn Sieve.has_prepared(
  self,
  prepared: Prepared,
  dividends: Operands,
  divisors: Operands,
) -> Bool {
  every k: Lane {
    identical(prepared.dividends[k], rounding.as_float(dividends[k], @mirror))
      and identical(prepared.divisors[k], rounding.as_float(divisors[k]))
      and identical(prepared.reciprocals[k], 1.0 / rounding.as_float(divisors[k]))
  }
}

pub inline fn Sieve.prepare(self, dividends: Operands, divisors: Operands) -> Prepared {
  claim @has_prepared(result, dividends, divisors)

  var prepared = Prepared {
    dividends: [0.0; lanes.count],
    divisors: [0.0; lanes.count],
    reciprocals: [0.0; lanes.count],
  }

  for k in 0..lanes.count {
    prepared.dividends[k] = rounding.as_float(dividends[k], @mirror)
    prepared.divisors[k] = rounding.as_float(divisors[k])
    prepared.reciprocals[k] = 1.0 / prepared.divisors[k]
  }

  prepared
}

// Returns a bit for each lane. It's set if some remainder of that lane's division is in the lane's
// window, and seldom otherwise.
pub inline fn Sieve.sift(self, prepared: Prepared) -> u16 {
  claim every k: Lane { has_bit(result, k) or not @passes(prepared, k) }

  var high_words = [u32(0); lanes.count], low_words = [u32(0); lanes.count]
  var starts = [u32(0); lanes.count], widths = [i32(0); lanes.count]
  for k in 0..lanes.count {
    reciprocal = prepared.reciprocals[k]
    (high_words[k], low_words[k]) =
      rounding.quotient_words(prepared.dividends[k], prepared.divisors[k], reciprocal)
    starts[k] = rounding.start_bits(@starts[k], reciprocal)
    widths[k] = up_to_rim(starts[k], @widths[k])
  }

  phases_within(high_words, low_words, starts, widths)
}

// The sieve never rules out a division that has a remainder in the window.
pub proof fn misses_nothing(
  near: Sieve,
  prepared: Prepared,
  dividends: Operands,
  divisors: Operands,
  lane: Lane,
) {
  spec division = Division { dividend: dividends[lane], divisor: divisors[lane] }

  require near.has_prepared(prepared, dividends, divisors)

  claim if near.windows.catch_in(lane, division) { near.passes(prepared, lane) }

  prove every step in 0..divider.step_count {
    if division.column() == near.windows.column
        and (division.remainder_at(step) - 32 * near.windows.middle).abs()
          <= 32 * near.windows.radii[lane] {
      near.passes(prepared, lane)
    }
  } by {
    step_is_caught(
      division,
      step,
      near.windows.middle,
      near.windows.radii[lane],
      near.starts[lane],
      near.widths[lane],
    )
  }
}

inline fn up_to_rim(start: u32, width: i32) -> i32 {
  min(width, i32.wrap((rounding.zero_bits + rim + 1) -% start))
}

// Returns a bit for each lane whose quotient has a phase less than `widths` beyond `starts`.
inline fn phases_within(
  high_words: Words,
  low_words: Words,
  starts: Words,
  widths: [i32; lanes.count],
) -> u16 {
  claim every k: Lane {
    has_bit(result, k) or not has_phase_within(high_words[k], low_words[k], starts[k], widths[k])
  }

  // The 32 bits from bit 2j have step j's phase in their high half, and step j + 8's in the low.
  var start_pairs = [u16(0); 2 * lanes.count], nearest = [u16(0); 2 * lanes.count]
  for k in 0..2 * lanes.count { start_pairs[k] = u16.wrap(starts[k / 2]) }
  for k in 0..2 * lanes.count { nearest[k] = half(high_words, k) -% start_pairs[k] }
  var words = [[u32(0); lanes.count]; 8]
  for step in 1..8 {
    invariant every k: Lane {
      every earlier in 0..step {
        is_nearer(
          nearest[2 * k],
          nearest[2 * k + 1],
          window(high_words[k], low_words[k], earlier),
          starts[k],
        )
      }
    }

    for k in 0..lanes.count {
      invariant every j in 0..k { words[step][j] == window(high_words[j], low_words[j], step) }

      words[step][k] = (high_words[k] <<% (2 * step)) | (low_words[k] >> (32 - 2 * step))
    }

    for k in 0..2 * lanes.count {
      nearest[k] = min(nearest[k], half(words[step], k) -% start_pairs[k])
    }
  }

  for k in 0..2 * lanes.count { nearest[k] = nearest[k].saturating_sub(slack[k % 2]) }
  var early = joined(nearest)
  for k in 0..lanes.count { early[k] >>= 16 }
  for k in 0..2 * lanes.count { nearest[k] = min(nearest[k], half(early, k)) }
  least = joined(nearest)

  masks.bitmask_x16(k => i32.wrap(least[k]) < widths[k])
}

// These two look at one vector as words or as half words, and take no instruction.
inline fn half(words: Words, at: Int) -> u16 { u16.wrap(words[at / 2] >> (16 * (at % 2))) }

inline fn joined(halves: [u16; 2 * lanes.count]) -> Words {
  claim every k: Lane { result[k] == halves[2 * k] + 65_536 * halves[2 * k + 1] }

  var words = [u32(0); lanes.count]
  for k in 0..lanes.count {
    words[k] = u32(halves[2 * k]) | (u32(halves[2 * k + 1]) << 16)
  }

  words
}
