// The intact divider in vector lanes. It follows the same carry-save steps as divider.stet, but
// compares the estimate with four thresholds in place of looking it up in the table.
part proofs/lane_divider

import ./cells { Cell, Column, Digit }
import ./divider { Division, Operand, Remainder }

// An estimate or a remainder has its row in the top seven bits.
pub const row_shift = 25

// In each lane, the lowest estimates that get the digits 2, 1, 0 and -1.
pub type Thresholds<n> { two: [i32; n], one: [i32; n], zero: [i32; n], minus_one: [i32; n] }

const lowest_for_two = lowest_estimates(2)
const lowest_for_one = lowest_estimates(1)
const lowest_for_zero = lowest_estimates(0)
const lowest_for_minus_one = lowest_estimates(-1)

fn lowest_estimates(digit: Int) -> [i32; cells.column_count] {
  var lowest = [i32(0); cells.column_count]
  for column in 0..cells.column_count {
    for row in reverse -64..64 {
      cell = Cell { column, row }
      if cell.is_in_use() and cell.designed_digit() == digit {
        lowest[column] = i32(row * (1 << row_shift))
      }
    }
  }

  lowest
}

pub spec fn Thresholds.are_for<n>(self, k: Int, column: Column) -> Bool {
  require 0 <= k < n

  @two[k] == lowest_for_two[column]
    and @one[k] == lowest_for_one[column]
    and @zero[k] == lowest_for_zero[column]
    and @minus_one[k] == lowest_for_minus_one[column]
}

pub inline fn Thresholds.in_column<n>(column: Column) -> Thresholds<n> {
  claim every k in 0..n { result.are_for(k, column) }

  Thresholds {
    two: [lowest_for_two[column]; n],
    one: [lowest_for_one[column]; n],
    zero: [lowest_for_zero[column]; n],
    minus_one: [lowest_for_minus_one[column]; n],
  }
}

// Gives each lane the thresholds of its divisor's column.
pub inline fn Thresholds.for_each<n>(divisors: [Operand; n]) -> Thresholds<n> {
  claim every k in 0..n { result.are_for(k, divider.column_of(divisors[k])) }

  var thresholds = Thresholds.in_column<n>(0)
  for k in 0..n {
    column = divider.column_of(divisors[k])
    thresholds.two[k] = lowest_for_two[column]
    thresholds.one[k] = lowest_for_one[column]
    thresholds.zero[k] = lowest_for_zero[column]
    thresholds.minus_one[k] = lowest_for_minus_one[column]
  }

  thresholds
}

pub spec fn in_lane(dividends: [Operand], divisors: [Operand], k: Int) -> Division {
  require 0 <= k < dividends.size, k < divisors.size

  Division { dividend: dividends[k], divisor: divisors[k] }
}

// Runs n divisions. At each step it tells `visit` the step's number, and each lane's number,
// estimate and exact remainder. The estimate's bits below its row mean nothing.
pub inline fn walk<n>(
  dividends: [Operand; n],
  divisors: [Operand; n],
  thresholds: Thresholds<n>,
  visit: fn(Int, Int, i32, i32),
) {
  proved require every k in 0..n { thresholds.are_for(k, divider.column_of(divisors[k])) }

  var sums = [u32(0); n], carries = [u32(0); n]
  var plus_one = [u32(0); n], plus_two = [u32(0); n]
  var minus_one = [u32(0); n], minus_two = [u32(0); n]
  for k in 0..n {
    invariant every j in 0..k {
      is_on_path(in_lane(dividends, divisors, j), 0, sums[j], 0)
        and plus_one[j] == addend_for(-1, divisors[j])
        and plus_two[j] == addend_for(-2, divisors[j])
        and minus_one[j] == addend_for(1, divisors[j])
        and minus_two[j] == addend_for(2, divisors[j])
    }

    proof starts_on_path(in_lane(dividends, divisors, k))
    sums[k] = dividends[k] << divider.padding
    plus_one[k] = divisors[k] << divider.padding
    plus_two[k] = plus_one[k] + plus_one[k]
    (minus_one[k], minus_two[k]) = (~plus_one[k], ~plus_two[k])
  }

  last_step = divider.step_count - 1
  for step in 0..last_step {
    // Each lane's two words are the proved divider's, bit for bit.
    invariant every k in 0..n {
      is_on_path(in_lane(dividends, divisors, k), step, sums[k], carries[k])
    }

    for k in 0..n {
      invariant every j in 0..k {
        is_on_path(in_lane(dividends, divisors, j), step + 1, sums[j], carries[j])
      }

      invariant every j in k..n {
        is_on_path(in_lane(dividends, divisors, j), step, sums[j], carries[j])
      }

      proof reports_path(in_lane(dividends, divisors, k), step, sums[k], carries[k])
      (sum, carry) = (sums[k], carries[k])
      estimate = estimate_of(sum, carry)
      visit(step, k, estimate, i32.wrap(sum +% carry))

      var addend = if estimate < thresholds.zero[k] { plus_one[k] } else { 0 }
      addend = if estimate < thresholds.minus_one[k] { plus_two[k] } else { addend }
      addend = if estimate >= thresholds.one[k] { minus_one[k] } else { addend }
      addend = if estimate >= thresholds.two[k] { minus_two[k] } else { addend }

      proof stays_on_path(in_lane(dividends, divisors, k), step, sum, carry, addend)

      // Only a complement has ones in its padding, so one of those is the 1 that it's missing.
      majority = (sum & carry) | (addend & (sum | carry))
      sums[k] = (sum ^ carry ^ addend) <<% 2
      carries[k] = (majority <<% 3) | (addend & 4)
    }
  }

  // Nothing needs the last digit.
  for k in 0..n {
    proof reports_path(in_lane(dividends, divisors, k), last_step, sums[k], carries[k])
    visit(last_step, k, estimate_of(sums[k], carries[k]), i32.wrap(sums[k] +% carries[k]))
  }
}

inline fn estimate_of(sum: u32, carry: u32) -> i32 { i32.wrap((sum & 0xfe00_0000) +% carry) }
