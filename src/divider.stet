// The radix-four SRT divider, modeled bit for bit.
import ./cells { Cell, Column, Digit, Row, Table }

// A 24-bit significand, as in a single-precision float: 0x800000 stands for 1.
pub type Operand = u32 where 0x80_0000 <= it <= 0xff_ffff

pub data Division { dividend: Operand, divisor: Operand }

// The result of dividing dividend * 2^30 by divisor. With a blank cell, it can be nonsense.
pub data Answer { quotient: Int, remainder: Int }

pub const step_count = 16

// The first digit is the quotient's whole part, and each later one adds two bits of fraction.
pub const fraction_bits = 2 * (step_count - 1)

// A register has 4 bits before the point and 28 after it, which is 5 more than an operand has.
pub const padding = 5
pub const one = 1 << 28

// The remainder in carry-save form. Its value is the sum of the two words, in two's complement.
data Remainder { sum: u32, carry: u32 }

inline fn Remainder.value(self) -> Int { Int(i32.wrap(@sum +% @carry)) }

// Adds just the top seven bits of each word, so that no carry has far to travel.
inline fn Remainder.estimate(self) -> Row { Int(i32.wrap((@sum & 0xfe00_0000) +% @carry) >> 25) }

// Subtracts digit * divisor with one row of full adders, and shifts left by one radix-four place.
inline fn Remainder.after(self, digit: Digit, divisor: Operand) -> Remainder {
  // The adders lose nothing, as long as the exact result fits in the register.
  spec exact = 4 * (@value() - digit * padded(divisor))
  claim if -(1 << 31) <= exact < 1 << 31 { result.value() == exact } by bits

  // To subtract, add the complement, and put the missing 1 in the carry word's free lowest bit.
  is_subtracting = u32(Int(digit > 0))
  addend = ((divisor << padding) * u32(digit.abs())) ^ (0 -% is_subtracting)
  sum = @sum ^ @carry ^ addend
  majority = (@sum & @carry) | (addend & (@sum | @carry))
  Remainder { sum: sum <<% 2, carry: ((majority <<% 1) | is_subtracting) <<% 2 }
}

pub inline fn column_of(divisor: Operand) -> Column { Int((divisor >> 19) & 15) }

pub inline fn Division.column(self) -> Column { column_of(@divisor) }

// Divides, and tells `visit` the number of each step, from 0, the row that it looks up, and the
// exact remainder, in which `one` stands for 1.
pub inline fn divide_visiting(chip: Table, division: Division, visit: fn(Int, Row, Int)) -> Answer {
  claim if chip.is_intact_in(division.column()) { is_right(division, result) }

  var remainder = Remainder { sum: division.dividend << padding, carry: 0 }, quotient = 0
  for step in 0..step_count {
    // The remainder stays within 8/3 of the divisor, and is exactly what the digits leave over.
    invariant if chip.is_intact_in(division.column()) {
      3 * remainder.value().abs() <= 8 * padded(division.divisor)
        and padded(division.dividend) * (1 << (2 * step))
          == 4 * quotient * padded(division.divisor) + remainder.value()
    }

    row = remainder.estimate()
    visit(step, row, remainder.value())
    digit = chip.digit(Cell { column: division.column(), row })
    quotient = 4 * quotient + digit
    remainder = remainder.after(digit, division.divisor)
  }

  // Signed digits can overshoot by one, which leaves a negative remainder.
  left = remainder.value() >> (padding + 2)
  overshoot = Int(left < 0)
  Answer { quotient: quotient - overshoot, remainder: left + overshoot * division.divisor }
}

pub fn divide(chip: Table, division: Division) -> Answer {
  claim if chip.is_intact_in(division.column()) { result == long_division(division) }

  divide_visiting(chip, division, (_, _, _) => {})
}

// The right answer, which owes nothing to the table.
pub fn long_division(division: Division) -> Answer {
  claim is_right(division, result)

  scaled = Int(division.dividend) << fraction_bits
  Answer { quotient: scaled / division.divisor, remainder: scaled % division.divisor }
}

spec fn padded(operand: Operand) -> Int { Int(operand) * (1 << padding) }

// What it means to divide, without reference to any way of doing it.
pub spec fn is_right(division: Division, answer: Answer) -> Bool {
  division.dividend * (1 << 30) == answer.quotient * division.divisor + answer.remainder
    and 0 <= answer.remainder < division.divisor
}
