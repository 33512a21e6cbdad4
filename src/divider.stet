// The radix-four SRT divider, modeled bit for bit.
part proofs/divider, proofs/error_start

import ./cells { Cell, Column, Digit, Row, Table }

// A 24-bit significand, as in a single-precision float: 0x800000 stands for 1.
pub type Operand = u32 where 0x80_0000 <= it <= 0xff_ffff

pub data Division { dividend: Operand, divisor: Operand }

// The result of dividing dividend * 2^30 by divisor. With a blank cell, it can be nonsense.
pub data Answer { quotient: Int, remainder: Int }

pub const step_count = 16

// The first digit is the quotient's whole part, and each later one adds two bits of fraction.
pub const fraction_bits = 2 * (step_count - 1)

// What a 1 in this step's digit adds to the quotient.
pub fn place_value(step: Int) -> Int {
  require 0 <= step < step_count

  1 << (fraction_bits - 2 * step)
}

// A register has 4 bits before the point and 28 after it, which is 5 more than an operand has.
pub const padding = 5
pub const one = 1 << 28

// The remainder in carry-save form. Its value is the sum of the two words, in two's complement.
pub data Remainder { sum: u32, carry: u32 }

inline fn Remainder.value(self) -> Int { Int(i32.wrap(@sum +% @carry)) }

// Adds just the top seven bits of each word, so that no carry has far to travel.
inline fn Remainder.estimate(self) -> Row { Int(i32.wrap((@sum & 0xfe00_0000) +% @carry) >> 25) }

// Subtracts digit * divisor with one row of full adders, and shifts left by one radix-four place.
pub inline fn Remainder.after(self, digit: Digit, divisor: Operand) -> Remainder {
  // The adders lose nothing, as long as the exact result fits in the register.
  spec exact = 4 * (@value() - digit * padded(divisor))
  claim if -(1 << 31) <= exact < 1 << 31 { result.value() == exact } by bits

  // To subtract, add the complement, and put the missing 1 in the carry word's free lowest bit.
  is_subtracting = u32(Int(digit > 0))
  addend = ((divisor << padding) * u32(digit.abs())) ^ (0 -% is_subtracting)
  sum = @sum ^ @carry ^ addend
  majority = (@sum & @carry) | (addend & (@sum | @carry))
  Remainder { sum: sum <<% 2, carry: ((majority <<% 1) | is_subtracting) <<% 2 }
}

pub inline fn column_of(divisor: Operand) -> Column { Int((divisor >> 19) & 15) }

pub inline fn Division.column(self) -> Column { column_of(@divisor) }

// Divides, and tells `visit` the number of each step, from 0, the row that it looks up, and the
// exact remainder, in which `one` stands for 1.
pub inline fn divide_visiting(chip: Table, division: Division, visit: fn(Int, Row, Int)) -> Answer {
  claim if chip.is_intact_in(division.column()) { is_right(division, result) }
  claim if reads_as_designed(chip, division, step_count) { is_right(division, result) }
  claim if chip.has_only_outer_blanks() and not reads_as_designed(chip, division, step_count) {
    not is_right_quotient(division, result.quotient)
  }

  claim errs_from_first_blank(chip, division, result.quotient)

  var remainder = Remainder { sum: division.dividend << padding, carry: 0 }, quotient = 0
  for step in 0..step_count {
    invariant if reads_as_designed(chip, division, step) {
      remainder == division.register_at(step) and quotient == division.quotient_at(step)
    }

    invariant if chip.has_only_outer_blanks() and not reads_as_designed(chip, division, step) {
      has_run_away(division, step, quotient)
    }

    invariant quotient.abs() < 1 << (2 * step)
    invariant keeps_its_zeros(chip, division, step, quotient)

    proof step_on_chip(chip, division, step, remainder, quotient)
    proof step_keeps_zeros(chip, division, step, remainder, quotient)
    row = remainder.estimate()
    visit(step, row, remainder.value())
    digit = chip.digit(Cell { column: division.column(), row })
    quotient = 4 * quotient + digit
    remainder = remainder.after(digit, division.divisor)
  }

  proof path_is_exact(division, step_count)

  // Signed digits can overshoot by one, which leaves a negative remainder.
  left = remainder.value() >> (padding + 2)
  overshoot = Int(left < 0)
  proof kept_zeros_show(chip, division, quotient, overshoot)
  Answer { quotient: quotient - overshoot, remainder: left + overshoot * division.divisor }
}

pub fn divide(chip: Table, division: Division) -> Answer {
  claim if chip.is_intact_in(division.column()) { result == long_division(division) }

  // A flaw that's off the division's path does no harm, however the table is miswired.
  claim if reads_as_designed(chip, division, step_count) { result == long_division(division) }

  // A blank on its path always spoils the quotient, at whichever step it's read.
  claim if chip.has_only_outer_blanks() and not reads_as_designed(chip, division, step_count) {
    result.quotient != long_division(division).quotient
  }

  claim errs_from_first_blank(chip, division, result.quotient)

  divide_visiting(chip, division, (_, _, _) => {})
}

// The right answer, which owes nothing to the table.
pub fn long_division(division: Division) -> Answer {
  claim is_right(division, result)

  scaled = Int(division.dividend) << fraction_bits
  Answer { quotient: scaled / division.divisor, remainder: scaled % division.divisor }
}

spec fn padded(operand: Operand) -> Int { Int(operand) * (1 << padding) }

// What it means to divide, without reference to any way of doing it.
pub spec fn is_right(division: Division, answer: Answer) -> Bool {
  division.dividend * (1 << 30) == answer.quotient * division.divisor + answer.remainder
    and 0 <= answer.remainder < division.divisor
}

spec fn is_right_quotient(division: Division, quotient: Int) -> Bool {
  0 <= division.dividend * (1 << 30) - quotient * division.divisor < division.divisor
}

// A division's *path* is what an intact divider does with it. This is the register as a step
// begins.
pub spec fn Division.register_at(self, step: Int) -> Remainder {
  opaque

  if step <= 0 { return Remainder { sum: @dividend << padding, carry: 0 } }
  before = @register_at(step - 1)
  before.after(Cell { column: @column(), row: before.estimate() }.designed_digit(), @divisor)
}

pub spec fn Division.remainder_at(self, step: Int) -> Int { @register_at(step).value() }

pub spec fn Division.row_at(self, step: Int) -> Row { @register_at(step).estimate() }

pub spec fn Division.cell_at(self, step: Int) -> Cell {
  Cell { column: @column(), row: @row_at(step) }
}

pub spec fn Division.crosses(self, cell: Cell) -> Bool {
  any step in 0..step_count { @cell_at(step) == cell }
}

// Whether the chip has the designed digit in each cell that the path's first `steps` steps read.
pub spec fn reads_as_designed(chip: Table, division: Division, steps: Int) -> Bool {
  every step in 0..steps {
    chip.digit(division.cell_at(step)) == division.cell_at(step).designed_digit()
  }
}
