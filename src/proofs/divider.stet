// Why a division is right if it keeps to its path, and wrong if it reads a blank.
part of divider

// The digits that the path has picked before a step, as one number.
pub spec fn Division.quotient_at(self, step: Int) -> Int {
  opaque

  if step <= 0 {
    0
  } else {
    4 * @quotient_at(step - 1) + @cell_at(step - 1).designed_digit()
  }
}

// What the digits so far really leave over, whatever the register holds.
spec fn left_over(division: Division, step: Int, quotient: Int) -> Int {
  require step >= 0

  padded(division.dividend) * (1 << (2 * step)) - 4 * quotient * padded(division.divisor)
}

// No later digit can make up for this, since a step takes off two divisors and quadruples the rest.
spec fn has_run_away(division: Division, step: Int, quotient: Int) -> Bool {
  require step >= 0

  left_over(division, step, quotient).abs() > 4 * padded(division.divisor)
}

proof fn left_over_after(division: Division, step: Int, quotient: Int, digit: Digit) {
  require 0 <= step < step_count
  claim left_over(division, step + 1, 4 * quotient + digit)
    == 4 * (left_over(division, step, quotient) - digit * padded(division.divisor))
}

proof fn designed_digit_is_safe(divisor: Operand, row: Row, value: Int) {
  spec cell = Cell { column: column_of(divisor), row }

  require 3 * value.abs() <= 8 * padded(divisor)
  require row * (1 << 25) <= value < (row + 2) * (1 << 25)

  claim cell.is_in_use()
  claim 3 * (value - cell.designed_digit() * padded(divisor)).abs() <= 2 * padded(divisor)
  claim if cell.designed_digit().abs() == 2 { value.abs() > padded(divisor) }
}

// The remainder stays within 8/3 of the divisor, and is exactly what the digits leave over.
pub proof fn path_is_exact(division: Division, step: Int) {
  require 0 <= step <= step_count
  claim 3 * division.remainder_at(step).abs() <= 8 * padded(division.divisor)
  claim division.remainder_at(step) == left_over(division, step, division.quotient_at(step))

  if step > 0 {
    path_is_exact(division, step - 1)
    designed_digit_is_safe(
      division.divisor,
      division.row_at(step - 1),
      division.remainder_at(step - 1),
    )
    left_over_after(
      division,
      step - 1,
      division.quotient_at(step - 1),
      division.cell_at(step - 1).designed_digit(),
    )
  }
}

pub proof fn path_is_in_use(division: Division, step: Int) {
  spec row = division.row_at(step)

  require 0 <= step < step_count

  claim division.cell_at(step).is_in_use()
  claim row * (1 << 25) <= division.remainder_at(step) < (row + 2) * (1 << 25)

  path_is_exact(division, step)
}

// One pass of `divide_visiting`'s loop keeps its invariants.
proof fn step_on_chip(
  chip: Table,
  division: Division,
  step: Int,
  remainder: Remainder,
  quotient: Int,
) {
  spec digit = chip.digit(Cell { column: division.column(), row: remainder.estimate() })

  require 0 <= step < step_count
  require if reads_as_designed(chip, division, step) {
    remainder == division.register_at(step) and quotient == division.quotient_at(step)
  }

  require if chip.has_only_outer_blanks() and not reads_as_designed(chip, division, step) {
    has_run_away(division, step, quotient)
  }

  claim if reads_as_designed(chip, division, step + 1) {
    remainder.after(digit, division.divisor) == division.register_at(step + 1)
      and 4 * quotient + digit == division.quotient_at(step + 1)
  }

  claim if chip.has_only_outer_blanks() and not reads_as_designed(chip, division, step + 1) {
    has_run_away(division, step + 1, 4 * quotient + digit)
  }

  path_is_exact(division, step)
  path_is_in_use(division, step)
  left_over_after(division, step, quotient, digit)
}

pub proof fn intact_keeps_to_path(division: Division) {
  claim every steps in 0..=step_count { reads_as_designed(cells.intact, division, steps) }

  prove cells.intact.is_intact_in(division.column())
}
