// Why a wrong quotient's error starts at the step that first reads a blank.
//
// Measured in that step's place value, the remainder calls for between 2 and 8/3. The blank gives
// 0, and all the later digits add less than 2/3 either way. So the error is from 1 up to 4, which
// is one digit in base four.
part of divider

// How many of the path's first `steps` steps come before it first reads the cell.
pub spec fn Division.steps_before(self, cell: Cell, steps: Int) -> Int {
  require steps >= 0
  claim 0 <= result <= steps and (result == steps or @cell_at(result) == cell)
  claim every step in 0..result { @cell_at(step) != cell }

  if steps == 0 { return 0 }
  earlier = @steps_before(cell, steps - 1)
  if @cell_at(earlier) == cell { earlier } else { steps }
}

// Whether the error's first digit that isn't 0 is this step's.
pub spec fn error_starts_at(error: Int, at: Int) -> Bool {
  require 0 <= at < step_count

  place_value(at) <= error.abs() < 4 * place_value(at)
}

// Whether the chip keeps to the path as far as this step, and reads 0 there.
pub spec fn reads_zero_at(chip: Table, division: Division, at: Int) -> Bool {
  reads_as_designed(chip, division, at) and chip.digit(division.cell_at(at)) == 0
}

pub spec fn errs_from_first_blank(chip: Table, division: Division, quotient: Int) -> Bool {
  opaque

  every at in 0..step_count {
    if reads_zero_at(chip, division, at) and division.cell_at(at).is_far_out() {
      error_starts_at(quotient - long_division(division).quotient, at)
    }
  }
}

// Whether a quotient of `steps` digits could be the path's first `at`, then a 0, then any others.
spec fn has_zero_at(division: Division, steps: Int, quotient: Int, at: Int) -> Bool {
  opaque

  require 0 <= at < steps

  place = 1 << (2 * (steps - at - 1))
  3 * (quotient - 4 * place * division.quotient_at(at)).abs() <= 2 * (place - 1)
}

spec fn keeps_its_zeros(chip: Table, division: Division, steps: Int, quotient: Int) -> Bool {
  every at in 0..steps {
    if reads_zero_at(chip, division, at) { has_zero_at(division, steps, quotient, at) }
  }
}

proof fn digit_keeps_zero(division: Division, steps: Int, quotient: Int, at: Int, digit: Digit) {
  require 0 <= at < steps < step_count, has_zero_at(division, steps, quotient, at)
  claim has_zero_at(division, steps + 1, 4 * quotient + digit, at)
}

proof fn step_keeps_zeros(
  chip: Table,
  division: Division,
  step: Int,
  remainder: Remainder,
  quotient: Int,
) {
  spec digit = chip.digit(Cell { column: division.column(), row: remainder.estimate() })

  require 0 <= step < step_count, keeps_its_zeros(chip, division, step, quotient)
  require if reads_as_designed(chip, division, step) {
    remainder == division.register_at(step) and quotient == division.quotient_at(step)
  }

  claim keeps_its_zeros(chip, division, step + 1, 4 * quotient + digit)

  prove every at in 0..step {
    if reads_zero_at(chip, division, at) {
      has_zero_at(division, step + 1, 4 * quotient + digit, at)
    }
  } by {
    digit_keeps_zero(division, step, quotient, at, digit)
  }
}

proof fn far_zero_shows(division: Division, quotient: Int, overshoot: Int, at: Int) {
  require 0 <= at < step_count, 0 <= overshoot <= 1
  require has_zero_at(division, step_count, quotient, at), division.cell_at(at).is_far_out()
  claim error_starts_at(quotient - overshoot - long_division(division).quotient, at)

  path_is_exact(division, at)
  path_is_in_use(division, at)
  (place, remainder, divisor) =
    (place_value(at), division.remainder_at(at), padded(division.divisor))
  prove 6 * divisor <= 3 * remainder.abs() <= 8 * divisor

  // This is what the digits from this step on should come to.
  due = long_division(division).quotient - 4 * place * division.quotient_at(at)
  prove 0 <= place * remainder - due * divisor < divisor
  prove 6 * place <= 3 * due <= 8 * place or 6 * place <= -3 * due < 8 * place + 3
}

proof fn kept_zeros_show(chip: Table, division: Division, quotient: Int, overshoot: Int) {
  require keeps_its_zeros(chip, division, step_count, quotient), 0 <= overshoot <= 1
  claim errs_from_first_blank(chip, division, quotient - overshoot)

  prove every at in 0..step_count {
    if reads_zero_at(chip, division, at) and division.cell_at(at).is_far_out() {
      error_starts_at(quotient - overshoot - long_division(division).quotient, at)
    }
  } by {
    far_zero_shows(division, quotient, overshoot, at)
  }
}
