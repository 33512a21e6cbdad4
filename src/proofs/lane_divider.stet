// Why a lane takes the proved divider's path.
part of lane_divider

spec fn is_on_path(division: Division, step: Int, sum: u32, carry: u32) -> Bool {
  opaque

  division.register_at(step) == Remainder { sum, carry }
}

// What the adders are given in order to subtract digit * divisor.
spec fn addend_for(digit: Digit, divisor: Operand) -> u32 {
  once = divisor <<% divider.padding
  if digit == 0 {
    0
  } else if digit == -1 {
    once
  } else if digit == -2 {
    once +% once
  } else if digit == 1 {
    ~once
  } else {
    ~(once +% once)
  }
}

spec fn digit_by_thresholds(column: Column, estimate: i32) -> Digit {
  if estimate >= lowest_for_two[column] { return 2 }
  if estimate >= lowest_for_one[column] { return 1 }
  if estimate < lowest_for_minus_one[column] { return -2 }
  if estimate < lowest_for_zero[column] { -1 } else { 0 }
}

proof fn thresholds_give_design(cell: Cell, estimate: i32) {
  require cell.is_in_use(), estimate >> row_shift == cell.row
  claim digit_by_thresholds(cell.column, estimate) == cell.designed_digit()
}

proof fn starts_on_path(division: Division) {
  claim is_on_path(division, 0, division.dividend << divider.padding, 0)
}

proof fn reports_path(division: Division, step: Int, sum: u32, carry: u32) {
  require is_on_path(division, step, sum, carry)
  claim estimate_of(sum, carry) >> row_shift == division.row_at(step)
  claim i32.wrap(sum +% carry) == division.remainder_at(step)
}

proof fn adders_agree(sum: u32, carry: u32, digit: Digit, divisor: Operand) {
  spec addend = addend_for(digit, divisor)
  spec majority = (sum & carry) | (addend & (sum | carry))
  claim Remainder { sum, carry }.after(digit, divisor) == Remainder {
    sum: (sum ^ carry ^ addend) <<% 2,
    carry: (majority <<% 3) | (addend & 4),
  } by {
    cases digit
  }
}

proof fn stays_on_path(division: Division, step: Int, sum: u32, carry: u32, addend: u32) {
  spec majority = (sum & carry) | (addend & (sum | carry))

  require 0 <= step < divider.step_count, is_on_path(division, step, sum, carry)
  require addend
    == addend_for(digit_by_thresholds(division.column(), estimate_of(sum, carry)), division.divisor)

  claim is_on_path(
    division,
    step + 1,
    (sum ^ carry ^ addend) <<% 2,
    (majority <<% 3) | (addend & 4),
  )

  divider.path_is_in_use(division, step)
  thresholds_give_design(division.cell_at(step), estimate_of(sum, carry))
  adders_agree(sum, carry, division.cell_at(step).designed_digit(), division.divisor)
}
