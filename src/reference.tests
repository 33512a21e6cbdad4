import ./samples { famous }

test "a trace's digits add up to its quotient" (division: Division) {
  path = trace(division)
  var quotient = 0
  for step in path.steps { quotient = 4 * quotient + step.cell.designed_digit() }
  expect path.steps.size == 16
  expect quotient - path.answer.quotient is 0 | 1
}

test "each step's remainder lies in its cell, which is in use" (division: Division) {
  for step in trace(division).steps {
    expect F64(step.cell.row) <= 8.0 * step.remainder < F64(step.cell.row + 2)
    expect step.cell.is_in_use()
  }
}

test "the Pentium's division reaches its blank cell at the ninth step" {
  steps = trace(famous).steps
  expect steps.find_where(step => step.cell.name() == "B8+31") == 8
}
