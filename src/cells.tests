import ./divider { Division }
import ./screening

test "a cell's name reads back as that cell" (cell: Cell) {
  expect Cell.parse(cell.name()) == cell
  expect Cell.parse(cell.name().lower_ascii()) == cell
}

test "cells are named by the divisor's first digits and the row" {
  expect Cell { column: 7, row: 31 }.name() == "B8+31"
  expect Cell { column: 15, row: -40 }.name() == "F8-40"
}

test "a name that's off the table is refused" {
  name = each("", "B8", "B8+", "B9+31", "78+1", "100+1", "B8+64", "B8-65", "B8+-3", "B8--3", "é+1")
  expect Cell.parse(name) is none
}

test "the first column has the textbook's thresholds" {
  digits = [-13, -14, -5, -4, 2, 3, 11, 12].map(row => intact.digit(Cell { column: 0, row }))
  expect digits == [-1, -2, -1, 0, 0, 1, 1, 2]
}

test "a blank reads as 0, and changes no other cell" (blank: Cell, other: Cell) {
  flawed = Table.with_blanks([blank])
  expect flawed.digit(blank) == 0
  expect other == blank or flawed.digit(other) == other.designed_digit()
}

// This is here because only this module can miswire a table. One of these quotients is too small by
// exactly 2^32, which the vector lanes once took for the right answer.
test "the vector lanes catch a quotient that's only right in its low 32 bits" {
  var miswired = Table { digits: [0; column_count * row_count] }
  (miswired.digits[48], miswired.digits[79]) = (-2, -2)
  var divisions = List.filled(32, Division { dividend: 0x80_0000, divisor: 0x80_0000 })
  divisions[3].dividend = 0xff_ffff
  var block = screening.DivisionBlock(), counts = [0; 16]
  for round in 0..2 { block.set_round(round, k => divisions[16 * round + k]) }
  block.count_wrong(2, miswired, screening.Bands.sound_in(miswired), edit counts)
  expect counts.sum() == 32
}
