// The quotient table, from which the divider picks each digit.

// The four bits after the divisor's leading 1. Column c holds the divisors that are at least
// (16 + c) / 16 and less than (17 + c) / 16.
pub type Column = Int where 0 <= it < 16

// The divider's seven-bit estimate of the remainder, in eighths. It drops the lower bits of two
// words, so row r holds the remainders that are at least r / 8 and less than (r + 2) / 8.
pub type Row = Int where -64 <= it < 64

pub type Digit = i32 where -2 <= it <= 2

pub const column_count = 16
const row_count = 128

pub data Cell { column: Column, row: Row }

// A column is named by the first two hex digits of its smallest divisor, from 80 to F8.
pub fn column_name(column: Column) -> Text { (0x80 + 8 * column).hex(2).upper_ascii() }

pub fn Cell.name(self) -> Text {
  "{column_name(@column)}{if @row < 0 { "-" } else { "+" }}{@row.abs()}"
}

// Reads a name such as B8+31, in either case.
pub fn Cell.parse(name: Str) -> Cell? {
  (column_text, row_text) = name.cut(if name.has('-') { '-' } else { '+' })
  lead = try u8.of(try column_text.parse_digits(16))
  distance = Int(try u8.of(try (try row_text).parse_digits(10)))
  if lead < 0x80 or lead % 8 != 0 { return none }
  row = try Row.of(if name.has('-') { -distance } else { distance })
  Cell { column: (Int(lead) - 0x80) / 8, row }
}

// Whether the cell has any remainder within 8/3 of its divisor, which is as far as one may stray.
pub fn Cell.is_in_use(self) -> Bool {
  limit = 8 * (17 + @column)
  6 * @row < limit and 6 * (@row + 2) > -limit
}

// Whether every remainder in the cell is at least twice its divisor.
pub fn Cell.is_far_out(self) -> Bool { @row >= 17 + @column or -(@row + 2) >= 17 + @column }

// The digit that the designers meant the cell to hold. A digit q is safe if it leaves the remainder
// within 2/3 of the divisor, which takes a remainder of at least (|q| - 2/3) times the divisor.
// Where two digits are safe for the whole cell, this is the one further from 0.
pub fn Cell.designed_digit(self) -> Digit {
  if not @is_in_use() { return 0 }

  // Both are in 48ths.
  third_of_divisor = 17 + @column
  least_remainder = 6 * if @row >= 0 { @row } else { -(@row + 2) }
  size = Int(least_remainder >= third_of_divisor) + Int(least_remainder >= 4 * third_of_divisor)
  i32(if @row >= 0 { size } else { -size })
}

// A chip's copy of the table. As in silicon, a blank cell reads as the digit 0.
pub type Table { digits: [Digit; column_count * row_count] }

pub spec fn Table.is_intact_in(self, column: Column) -> Bool {
  every row: Row {
    @digit(Cell { column, row }) == Cell { column, row }.designed_digit()
  }
}

// Whether each flaw is a blank in a cell that should hold 2 or -2.
pub spec fn Table.has_only_outer_blanks(self) -> Bool {
  every cell: Cell {
    @digit(cell) == cell.designed_digit()
      or (@digit(cell) == 0 and cell.designed_digit().abs() == 2)
  }
}

pub const intact: Table = designed_table()

claim every column: Column { intact.is_intact_in(column) }

fn designed_table() -> Table {
  claim every column: Column { result.is_intact_in(column) }

  var digits: [Digit; column_count * row_count] = [0; column_count * row_count]
  for at in 0..digits.size {
    digits[at] = Cell { column: at / row_count, row: at % row_count - 64 }.designed_digit()
  }

  Table { digits }
}

pub fn Table.with_blanks(blanks: [Cell]) -> Table {
  claim every cell: Cell {
    result.digit(cell) == if blanks.has(cell) { 0 } else { cell.designed_digit() }
  }

  var flawed = designed_table()
  for cell in blanks { flawed.digits[cell.position()] = 0 }
  flawed
}

pub inline fn Table.digit(self, cell: Cell) -> Digit { @digits[cell.position()] }

inline fn Cell.position(self) -> Int { @column * row_count + @row + 64 }
