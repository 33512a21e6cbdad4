import ./divider { Division }
import ./reference
import ./search { Goal, Pattern }

test "the board shows each suspect's state, and the days whose tips named its column" {
  var notes = Notebook(), forecast = List.filled(suspects.count, 0)
  (forecast[0], forecast[1]) = (247_000, 2_792_500)
  notes.record_test([1], false)
  notes.record_test([2], true)
  notes.record_fix(4, true)
  tips = [Tip { day: 1, columns: [0, 1] }, Tip { day: 3, columns: [0, 15] }]
  report = suspect_list(notes, tips, forecast)
  lines = report.lines()
  expect lines[1] == "  80    13         +20 $247k   +19 $2.8M!  -22 ok"
  expect lines[2] == "  88    1          +23 ok      +22 FIXED   -25 ok"
  expect lines[3] == "  90               +22 $0k     +21 $0k"
  expect lines[17].starts_with("Blanks fixed: 1.") and lines.all(line => line.size <= 80)
}

test "the map marks every suspect, and fits an 80-column terminal" {
  var notes = Notebook()
  notes.record_test([0], false)
  notes.record_test([2], true)
  drawing = map(notes)
  lines = drawing.lines()
  expect lines[..44].sum(line => line.count("?")) == suspects.count - 2
  expect lines[43 - 20].starts_with("+20 ! = ") and lines[44 - 22].contains("-22 o = ")
  expect lines[44].starts_with("    8 8 9 9") and lines[45].starts_with("    0 8 0 8")
  expect lines.all(line => line.size <= 80)
}

test "the legend allows for the columns whose suspects are all in the positive half" {
  (name, dividend, divisor) = each(
    ("90-24", 0xd3_e5f8, 0x97_ffff),
    ("98-24", 0x83_50f3, 0x9f_db05),
    ("A8-28", 0xb4_0000, 0xaf_ffc0),
  )

  // Each of these cells is reached, and is further out than any suspect in its column.
  cell = Cell.parse(name) else panic("it's a cell")
  expect reference.trace(Division { dividend: u32(dividend), divisor: u32(divisor) }).crosses(cell)
  expect suspects.in_column(cell.column).all(suspect => 0 < suspects.cell(suspect).row < -cell.row)
  expect map(Notebook()).lines().last()
    == "Where half a column has suspects, no division is known to get beyond them."
}

test "no search gets beyond the suspects in half a column, as the legend says" {
  set_time_limit(120s)
  (column, sign) = (each(0..cells.column_count), each(1, -1))
  heights = suspects.in_column(column).map(suspect => sign * suspects.cell(suspect).row)
  rim = heights.filter(height => height > 0).max() else return

  // The remainder climbs highest when the divisor is at the top of its column.
  top = Pattern.parse("{(0x87 + 8 * column).hex(2)}{each("", "FF")}") else panic("it's a pattern")
  goal = Goal { cell: Cell { column, row: sign * (rim + 1) }, divisor: top }
  for end in search.approach(goal, 1, effort: 300) {
    expect reference.trace(end.division).steps.all(step => sign * step.cell.row <= rim)
  }
}
