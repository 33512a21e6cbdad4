test "the board shows each suspect's state, and the days whose tips named its column" {
  var notes = Notebook(), forecast = List.filled(suspects.count, 0)
  (forecast[0], forecast[1]) = (247_000, 2_792_500)
  notes.record_test([1], false)
  notes.record_test([2], true)
  notes.record_fix(4, true)
  tips = [Tip { day: 1, columns: [0, 1] }, Tip { day: 3, columns: [0, 15] }]
  report = suspect_list(notes, tips, forecast)
  lines = report.lines()
  expect lines[1] == "  80    13         +20 $247k   +19 $2.8M!  -22 ok"
  expect lines[2] == "  88    1          +23 ok      +22 FIXED   -25 ok"
  expect lines[3] == "  90               +22 $0k     +21 $0k"
  expect lines[17].starts_with("Blanks fixed: 1.") and lines.all(line => line.size <= 80)
}
