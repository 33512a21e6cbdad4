import ./divider { Division }
import ./suspects { Suspect }

// Each step's row and exact remainder.
fn plain_path(division: Division) -> List<(Int, Int)> {
  var path = List<(Int, Int)>()
  _ = divider.divide_visiting(cells.intact, division, (_, row, value) => {
    path.push((row, value))
  })

  path
}

fn lane_path(division: Division) -> List<(Int, Int)> {
  var path = List<(Int, Int)>()
  thresholds = Thresholds.for_each<1>([division.divisor])
  walk<1>([division.dividend], [division.divisor], thresholds, (_, _, estimate, value) => {
    path.push((Int(estimate >> row_shift), Int(value)))
  })

  path
}

test "a lane takes the proved divider's path" (division: Division) {
  expect lane_path(division) == plain_path(division)
}

test "a lane takes the proved divider's path along the rim" (suspect: Suspect) {
  expect lane_path(suspects.witness(suspect)) == plain_path(suspects.witness(suspect))
}

test "the thresholds give the table's digit in every cell that's in use" {
  for column in 0..cells.column_count {
    lowest = Thresholds.in_column<1>(column)
    for row in -64..64 {
      cell = Cell { column, row }
      passed = [lowest.minus_one[0], lowest.zero[0], lowest.one[0], lowest.two[0]].count(
        threshold => threshold <= row * (1 << row_shift)
      )
      expect not cell.is_in_use() or passed - 2 == cells.intact.digit(cell)
    }
  }
}
