import random

// The last round is filled out with a division whose answer is already known.
fn count_wrong(chip: Table, divisions: [Division]) -> Int {
  filler = Division { dividend: 0x80_0000, divisor: 0x80_0000 }
  rounds = divisions.size.ceil_div(lanes.count)
  var block = DivisionBlock(), counts = [0; lanes.count]
  for round in 0..rounds {
    block.set_round(round, k => divisions.get(round * lanes.count + k) else filler)
  }

  block.count_wrong(rounds, chip, Bands.sound_in(chip), edit counts)
  is_filler_wrong = divider.divide(chip, filler) != divider.long_division(filler)
  counts.sum() - Int(is_filler_wrong) * (rounds * lanes.count - divisions.size)
}

// Blanks anywhere in the table are hit often, at every step, and the sizes leave uneven tails.
test "the vector lanes count the same wrong answers" (seed: u64, size: u8, blank_count: u8) {
  var rng = random.new(seed)
  blanks =
    List.filled_by(blank_count, _ => Cell { column: rng.below(16), row: rng.between(-40, 40) })
  chip = Table.with_blanks(blanks)
  divisions = List.filled_by(size, _ => Division {
    dividend: u32(rng.between(0x80_0000, 0xff_ffff)),
    divisor: u32(rng.between(0x80_0000, 0xff_ffff)),
  })

  expect count_wrong(chip, divisions) == divisions.count(
    each_one => divider.divide(chip, each_one) != divider.long_division(each_one)
  )
}

test "the vector lanes are right at the ends of the range, and about exact quotients" {
  ends: List<Operand> = [
    0x80_0000, 0x80_0001, 0xa0_0000, 0xbf_ffff, 0xc0_0000, 0xf0_0000, 0xff_fffe, 0xff_ffff,
  ]
  divisions = ends.flat_map(dividend => ends.map(divisor => Division { dividend, divisor }))
  expect count_wrong(cells.intact, divisions) == 0
}

test "a band reaches right up to the cells that matter" (cell: Cell, division: Division) {
  var block = DivisionBlock(), strays = 0, rows = List<Row>()
  _ = divider.divide_visiting(cells.intact, division, (_, row, _) => { rows.push(row) })
  block.set_round(0, _ => division)
  for edge in rows + [cell.row] {
    strays = 0
    bands = Bands.avoiding(other => other == Cell { column: division.column(), row: edge })
    var scan = block.start_scan(1, bands)
    while block.next_stray(bands, edit scan) is some(stray) {
      strays += Int(stray.division == division and stray.rows[..] == rows)
    }

    is_stray = rows.any(row => if edge < 0 { row <= edge } else { row >= edge })
    expect strays == if is_stray { lanes.count } else { 0 }
  }
}
