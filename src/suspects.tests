import random
import ./cells { Table }
import ./search { Goal }

fn goes_wrong(suspect: Suspect, division: Division) -> Bool {
  divider.divide(Table.with_blanks([cell(suspect)]), division) != divider.long_division(division)
}

test "every suspect has a cell of its own, and a witness that goes wrong if that's blank" {
  for suspect in all {
    expect at(cell(suspect)) == suspect
    expect crossed_by(witness(suspect)).has(suspect)
    expect goes_wrong(suspect, witness(suspect))
  }
}

test "every column has a suspect" { expect not in_column(each(0..16)).is_empty() }

// The bench relies on this to clear the suspects that a passing test crossed.
test "a blank spoils exactly the divisions that cross it, at whichever step" {
  set_time_limit(120s)
  var rng = random.new(1)
  for suspect in all {
    chip = Table.with_blanks([cell(suspect)])
    near = witness(suspect)
    var divisions =
      search.approach(Goal { cell: cell(suspect) }, 1, effort: 100).map(end => end.division)
    for bits in 0..200 {
      divisions.push(Division {
        ..near,
        dividend: near.dividend ^ u32(rng.below(2 << (bits % 23))),
      })
    }

    for division in divisions {
      is_wrong = divider.divide(chip, division) != divider.long_division(division)
      expect is_wrong == crossed_by(division).has(suspect)
    }
  }
}

// Even at the last step, reading 0 here leaves the quotient further off than its correction
// reaches.
test "every suspect should hold 2 or -2, and its remainders are over twice the divisor" {
  for suspect in all {
    place = cell(suspect)
    least_eighths = min(place.row.abs(), (place.row + 2).abs())
    expect place.designed_digit().abs() == 2 and least_eighths > 17 + place.column
  }
}

test "suspects are seldom visited" {
  set_time_limit(120s)
  var rng = random.new(1), visits = List.filled(16 * 128, 0)
  for _ in 0..200_000 {
    division = Division {
      dividend: u32(0x80_0000 + rng.below(1 << 23)),
      divisor: u32(0x80_0000 + rng.below(1 << 23)),
    }

    _ = divider.divide_visiting(cells.intact, division, (_, row, _) => {
      visits[128 * division.column() + row + 64] += 1
    })
  }

  // One in 2,000 is 100 visits, and this allows for three standard deviations of chance.
  for suspect in all {
    expect visits[128 * cell(suspect).column + cell(suspect).row + 64] < 130
  }
}

test "only a suspect's cell has a suspect, or a bit" {
  for column in 0..16 {
    for row in -64..64 {
      place = Cell { column, row }
      listed = all.first_where(suspect => cell(suspect) == place)
      expect at(place) == listed
      expect bit_at(place) == (listed.map(suspect => u64(1) << suspect) else 0)
    }
  }
}
