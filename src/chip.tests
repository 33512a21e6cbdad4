fn made(seed: u64) -> Chip {
  var rng = random.new(seed)
  Chip.make(edit rng)
}

fn is_right(chip: Chip, division: Division) -> Bool {
  divider.divide(chip.table(), division) == divider.long_division(division)
}

test "a chip has five blanks, in five columns" (seed: u64) {
  columns = made(seed).blanks().map(suspect => suspects.cell(suspect).column)
  expect columns.size == 5 and Set.of(columns).size == 5
}

test "each fault's witness goes wrong until that very cell is fixed" (seed: u64) {
  for fault in made(seed).faults {
    var others_fixed = made(seed), this_fixed = made(seed)
    expect not is_right(made(seed), fault.witness)
    for suspect in suspects.all {
      if suspect != fault.suspect { _ = others_fixed.fix(suspect) }
    }

    expect not is_right(others_fixed, fault.witness)
    expect this_fixed.fix(fault.suspect) and is_right(this_fixed, fault.witness)
  }
}

test "a fix says whether the cell was blank, and leaves the others" (seed: u64, suspect: Suspect) {
  var chip = made(seed)
  before = chip.blanks()
  expect chip.fix(suspect) == before.has(suspect)
  expect not chip.fix(suspect)
  expect chip.blanks() == before.filter(blank => blank != suspect)
}

test "any suspect may be blank" {
  var seen = Set<Suspect>()
  for seed in 0..200 { seen.extend(made(u64(seed)).blanks()) }
  expect seen.size == suspects.count
}
