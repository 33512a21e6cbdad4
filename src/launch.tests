import random

fn chip_with_fixes(seed: u64, fixed: [Bool; 5]) -> Chip {
  var rng = random.new(seed)
  var made = Chip.make(edit rng)
  for at, suspect in made.blanks() {
    if fixed[at] { _ = made.fix(suspect) }
  }

  made
}

test "every blank is revealed with a division that it spoiled, fixed or not" (
  seed: u64,
  fixed: [Bool; 5],
) {
  ending = Launch(chip_with_fixes(seed, fixed), 0, 0, seed, 0)
  expect ending.exposures.map(exposure => exposure.fault.is_fixed) == fixed
  for Exposure { fault, wrong_answer } in ending.exposures {
    only_this = Table.with_blanks([suspects.cell(fault.suspect)])
    expect wrong_answer == divider.divide(only_this, fault.witness)
    expect wrong_answer.quotient != divider.long_division(fault.witness).quotient
  }
}

test "a chip with every blank fixed has no recall" (seed: u64) {
  ending = Launch(chip_with_fixes(seed, [true; 5]), 2, 6, seed, 1)
  expect ending.missed() == 0 and ending.refunds() == 0
  expect ending.profit() == 10_000_000 + 400_000 - 600_000
}

test "missed blanks cost a mask each, and the customers' refunds" {
  ending = Launch(chip_with_fixes(1, [true, false, false, false, false]), 0, 1, 1, 20)
  expect ending.missed() == 4 and ending.refunds() > 0
  expect ending.profit() == 10_000_000 - 100_000 - 2_000_000 - ending.refunds()
}

test "a hard game's extras come out of the profit" {
  ending = Launch(chip_with_fixes(1, [true; 5]), 0, 5, 1, 1, Extras { probes: 3, jig_removals: 2 })
  expect ending.profit() == 10_000_000 - 500_000 - 225_000 - 300_000
}
