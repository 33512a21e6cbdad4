// The deduction behind `fix` alone: which blank the failed tests point to, and whether the tester
// has been shown enough to know it. The spec functions come last, and the lemmas are in
// proofs/evidence.stet.
part of game

// What `fix` alone stands for: the blank behind the newest failure that isn't mended, if what the
// tester has been shown singles it out. Naming it any sooner would be a probe for nothing.
pub fn Game.evident_blank(self) -> Suspect? {
  // It never names a cell that isn't blank, or one that the fab would refuse.
  claim if result is some(named) {
    @chip.is_blank(named) and @notebook.status(named) is :implicated
  }

  // It's the cell where that failure's error starts.
  claim result is none or any at in 0..@tests.size { @is_newest_to_fail(at) }
  claim every at, test in @tests {
    if @is_newest_to_fail(at) and result is some(named) { test.points_to(suspects.cell(named)) }
  }

  // It's withheld only while no error has been shown in that column, and a second cell could be to
  // blame.
  claim every at, test in @tests {
    if @is_newest_to_fail(at) { (result is none) == @is_in_doubt(test.division.column()) }
  }

  // It's the only one of that failure's suspects that fits what the tester has been shown.
  claim every at in 0..@tests.size {
    if @is_newest_to_fail(at) { @singles_out(result, at) }
  }

  newest = try @newest_unmended()
  proof evidence_leaves_the_blank(self, newest)
  candidates = @tests[newest].crossed.filter(suspect => @fits_evidence(suspect))
  prove every suspect: Suspect {
    candidates.has(suspect) == (@tests[newest].crossed.has(suspect) and @could_be_blank(suspect))
  }

  blank = try candidates.first()
  if candidates.all(other => other == blank) { blank } else { none }
}

// With no evident blank, a failure that isn't mended can only be waiting for its probe.
pub fn Game.why_no_blank_is_evident(self) -> Refusal {
  if @newest_unmended() is some(at) { :unprobed(at + 1) } else { :nothing_to_fix }
}

// The position in the log of the test that `fix` alone goes by.
pub fn Game.newest_unmended(self) -> Size? {
  claim if result is some(newest) { newest < @tests.size }
  claim every at in 0..@tests.size { @is_newest_to_fail(at) == (result == at) }

  prove every at, test in @tests { @is_unmended(test) == @still_fails(at) } by {
    notebook_knows_what_is_mended(self, at)
  }

  @tests.find_last_where(test => @is_unmended(test))
}

fn Game.is_unmended(self, test: BenchTest) -> Bool {
  not test.has_passed() and not @notebook.is_settled(test.division.column())
}

// Whether the suspect is open, and would explain every failure in its column.
fn Game.fits_evidence(self, suspect: Suspect) -> Bool {
  claim result == @could_be_blank(suspect)

  cell = suspects.cell(suspect)
  for at, test in @tests {
    invariant every earlier in 0..at { not @rules_out(suspect, earlier) }

    if test.has_passed() or test.division.column() != cell.column { continue }
    if not test.crossed.has(suspect) { return false }
    prove any cause: Suspect { test.points_to(suspects.cell(cause)) }
    if @has_shown_error(at) and test.cell_at_error() != cell { return false }
  }

  @notebook.may_be_blank(suspect)
}

fn Game.has_shown_error(self, at: Size) -> Bool { not @is_hard() or @probed.has(at) }

// The cell that the division read at the error's first digit that isn't 0. A blank costs its step's
// digit about 2, which the later steps can't make up, so after a failure this is the blank.
pub fn BenchTest.cell_at_error(self) -> Cell? {
  claim every cell: Cell {
    if @points_to(cell) { result == cell }
  }

  for at, step in reference.trace(@division).steps {
    invariant every earlier in 0..at { @error() < divider.place_value(earlier) }

    if @error() >= divider.place_value(at) { return step.cell }
  }

  none
}

// Whether the division read this cell at the step where the error starts.
spec fn BenchTest.points_to(self, cell: Cell) -> Bool {
  opaque

  any at in 0..divider.step_count {
    @division.cell_at(at) == cell
      and divider.error_starts_at(@found.quotient - @expected.quotient, at)
  }
}

spec fn Game.still_fails(self, at: Size) -> Bool {
  require at < @tests.size

  not @tests[at].has_passed() and not @chip.is_sound_in(@tests[at].division.column())
}

spec fn Game.is_newest_to_fail(self, at: Size) -> Bool {
  require at < @tests.size

  @still_fails(at) and every later in at + 1..@tests.size { not @still_fails(later) }
}

spec fn BenchTest.failed_in(self, column: Column) -> Bool {
  not @has_passed() and @division.column() == column
}

// Whether no error has been shown in this column, and a cell that isn't blank could be to blame.
spec fn Game.is_in_doubt(self, column: Column) -> Bool {
  @is_hard() and (every at in @probed { not @tests[at].failed_in(column) }) and any other: Suspect {
    @notebook.may_be_blank(other)
      and not @chip.is_blank(other)
      and every test in @tests { not test.failed_in(column) or test.crossed.has(other) }
  }
}

// Whether the failure lists this suspect, and its error starts there.
spec fn is_caused_by(failure: BenchTest, cause: Suspect) -> Bool {
  opaque

  failure.crossed.has(cause)
    and failure.points_to(suspects.cell(cause))
    and every suspect in failure.crossed {
      suspects.cell(suspect).column == failure.division.column()
    }
}

spec fn is_explained(failure: BenchTest, secret: Chip, notes: Notebook) -> Bool {
  any cause: Suspect {
    is_caused_by(failure, cause)
      and (secret.was_fixed(cause)
        or (secret.is_blank(cause) and notes.status(cause) is :implicated))
  }
}

// Whether this test has shown the tester that its column's blank is some other suspect.
spec fn Game.rules_out(self, suspect: Suspect, at: Size) -> Bool {
  require at < @tests.size

  (cell, test) = (suspects.cell(suspect), @tests[at])
  test.failed_in(cell.column)
    and (not test.crossed.has(suspect) or (@has_shown_error(at) and not test.points_to(cell)))
}

spec fn Game.could_be_blank(self, suspect: Suspect) -> Bool {
  opaque

  @notebook.may_be_blank(suspect) and every at in 0..@tests.size { not @rules_out(suspect, at) }
}

// Whether `named` is the only one of this test's suspects that could be blank, or is none because
// there are several.
spec fn Game.singles_out(self, named: Suspect?, at: Size) -> Bool {
  require at < @tests.size

  listed = @tests[at].crossed
  if named is some(only) {
    listed.has(only) and every suspect in listed { @could_be_blank(suspect) == (suspect == only) }
  } else {
    any one in listed {
      @could_be_blank(one) and any other in listed { other != one and @could_be_blank(other) }
    }
  }
}

// Whether the evidence leaves this blank among a failure's suspects, and leaves another just if the
// column is in doubt.
spec fn Game.leaves(self, blank: Suspect, at: Size) -> Bool {
  require at < @tests.size

  test = @tests[at]
  @chip.is_blank(blank)
    and @notebook.status(blank) is :implicated
    and test.points_to(suspects.cell(blank))
    and test.crossed.has(blank)
    and @could_be_blank(blank)
    and @is_in_doubt(test.division.column())
      == any other in test.crossed { other != blank and @could_be_blank(other) }
}
