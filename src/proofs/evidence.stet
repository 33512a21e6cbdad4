// Why the log always leads `fix` alone to a blank.
part of game

proof fn failure_has_a_cause(secret: Chip, notes: Notebook, test: BenchTest) {
  spec division = test.division

  require test.found == divider.divide(secret.table(), division)
  require test.expected == divider.long_division(division)
  require every suspect: Suspect {
    test.crossed.has(suspect)
      == (division.crosses(suspects.cell(suspect)) and notes.may_be_blank(suspect))
  }

  claim every blank in test.crossed {
    if secret.is_blank(blank) { is_caused_by(test, blank) }
  }

  prove every blank in test.crossed {
    if secret.is_blank(blank) { test.points_to(suspects.cell(blank)) }
  } by {
    chip.error_points_to_blank(secret, division, blank)
  }
}

// No test clears a blank, so an earlier failure keeps its cause.
proof fn test_keeps_causes(earlier: BenchTest, secret: Chip, before: Notebook, after: Notebook) {
  require every blank: Suspect {
    if secret.is_blank(blank) and before.status(blank) is :implicated {
      after.status(blank) is :implicated
    }
  }

  claim if is_explained(earlier, secret, before) { is_explained(earlier, secret, after) }
}

proof fn error_starts_once(test: BenchTest, cell: Cell) {
  require test.points_to(cell)
  claim every other: Cell { other == cell or not test.points_to(other) }
}

proof fn notebook_knows_what_is_mended(game: Game, at: Size) {
  require at < game.tests.size
  claim game.is_unmended(game.tests[at]) == game.still_fails(at)

  column = game.tests[at].division.column()
  prove every cause: Suspect {
    if is_caused_by(game.tests[at], cause) { suspects.in_column(column).has(cause) }
  }

  prove every fault in game.chip.faults {
    if not fault.is_fixed and fault.cell().column == column {
      game.notebook.may_be_blank(fault.suspect) and suspects.in_column(column).has(fault.suspect)
    }
  }
}

// A failure in a column that still has its blank lists that blank, and its error starts there.
proof fn blank_is_the_cause(game: Game, at: Size, blank: Suspect) {
  spec (test, cell) = (game.tests[at], suspects.cell(blank))

  require at < game.tests.size, game.chip.is_blank(blank), test.failed_in(cell.column)

  claim is_caused_by(test, blank) and test.crossed.has(blank)
  claim every other: Cell { test.points_to(other) == (other == cell) }

  claim game.notebook.status(blank) is :implicated

  prove every cause: Suspect {
    if is_caused_by(test, cause) { suspects.cell(cause).column == cell.column }
  }

  prove every other: Suspect {
    if suspects.cell(other).column == cell.column {
      not game.chip.was_fixed(other) and (other == blank or not game.chip.is_blank(other))
    }
  }

  prove is_caused_by(test, blank)
  prove test.points_to(cell)
  error_starts_once(test, cell)
}

proof fn blank_is_left(game: Game, at: Size, blank: Suspect) {
  spec cell = suspects.cell(blank)

  require at < game.tests.size, game.chip.is_blank(blank), game.tests[at].failed_in(cell.column)

  claim game.leaves(blank, at)

  blank_is_the_cause(game, at, blank)
  unfold is_caused_by(game.tests[at], blank)
  prove every index, test in game.tests {
    if test.failed_in(cell.column) {
      test.crossed.has(blank) and every other: Cell { test.points_to(other) == (other == cell) }
    }
  } by {
    blank_is_the_cause(game, index, blank)
  }

  prove game.could_be_blank(blank)
  is_hidden = game.is_hard()
    and every index in game.probed { not game.tests[index].failed_in(cell.column) }
  prove every other in game.tests[at].crossed {
    other == blank or (not game.chip.is_blank(other) and suspects.cell(other) != cell)
  } by {
    prove suspects.at(suspects.cell(other)) == other
    prove suspects.at(cell) == blank
  }

  prove every other in game.tests[at].crossed {
    other == blank
      or game.could_be_blank(other)
        == (is_hidden and game.notebook.may_be_blank(other) and every test in game.tests {
          not test.failed_in(cell.column) or test.crossed.has(other)
        })
  }
}

proof fn evidence_leaves_the_blank(game: Game, at: Size) {
  require at < game.tests.size, game.still_fails(at)
  claim any blank: Suspect { game.leaves(blank, at) }

  prove every fault in game.chip.faults {
    if not fault.is_fixed and game.tests[at].failed_in(fault.cell().column) {
      game.leaves(fault.suspect, at)
    }
  } by {
    blank_is_left(game, at, fault.suspect)
  }
}

// Whether the same tests have been probed in both games, and showed the same. Only proofs ask this.
pub fn Game.has_same_probes(self, other: Game) -> Bool {
  @probed == other.probed and @probed.all(at => @tests[at] == other.tests[at])
}

// Only what the tester has been shown decides which test `fix` alone goes by, whether there's an
// evident blank, and in a hard game which it is. An ordinary game has shown every error, which
// these two games needn't share.
pub proof fn evidence_alone_decides(first: Game, second: Game) {
  require first.log() == second.log(), first.notebook == second.notebook
  require first.schedule == second.schedule, first.has_same_probes(second)

  claim first.newest_unmended() == second.newest_unmended()
  claim (first.evident_blank() is none) == (second.evident_blank() is none)
  claim if first.is_hard() { first.evident_blank() == second.evident_blank() }

  prove every at in 0..first.tests.size { first.still_fails(at) == second.still_fails(at) } by {
    notebook_knows_what_is_mended(first, at)
    notebook_knows_what_is_mended(second, at)
  }

  prove every at in 0..first.tests.size {
    first.is_newest_to_fail(at) == second.is_newest_to_fail(at)
  }

  (one, other) = (first.evident_blank(), second.evident_blank())
  if first.is_hard() {
    prove every suspect: Suspect {
      every at in 0..first.tests.size {
        first.rules_out(suspect, at) == second.rules_out(suspect, at)
      }
    }

    prove every suspect: Suspect {
      first.could_be_blank(suspect) == second.could_be_blank(suspect)
    }

    prove every at in 0..first.tests.size {
      if first.is_newest_to_fail(at) { one == other }
    } by {
      same_one_is_singled_out(first, second, one, other, at)
    }
  }
}

proof fn same_one_is_singled_out(
  first: Game,
  second: Game,
  one: Suspect?,
  other: Suspect?,
  at: Size,
) {
  require first.log() == second.log(), at < first.tests.size
  require first.singles_out(one, at), second.singles_out(other, at)
  require every suspect: Suspect {
    first.could_be_blank(suspect) == second.could_be_blank(suspect)
  }

  claim one == other
}
