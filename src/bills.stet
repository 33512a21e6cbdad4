// The moves that cost money, and the accounts when the chip ships. The game only counts what was
// bought, and the prices are in launch.stet.
part of game

// Takes the jig off until morning.
pub fn Game.unjig(edit self) {
  claim succeeds
    == (@is_hard() and @tests_today < tests_per_day and not (old @unjigged_days).has(@day))
  claim if fails { identical(self, old self) }
  claim if succeeds {
    @jig() is none and @unjigged_days == old @unjigged_days + [@day]
  }

  claim identical(self, Game { ..old self, unjigged_days: @unjigged_days })

  if not @is_hard() { fail Refusal.not_hard }
  if @tests_left() == 0 { fail Refusal.out_of_tests }
  if @jig() is none { fail Refusal.already_off }
  @unjigged_days.push(@day)
}

// The position in the log of the test with this number, if there's one and it failed.
pub fn Game.find_failure(self, number: u64?) -> Size? {
  claim every at: Size {
    (result == at)
      == (number is some(typed)
        and typed == at + 1
        and at < @tests.size
        and not @tests[at].has_passed())
  }

  wanted = try number
  if not 1 <= wanted <= @tests.size { return none }
  at = Int(wanted) - 1
  if @tests[at].has_passed() { none } else { at }
}

// Gives a failed test in full, as it was when it ran.
pub fn Game.probe(edit self, number: u64?) -> BenchTest {
  claim succeeds == (@is_hard() and @find_failure(number) is not none)
  claim if fails { identical(self, old self) }
  claim if succeeds and @find_failure(number) is some(at) {
    result == @tests[at]
      and @probed == if (old @probed).has(at) { old @probed } else { old @probed + [at] }
  }

  claim identical(self, Game { ..old self, probed: @probed })

  if not @is_hard() { fail Refusal.not_hard }
  at = @find_failure(number) else fail Refusal.no_such_failure
  @probed.push_unique(at)
  @tests[at]
}

// Has the fab rewrite one cell, and returns whether it was blank. Either way it's paid for.
pub fn Game.fix(edit self, suspect: Suspect) -> Bool {
  // Guessing is no way to find a blank.
  claim succeeds == ((old @notebook).status(suspect) is :implicated)
  claim if fails {
    if (old @notebook).status(suspect) is :untested { fails :no_evidence } else { fails :not_blank }
  }

  claim if fails { identical(self, old self) }

  // It's paid for once, says truly whether the cell was blank, and mends that cell alone.
  claim if succeeds {
    result == (old @chip).is_blank(suspect) and @fixes == old @fixes + 1
  }

  claim if succeeds {
    every other: Suspect {
      @chip.is_blank(other) == ((old @chip).is_blank(other) and other != suspect)
    }
  }

  claim if succeeds { @chip.faults == (old @chip).faults_after_fixing(suspect) }

  // It settles its cell, and the rest of the column if that was blank. It tells nothing more.
  claim if succeeds {
    every other: Suspect {
      is_in_column = suspects.cell(other).column == suspects.cell(suspect).column
      if other == suspect or (result and is_in_column) {
        not @notebook.may_be_blank(other)
      } else {
        @notebook.status(other) == (old @notebook).status(other)
      }
    }
  }

  claim @log() == (old self).log()
  claim @day == old @day and @tests_today == old @tests_today and @fab.tips == old @fab.tips

  match @notebook.status(suspect) {
    :implicated => {}
    :untested => fail Refusal.no_evidence
    :clear | :fixed => fail Refusal.not_blank
  }

  was_blank = @chip.fix(suspect)
  @fixes += 1
  @notebook.record_fix(suspect, was_blank)
  was_blank
}

pub fn Game.ship(self, market_size: Size) -> Launch {
  require market_size <= customers.full_size
  claim result.days_early == last_day - @day and result.fixes == @fixes
  claim result.is_fair_to(@chip, @customer_seed, market_size)
  claim result.exposures.map(exposure => exposure.fault) == @chip.faults
  claim (result.extras is not none) == @is_hard()
  claim if result.extras is some(bought) {
    bought.probes == @probed.size and bought.jig_removals == @unjigged_days.size
  }

  claim result.profit()
    == Launch { ..result, extras: none }.profit()
      - 75_000 * @probed.size
      - 150_000 * @unjigged_days.size

  extras: Extras? = if @is_hard() {
    Extras { probes: @probed.size, jig_removals: @unjigged_days.size }
  } else {
    none
  }

  Launch(@chip, last_day - @day, @fixes, @customer_seed, market_size, extras)
}
