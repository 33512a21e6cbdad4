// The bench, which runs a division on the real chip, and the log of what it has run.
part of game

pub const tests_per_day = 3

// A test that was granted. `crossed` has the suspects on the division's path that might have been
// blank before it ran.
pub data BenchTest {
  day: Int,
  division: Division,
  crossed: List<Suspect>,
  found: Answer,
  expected: Answer,
}

pub fn BenchTest.has_passed(self) -> Bool { @found == @expected }

// In base four, this has a digit for each step.
pub fn BenchTest.error(self) -> Int { (@found.quotient - @expected.quotient).abs() }

pub fn Game.tests_left(self) -> Int { tests_per_day - @tests_today }

// The jig that's on the bench now.
pub fn Game.jig(self) -> Jig? {
  if @unjigged_days.has(@day) { return none }
  (try @schedule).on_day(@day)
}

// The jig for each morning that's still to come.
pub fn Game.later_jigs(self) -> List<Jig> {
  schedule = @schedule else return []
  List.filled_by(last_day - @day, nights => schedule.on_day(@day + 1 + nights))
}

pub fn Game.bench_test(edit self, division: Division) -> BenchTest {
  spec is_misfit = (old self).jig() is some(jig) and not jigs.fits(division.dividend, jig)
  claim fails == (old @tests_today == tests_per_day or is_misfit)
  claim if fails {
    if old @tests_today == tests_per_day { fails :out_of_tests } else { fails :misfit }
  }

  claim if succeeds { @tests_today == old @tests_today + 1 and @day == old @day }
  claim if fails { identical(self, old self) }

  claim if succeeds {
    result.found == divider.divide(@chip.table(), division)
      and result.expected == divider.long_division(division)
      and result.crossed == (old @notebook).open_on_path(division)
  }

  // A test never raises a false alarm.
  claim if succeeds and @chip.is_sound_in(division.column()) { result.has_passed() }

  // It fails exactly when it crosses a blank, which is then among the suspects that it lists.
  claim if succeeds { result.has_passed() == not @chip.has_blank_on_path(division) }
  claim if succeeds {
    every suspect: Suspect {
      is_crossed = division.crosses(suspects.cell(suspect))
      result.crossed.has(suspect) == (is_crossed and (old @notebook).may_be_blank(suspect))
        and @notebook.status(suspect)
          == (old @notebook).status_after_test(suspect, is_crossed, result.has_passed())
    }
  }

  claim if succeeds {
    result.day == @day and result.division == division and @tests == old @tests + [result]
  }

  claim if succeeds { @log() == (old self).log() + [result.entry()] }
  claim identical(@chip, old @chip) and @fixes == old @fixes and @fab.tips == old @fab.tips

  if @tests_left() == 0 { fail Refusal.out_of_tests }
  if @jig() is some(jig) and not jigs.fits(division.dividend, jig) { fail Refusal.misfit }
  proof chip.only_a_blank_spoils(@chip, division)
  outcome = BenchTest {
    day: @day,
    division,
    crossed: @notebook.open_on_path(division),
    found: divider.divide(@chip.table(), division),
    expected: divider.long_division(division),
  }

  @tests_today += 1
  has_passed = outcome.has_passed()
  proof failure_has_a_cause(@chip, @notebook, outcome)
  @notebook.record_test(outcome.crossed, has_passed)
  prove every fault in @chip.faults {
    if not fault.is_fixed and division.crosses(fault.cell()) {
      @chip.is_blank(fault.suspect)
        and outcome.crossed.has(fault.suspect)
        and is_caused_by(outcome, fault.suspect)
    }
  }

  prove has_passed or is_explained(outcome, @chip, @notebook)
  prove every test in @tests { test.has_passed() or is_explained(test, @chip, @notebook) } by {
    test_keeps_causes(test, @chip, old @notebook, @notebook)
  }

  @tests.push(outcome)
  outcome
}

// What the log shows of a test. It has no answers, since a hard game sells those as probes.
pub data LogEntry { day: Int, division: Division, has_passed: Bool, crossed: List<Suspect> }

fn BenchTest.entry(self) -> LogEntry {
  LogEntry { day: @day, division: @division, has_passed: @has_passed(), crossed: @crossed }
}

pub fn Game.log(self) -> List<LogEntry> {
  claim result.size == @tests.size
  claim every at, test in @tests {
    result[at].day == test.day
      and result[at].division == test.division
      and result[at].has_passed == test.has_passed()
      and result[at].crossed == test.crossed
  }

  @tests.map(test => test.entry())
}
