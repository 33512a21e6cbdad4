// The rules of the game. The chip is private to this module until it ships.
part proofs/evidence

import random
import ./cells { Cell, Column }
import ./chip { Chip }
import ./customers
import ./divider { Answer, Division }
import ./fab { Fab, Tip }
import ./jigs { Jig, Schedule }
import ./launch { Extras, Launch }
import ./notebook { Notebook }
import ./reference
import ./refusals { Refusal }
import ./suspects { Suspect }

pub const last_day = 5
pub const tests_per_day = 3

pub type Game {
  chip: Chip,
  fab: Fab,
  customer_seed: u64,
  tests: List<BenchTest> = [],  // These have the chip's answers, so others only get their `log`.
  pub readonly schedule: Schedule?,  // Only a hard game has jigs.
  pub readonly notebook: Notebook = Notebook(),
  pub readonly day: Int = 1,
  pub readonly tests_today: Int = 0,
  pub readonly fixes: Size = 0,
  pub readonly unjigged_days: List<Int> = [],  // Each is billed.
  pub readonly probed: List<Size> = [],        // So is each of these positions in the log.
}
  claim 1 <= @day <= last_day
  claim 0 <= @tests_today <= tests_per_day
  // A cell that's called clear, or fixed, isn't blank.
  claim every suspect: Suspect {
    @notebook.may_be_blank(suspect) or not @chip.is_blank(suspect)
  }
  claim every suspect: Suspect {
    (@notebook.status(suspect) is :fixed) == @chip.was_fixed(suspect)
  }
  // A suspect is only implicated while its column still has a blank to find.
  claim every suspect: Suspect {
    if @notebook.status(suspect) is :implicated {
      not @chip.is_sound_in(suspects.cell(suspect).column)
    }
  }
  // Fixing a blank settles its column for good.
  claim every mended: Suspect {
    every other: Suspect {
      if @chip.was_fixed(mended) and suspects.cell(other).column == suspects.cell(mended).column {
        not @notebook.may_be_blank(other)
      }
    }
  }
  claim every tip in @fab.tips { tip.day <= @day }
  // Each failure points to a cell that's still blank and implicated, or has been fixed since.
  claim every test in @tests { test.has_passed() or is_explained(test, @chip, @notebook) }
  // Every division that the bench has run fits its day's jig, unless that day is on the bill.
  claim if @schedule is some(schedule) {
    every test in @tests {
      1 <= test.day <= @day
        and (test.division.dividend / 0x1_0000 == schedule.on_day(test.day)
          or @unjigged_days.has(test.day))
    }
  }
  // No day or test is billed twice, and only a day that has come or a test that failed is billed.
  claim every day in @unjigged_days {
    1 <= day <= @day and @unjigged_days.count(other => other == day) == 1
  }
  claim every at in @probed {
    at < @tests.size and not @tests[at].has_passed() and @probed.count(other => other == at) == 1
  }
  claim @schedule is not none or (@unjigged_days.is_empty() and @probed.is_empty())
  // Nothing rewrites a test once it has run.
  claim every method { @tests.first_items(old @tests.size) == old @tests }
  // Nothing turns the calendar back, or returns a test that was used today.
  claim every method {
    @day > old @day or (@day == old @day and @tests_today >= old @tests_today)
  }

pub fn Game.new(seed: u64, schedule: Schedule? = none) -> Game {
  claim result.day == 1 and result.tests_today == 0 and result.fixes == 0
  claim result.tests.is_empty() and result.unjigged_days.is_empty() and result.probed.is_empty()
  claim result.schedule == schedule
  claim result.fab.has_true_tip(1, result.chip, result.notebook)

  // The tester starts with one tip, and knows nothing else.
  claim result.fab.tips.size == 1
  claim every suspect: Suspect { result.notebook.status(suspect) is :untested }

  var rng = random.new(seed)
  secret = Chip.make(edit rng)
  customer_seed = rng.next()  // Drawn first, so that no move changes who the customers are.
  var game = Game { chip: secret, fab: Fab(rng), customer_seed, schedule }
  game.fab.give_tip(game.day, game.chip, game.notebook)
  game
}

pub fn Game.tips(self) -> [Tip] { @fab.tips }

pub fn Game.tests_left(self) -> Int { tests_per_day - @tests_today }

pub fn Game.is_hard(self) -> Bool { @schedule is not none }

// The jig that's on the bench now.
pub fn Game.jig(self) -> Jig? {
  if @unjigged_days.has(@day) { return none }
  (try @schedule).on_day(@day)
}

// The jig for each morning that's still to come.
pub fn Game.later_jigs(self) -> List<Jig> {
  schedule = @schedule else return []
  List.filled_by(last_day - @day, nights => schedule.on_day(@day + 1 + nights))
}

// Takes the jig off until morning.
pub fn Game.unjig(edit self) {
  claim succeeds
    == (@is_hard() and @tests_today < tests_per_day and not (old @unjigged_days).has(@day))
  claim if fails { identical(self, old self) }
  claim if succeeds {
    @jig() is none and @unjigged_days == old @unjigged_days + [@day]
  }

  claim identical(self, Game { ..old self, unjigged_days: @unjigged_days })

  if not @is_hard() { fail Refusal.not_hard }
  if @tests_left() == 0 { fail Refusal.out_of_tests }
  if @jig() is none { fail Refusal.already_off }
  @unjigged_days.push(@day)
}

// A test that was granted. `crossed` has the suspects on the division's path that might have been
// blank before it ran.
pub data BenchTest {
  day: Int,
  division: Division,
  crossed: List<Suspect>,
  found: Answer,
  expected: Answer,
}

// What the log shows of a test. It has no answers, since a hard game sells those as probes.
pub data LogEntry { day: Int, division: Division, has_passed: Bool, crossed: List<Suspect> }

pub fn Game.log(self) -> List<LogEntry> {
  claim result.size == @tests.size
  claim every at, test in @tests {
    result[at].day == test.day
      and result[at].division == test.division
      and result[at].has_passed == test.has_passed()
      and result[at].crossed == test.crossed
  }

  @tests.map(test => LogEntry {
    day: test.day,
    division: test.division,
    has_passed: test.has_passed(),
    crossed: test.crossed,
  })
}

pub fn BenchTest.has_passed(self) -> Bool { @found == @expected }

// In base four, this has a digit for each step.
pub fn BenchTest.error(self) -> Int { (@found.quotient - @expected.quotient).abs() }

// Whether the division read this cell at the step where the error starts.
spec fn BenchTest.points_to(self, cell: Cell) -> Bool {
  opaque

  any at in 0..divider.step_count {
    @division.cell_at(at) == cell
      and divider.error_starts_at(@found.quotient - @expected.quotient, at)
  }
}

// The cell that the division read at the error's first digit that isn't 0. A blank costs its step's
// digit about 2, which the later steps can't make up, so after a failure this is the blank.
pub fn BenchTest.cell_at_error(self) -> Cell? {
  claim every cell: Cell {
    if @points_to(cell) { result == cell }
  }

  for at, step in reference.trace(@division).steps {
    invariant every earlier in 0..at { @error() < divider.place_value(earlier) }

    if @error() >= divider.place_value(at) { return step.cell }
  }

  none
}

pub fn Game.bench_test(edit self, division: Division) -> BenchTest {
  spec is_misfit = (old self).jig() is some(jig) and not jigs.fits(division.dividend, jig)
  claim fails == (old @tests_today == tests_per_day or is_misfit)
  claim if fails {
    if old @tests_today == tests_per_day { fails :out_of_tests } else { fails :misfit }
  }

  claim if succeeds { @tests_today == old @tests_today + 1 and @day == old @day }
  claim if fails { identical(self, old self) }

  claim if succeeds {
    result.found == divider.divide(@chip.table(), division)
      and result.expected == divider.long_division(division)
      and result.crossed == (old @notebook).open_on_path(division)
  }

  // A test never raises a false alarm.
  claim if succeeds and @chip.is_sound_in(division.column()) { result.has_passed() }

  // It fails exactly when it crosses a blank, which is then among the suspects that it lists.
  claim if succeeds { result.has_passed() == not @chip.has_blank_on_path(division) }
  claim if succeeds {
    every suspect: Suspect {
      is_crossed = division.crosses(suspects.cell(suspect))
      result.crossed.has(suspect) == (is_crossed and (old @notebook).may_be_blank(suspect))
        and @notebook.status(suspect)
          == (old @notebook).status_after_test(suspect, is_crossed, result.has_passed())
    }
  }

  claim if succeeds {
    result.day == @day and result.division == division and @tests == old @tests + [result]
  }

  claim identical(@chip, old @chip) and @fixes == old @fixes and @fab.tips == old @fab.tips

  if @tests_left() == 0 { fail Refusal.out_of_tests }
  if @jig() is some(jig) and not jigs.fits(division.dividend, jig) { fail Refusal.misfit }
  proof chip.only_a_blank_spoils(@chip, division)
  outcome = BenchTest {
    day: @day,
    division,
    crossed: @notebook.open_on_path(division),
    found: divider.divide(@chip.table(), division),
    expected: divider.long_division(division),
  }

  @tests_today += 1
  has_passed = outcome.has_passed()
  proof failure_has_a_cause(@chip, @notebook, outcome)
  @notebook.record_test(outcome.crossed, has_passed)
  prove every fault in @chip.faults {
    if not fault.is_fixed and division.crosses(fault.cell()) {
      @chip.is_blank(fault.suspect)
        and outcome.crossed.has(fault.suspect)
        and is_caused_by(outcome, fault.suspect)
    }
  }

  prove has_passed or is_explained(outcome, @chip, @notebook)
  prove every test in @tests { test.has_passed() or is_explained(test, @chip, @notebook) }

  @tests.push(outcome)
  outcome
}

// Whatever the jig, a tester who has a test left can make any blank fail on the bench, and fix it
// with no probe. Nothing calls this. It's proved to return true.
pub fn no_jig_hides_a_blank(start: Game, blank: Suspect) -> Bool {
  proved require start.tests_left() > 0 and start.chip.is_blank(blank)
  claim succeeds and result

  var game = copy start
  if game.jig() is not none { game.unjig() }
  proof suspects.can_be_exposed(blank)
  outcome = game.bench_test(suspects.witness(blank))
  not outcome.has_passed() and game.fix(blank)
}

// The position in the log of the test with this number, if there's one and it failed.
pub fn Game.find_failure(self, number: u64?) -> Size? {
  claim every at: Size {
    (result == at)
      == (number is some(typed)
        and typed == at + 1
        and at < @tests.size
        and not @tests[at].has_passed())
  }

  wanted = try number
  if not 1 <= wanted <= @tests.size { return none }
  at = Int(wanted) - 1
  if @tests[at].has_passed() { none } else { at }
}

// Whether the same tests have been probed in both games, and showed the same. Only proofs ask this.
pub fn Game.has_same_probes(self, other: Game) -> Bool {
  @probed == other.probed and @probed.all(at => @tests[at] == other.tests[at])
}

// Gives a failed test in full, as it was when it ran.
pub fn Game.probe(edit self, number: u64?) -> BenchTest {
  claim succeeds == (@is_hard() and @find_failure(number) is not none)
  claim if fails { identical(self, old self) }
  claim if succeeds and @find_failure(number) is some(at) {
    result == @tests[at]
      and @probed == if (old @probed).has(at) { old @probed } else { old @probed + [at] }
  }

  claim identical(self, Game { ..old self, probed: @probed })

  if not @is_hard() { fail Refusal.not_hard }
  at = @find_failure(number) else fail Refusal.no_such_failure
  @probed.push_unique(at)
  @tests[at]
}

// Has the fab rewrite one cell, and returns whether it was blank. Either way it's paid for.
pub fn Game.fix(edit self, suspect: Suspect) -> Bool {
  // Guessing is no way to find a blank.
  claim succeeds == ((old @notebook).status(suspect) is :implicated)
  claim if fails {
    if (old @notebook).status(suspect) is :untested { fails :no_evidence } else { fails :not_blank }
  }

  claim if fails { identical(self, old self) }

  // It's paid for once, says truly whether the cell was blank, and mends that cell alone.
  claim if succeeds {
    result == (old @chip).is_blank(suspect) and @fixes == old @fixes + 1
  }

  claim if succeeds {
    every other: Suspect {
      @chip.is_blank(other) == ((old @chip).is_blank(other) and other != suspect)
    }
  }

  claim if succeeds { @chip.faults == (old @chip).faults_after_fixing(suspect) }

  // It settles its cell, and the rest of the column if that was blank. It tells nothing more.
  claim if succeeds {
    every other: Suspect {
      is_in_column = suspects.cell(other).column == suspects.cell(suspect).column
      if other == suspect or (result and is_in_column) {
        not @notebook.may_be_blank(other)
      } else {
        @notebook.status(other) == (old @notebook).status(other)
      }
    }
  }

  claim @day == old @day and @tests_today == old @tests_today and @fab.tips == old @fab.tips

  match @notebook.status(suspect) {
    :implicated => {}
    :untested => fail Refusal.no_evidence
    :clear | :fixed => fail Refusal.not_blank
  }

  was_blank = @chip.fix(suspect)
  @fixes += 1
  @notebook.record_fix(suspect, was_blank)
  was_blank
}

// The position in the log of the test that `fix` alone goes by.
pub fn Game.newest_unmended(self) -> Size? {
  claim if result is some(newest) { newest < @tests.size }
  claim every at in 0..@tests.size { @is_newest_to_fail(at) == (result == at) }

  prove every at, test in @tests { @is_unmended(test) == @still_fails(at) } by {
    notebook_knows_what_is_mended(self, at)
  }

  @tests.find_last_where(test => @is_unmended(test))
}

// What `fix` alone stands for: the blank behind the newest failure that isn't mended, if what the
// tester has been shown singles it out. Naming it any sooner would be a probe for nothing.
pub fn Game.evident_blank(self) -> Suspect? {
  // It never names a cell that isn't blank, or one that the fab would refuse.
  claim if result is some(named) {
    @chip.is_blank(named) and @notebook.status(named) is :implicated
  }

  // It's the cell where that failure's error starts.
  claim result is none or any at in 0..@tests.size { @is_newest_to_fail(at) }
  claim every at, test in @tests {
    if @is_newest_to_fail(at) and result is some(named) { test.points_to(suspects.cell(named)) }
  }

  // It's withheld only while no error has been shown in that column, and a second cell could be to
  // blame.
  claim every at, test in @tests {
    if @is_newest_to_fail(at) { (result is none) == @is_in_doubt(test.division.column()) }
  }

  // It's the only one of that failure's suspects that fits what the tester has been shown.
  claim every at in 0..@tests.size {
    if @is_newest_to_fail(at) { @singles_out(result, at) }
  }

  newest = try @newest_unmended()
  proof evidence_leaves_the_blank(self, newest)
  candidates = @tests[newest].crossed.filter(suspect => @fits_evidence(suspect))
  prove every suspect: Suspect {
    candidates.has(suspect) == (@tests[newest].crossed.has(suspect) and @could_be_blank(suspect))
  }

  blank = try candidates.first()
  if candidates.all(other => other == blank) { blank } else { none }
}

// With no evident blank, a failure that isn't mended can only be waiting for its probe.
pub fn Game.why_no_blank_is_evident(self) -> Refusal {
  if @newest_unmended() is some(at) { :unprobed(at + 1) } else { :nothing_to_fix }
}

spec fn Game.still_fails(self, at: Size) -> Bool {
  require at < @tests.size

  not @tests[at].has_passed() and not @chip.is_sound_in(@tests[at].division.column())
}

spec fn Game.is_newest_to_fail(self, at: Size) -> Bool {
  require at < @tests.size

  @still_fails(at) and every later in at + 1..@tests.size { not @still_fails(later) }
}

spec fn BenchTest.failed_in(self, column: Column) -> Bool {
  not @has_passed() and @division.column() == column
}

spec fn Game.is_in_doubt(self, column: Column) -> Bool {
  @is_hard() and (every at in @probed { not @tests[at].failed_in(column) }) and any other: Suspect {
    @notebook.may_be_blank(other)
      and not @chip.is_blank(other)
      and every test in @tests { not test.failed_in(column) or test.crossed.has(other) }
  }
}

fn Game.is_unmended(self, test: BenchTest) -> Bool {
  not test.has_passed() and not @notebook.is_settled(test.division.column())
}

// Whether the suspect is open, and would explain every failure in its column.
fn Game.fits_evidence(self, suspect: Suspect) -> Bool {
  claim result == @could_be_blank(suspect)

  cell = suspects.cell(suspect)
  for at, test in @tests {
    invariant every earlier in 0..at { not @rules_out(suspect, earlier) }

    if test.has_passed() or test.division.column() != cell.column { continue }
    if not test.crossed.has(suspect) { return false }
    prove any cause: Suspect { test.points_to(suspects.cell(cause)) }
    if @has_shown_error(at) and test.cell_at_error() != cell { return false }
  }

  @notebook.may_be_blank(suspect)
}

fn Game.has_shown_error(self, at: Size) -> Bool { not @is_hard() or @probed.has(at) }

// After the last day there's only shipping.
pub fn Game.next_day(edit self) {
  claim succeeds == (old @day < last_day)
  claim if succeeds {
    @day == old @day + 1 and @tests_today == 0
  } else {
    identical(self, old self)
  }

  claim identical(@chip, old @chip) and @notebook == old @notebook and @fixes == old @fixes
  claim if succeeds { @fab.has_true_tip(@day, @chip, @notebook) }
  claim @fab.tips.size <= old @fab.tips.size + 1
    and @fab.tips.first_items(old @fab.tips.size) == old @fab.tips

  if @day == last_day { fail Refusal.last_day }
  @day += 1
  @tests_today = 0
  @fab.give_tip(@day, @chip, @notebook)
}

pub fn Game.ship(self, market_size: Size) -> Launch {
  require market_size <= customers.full_size
  claim result.days_early == last_day - @day and result.fixes == @fixes
  claim result.is_fair_to(@chip, @customer_seed, market_size)
  claim result.exposures.map(exposure => exposure.fault) == @chip.faults
  claim (result.extras is not none) == @is_hard()
  claim if result.extras is some(bought) {
    bought.probes == @probed.size and bought.jig_removals == @unjigged_days.size
  }

  claim result.profit()
    == Launch { ..result, extras: none }.profit()
      - 75_000 * @probed.size
      - 150_000 * @unjigged_days.size

  extras: Extras? = if @is_hard() {
    Extras { probes: @probed.size, jig_removals: @unjigged_days.size }
  } else {
    none
  }

  Launch(@chip, last_day - @day, @fixes, @customer_seed, market_size, extras)
}
