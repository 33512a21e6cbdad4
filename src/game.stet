// The state of a game, what always holds of it, and its calendar. The other moves are in its parts.
// The chip is private to this module until it ships, and so is any answer that needs a probe.
part bench, bills, deduction, proofs/evidence, proofs/exposure

import random
import ./cells { Cell, Column }
import ./chip { Chip }
import ./customers
import ./divider { Answer, Division }
import ./fab { Fab, Tip }
import ./jigs { Jig, Schedule }
import ./launch { Extras, Launch }
import ./notebook { Notebook }
import ./reference
import ./refusals { Refusal }
import ./suspects { Suspect }

pub const last_day = 5

pub type Game {
  chip: Chip,
  fab: Fab,
  customer_seed: u64,
  tests: List<BenchTest> = [],  // These have the chip's answers, so others only get their `log`.
  pub readonly schedule: Schedule?,  // Only a hard game has jigs.
  pub readonly notebook: Notebook = Notebook(),
  pub readonly day: Int = 1,
  pub readonly tests_today: Int = 0,
  pub readonly fixes: Size = 0,
  pub readonly unjigged_days: List<Int> = [],  // Each is billed.
  pub readonly probed: List<Size> = [],        // So is each of these positions in the log.
}
  claim 1 <= @day <= last_day
  claim 0 <= @tests_today <= tests_per_day
  // A cell that's called clear, or fixed, isn't blank.
  claim every suspect: Suspect {
    @notebook.may_be_blank(suspect) or not @chip.is_blank(suspect)
  }
  claim every suspect: Suspect {
    (@notebook.status(suspect) is :fixed) == @chip.was_fixed(suspect)
  }
  // A suspect is only implicated while its column still has a blank to find.
  claim every suspect: Suspect {
    if @notebook.status(suspect) is :implicated {
      not @chip.is_sound_in(suspects.cell(suspect).column)
    }
  }
  // Fixing a blank settles its column for good.
  claim every mended: Suspect {
    every other: Suspect {
      if @chip.was_fixed(mended) and suspects.cell(other).column == suspects.cell(mended).column {
        not @notebook.may_be_blank(other)
      }
    }
  }
  claim every tip in @fab.tips { tip.day <= @day }
  // Each failure points to a cell that's still blank and implicated, or has been fixed since.
  claim every test in @tests { test.has_passed() or is_explained(test, @chip, @notebook) }
  // Every division that the bench has run fits its day's jig, unless that day is on the bill.
  claim if @schedule is some(schedule) {
    every test in @tests {
      1 <= test.day <= @day
        and (test.division.dividend / 0x1_0000 == schedule.on_day(test.day)
          or @unjigged_days.has(test.day))
    }
  }
  // No day or test is billed twice, and only a day that has come or a test that failed is billed.
  claim every day in @unjigged_days {
    1 <= day <= @day and @unjigged_days.count(other => other == day) == 1
  }
  claim every at in @probed {
    at < @tests.size and not @tests[at].has_passed() and @probed.count(other => other == at) == 1
  }
  claim @schedule is not none or (@unjigged_days.is_empty() and @probed.is_empty())
  // Nothing rewrites a test once it has run.
  claim every method { @tests.first_items(old @tests.size) == old @tests }
  // Nothing turns the calendar back, or returns a test that was used today.
  claim every method {
    @day > old @day or (@day == old @day and @tests_today >= old @tests_today)
  }

pub fn Game.new(seed: u64, schedule: Schedule? = none) -> Game {
  claim result.day == 1 and result.tests_today == 0 and result.fixes == 0
  claim result.tests.is_empty() and result.unjigged_days.is_empty() and result.probed.is_empty()
  claim result.schedule == schedule
  claim result.fab.has_true_tip(1, result.chip, result.notebook)

  // The tester starts with one tip, and knows nothing else.
  claim result.fab.tips.size == 1
  claim every suspect: Suspect { result.notebook.status(suspect) is :untested }

  var rng = random.new(seed)
  secret = Chip.make(edit rng)
  customer_seed = rng.next()  // Drawn first, so that no move changes who the customers are.
  var game = Game { chip: secret, fab: Fab(rng), customer_seed, schedule }
  game.fab.give_tip(game.day, game.chip, game.notebook)
  game
}

pub fn Game.tips(self) -> [Tip] { @fab.tips }

pub fn Game.is_hard(self) -> Bool { @schedule is not none }

// After the last day there's only shipping.
pub fn Game.next_day(edit self) {
  claim succeeds == (old @day < last_day)
  claim if succeeds {
    @day == old @day + 1 and @tests_today == 0
  } else {
    identical(self, old self)
  }

  claim identical(@chip, old @chip) and @notebook == old @notebook and @fixes == old @fixes
  claim if succeeds { @fab.has_true_tip(@day, @chip, @notebook) }
  claim @fab.tips.size <= old @fab.tips.size + 1
    and @fab.tips.first_items(old @fab.tips.size) == old @fab.tips

  if @day == last_day { fail Refusal.last_day }
  @day += 1
  @tests_today = 0
  @fab.give_tip(@day, @chip, @notebook)
}
