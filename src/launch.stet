// What becomes of a chip once it ships, and the score that follows.
import ./cells { Table }
import ./chip { Chip, Fault }
import ./customers { Outcome }
import ./divider { Answer }
import ./suspects

// All in dollars.
pub const sales = 10_000_000
pub const early_bonus = 200_000  // for each day
pub const fix_price = 100_000
pub const probe_price = 75_000
pub const jig_removal_price = 150_000
pub const mask_price = 500_000  // for each blank that shipped

// What the fault's witness gave while the cell was blank.
pub data Exposure { fault: Fault, wrong_answer: Answer }

// What a tester can buy only in a hard game.
pub data Extras { probes: Int, jig_removals: Int }

pub fn Extras.probe_costs(self) -> Int { @probes * probe_price }

pub fn Extras.jig_costs(self) -> Int { @jig_removals * jig_removal_price }

pub data Launch {
  exposures: List<Exposure>,
  outcomes: List<Outcome>,
  days_early: Int,
  fixes: Int,
  extras: Extras?,
}

pub fn Launch.new(
  shipped: Chip,
  days_early: Int,
  fixes: Int,
  seed: u64,
  market_size: Size,
  extras: Extras? = none,
) -> Launch {
  require market_size <= customers.full_size
  claim result.days_early == days_early and result.fixes == fixes and result.extras == extras
  claim result.is_fair_to(shipped, seed, market_size)

  // Every blank is revealed, fixed or not, with a quotient that really is wrong.
  claim result.exposures.size == chip.blank_count
  claim every at, exposure in result.exposures {
    exposure.fault == shipped.faults[at]
      and exposure.wrong_answer.quotient != divider.long_division(exposure.fault.witness).quotient
  }

  // That's the answer that the chip gave before any fix.
  claim every exposure in result.exposures {
    unfixed = Table.with_blanks(shipped.faults.map(fault => fault.cell()))
    exposure.wrong_answer == divider.divide(unfixed, exposure.fault.witness)
  }

  as_made = Table.with_blanks(shipped.faults.map(fault => suspects.cell(fault.suspect)))
  prove every fault in shipped.faults {
    as_made.digit(fault.cell()) == 0
      and fault.cell().designed_digit().abs() == 2
      and fault.witness.crosses(fault.cell())
  } by {
    suspects.can_be_exposed(fault.suspect)
  }

  prove as_made.has_only_outer_blanks()
  prove every fault in shipped.faults {
    not divider.reads_as_designed(as_made, fault.witness, divider.step_count)
  }

  Launch {
    exposures: shipped.faults.map(fault => Exposure {
      fault,
      wrong_answer: divider.divide(as_made, fault.witness),
    }),
    outcomes: customers.simulate(shipped.table(), seed, market_size),
    days_early,
    fixes,
    extras,
  }
}

// A mask is charged for each blank that shipped, and the refunds are for the chip that shipped. So
// with every blank fixed, there's no recall.
pub spec fn Launch.is_fair_to(self, shipped: Chip, seed: u64, market_size: Int) -> Bool {
  require 0 <= market_size <= customers.full_size

  @missed() == shipped.faults.count(fault => not fault.is_fixed)
    and @outcomes.map(outcome => outcome.market) == customers.Market.all
    and (every outcome in @outcomes { outcome.is_true_of(shipped.table(), seed, market_size) })
    and (@missed() > 0 or @refunds() == 0)
}

pub fn Launch.missed(self) -> Int { @exposures.count(exposure => not exposure.fault.is_fixed) }

pub fn Launch.refunds(self) -> Int { @outcomes.sum(outcome => outcome.cost()) }

pub fn Launch.bonus(self) -> Int { @days_early * early_bonus }

pub fn Launch.fix_costs(self) -> Int { @fixes * fix_price }

pub fn Launch.mask_costs(self) -> Int { @missed() * mask_price }

fn Launch.extra_costs(self) -> Int {
  extras = @extras else return 0
  extras.probe_costs() + extras.jig_costs()
}

pub fn Launch.profit(self) -> Int {
  sales + @bonus() - @fix_costs() - @extra_costs() - @mask_costs() - @refunds()
}
