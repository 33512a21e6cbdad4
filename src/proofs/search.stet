// The model of a climb, which the plain and the vector code are each proved to follow.
part of search

spec data Climb { aim: Aim, seed: u64, number: lanes.Index }

spec fn Climb.state_after(self, draws: Int) -> lanes.State {
  lanes.state_after(@seed, @number, draws)
}

spec fn Climb.noise(self, draw: Int) -> u64 { @state_after(draw).noise() }

// The division that the climb tries next, if it's at `best` after this many tries.
spec fn Climb.tried(self, best: Division, tries: Int) -> Division {
  opaque

  claim @aim.allows(result)

  @aim.fitted(
    nudged(best.dividend, @noise(2 + 2 * tries)),
    nudged(best.divisor, @noise(3 + 2 * tries)),
  )
}

spec fn Climb.best_after(self, tries: Int) -> Division {
  opaque

  claim @aim.allows(result)

  if tries <= 0 { return @aim.fitted(u32.wrap(@noise(0)), u32.wrap(@noise(1))) }
  best = @best_after(tries - 1)
  next = @tried(best, tries - 1)
  if distance_of(next, @aim.cell.row) <= distance_of(best, @aim.cell.row) { next } else { best }
}

spec fn Aim.fitted(self, dividend: u32, divisor: u32) -> Division {
  claim @allows(result) by {
    fit_matches(@dividend, dividend)
    fit_matches(@divisor, divisor)
    match_is_in_column(@divisor, @divisor.fit(divisor))
  }

  Division { dividend: @dividend.fit(dividend), divisor: @divisor.fit(divisor) }
}

proof fn fit_matches(pattern: Pattern, raw: u32) { claim pattern.matches(pattern.fit(raw)) }

proof fn match_is_in_column(pattern: Pattern, divisor: Operand) {
  require pattern.matches(divisor), (pattern.mask & 0xf8_0000) == 0xf8_0000
  claim divisor >> 19 == pattern.bits >> 19
}

spec fn Aim.allows(self, division: Division) -> Bool {
  @dividend.matches(division.dividend)
    and @divisor.matches(division.divisor)
    and division.column() == @cell.column
}

spec fn Climb.draws_twice_from(self, draws: Int) -> Bool {
  @state_after(draws + 1) == @state_after(draws).advanced()
    and @state_after(draws + 2) == @state_after(draws + 1).advanced()
}

proof fn draws_twice(climb: Climb, draws: Int) {
  require draws >= 0
  claim climb.draws_twice_from(draws)
}

spec fn distance_at(division: Division, target: Row, step: Int) -> Int {
  eighth = divider.one / 8
  4 * eighth * (division.row_at(step) - target).abs()
    + (division.remainder_at(step) - (target + 1) * eighth).abs()
}

spec fn least_distance(division: Division, target: Row, steps: Int) -> Int {
  claim result >= 0
  claim steps <= 0 or any step in 0..steps { result == distance_at(division, target, step) }

  if steps <= 0 { return Int.max_value() }
  min(least_distance(division, target, steps - 1), distance_at(division, target, steps - 1))
}

spec fn distance_of(division: Division, target: Row) -> Int {
  opaque

  least_distance(division, target, divider.step_count)
}

// The vector code drops the padding's five zero bits.
proof fn padding_is_zero(division: Division, step: Int) {
  require 0 <= step < divider.step_count
  claim division.remainder_at(step) % 32 == 0

  divider.path_is_exact(division, step)
}

spec fn is_least(least: Distance, division: Division, target: Row, steps: Int) -> Bool {
  if steps <= 0 { least == 1 << 30 } else { 32 * least == least_distance(division, target, steps) }
}

proof fn step_is_measured(
  division: Division,
  target: Row,
  step: Int,
  least: Distance,
  estimate: i32,
  remainder: i32,
) {
  spec rows_away = (Int(estimate >> lane_divider.row_shift) - target).abs()
  spec here =
    rows_away * (4 * row_height) + (Int(remainder >> divider.padding) - middle_of(target)).abs()

  require 0 <= step < divider.step_count, is_least(least, division, target, step)
  require estimate >> lane_divider.row_shift == division.row_at(step),
    remainder == division.remainder_at(step)

  claim 0 <= here < 1 << 30 and is_least(u32(min(least, here)), division, target, step + 1)

  padding_is_zero(division, step)
  prove 32 * here == distance_at(division, target, step)
}
