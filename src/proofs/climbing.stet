// Why a block leaves pending every try that would move a climb.
part of search

// Sixteen climbs, numbered from `first`, at the start of a block. Each has made `done` tries.
spec data Run { aim: Aim, seed: u64, first: u8, done: Int } where done >= 0

spec fn Run.climb(self, lane: Lane) -> Climb {
  Climb { aim: @aim, seed: @seed, number: @first + lane }
}

spec fn Run.has_drawn(self, streams: Streams, rounds: Int) -> Bool {
  every k: Lane {
    streams.state(k) == @climb(k).state_after(2 + 2 * (@done + rounds))
  }
}

spec fn nudge_of(noise: u64) -> u32 {
  opaque

  u32.wrap(i32.wrap(noise >> 32) >> (8 + Int(u32.wrap(noise) % 24)))
}

spec fn Run.are_nudges(self, place: Size, for_dividend: u32, for_divisor: u32) -> Bool {
  opaque

  (climb, tries) = (@climb(place % lanes.count), @done + place / lanes.count)
  for_dividend == nudge_of(climb.noise(2 + 2 * tries))
    and for_divisor == nudge_of(climb.noise(3 + 2 * tries))
}

spec fn Run.has_nudges(self, block: TryBlock, rounds: Int) -> Bool {
  require rounds <= most_rounds

  every place in 0..rounds * lanes.count {
    @are_nudges(place, block.dividend_nudges[place], block.divisor_nudges[place])
  }
}

spec fn Aim.nudged(self, summit: Division, for_dividend: u32, for_divisor: u32) -> Division {
  @fitted(summit.dividend +% for_dividend, summit.divisor +% for_divisor)
}

spec fn Run.tried(self, summit: Division, place: Size) -> Division {
  @climb(place % lanes.count).tried(summit, @done + place / lanes.count)
}

proof fn nudges_give_try(
  run: Run,
  summit: Division,
  place: Size,
  for_dividend: u32,
  for_divisor: u32,
) {
  spec (climb, tries) = (run.climb(place % lanes.count), run.done + place / lanes.count)

  require run.are_nudges(place, for_dividend, for_divisor)

  claim run.aim.nudged(summit, for_dividend, for_divisor) == run.tried(summit, place)

  unfold run.are_nudges(place, for_dividend, for_divisor)
  unfold climb.tried(summit, tries)
  unfold nudge_of(climb.noise(2 + 2 * tries))
}

// Whether the try at this place would take a climb away from its summit.
spec fn Run.is_move(self, summit: Division, place: Size) -> Bool {
  opaque

  next = @tried(summit, place)
  next != summit and distance_of(next, @aim.cell.row) <= distance_of(summit, @aim.cell.row)
}

spec fn Run.moves(self, summits: Summits, place: Size) -> Bool {
  @is_move(summits.division(place % lanes.count), place)
}

spec fn Summits.division(self, lane: Lane) -> Division {
  Division { dividend: @dividends[lane], divisor: @divisors[lane] }
}

spec fn Summits.are_measured(self, aim: Aim) -> Bool {
  every k: Lane {
    32 * @distances[k] == distance_of(@division(k), aim.cell.row)
  }
}

proof fn nearer_is_in_radius(division: Division, target: Row, step: Int, least: Distance) {
  require 0 <= step < divider.step_count, distance_at(division, target, step) <= 32 * least
  claim (division.remainder_at(step) - 32 * middle_of(target)).abs() <= 32 * radius(least)

  divider.path_is_in_use(division, step)
}

proof fn move_is_in_window(run: Run, summits: Summits, place: Size, windows: sieve.Windows) {
  spec (lane, target) = (place % lanes.count, run.aim.cell.row)
  spec next = run.tried(summits.division(lane), place)

  require summits.are_measured(run.aim), windows.column == run.aim.cell.column
  require windows.middle == middle_of(target),
    windows.radii[lane] == radius(summits.distances[lane])

  claim if run.moves(summits, place) { windows.catch_in(lane, next) }

  unfold run.is_move(summits.division(lane), place)
  prove every step in 0..divider.step_count {
    if distance_at(next, target, step) <= 32 * summits.distances[lane] {
      windows.catch_in(lane, next)
    }
  } by {
    nearer_is_in_radius(next, target, step, summits.distances[lane])
  }
}

// A round's mask comes one place late in `passed`.
spec fn Run.has_passed(
  self,
  summits: Summits,
  passed: [u16; most_rounds + 1],
  rounds: Int,
) -> Bool {
  require rounds <= most_rounds

  every place in 0..rounds * lanes.count {
    if @moves(summits, place) {
      has_bit(passed[place / lanes.count + 1], place % lanes.count)
    }
  }
}

spec fn Run.will_pass(
  self,
  summits: Summits,
  near: Sieve,
  waiting: sieve.Prepared,
  round: Int,
) -> Bool {
  require 0 <= round < most_rounds

  every k: Lane {
    if @moves(summits, round * lanes.count + k) { near.passes(waiting, k) }
  }
}

spec fn Run.has_moves_pending(self, block: TryBlock, summits: Summits, rounds: Int) -> Bool {
  require rounds <= most_rounds

  pending = block.pending
  pending.are_in_order()
    and (every at in 0..pending.count { pending.places[at] < rounds * lanes.count })
    and every place in 0..rounds * lanes.count {
      if @moves(summits, place) { pending.has(place) }
    }
}
