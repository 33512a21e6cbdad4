// Why settling a block takes each lane where its climb would go, one try at a time.
part of search

spec fn Run.is_at(self, summits: Summits, rounds: Int) -> Bool {
  summits.are_measured(@aim)
    and every k: Lane { summits.division(k) == @climb(k).best_after(@done + rounds) }
}

// Where a lane's climb is after its tries below the place `end`.
spec fn Run.best_before(self, lane: Lane, end: Int) -> Division {
  @climb(lane).best_after(@done + picks.rounds_below(lane, end))
}

// Each lane is where its climb was after its last move.
spec fn Run.has_reached(self, summits: Summits, moved_at: LastMoves, rounds: Int) -> Bool {
  summits.are_measured(@aim) and every k: Lane {
    moved_at[k] < rounds * lanes.count and summits.division(k) == @best_before(k, moved_at[k] + 1)
  }
}

spec fn has_each_lane_in_order(pending: Picks, moved_at: LastMoves, rounds: Int) -> Bool {
  pending.count <= picks.most_places
    and (every at in 0..pending.count {
      moved_at[picks.lane_of(pending.places[at])] < pending.places[at] < rounds * lanes.count
    })
    and every later in 0..pending.count {
      every at in 0..later {
        picks.lane_of(pending.places[at]) != picks.lane_of(pending.places[later])
          or pending.places[at] < pending.places[later]
      }
    }
}

// Every later try that would move a lane from where it is now is pending.
spec fn Run.is_pending(
  self,
  pending: Picks,
  summits: Summits,
  moved_at: LastMoves,
  rounds: Int,
) -> Bool {
  require rounds <= most_rounds

  has_each_lane_in_order(pending, moved_at, rounds) and every place in 0..rounds * lanes.count {
    if place > moved_at[place % lanes.count] and @moves(summits, place) { pending.has(place) }
  }
}

proof fn climb_takes_try(run: Run, lane: Lane, place: Size) {
  spec best = run.best_before(lane, place)
  claim run.best_before(lane, place + 1)
    == if place % lanes.count == lane and run.is_move(best, place) {
      run.tried(best, place)
    } else {
      best
    }

  prove picks.rounds_below(lane, place + 1)
    == picks.rounds_below(lane, place) + Int(place % lanes.count == lane)
  if place % lanes.count == lane { prove picks.rounds_below(lane, place) == place / lanes.count }
}

proof fn climb_stays(run: Run, summit: Division, lane: Lane, from: Int, to: Int) {
  require 0 <= from <= to <= picks.most_places, summit == run.best_before(lane, from)
  require every place in from..to {
    place % lanes.count != lane or not run.is_move(summit, place)
  }

  claim summit == run.best_before(lane, to)
  decreases to - from

  if from < to {
    climb_stays(run, summit, lane, from, to - 1)
    climb_takes_try(run, lane, to - 1)
  }
}

// A pass through the pending tries, as it began.
spec data Pass { run: Run, rounds: Int, pending: Picks, summits: Summits, moved_at: LastMoves }
  where 0 <= rounds <= most_rounds and pending.count <= picks.most_places

spec fn Pass.is_ready(self) -> Bool {
  @run.has_reached(@summits, @moved_at, @rounds)
    and @run.is_pending(@pending, @summits, @moved_at, @rounds)
}

// A lane has either made its first move, or had none among the pending tries below `end`.
spec fn Pass.has_got_to(self, end: Int, summits: Summits, moved_at: LastMoves, moved: u64) -> Bool {
  opaque

  0 <= end <= @pending.count
    and @run.has_reached(summits, moved_at, @rounds)
    and (every lane in 0..64 {
      if has_bit(moved, lane) { lane < lanes.count }
    })
    and (every lane: Lane {
      if has_bit(moved, lane) {
        @pending.has(moved_at[lane]) and moved_at[lane] % lanes.count == lane
      } else {
        summits.division(lane) == @summits.division(lane) and moved_at[lane] == @moved_at[lane]
      }
    })
    and every at in 0..end {
      has_bit(moved, picks.lane_of(@pending.places[at]))
        or not @run.moves(@summits, @pending.places[at])
    }
}

proof fn pass_begins(pass: Pass) {
  require pass.is_ready()
  claim pass.has_got_to(0, pass.summits, pass.moved_at, 0)
}

// Whether the batch's try k is right about a pending one, unless that lane has moved already.
spec fn Pass.is_measured(self, at: Int, moved: u64, batch: Batch, k: Int) -> Bool {
  opaque

  require 0 <= at < @pending.count, 0 <= k < batch_size

  place = @pending.places[at]
  division = in_lane(batch.dividends, batch.divisors, k)
  has_bit(moved, picks.lane_of(place))
    or (division == @run.tried(@summits.division(picks.lane_of(place)), place)
      and 32 * batch.distances[k] == distance_of(division, @run.aim.cell.row)
      and has_bit(batch.kept, k) == @run.moves(@summits, place))
}

proof fn try_is_measured(
  pass: Pass,
  block: TryBlock,
  end: Int,
  summits: Summits,
  moved_at: LastMoves,
  moved: u64,
  batch: Batch,
  at: Size,
  k: Int,
) {
  spec place = pass.pending.places[at + k]
  spec lane = picks.lane_of(place)
  spec division = in_lane(batch.dividends, batch.divisors, k)

  require 0 <= k < batch_size, at + k < pass.pending.count, pass.is_ready()
  require pass.has_got_to(end, summits, moved_at, moved), pass.run.has_nudges(block, pass.rounds)
  require division == pass.run.aim.nudged(
    summits.division(lane),
    block.dividend_nudges[place],
    block.divisor_nudges[place],
  )
  require 32 * batch.distances[k] == distance_of(division, pass.run.aim.cell.row)
  require has_bit(batch.kept, k)
    == (division != summits.division(lane) and batch.distances[k] <= summits.distances[lane])

  claim pass.is_measured(at + k, moved, batch, k)

  unfold pass.has_got_to(end, summits, moved_at, moved)
  nudges_give_try(
    pass.run,
    summits.division(lane),
    place,
    block.dividend_nudges[place],
    block.divisor_nudges[place],
  )
}

// The tries that the batch didn't keep are no moves.
proof fn picks_are_passed(
  pass: Pass,
  from: Int,
  to: Int,
  summits: Summits,
  moved_at: LastMoves,
  moved: u64,
  moved_before: u64,
  batch: Batch,
  at: Size,
) {
  require at <= from <= to <= min(at + batch_size, pass.pending.count),
    pass.has_got_to(from, summits, moved_at, moved)
  require every k in 0..min(batch_size, pass.pending.count - at) {
    pass.is_measured(at + k, moved_before, batch, k)
  }

  require every pick in from..to { not has_bit(batch.kept, pick - at) }
  require every lane: Lane { has_bit(moved, lane) or not has_bit(moved_before, lane) }
  claim pass.has_got_to(to, summits, moved_at, moved)
  decreases to - from

  if from < to {
    k = to - 1 - at
    picks_are_passed(pass, from, to - 1, summits, moved_at, moved, moved_before, batch, at)
    unfold pass.is_measured(at + k, moved_before, batch, k)
  }
}

// A lane's pending tries are in order and have all its moves, so the first that's kept is its next.
proof fn move_is_made(
  pass: Pass,
  at: Int,
  summits_were: Summits,
  moved_at_was: LastMoves,
  moved_was: u64,
  summits: Summits,
  moved_at: LastMoves,
  moved: u64,
) {
  spec place = pass.pending.places[at]
  spec lane = picks.lane_of(place)
  spec summit = pass.summits.division(lane)

  require 0 <= at < pass.pending.count,
    pass.is_ready(),
    pass.has_got_to(at, summits_were, moved_at_was, moved_was)
  require not has_bit(moved_was, lane), pass.run.moves(pass.summits, place)
  require every other in 0..64 {
    has_bit(moved, other) == (has_bit(moved_was, other) or other == lane)
  }

  require moved_at[lane] == place, summits.division(lane) == pass.run.tried(summit, place)
  require 32 * summits.distances[lane] == distance_of(summits.division(lane), pass.run.aim.cell.row)
  require every other: Lane {
    other == lane
      or (moved_at[other] == moved_at_was[other]
        and summits.division(other) == summits_were.division(other)
        and summits.distances[other] == summits_were.distances[other])
  }

  claim pass.has_got_to(at + 1, summits, moved_at, moved)

  prove every earlier in pass.moved_at[lane] + 1..place {
    earlier % lanes.count != lane or not pass.run.is_move(summit, earlier)
  }

  climb_stays(pass.run, summit, lane, pass.moved_at[lane] + 1, place)
  climb_takes_try(pass.run, lane, place)
}

// Whether `list_later_places` has listed the lanes before this one, and this one's first rounds.
spec fn lists_later_places(
  pending: Picks,
  moved: u64,
  moved_at: LastMoves,
  rounds: Int,
  lane: Int,
  round: Int,
) -> Bool {
  require rounds <= most_rounds

  has_each_lane_in_order(pending, moved_at, rounds)
    and (every at in 0..pending.count {
      has_bit(moved, picks.lane_of(pending.places[at]))
        and is_before(pending.places[at], lane, round)
    })
    and every place in 0..rounds * lanes.count {
      if has_bit(moved, place % lanes.count)
          and place > moved_at[place % lanes.count]
          and is_before(place, lane, round) {
        pending.has(place)
      }
    }
}

spec fn is_before(place: Int, lane: Int, round: Int) -> Bool {
  place % lanes.count < lane or (place % lanes.count == lane and place < round * lanes.count)
}
