// Runs sixteen of the search's climbs at once, and ends each exactly where `climb` does.
//
// A climb keeps only about 20 of its 16,000 tries. So this draws a block of nudges, and tries
// them all as if no climb moved. The sieve rules out most of them, and the divider measures the
// rest. A climb that does move has the remainder of its block measured again.
part of search

// A try's nudges are kept at its place in the block.
type TryBlock {
  dividend_nudges: [u32; picks.most_places] = [0; picks.most_places],
  divisor_nudges: [u32; picks.most_places] = [0; picks.most_places],
  pending: Picks = Picks(),  // The tries that have yet to be measured. Each lane's are in order.
}

// A `distance` without the padding's five zero bits.
type Distance = u32 where it <= 1 << 30

// Each lane's best division so far.
type Summits { dividends: Operands, divisors: Operands, distances: [Distance; lanes.count] }

// Returns the ends of the sixteen climbs that are numbered from `first`.
simd fn climb_in_lanes(aim: Aim, seed: u64, first: u8, effort: Int) -> List<Division> {
  claim same as plain_climbs
  claim result.size == lanes.count
  claim every k: Lane {
    result[k] == Climb { aim, seed, number: first + k }.best_after(effort)
  }

  simd512.enable()
  simd.enable_gathers()
  var streams = Streams(seed, first)
  var summits = Summits.start(aim, edit streams, proof_only(Run { aim, seed, first, done: 0 }))
  var block = TryBlock {}
  var left = effort, block_size = 1
  while left > 0 {
    spec run = Run { aim, seed, first, done: effort - left }

    invariant 1 <= block_size <= most_rounds and left <= effort
    invariant run.has_drawn(streams, 0) and run.is_at(summits, 0)
    invariant left >= min(effort, 0)

    rounds = min(block_size, left)
    block.draw(rounds, aim, summits, edit streams, proof_only(run))
    moves = block.settle(rounds, aim, edit summits, proof_only(run))
    block_size = next_block_size(block_size, moves)
    left -= rounds
  }

  prove every k: Lane {
    summits.division(k) == Climb { aim, seed, number: first + k }.best_after(effort)
  }

  List.filled_by(lanes.count, k => Division {
    dividend: summits.dividends[k],
    divisor: summits.divisors[k],
  })
}

// A long block has less overhead, but each move wastes more of it. This only affects the speed.
fn next_block_size(size: Int, moves: Int) -> Int {
  if moves * size > 128 { max(size / 2, 1) } else { min(size + size / 8 + 1, most_rounds) }
}

inline fn Summits.start(aim: Aim, edit streams: Streams, run: ProofOnly<Run>) -> Summits {
  proved require run.aim == aim and run.done == 0
  proved require every k: Lane { streams.state(k) == run.climb(k).state_after(0) }
  claim run.has_drawn(streams, 0) and result.are_measured(aim)
  claim every k: Lane { result.division(k) == run.climb(k).best_after(0) }

  prove every k: Lane { run.climb(k).draws_twice_from(0) } by { draws_twice(run.climb(k), 0) }
  dividend_noise = streams.next()
  divisor_noise = streams.next()
  var dividends: Operands = [0x80_0000; lanes.count], divisors = copy dividends
  for k in 0..lanes.count {
    dividends[k] = aim.dividend.fit(u32.wrap(dividend_noise[k]))
    divisors[k] = aim.divisor.fit(u32.wrap(divisor_noise[k]))
  }

  prove every k: Lane {
    in_lane(dividends, divisors, k) == run.climb(k).best_after(0)
  }

  Summits { dividends, divisors, distances: distances(dividends, divisors, aim.cell) }
}

// Draws the block's nudges, and leaves pending the tries that the sieve can't rule out.
inline fn TryBlock.draw(
  edit self,
  rounds: Int,
  aim: Aim,
  summits: Summits,
  edit streams: Streams,
  run: ProofOnly<Run>,
) {
  require 0 <= rounds <= most_rounds
  proved require run.aim == aim and run.has_drawn(streams, 0) and summits.are_measured(aim)
  claim run.has_drawn(streams, rounds) and run.has_nudges(self, rounds)
  claim run.has_moves_pending(self, summits, rounds)

  var radii: [sieve.Radius; lanes.count] = [0; lanes.count]
  for k in 0..lanes.count { radii[k] = radius(summits.distances[k]) }
  near = Sieve(middle_of(aim.cell.row), radii, aim.cell.column)

  // Each round is sifted a turn late, when its slow float division is over. The first turn has
  // nothing real to sift.
  var waiting = near.prepare(summits.dividends, summits.divisors)
  var passed = [u16(0); most_rounds + 1]
  for round in 0..rounds {
    invariant run.has_drawn(streams, round) and run.has_nudges(self, round)
    invariant run.has_passed(summits, passed, round - 1)
    invariant round == 0 or run.will_pass(summits, near, waiting, round - 1)

    prove every k: Lane { run.climb(k).draws_twice_from(2 + 2 * (run.done + round)) } by {
      draws_twice(run.climb(k), 2 + 2 * (run.done + round))
    }

    at = round * lanes.count
    dividend_nudges = nudges(streams.next())
    divisor_nudges = nudges(streams.next())

    @keep_nudges(round, dividend_nudges, divisor_nudges, run)

    var dividends: Operands = [0x80_0000; lanes.count], divisors = copy dividends
    for k in 0..lanes.count {
      dividends[k] = aim.dividend.fit(summits.dividends[k] +% dividend_nudges[k])
      divisors[k] = aim.divisor.fit(summits.divisors[k] +% divisor_nudges[k])
    }

    next = near.prepare(dividends, divisors)
    prove every k: Lane {
      if run.moves(summits, at + k) { near.passes(next, k) }
    } by {
      nudges_give_try(run, summits.division(k), at + k, dividend_nudges[k], divisor_nudges[k])
      move_is_in_window(run, summits, at + k, near.windows)
      sieve.misses_nothing(near, next, dividends, divisors, k)
    }

    passed[round] = near.sift(waiting)
    waiting = next
  }

  passed[rounds] = near.sift(waiting)
  prove every place in 0..rounds * lanes.count {
    if run.moves(summits, place) { picks.is_set(passed[1..rounds + 1], place) }
  }

  @pending.select(passed[1..rounds + 1])
}

inline fn TryBlock.keep_nudges(
  edit self,
  round: Int,
  for_dividends: Words,
  for_divisors: Words,
  run: ProofOnly<Run>,
) {
  require 0 <= round < most_rounds
  proved require run.has_nudges(self, round)
  proved require every k: Lane {
    run.are_nudges(round * lanes.count + k, for_dividends[k], for_divisors[k])
  }

  claim run.has_nudges(self, round + 1)

  at = round * lanes.count
  for k in 0..lanes.count { @dividend_nudges[at + k] = for_dividends[k] }
  for k in 0..lanes.count { @divisor_nudges[at + k] = for_divisors[k] }
}

// The height of a row, at an operand's scale.
const row_height = 0x10_0000

inline fn middle_of(row: Row) -> sieve.Amount { i32((row + 1) * row_height) }

// How far a remainder can be from the target's middle at a step that comes within this distance.
// One that's over n eighths away is at least n rows away too, which adds four times as much again.
inline fn radius(distance: Distance) -> sieve.Radius {
  rows = distance / (5 * row_height)
  i32(rows * row_height + min(distance % (5 * row_height), row_height))
}

// What `nudged` adds to an operand, for each lane's noise.
inline fn nudges(noise: [u64; lanes.count]) -> Words {
  claim every k: Lane { result[k] == nudge_of(noise[k]) }

  var amounts = [u32(0); lanes.count]
  for k in 0..lanes.count {
    amounts[k] = u32.wrap((i32.wrap(noise[k] >> 32) >> 8) >> Int(modulo_24(u32.wrap(noise[k]))))
  }

  amounts
}

// Multiplying by a third of 2^32 leaves the remainder by 3 in the top two bits.
inline fn modulo_24(n: u32) -> u32 {
  claim result == n % 24

  ((((n >> 3) *% 0x5555_5556) >> 27) & 24) | (n & 7)
}

// Takes every climb to the end of the block, and returns how many moves they made.
inline fn TryBlock.settle(
  edit self,
  rounds: Int,
  aim: Aim,
  edit summits: Summits,
  run: ProofOnly<Run>,
) -> Int {
  require 0 <= rounds <= most_rounds
  proved require run.aim == aim and run.has_nudges(self, rounds)
  proved require run.is_at(summits, 0) and run.has_moves_pending(self, summits, rounds)
  claim run.is_at(summits, rounds) and 0 <= result <= 1 << 20

  var moves = 0, moved_at: LastMoves = [-1; lanes.count]
  spec var passes = 0
  while @pending.count > 0 {
    // Each lane is where its climb was after its last move, and any later move of its is pending.
    invariant run.has_reached(summits, moved_at, rounds)
      and run.is_pending(@pending, summits, moved_at, rounds)

    // Each pass moves on every lane that stays pending, so the passes come to an end.
    invariant every at in 0..@pending.count {
      moved_at[picks.lane_of(@pending.places[at])] >= passes - 1
    }

    invariant 0 <= passes <= picks.most_places and 0 <= moves <= 64 * passes
    decreases picks.most_places - passes

    moved = @make_moves(aim, edit summits, edit moved_at, run, proof_only(rounds))
    prove every lane: Lane {
      if has_bit(moved, lane) { moved_at[lane] >= passes }
    }

    moves += moved.count_ones()
    list_later_places(edit @pending, moved, moved_at, rounds)
    spec passes += 1
  }

  prove every lane: Lane {
    summits.division(lane) == run.climb(lane).best_after(run.done + rounds)
  } by {
    climb_stays(run, summits.division(lane), lane, moved_at[lane] + 1, rounds * lanes.count)
  }

  moves
}

// The place of each lane's last move in the block, or -1.
type LastMoves = [LastMove; lanes.count]
type LastMove = Int where -1 <= it < picks.most_places

// Measures the pending tries, and makes each lane's first move. Returns a bit for each that moved.
inline fn TryBlock.make_moves(
  self,
  aim: Aim,
  edit summits: Summits,
  edit moved_at: LastMoves,
  run: ProofOnly<Run>,
  rounds: ProofOnly<Int>,
) -> u64 {
  proved require run.aim == aim and 0 <= rounds <= most_rounds and run.has_nudges(self, rounds)
  proved require run.has_reached(summits, moved_at, rounds)
    and run.is_pending(@pending, summits, moved_at, rounds)
  claim run.has_reached(summits, moved_at, rounds)
  claim every lane in 0..64 {
    if has_bit(result, lane) { lane < lanes.count }
  }

  claim every lane: Lane {
    if has_bit(result, lane) {
      @pending.has(moved_at[lane]) and moved_at[lane] % lanes.count == lane
    }
  }

  claim every place in 0..rounds * lanes.count {
    lane = place % lanes.count
    if not has_bit(result, lane) and place > moved_at[lane] { not run.moves(summits, place) }
  }

  var moved: u64 = 0
  spec pass = Pass { run, rounds, pending: @pending, summits, moved_at }
  spec var from = 0
  proof pass_begins(pass)
  var at: Size = 0
  while at < @pending.count {
    invariant from == min(at, @pending.count) and pass.has_got_to(from, summits, moved_at, moved)

    batch = @measure_batch(at, aim, summits)
    prove every k in 0..min(batch_size, @pending.count - at) {
      pass.is_measured(at + k, moved, batch, k)
    } by {
      try_is_measured(pass, self, from, summits, moved_at, moved, batch, at, k)
    }

    spec moved_before = moved
    var kept = batch.kept
    while kept != 0 {
      invariant at <= from <= min(at + batch_size, @pending.count)
        and pass.has_got_to(from, summits, moved_at, moved)
      invariant every k in 0..64 {
        if has_bit(kept, k) { has_bit(batch.kept, k) and at + k >= from }
      }

      invariant every pick in from..min(at + batch_size, @pending.count) {
        has_bit(kept, pick - at) == has_bit(batch.kept, pick - at)
      }

      decreases kept

      k = masks.first_set_bit(kept)
      kept = masks.clear_first_set_bit(kept)
      if at + k >= @pending.count { continue }
      place = @pending.places[at + k]
      lane = picks.lane_of(place)
      proof picks_are_passed(pass, from, at + k, summits, moved_at, moved, moved_before, batch, at)
      spec from = at + k + 1
      if ((moved >> lane) & 1) == 1 { continue }

      spec (summits_were, moved_at_was, moved_was) = (summits, moved_at, moved)
      moved |= u64(1) << lane
      moved_at[lane] = place
      summits.dividends[lane] = batch.dividends[k]
      summits.divisors[lane] = batch.divisors[k]
      summits.distances[lane] = batch.distances[k]
      prove every other in 0..64 {
        has_bit(moved, other) == (has_bit(moved_was, other) or other == lane)
      }

      proof unfold pass.is_measured(at + k, moved_before, batch, k)
      proof move_is_made(
        pass,
        at + k,
        summits_were,
        moved_at_was,
        moved_was,
        summits,
        moved_at,
        moved,
      )
    }

    proof picks_are_passed(
      pass,
      from,
      min(at + batch_size, @pending.count),
      summits,
      moved_at,
      moved,
      moved_before,
      batch,
      at,
    )
    spec from = min(at + batch_size, @pending.count)
    at += batch_size
  }

  moved
}

// A lane that has moved has the rest of its tries measured again, since they start from elsewhere.
inline fn list_later_places(edit pending: Picks, moved: u64, moved_at: LastMoves, rounds: Int) {
  require 0 <= rounds <= most_rounds
  proved require every lane in 0..64 {
    if has_bit(moved, lane) {
      lane < lanes.count and moved_at[lane] >= 0 and moved_at[lane] % lanes.count == lane
    }
  }

  claim has_each_lane_in_order(pending, moved_at, rounds)
  claim every at in 0..pending.count { has_bit(moved, picks.lane_of(pending.places[at])) }
  claim every place in 0..rounds * lanes.count {
    if has_bit(moved, place % lanes.count) and place > moved_at[place % lanes.count] {
      pending.has(place)
    }
  }

  pending.clear()
  var left = moved
  spec var next = 0
  while left != 0 {
    invariant 0 <= next <= lanes.count and pending.count <= next * most_rounds
    invariant every lane in 0..64 {
      has_bit(left, lane) == (lane >= next and has_bit(moved, lane))
    }

    invariant lists_later_places(pending, moved, moved_at, rounds, next, 0)
    decreases left

    lane = masks.first_set_bit(left)
    left = masks.clear_first_set_bit(left)
    first = min(moved_at[lane] / lanes.count + 1, rounds)
    for round in first..rounds {
      invariant pending.count <= lane * most_rounds + round
      invariant lists_later_places(pending, moved, moved_at, rounds, lane, round)

      pending.push(u16(round * lanes.count + lane))
    }

    spec next = lane + 1
  }
}

// `kept` has a bit for each try that would move its climb.
type Batch {
  dividends: [Operand; batch_size],
  divisors: [Operand; batch_size],
  distances: [Distance; batch_size],
  kept: u64,
}

inline fn TryBlock.measure_batch(self, at: Size, aim: Aim, summits: Summits) -> Batch {
  require at <= picks.most_places
  claim every k in 0..64 {
    if has_bit(result.kept, k) { k < batch_size }
  }

  claim every k in 0..batch_size {
    place = @pending.places[at + k]
    lane = picks.lane_of(place)
    division = in_lane(result.dividends, result.divisors, k)
    division == aim.nudged(summits.division(lane), @dividend_nudges[place], @divisor_nudges[place])
      and 32 * result.distances[k] == distance_of(division, aim.cell.row)
      and has_bit(result.kept, k)
        == (division != summits.division(lane) and result.distances[k] <= summits.distances[lane])
  }

  var dividends: [Operand; batch_size] = [0x80_0000; batch_size], divisors = copy dividends
  var to_beat = [u32(0); batch_size]
  for k in 0..batch_size {
    place = @pending.places[at + k]
    lane = picks.lane_of(place)
    (dividend, divisor) = (summits.dividends[lane], summits.divisors[lane])
    dividends[k] = aim.dividend.fit(dividend +% @dividend_nudges[Int(place)])
    divisors[k] = aim.divisor.fit(divisor +% @divisor_nudges[Int(place)])

    // A tie is a move, unless the try changes nothing.
    is_same = (dividends[k] == dividend) & (divisors[k] == divisor)
    to_beat[k] = if is_same { 0 } else { summits.distances[lane] + 1 }
  }

  found = distances(dividends, divisors, aim.cell)
  kept = masks.bitmask_x32(k => found[k] < to_beat[k])
  Batch { dividends, divisors, distances: found, kept }
}

inline fn distances<n>(
  dividends: [Operand; n],
  divisors: [Operand; n],
  target: Cell,
) -> [Distance; n] {
  proved require every k in 0..n { divider.column_of(divisors[k]) == target.column }
  claim every k in 0..n {
    32 * result[k] == distance_of(in_lane(dividends, divisors, k), target.row)
  }

  row = i32(target.row)
  middle = middle_of(target.row)
  var least: [Distance; n] = [1 << 30; n]
  thresholds = Thresholds.in_column<n>(target.column)
  lane_divider.walk(dividends, divisors, thresholds, (step, k, estimate, remainder) => {
    invariant every j in 0..k {
      is_least(least[j], in_lane(dividends, divisors, j), target.row, step + 1)
    }

    invariant every j in k..n {
      is_least(least[j], in_lane(dividends, divisors, j), target.row, step)
    }

    proof step_is_measured(
      in_lane(dividends, divisors, k),
      target.row,
      step,
      least[k],
      estimate,
      remainder,
    )
    rows_away = ((estimate >> lane_divider.row_shift) - row).abs()
    least[k] =
      min(least[k], rows_away * (4 * row_height) + ((remainder >> divider.padding) - middle).abs())
  })

  prove every k in 0..n {
    32 * least[k] == distance_of(in_lane(dividends, divisors, k), target.row)
  } by {
    unfold distance_of(in_lane(dividends, divisors, k), target.row)
  }

  least
}
