// Runs sixteen of the search's climbs at once, and ends each exactly where `climb` does.
//
// A climb keeps only about 20 of its 16,000 tries. So this draws a block of nudges, and tries
// them all as if no climb moved. The sieve rules out most of them, and the divider measures the
// rest. A climb that does move has the remainder of its block measured again.
part of search

// A try's nudges are kept at its place in the block.
type Block {
  dividend_nudges: [u32; picks.most_places] = [0; picks.most_places],
  divisor_nudges: [u32; picks.most_places] = [0; picks.most_places],
  pending: Picks = Picks(),  // The tries that have yet to be measured. Each lane's are in order.
}

// A `distance` without the padding's five zero bits.
type Distance = u32 where it <= 1 << 30

// Each lane's best division so far.
type Summits { dividends: Operands, divisors: Operands, distances: [Distance; lanes.count] }

// Returns the ends of the sixteen climbs that are numbered from `first`.
simd fn climb_in_lanes(aim: Aim, seed: u64, first: u8, effort: Int) -> List<Division> {
  tested claim same as plain_climbs

  simd512.enable()
  simd.enable_gathers()
  var streams = Streams(seed, first)
  var summits = Summits.start(aim, edit streams), block = Block {}
  var left = effort, block_size = 1
  while left > 0 {
    rounds = min(block_size, left)
    block.draw(rounds, aim, summits, edit streams)
    moves = block.settle(rounds, aim, edit summits)
    block_size = next_block_size(block_size, moves)
    left -= rounds
  }

  List.filled_by(lanes.count, k => Division {
    dividend: summits.dividends[k],
    divisor: summits.divisors[k],
  })
}

// A long block has less overhead, but each move wastes more of it. This only affects the speed.
fn next_block_size(size: Int, moves: Int) -> Int {
  if moves * size > 128 { max(size / 2, 1) } else { min(size + size / 8 + 1, most_rounds) }
}

inline fn Summits.start(aim: Aim, edit streams: Streams) -> Summits {
  dividend_noise = streams.next()
  divisor_noise = streams.next()
  var dividends: Operands = [0x80_0000; lanes.count], divisors = copy dividends
  for k in 0..lanes.count {
    dividends[k] = aim.dividend.fit(u32.wrap(dividend_noise[k]))
    divisors[k] = aim.divisor.fit(u32.wrap(divisor_noise[k]))
  }

  Summits { dividends, divisors, distances: distances(dividends, divisors, aim.cell) }
}

// Draws the block's nudges, and leaves pending the tries that the sieve can't rule out.
inline fn Block.draw(edit self, rounds: Int, aim: Aim, summits: Summits, edit streams: Streams) {
  require 0 <= rounds <= most_rounds

  var radii: [sieve.Radius; lanes.count] = [0; lanes.count]
  for k in 0..lanes.count { radii[k] = radius(summits.distances[k]) }
  near = Sieve(middle_of(aim.cell.row), radii, aim.cell.column)

  // Each round is sifted a turn late, when its slow float division is over. The first turn has
  // nothing real to sift.
  var waiting = near.prepare(summits.dividends, summits.divisors)
  var passed = [u16(0); most_rounds + 1]
  for round in 0..rounds {
    at = round * lanes.count
    dividend_nudges = nudges(streams.next())
    divisor_nudges = nudges(streams.next())
    for k in 0..lanes.count { @dividend_nudges[at + k] = dividend_nudges[k] }
    for k in 0..lanes.count { @divisor_nudges[at + k] = divisor_nudges[k] }

    var dividends: Operands = [0x80_0000; lanes.count], divisors = copy dividends
    for k in 0..lanes.count {
      dividends[k] = aim.dividend.fit(summits.dividends[k] +% dividend_nudges[k])
      divisors[k] = aim.divisor.fit(summits.divisors[k] +% divisor_nudges[k])
    }

    next = near.prepare(dividends, divisors)
    passed[round] = near.sift(waiting)
    waiting = next
  }

  passed[rounds] = near.sift(waiting)
  @pending.select(passed[1..rounds + 1])
}

// The height of a row, at an operand's scale.
const row_height = 0x10_0000

inline fn middle_of(row: Row) -> sieve.Amount { i32((row + 1) * row_height) }

// How far a remainder can be from the target's middle at a step that comes within this distance.
// One that's over n eighths away is at least n rows away too, which adds four times as much again.
inline fn radius(distance: Distance) -> sieve.Radius {
  rows = distance / (5 * row_height)
  i32(rows * row_height + min(distance % (5 * row_height), row_height))
}

// What `nudged` adds to an operand, for each lane's noise.
inline fn nudges(noise: [u64; lanes.count]) -> Words {
  var amounts = [u32(0); lanes.count]
  for k in 0..lanes.count {
    amounts[k] = u32.wrap((i32.wrap(noise[k] >> 32) >> 8) >> Int(modulo_24(u32.wrap(noise[k]))))
  }

  amounts
}

// Multiplying by a third of 2^32 leaves the remainder by 3 in the top two bits.
inline fn modulo_24(n: u32) -> u32 { ((((n >> 3) *% 0x5555_5556) >> 27) & 24) | (n & 7) }

// Takes every climb to the end of the block, and returns how many moves they made.
inline fn Block.settle(edit self, rounds: Int, aim: Aim, edit summits: Summits) -> Int {
  require 0 <= rounds <= most_rounds

  var moves = 0, moved_at = [0; lanes.count]
  while @pending.count > 0 {
    var moved: u64 = 0
    for at in 0..@pending.count by batch_size {
      batch = @measure_batch(at, aim, summits)
      var kept = batch.kept
      while kept != 0 {
        k = masks.first_set_bit(kept)
        kept = masks.clear_first_set_bit(kept)
        lane = picks.lane_of(@pending.places[at + k])
        if at + k >= @pending.count or ((moved >> lane) & 1) == 1 { continue }
        moved |= u64(1) << lane
        moved_at[lane] = @pending.places[at + k]
        summits.dividends[lane] = batch.dividends[k]
        summits.divisors[lane] = batch.divisors[k]
        summits.distances[lane] = batch.distances[k]
      }
    }

    moves += moved.count_ones()
    @pending.clear()
    while moved != 0 {
      lane = masks.first_set_bit(moved)
      moved = masks.clear_first_set_bit(moved)
      for later in moved_at[lane] + lanes.count..rounds * lanes.count by lanes.count {
        @pending.push(u16(later))
      }
    }
  }

  moves
}

// `kept` has a bit for each try that would move its climb.
type Batch {
  dividends: [Operand; batch_size],
  divisors: [Operand; batch_size],
  distances: [Distance; batch_size],
  kept: u64,
}

inline fn Block.measure_batch(self, at: Size, aim: Aim, summits: Summits) -> Batch {
  require at <= picks.most_places

  var dividends: [Operand; batch_size] = [0x80_0000; batch_size], divisors = copy dividends
  var to_beat = [u32(0); batch_size]
  for k in 0..batch_size {
    place = @pending.places[at + k]
    lane = picks.lane_of(place)
    (dividend, divisor) = (summits.dividends[lane], summits.divisors[lane])
    dividends[k] = aim.dividend.fit(dividend +% @dividend_nudges[Int(place)])
    divisors[k] = aim.divisor.fit(divisor +% @divisor_nudges[Int(place)])

    // A tie is a move, unless the try changes nothing.
    is_same = (dividends[k] == dividend) & (divisors[k] == divisor)
    to_beat[k] = if is_same { 0 } else { summits.distances[lane] + 1 }
  }

  found = distances(dividends, divisors, aim.cell)
  kept = masks.bitmask_x32(k => found[k] < to_beat[k])
  Batch { dividends, divisors, distances: found, kept }
}

inline fn distances<n>(
  dividends: [Operand; n],
  divisors: [Operand; n],
  target: Cell,
) -> [Distance; n] {
  proved require every k in 0..n { divider.column_of(divisors[k]) == target.column }
  claim every k in 0..n {
    32 * result[k] == distance_of(in_lane(dividends, divisors, k), target.row)
  }

  row = i32(target.row)
  middle = middle_of(target.row)
  var least: [Distance; n] = [1 << 30; n]
  thresholds = Thresholds.in_column<n>(target.column)
  lane_divider.walk(dividends, divisors, thresholds, (step, k, estimate, remainder) => {
    invariant every j in 0..k {
      is_least(least[j], in_lane(dividends, divisors, j), target.row, step + 1)
    }

    invariant every j in k..n {
      is_least(least[j], in_lane(dividends, divisors, j), target.row, step)
    }

    proof step_is_measured(
      in_lane(dividends, divisors, k),
      target.row,
      step,
      least[k],
      estimate,
      remainder,
    )
    rows_away = ((estimate >> lane_divider.row_shift) - row).abs()
    least[k] =
      min(least[k], rows_away * (4 * row_height) + ((remainder >> divider.padding) - middle).abs())
  })

  prove every k in 0..n {
    32 * least[k] == distance_of(in_lane(dividends, divisors, k), target.row)
  } by {
    unfold distance_of(in_lane(dividends, divisors, k), target.row)
  }

  least
}
