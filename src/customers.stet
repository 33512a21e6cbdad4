// The people who buy the chip, and the divisions that they do.
part proofs/customers

import masks
import parallel
import random
import cpu/simd
import cpu/simd512
import ./cells { Cell, Column, Table }
import ./divider { Division, Operand }
import ./lanes { Lane, Streams }
import ./picks
import ./screening { Bands, DivisionBlock }
import ./suspects

pub const full_size = 1000  // customers in each market
pub const divisions_each = 1000

// A customer who gets even one wrong answer is refunded, in dollars.
pub table Market | title: Str         | refund: Int {
  labs           | "laboratories"     | 2000
  shops          | "shops"            | 500
  drafters       | "drafting offices" | 3000
  theorists      | "number theorists" | 1000
}

// What a market's customers met with after the chip shipped.
pub data Outcome { market: Market, divisions: Int, wrong_answers: Int, refunded: Int }

pub fn Outcome.cost(self) -> Int { @refunded * @market.refund }

// Whether it refunds just the customers who got a wrong answer, each of them once.
pub spec fn Outcome.is_true_of(self, chip: Table, seed: u64, market_size: Int) -> Bool {
  require 0 <= market_size <= full_size

  wrong = wrong_answers_in(@market, chip, seed, market_size)
  @divisions == market_size * divisions_each
    and @wrong_answers == wrong.sum()
    and @refunded == wrong.count(answers => answers > 0)
}

spec fn wrong_answers_in(market: Market, chip: Table, seed: u64, market_size: Int) -> [Int] {
  require 0 <= market_size <= full_size

  range_list(0, market_size)
    .map(number => Customer { market, number, seed }.wrong_answers(chip, divisions_each))
}

// Draws every customer's divisions, and counts those whose answer on the chip isn't long
// division's.
pub fn simulate(chip: Table, seed: u64, market_size: Size) -> List<Outcome> {
  require market_size <= full_size
  claim result.size == Market.all.size
  claim every at, outcome in result {
    outcome.market == Market.all[at] and outcome.is_true_of(chip, seed, market_size)
  }

  // A chip with no flaw never costs a refund.
  claim if every column: Column { chip.is_intact_in(column) } {
    every outcome in result { outcome.wrong_answers == 0 and outcome.refunded == 0 }
  }

  wrong = for_each_customer(market_size, group => count_wrong(chip, group, seed, divisions_each))
  prove every market: Market {
    every number in 0..market_size {
      wrong[Int(market)][number]
        == Customer { market, number, seed }.wrong_answers(chip, divisions_each)
    }
  }

  prove every market: Market {
    wrong[Int(market)] == wrong_answers_in(market, chip, seed, market_size)
  }

  prove if every column: Column { chip.is_intact_in(column) } {
    every customer: Customer { customer.wrong_answers(chip, divisions_each) == 0 }
  } by {
    intact_is_never_wrong(chip, divisions_each)
  }

  Market.all.map(market => Outcome {
    market,
    divisions: market_size * divisions_each,
    wrong_answers: wrong[Int(market)].sum(),
    refunded: wrong[Int(market)].count(answers => answers > 0),
  })
}

// A customer's divisions depend only on these.
pub spec data Customer { market: Market, number: Int, seed: u64 } where 0 <= number < 1 << 33

// The customer's division at a position in their workload.
spec fn Customer.division(self, at: Int) -> Division {
  opaque

  @market.division(@state_after(at).noise())
}

// How many of the customer's first `size` divisions the chip gets wrong.
pub spec fn Customer.wrong_answers(self, chip: Table, size: Int) -> Int {
  claim 0 <= result <= max(size, 0)

  if size <= 0 {
    0
  } else {
    @wrong_answers(chip, size - 1) + Int(screening.is_wrong(chip, @division(size - 1)))
  }
}

// A bit for each suspect that one of the customer's first `size` divisions crosses.
spec fn Customer.suspect_bits(self, size: Int) -> u64 {
  if size <= 0 {
    0
  } else {
    @suspect_bits(size - 1) | path_bits(@division(size - 1), divider.step_count)
  }
}

spec fn path_bits(division: Division, steps: Int) -> u64 {
  if steps <= 0 { return 0 }
  earlier = path_bits(division, steps - 1)
  if suspects.at(division.cell_at(steps - 1)) is some(suspect) {
    earlier | (u64(1) <<% suspect)
  } else {
    earlier
  }
}

// Sixteen customers of one market, who are numbered from `first`, and each get a vector lane.
data Group { market: Market, first: u32 }

// How many divisions each customer does. Only tests ask for fewer.
type Workload = Int where 0 <= it <= divisions_each

// Shares the groups among the cores, and returns each market's list of its customers' results.
inline fn for_each_customer<T: Plain>(
  market_size: Size,
  results_of: pure fn(Group) -> [T; lanes.count],
) -> List<List<T>> {
  require market_size <= full_size
  claim result.size == Market.all.size
  claim every market: Market {
    result[Int(market)].size == market_size and every number in 0..market_size {
      identical(
        result[Int(market)][number],
        results_of(Group { market, first: u32(number / lanes.count * lanes.count) })[number
          % lanes.count],
      )
    }
  }

  group_count = market_size.ceil_div(lanes.count)
  results = parallel.filled_by(Market.all.size * group_count, at => {
    results_of(Group {
      market: Market.all[at / group_count],
      first: u32(at % group_count * lanes.count),
    })
  })

  Market.all.map(market => List.filled_by(market_size, customer => {
    results[Int(market) * group_count + customer / lanes.count][customer % lanes.count]
  }))
}

// Counts each customer's wrong answers.
simd fn count_wrong(chip: Table, group: Group, seed: u64, size: Workload) -> [Int; lanes.count] {
  claim same as plain_count_wrong
  claim every k: Lane {
    result[k] == group.customer(k, seed).wrong_answers(chip, size)
  }

  simd512.enable()
  simd.enable_gathers()
  sound = Bands.sound_in(chip)
  var counts = [0; lanes.count], streams = group.streams(seed), block = DivisionBlock(), done = 0
  while done < size {
    rounds = min(size - done, picks.most_rounds)
    group.draw(rounds, edit streams, edit block, proof_only(seed), proof_only(done))
    prove every k: Lane {
      group.customer(k, seed).wrong_answers(chip, done + rounds)
        == counts[k] + block.wrong_before(chip, k, rounds * lanes.count)
    } by {
      block_adds_up(chip, group, seed, block, done, rounds, k)
    }

    block.count_wrong(rounds, chip, sound, edit counts)
    done += rounds
  }

  counts
}

fn plain_count_wrong(chip: Table, group: Group, seed: u64, size: Workload) -> [Int; lanes.count] {
  claim every k: Lane {
    result[k] == group.customer(k, seed).wrong_answers(chip, size)
  }

  var counts = [0; lanes.count]
  for k in 0..lanes.count {
    divisions = workload(group.market, Int(group.first) + k, seed, size)
    counts[k] =
      divisions.count(division => divider.divide(chip, division) != divider.long_division(division))
  }

  counts
}

inline fn Group.streams(self, seed: u64) -> Streams {
  claim @has_drawn(seed, result, 0)

  Streams(seed, stream_of(@market, @first), u8(Market.all.size))
}

// Fills a block with the next divisions of each customer's `workload`, after the `done` that
// they've drawn so far.
inline fn Group.draw(
  self,
  rounds: Int,
  edit streams: Streams,
  edit block: DivisionBlock,
  seed: ProofOnly<u64>,
  done: ProofOnly<Int>,
) {
  require 0 <= rounds <= picks.most_rounds
  proved require done >= 0 and @has_drawn(seed, streams, done)
  claim @has_drawn(seed, streams, done + rounds) and @is_in(block, seed, done, rounds)

  // Each market gets a loop of its own, with no choice left inside it.
  match @market {
    :labs => @draw_as(:labs, rounds, edit streams, edit block, seed, done)
    :shops => @draw_as(:shops, rounds, edit streams, edit block, seed, done)
    :drafters => @draw_as(:drafters, rounds, edit streams, edit block, seed, done)
    :theorists => @draw_as(:theorists, rounds, edit streams, edit block, seed, done)
  }
}

inline fn Group.draw_as(
  self,
  market: Market,
  rounds: Int,
  edit streams: Streams,
  edit block: DivisionBlock,
  seed: ProofOnly<u64>,
  done: ProofOnly<Int>,
) {
  require 0 <= rounds <= picks.most_rounds
  proved require market == @market and done >= 0 and @has_drawn(seed, streams, done)
  claim @has_drawn(seed, streams, done + rounds) and @is_in(block, seed, done, rounds)

  for round in 0..rounds {
    invariant @has_drawn(seed, streams, done + round) and @is_in(block, seed, done, round)

    noise = streams.next()
    prove every k: Lane {
      streams.state(k) == @customer(k, seed).state_after(done + round + 1)
    } by {
      lanes.draws_once(seed, @customer(k, seed).stream(), done + round)
    }

    prove every k: Lane {
      market.division(noise[k]) == @customer(k, seed).division(done + round)
    }

    block.set_round(round, k => market.division(noise[k]))
  }
}

// For each suspect, the refunds that a full market would be owed if that cell alone were blank.
// It's estimated from a sample of customers, on the reference model.
pub fn forecast(seed: u64, sample_size: Size) -> List<Int> {
  require sample_size > 0

  samples = for_each_customer(sample_size, group => suspects_visited(group, seed, divisions_each))
  var refunds = List.filled(suspects.count, 0)
  for market in Market.all {
    for visited in samples[Int(market)] {
      var left = visited
      while left != 0 {
        refunds[masks.first_set_bit(left)] += market.refund
        left = masks.clear_first_set_bit(left)
      }
    }
  }

  refunds.map(sampled => sampled * full_size / sample_size)
}

type Unsuspected { bands: Bands }
  claim every cell: Cell { not (@bands.touches(cell) and suspects.at(cell) is not none) }

const unsuspected = Unsuspected { bands: Bands.avoiding(cell => suspects.at(cell) is not none) }

// For each customer, a bit for each suspect that one of their divisions visits.
simd fn suspects_visited(group: Group, seed: u64, size: Workload) -> [u64; lanes.count] {
  claim same as plain_suspects_visited
  claim every k: Lane { result[k] == group.customer(k, seed).suspect_bits(size) }

  simd512.enable()
  simd.enable_gathers()
  var visited = [u64(0); lanes.count]
  var streams = group.streams(seed)
  var block = DivisionBlock()
  var done = 0
  while done < size {
    invariant every k: Lane { visited[k] == group.customer(k, seed).suspect_bits(done) }

    rounds = min(size - done, picks.most_rounds)
    group.draw(rounds, edit streams, edit block, proof_only(seed), proof_only(done))
    var scan = block.start_scan(rounds, unsuspected.bands)
    spec var from = 0
    while block.next_stray(unsuspected.bands, edit scan) is some(stray) {
      invariant scan.is_sound(block, unsuspected.bands)
        and scan.done == from
        and scan.end == rounds * lanes.count
      invariant group.has_visited(seed, visited, done, from)
      decreases picks.most_places - from

      proof kept_visit_nothing(group, seed, block, visited, done, rounds, from, stray.place)
      visited[picks.lane_of(stray.place)] |= bits_on_path(stray)
      spec from = Int(stray.place) + 1
    }

    proof kept_visit_nothing(group, seed, block, visited, done, rounds, from, rounds * lanes.count)
    done += rounds
  }

  visited
}

inline fn bits_on_path(stray: screening.Stray) -> u64 {
  proved require every step in 0..divider.step_count {
    stray.rows[step] == stray.division.row_at(step)
  }

  claim result == path_bits(stray.division, divider.step_count)

  var bits: u64 = 0
  for step, row in stray.rows {
    invariant bits == path_bits(stray.division, step)

    bits |= suspects.bit_at(Cell { column: stray.division.column(), row })
  }

  bits
}

fn plain_suspects_visited(group: Group, seed: u64, size: Workload) -> [u64; lanes.count] {
  claim every k: Lane { result[k] == group.customer(k, seed).suspect_bits(size) }

  var visited = [u64(0); lanes.count]
  for k in 0..lanes.count {
    var bits: u64 = 0
    for at, division in workload(group.market, Int(group.first) + k, seed, size) {
      invariant bits == group.customer(k, seed).suspect_bits(at)

      bits |= plain_bits_on_path(division)
    }

    visited[k] = bits
  }

  visited
}

fn plain_bits_on_path(division: Division) -> u64 {
  claim result == path_bits(division, divider.step_count)

  proof divider.intact_keeps_to_path(division)
  var bits: u64 = 0
  _ = divider.divide_visiting(cells.intact, division, (step, row, _) => {
    invariant bits == path_bits(division, step)

    if suspects.at(Cell { column: division.column(), row }) is some(suspect) {
      bits |= u64(1) << suspect
    }
  })

  bits
}

// Each customer has a random stream of their own, so the number of cores makes no difference.
inline fn stream_of(market: Market, customer: Int) -> Int {
  customer * Market.all.size + Int(market)
}

fn workload(
  market: Market,
  customer: Int,
  seed: u64,
  size: Workload = divisions_each,
) -> List<Division> {
  require 0 <= customer < 1 << 33
  claim result.size == size
  claim every at, division in result {
    division == Customer { market, number: customer, seed }.division(at)
  }

  var rng = random.stream(seed, stream_of(market, customer))
  spec index = stream_of(market, customer)
  var divisions = List<Division>()
  for at in 0..size {
    invariant lanes.State.of(rng) == lanes.state_after(seed, index, at) and divisions.size == at

    proof {
      lanes.draws_once(seed, index, at)
      unfold Customer { market, number: customer, seed }.division(at)
    }

    divisions.push(market.division(rng.next()))
  }

  divisions
}

inline fn Market.division(self, noise: u64) -> Division {
  (a, b) = (u32.wrap(noise), u32.wrap(noise >> 32))
  match self {
    // One measurement over another.
    :labs => Division { dividend: measurement(a), divisor: measurement(b) }
    // A sum of cents over a quantity.
    :shops => Division { dividend: whole(a, 10_000_000), divisor: whole(b, 5000) }
    // Lengths that rounding has left just short of whole numbers, which end in long runs of ones.
    :drafters => Division { dividend: bruised(a, 999), divisor: bruised(b, 99) }
    // The reciprocal of an odd number.
    :theorists => Division { dividend: 0x80_0000, divisor: measurement(b) | 1 }
  }
}

inline fn measurement(noise: u32) -> Operand { (noise >> 8) | 0x80_0000 }

// The significand of a whole number from 1 to `most`, which the noise's high bits choose.
inline fn whole(noise: u32, most: Whole) -> Operand {
  significand(1 + u32((u64(noise) * most) >> 32))
}

inline fn bruised(noise: u32, most: Whole) -> Operand {
  short = whole(noise, most) - 1 - (noise & 63)
  if short < 0x80_0000 { 2 * short } else { short }
}

type Whole = u32 where 1 <= it <= 0xff_ffff

inline fn significand(number: Whole) -> Operand { number << (number.leading_zeros() - 8) }
