// The people who buy the chip, and the divisions that they do.
import masks
import parallel
import random
import cpu/simd
import cpu/simd512
import ./cells { Cell, Table }
import ./divider { Division, Operand }
import ./lanes { Streams }
import ./picks
import ./screening { Bands, Block }
import ./suspects

pub const full_size = 1000  // customers in each market
pub const divisions_each = 1000

// A customer who gets even one wrong answer is refunded, in dollars.
pub table Market | title: Str         | refund: Int {
  labs           | "laboratories"     | 2000
  shops          | "shops"            | 500
  drafters       | "drafting offices" | 3000
  theorists      | "number theorists" | 1000
}

// What a market's customers met with after the chip shipped.
pub data Outcome { market: Market, divisions: Int, wrong_answers: Int, refunded: Int }

pub fn Outcome.cost(self) -> Int { @refunded * @market.refund }

// Draws every customer's divisions, and counts those whose answer on the chip isn't long
// division's.
pub fn simulate(chip: Table, seed: u64, market_size: Size) -> List<Outcome> {
  wrong = for_each_customer(market_size, group => count_wrong(chip, group, seed, divisions_each))
  Market.all.map(market => Outcome {
    market,
    divisions: market_size * divisions_each,
    wrong_answers: wrong[Int(market)].sum(),
    refunded: wrong[Int(market)].count(answers => answers > 0),
  })
}

// Sixteen customers of one market, who are numbered from `first`, and each get a vector lane.
data Group { market: Market, first: u32 }

// How many divisions each customer does. Only tests ask for fewer.
type Workload = Int where 0 <= it <= divisions_each

// Shares the groups among the cores, and returns each market's list of its customers' results.
inline fn for_each_customer<T: Plain>(
  market_size: Size,
  results_of: pure fn(Group) -> [T; lanes.count],
) -> List<List<T>> {
  group_count = market_size.ceil_div(lanes.count)
  results = parallel.filled_by(Market.all.size * group_count, at => {
    results_of(Group {
      market: Market.all[at / group_count],
      first: u32(at % group_count * lanes.count),
    })
  })

  Market.all.map(market => List.filled_by(market_size, customer => {
    results[Int(market) * group_count + customer / lanes.count][customer % lanes.count]
  }))
}

// Counts each customer's wrong answers.
simd fn count_wrong(chip: Table, group: Group, seed: u64, size: Workload) -> [Int; lanes.count] {
  tested claim same as plain_count_wrong

  simd512.enable()
  simd.enable_gathers()
  sound = Bands.sound_in(chip)
  var counts = [0; lanes.count]
  group.each_block(
    seed,
    size,
    (edit block, rounds) => block.count_wrong(rounds, chip, sound, edit counts),
  )
  counts
}

fn plain_count_wrong(chip: Table, group: Group, seed: u64, size: Workload) -> [Int; lanes.count] {
  var counts = [0; lanes.count]
  for k in 0..lanes.count {
    counts[k] = workload(group.market, Int(group.first) + k, seed, size)
      .count(division => divider.divide(chip, division) != divider.long_division(division))
  }

  counts
}

// Draws the same divisions as `workload` does, for a whole group, a block of rounds at a time.
inline fn Group.each_block(self, seed: u64, size: Workload, visit: fn(edit Block, Int)) {
  var streams = Streams(seed, stream_of(@market, @first), Market.all.size), block = Block()
  for done in 0..size by picks.most_rounds {
    rounds = min(size - done, picks.most_rounds)

    // Each market gets a loop of its own, with no choice left inside it.
    match @market {
      :labs => draw(:labs, rounds, edit streams, edit block)
      :shops => draw(:shops, rounds, edit streams, edit block)
      :drafters => draw(:drafters, rounds, edit streams, edit block)
      :theorists => draw(:theorists, rounds, edit streams, edit block)
    }

    visit(edit block, rounds)
  }
}

inline fn draw(market: Market, rounds: Int, edit streams: Streams, edit block: Block) {
  for round in 0..rounds {
    noise = streams.next()
    block.set_round(round, k => market.division(noise[k]))
  }
}

// For each suspect, the refunds that a full market would be owed if that cell alone were blank.
// It's estimated from a sample of customers, on the reference model.
pub fn forecast(seed: u64, sample_size: Size) -> List<Int> {
  require sample_size > 0

  samples = for_each_customer(sample_size, group => suspects_visited(group, seed, divisions_each))
  var refunds = List.filled(suspects.count, 0)
  for market in Market.all {
    for visited in samples[Int(market)] {
      var left = visited
      while left != 0 {
        refunds[masks.first_set_bit(left)] += market.refund
        left = masks.clear_first_set_bit(left)
      }
    }
  }

  refunds.map(sampled => sampled * full_size / sample_size)
}

const unsuspected = Bands.avoiding(cell => suspects.at(cell) is not none)

// For each customer, a bit for each suspect that one of their divisions visits.
simd fn suspects_visited(group: Group, seed: u64, size: Workload) -> [u64; lanes.count] {
  tested claim same as plain_suspects_visited

  simd512.enable()
  simd.enable_gathers()
  var visited = [u64(0); lanes.count]
  group.each_block(seed, size, (edit block, rounds) => {
    var scan = block.start_scan(rounds, unsuspected)
    while block.next_stray(unsuspected, edit scan) is some(stray) {
      lane = picks.lane_of(stray.place)
      var bits = visited[lane]
      for row in stray.rows {
        bits |= suspects.bit_at(Cell { column: stray.division.column(), row })
      }

      visited[lane] = bits
    }
  })

  visited
}

fn plain_suspects_visited(group: Group, seed: u64, size: Workload) -> [u64; lanes.count] {
  var visited = [u64(0); lanes.count]
  for k in 0..lanes.count {
    for division in workload(group.market, Int(group.first) + k, seed, size) {
      _ = divider.divide_visiting(cells.intact, division, (_, row, _) => {
        if suspects.at(Cell { column: division.column(), row }) is some(suspect) {
          visited[k] |= u64(1) << suspect
        }
      })
    }
  }

  visited
}

// Each customer has a random stream of their own, so the number of cores makes no difference.
inline fn stream_of(market: Market, customer: Int) -> Int {
  customer * Market.all.size + Int(market)
}

fn workload(
  market: Market,
  customer: Int,
  seed: u64,
  size: Workload = divisions_each,
) -> List<Division> {
  var rng = random.stream(seed, stream_of(market, customer))
  List.filled_by(size, _ => market.division(rng.next()))
}

inline fn Market.division(self, noise: u64) -> Division {
  (a, b) = (u32.wrap(noise), u32.wrap(noise >> 32))
  match self {
    // One measurement over another.
    :labs => Division { dividend: measurement(a), divisor: measurement(b) }
    // A sum of cents over a quantity.
    :shops => Division { dividend: whole(a, 10_000_000), divisor: whole(b, 5000) }
    // Lengths that rounding has left just short of whole numbers, which end in long runs of ones.
    :drafters => Division { dividend: bruised(a, 999), divisor: bruised(b, 99) }
    // The reciprocal of an odd number.
    :theorists => Division { dividend: 0x80_0000, divisor: measurement(b) | 1 }
  }
}

inline fn measurement(noise: u32) -> Operand { (noise >> 8) | 0x80_0000 }

// The significand of a whole number from 1 to `most`, which the noise's high bits choose.
inline fn whole(noise: u32, most: Whole) -> Operand {
  significand(1 + u32((u64(noise) * most) >> 32))
}

inline fn bruised(noise: u32, most: Whole) -> Operand {
  short = whole(noise, most) - 1 - (noise & 63)
  if short < 0x80_0000 { 2 * short } else { short }
}

type Whole = u32 where 1 <= it <= 0xff_ffff

inline fn significand(number: Whole) -> Operand { number << (number.leading_zeros() - 8) }
