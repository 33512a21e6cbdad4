// The people who buy the chip, and the divisions that they do.
import parallel
import random
import ./cells { Table }
import ./divider { Division, Operand }
import ./suspects

pub const full_size = 1000  // customers in each market
pub const divisions_each = 1000

// A customer who gets even one wrong answer is refunded, in dollars.
pub table Market | title: Str         | refund: Int {
  labs           | "laboratories"     | 2000
  shops          | "shops"            | 500
  drafters       | "drafting offices" | 3000
  theorists      | "number theorists" | 1000
}

// What a market's customers met with after the chip shipped.
pub data Outcome { market: Market, divisions: Int, wrong_answers: Int, refunded: Int }

pub fn Outcome.cost(self) -> Int { @refunded * @market.refund }

// Runs every customer's divisions on the chip, and compares each answer with long division.
pub fn simulate(chip: Table, seed: u64, market_size: Size) -> List<Outcome> {
  Market.all.map(market => {
    wrong = parallel.filled_by(market_size, customer => {
      divider.count_wrong(chip, workload(market, customer, seed))
    })

    Outcome {
      market,
      divisions: market_size * divisions_each,
      wrong_answers: wrong.sum(),
      refunded: wrong.count(answers => answers > 0),
    }
  })
}

// For each suspect, the refunds that a full market would be owed if that cell alone were blank.
// It's estimated from a sample of customers, on the reference model.
pub fn forecast(seed: u64, sample_size: Size) -> List<Int> {
  require sample_size > 0

  var refunds = List.filled(suspects.count, 0)
  for market in Market.all {
    samples =
      parallel.filled_by(sample_size, customer => rows_visited(workload(market, customer, seed)))
    for suspect in suspects.all {
      cell = suspects.cell(suspect)
      refunds[suspect] += market.refund
        * samples.count(visited => visited[cell.column][cell.row + 64])
    }
  }

  refunds.map(sampled => sampled * full_size / sample_size)
}

fn rows_visited(divisions: [Division]) -> [[Bool; 128]; 16] {
  var visited = [[false; 128]; 16]
  for division in divisions {
    _ = divider.divide_visiting(cells.intact, division, (_, row, _) => {
      visited[division.column()][row + 64] = true
    })
  }

  visited
}

// Each customer has a random stream of their own, so the number of cores makes no difference.
fn workload(market: Market, customer: Int, seed: u64) -> List<Division> {
  var rng = random.stream(seed, customer * Market.all.size + Int(market))
  List.filled_by(divisions_each, _ => market.division(rng.next()))
}

inline fn Market.division(self, noise: u64) -> Division {
  (a, b) = (u32.wrap(noise), u32.wrap(noise >> 32))
  match self {
    // One measurement over another.
    :labs => Division { dividend: measurement(a), divisor: measurement(b) }
    // A sum of cents over a quantity.
    :shops => Division { dividend: whole(a, 10_000_000), divisor: whole(b, 5000) }
    // Lengths that rounding has left just short of whole numbers, which end in long runs of ones.
    :drafters => Division { dividend: bruised(a, 999), divisor: bruised(b, 99) }
    // The reciprocal of an odd number.
    :theorists => Division { dividend: 0x80_0000, divisor: measurement(b) | 1 }
  }
}

inline fn measurement(noise: u32) -> Operand { (noise >> 8) | 0x80_0000 }

// The significand of a whole number from 1 to `most`, which the noise's high bits choose.
inline fn whole(noise: u32, most: Whole) -> Operand {
  significand(1 + u32((u64(noise) * most) >> 32))
}

inline fn bruised(noise: u32, most: Whole) -> Operand {
  significand(whole(noise, most) - 1 - (noise & 63))
}

type Whole = u32 where 1 <= it <= 0xff_ffff

inline fn significand(number: Whole) -> Operand { number << (number.leading_zeros() - 8) }
