// Finds the few divisions in a block that may read certain cells.
//
// The cells that matter are near the rim of the table. So each column has a band of rows, around
// row 0, that has none of them, and a division is a *stray* if an intact divider leaves that band.
import masks
import ./cells { Cell, Column, Row, Table }
import ./divider { Division, Operand }
import ./lane_divider { Thresholds, in_lane, row_shift }
import ./lanes { Lane }
import ./picks { Picks, batch_size, most_places, most_rounds }

// Each column's band, as its lowest and highest estimates. `narrowed` is 1 for each column whose
// band leaves something out.
pub type Bands {
  lowest: [i32; cells.column_count],
  highest: [i32; cells.column_count],
  narrowed: [u32; cells.column_count],
}
  claim every column: Column {
    @narrowed[column] != 0
      or (@lowest[column] == i32.min_value() and @highest[column] == i32.max_value())
  }

// Whether the band has any estimate in the cell's row.
pub spec fn Bands.touches(self, cell: Cell) -> Bool {
  @lowest[cell.column] >> row_shift <= cell.row <= @highest[cell.column] >> row_shift
}

pub spec fn Bands.keep(self, division: Division) -> Bool {
  opaque

  every step in 0..divider.step_count { @touches(division.cell_at(step)) }
}

// The widest bands that leave out every cell that `matters`.
pub inline fn Bands.avoiding(matters: fn(Cell) -> Bool) -> Bands {
  var lowest = [i32(0); cells.column_count], highest = [i32(0); cells.column_count]
  var narrowed = [u32(0); cells.column_count]
  for column in 0..cells.column_count {
    var below = i32(-65), above = i32(64)
    for row in -64..0 {
      below = max(below, if matters(Cell { column, row }) { i32(row) } else { -65 })
    }

    for row in 0..64 {
      above = min(above, if matters(Cell { column, row }) { i32(row) } else { 64 })
    }

    lowest[column] = i32((Int(below) + 1) * (1 << row_shift))
    highest[column] = i32(Int(above) * (1 << row_shift) - 1)
    narrowed[column] = u32(Int(below > -65 or above < 64))
  }

  Bands { lowest, highest, narrowed }
}

// A chip takes the intact divider's path until it reads a cell that differs. So it gets every
// division right that keeps to these bands.
pub inline fn Bands.sound_in(chip: Table) -> Bands {
  Bands.avoiding(cell => chip.digit(cell) != cells.intact.digit(cell))
}

// A division for each lane in each round.
pub type Block {
  dividends: [Operand; most_places + batch_size] = [0x80_0000; most_places + batch_size],
  divisors: [Operand; most_places + batch_size] = [0x80_0000; most_places + batch_size],
  picked: Picks = Picks(),
}

pub inline fn Block.new() -> Block { Block {} }

pub inline fn Block.set_round(edit self, round: Int, division_in: fn(Lane) -> Division) {
  require 0 <= round < most_rounds

  var dividends: [Operand; lanes.count] = [0x80_0000; lanes.count]
  var divisors: [Operand; lanes.count] = [0x80_0000; lanes.count]
  for k in 0..lanes.count {
    division = division_in(k)
    (dividends[k], divisors[k]) = (division.dividend, division.divisor)
  }

  for k in 0..lanes.count { @dividends[round * lanes.count + k] = dividends[k] }
  for k in 0..lanes.count { @divisors[round * lanes.count + k] = divisors[k] }
}

// Adds to each lane's count the divisions in the first `rounds` that the chip gets wrong.
pub inline fn Block.count_wrong(
  edit self,
  rounds: Int,
  chip: Table,
  sound: Bands,
  edit counts: [Int; lanes.count],
) {
  require 0 <= rounds <= most_rounds

  @each_stray(rounds, sound, (lane, division, _) => {
    counts[lane] += Int(divider.divide(chip, division) != divider.long_division(division))
  })
}

// Tells `visit` each stray in the first `rounds`, with its lane and the intact divider's rows.
pub inline fn Block.each_stray(
  edit self,
  rounds: Int,
  bands: Bands,
  visit: fn(Lane, Division, [Row; divider.step_count]),
) {
  require 0 <= rounds <= most_rounds

  // A division can't stray in a column whose band is all of it.
  var narrowed = [u16(0); most_rounds]
  for round in 0..rounds {
    narrowed[round] = masks.bitmask_x16(k => {
      bands.narrowed[divider.column_of(@divisors[round * lanes.count + k])] != 0
    })
  }

  @picked.select(narrowed[..rounds])
  is_all_picked = @picked.count == rounds * lanes.count
  var estimates = [[i32(0); batch_size]; divider.step_count]
  for at in 0..@picked.count by batch_size {
    var dividends: [Operand; batch_size] = [0x80_0000; batch_size]
    var divisors: [Operand; batch_size] = [0x80_0000; batch_size]
    if is_all_picked {
      for k in 0..batch_size {
        (dividends[k], divisors[k]) = (@dividends[at + k], @divisors[at + k])
      }
    } else {
      for k in 0..batch_size {
        place = Int(u32(@picked.places[at + k]))
        (dividends[k], divisors[k]) = (@dividends[place], @divisors[place])
      }
    }

    var strays = u64(bands.strays(dividends, divisors, edit estimates))
    while strays != 0 {
      k = masks.first_set_bit(strays)
      strays = masks.clear_first_set_bit(strays)
      if at + k >= @picked.count { break }
      var rows: [Row; divider.step_count] = [0; divider.step_count]
      for step in 0..divider.step_count { rows[step] = Int(estimates[step][k] >> row_shift) }
      place = @picked.places[at + k]
      visit(
        picks.lane_of(place),
        Division { dividend: @dividends[place], divisor: @divisors[place] },
        rows,
      )
    }
  }
}

// Runs a batch of divisions, keeps their estimates, and returns a bit for each stray.
inline fn Bands.strays(
  self,
  dividends: [Operand; batch_size],
  divisors: [Operand; batch_size],
  edit estimates: [[i32; batch_size]; divider.step_count],
) -> u32 {
  claim every k in 0..batch_size { has_bit(result, k) or @keep(in_lane(dividends, divisors, k)) }
  claim every k in 0..batch_size {
    every step in 0..divider.step_count {
      estimates[step][k] >> row_shift == in_lane(dividends, divisors, k).row_at(step)
    }
  }

  var lowest = [i32.max_value(); batch_size], highest = [i32.min_value(); batch_size]
  lane_divider.walk(dividends, divisors, Thresholds.for_each(divisors), (step, k, estimate, _) => {
    invariant every j in 0..batch_size {
      every earlier in 0..divider.step_count {
        if earlier < step or (earlier == step and j < k) {
          estimates[earlier][j] >> row_shift == in_lane(dividends, divisors, j).row_at(earlier)
            and lowest[j] <= estimates[earlier][j] <= highest[j]
        }
      }
    }

    estimates[step][k] = estimate
    (lowest[k], highest[k]) = (min(lowest[k], estimate), max(highest[k], estimate))
  })

  masks.bitmask_x32(k => {
    column = divider.column_of(divisors[k])
    (lowest[k] < @lowest[column]) | (highest[k] > @highest[column])
  })
}
