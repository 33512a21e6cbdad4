// Finds the few divisions in a block that may read certain cells.
//
// The cells that matter are near the rim of the table. So each column has a band of rows, around
// row 0, that has none of them, and a division is a *stray* if an intact divider leaves that band.
part proofs/screening

import masks
import ./cells { Cell, Column, Row, Table }
import ./divider { Division, Operand }
import ./lane_divider { Thresholds, in_lane, row_shift }
import ./lanes { Lane }
import ./picks { Picks, Place, batch_size, most_places, most_rounds }

// Each column's band, as its lowest and highest estimates. `narrowed` is 1 for each column whose
// band leaves something out.
pub type Bands {
  lowest: [i32; cells.column_count],
  highest: [i32; cells.column_count],
  narrowed: [u32; cells.column_count],
}
  claim every column: Column {
    @narrowed[column] != 0
      or (@lowest[column] == i32.min_value() and @highest[column] == i32.max_value())
  }

// Whether the band has any estimate in the cell's row.
pub spec fn Bands.touches(self, cell: Cell) -> Bool {
  @lowest[cell.column] >> row_shift <= cell.row <= @highest[cell.column] >> row_shift
}

pub spec fn Bands.keep(self, division: Division) -> Bool {
  opaque

  every step in 0..divider.step_count { @touches(division.cell_at(step)) }
}

// The widest bands that leave out every cell that `matters`.
pub inline fn Bands.avoiding(matters: fn(Cell) -> Bool) -> Bands {
  claim every cell: Cell { not (result.touches(cell) and matters(cell)) }

  var lowest = [i32(0); cells.column_count], highest = [i32(0); cells.column_count]
  var narrowed = [u32(0); cells.column_count]
  for column in 0..cells.column_count {
    invariant every cell: Cell {
      if cell.column < column and matters(cell) {
        cell.row < lowest[cell.column] >> row_shift or cell.row > highest[cell.column] >> row_shift
      }
    }

    var below = i32(-65), above = i32(64)
    for row in -64..0 {
      invariant every earlier in -64..row {
        if matters(Cell { column, row: earlier }) { earlier <= below }
      }

      below = max(below, if matters(Cell { column, row }) { i32(row) } else { -65 })
    }

    for row in 0..64 {
      invariant every earlier in 0..row {
        if matters(Cell { column, row: earlier }) { earlier >= above }
      }

      above = min(above, if matters(Cell { column, row }) { i32(row) } else { 64 })
    }

    lowest[column] = i32((Int(below) + 1) * (1 << row_shift))
    highest[column] = i32(Int(above) * (1 << row_shift) - 1)
    narrowed[column] = u32(Int(below > -65 or above < 64))
  }

  Bands { lowest, highest, narrowed }
}

// A chip takes the intact divider's path until it reads a cell that differs. So it gets every
// division right that keeps to these bands.
pub inline fn Bands.sound_in(chip: Table) -> Bands {
  claim result.are_sound_in(chip)

  prove every cell: Cell { cells.intact.digit(cell) == cell.designed_digit() }

  Bands.avoiding(cell => chip.digit(cell) != cells.intact.digit(cell))
}

pub spec fn Bands.are_sound_in(self, chip: Table) -> Bool {
  every cell: Cell {
    if @touches(cell) { chip.digit(cell) == cell.designed_digit() }
  }
}

// A division for each lane in each round.
pub type DivisionBlock {
  dividends: [Operand; most_places + batch_size] = [0x80_0000; most_places + batch_size],
  divisors: [Operand; most_places + batch_size] = [0x80_0000; most_places + batch_size],
  picked: Picks = Picks(),
}

pub inline fn DivisionBlock.new() -> DivisionBlock { DivisionBlock {} }

pub spec fn DivisionBlock.division_at(self, place: Int) -> Division {
  require 0 <= place < most_places

  Division { dividend: @dividends[place], divisor: @divisors[place] }
}

pub inline fn DivisionBlock.set_round(edit self, round: Int, division_in: fn(Lane) -> Division) {
  require 0 <= round < most_rounds
  claim every k in 0..lanes.count { @division_at(round * lanes.count + k) == division_in(k) }
  claim every place in 0..round * lanes.count {
    @division_at(place) == (old self).division_at(place)
  }

  var dividends: [Operand; lanes.count] = [0x80_0000; lanes.count]
  var divisors: [Operand; lanes.count] = [0x80_0000; lanes.count]
  for k in 0..lanes.count {
    division = division_in(k)
    (dividends[k], divisors[k]) = (division.dividend, division.divisor)
  }

  for k in 0..lanes.count { @dividends[round * lanes.count + k] = dividends[k] }
  for k in 0..lanes.count { @divisors[round * lanes.count + k] = divisors[k] }
}

// Adds to each lane's count the divisions in the first `rounds` that the chip gets wrong.
pub inline fn DivisionBlock.count_wrong(
  edit self,
  rounds: Int,
  chip: Table,
  sound: Bands,
  edit counts: [Int; lanes.count],
) {
  require 0 <= rounds <= most_rounds
  proved require sound.are_sound_in(chip)
  claim every lane: Lane {
    counts[lane] == (old counts)[lane] + (old self).wrong_before(chip, lane, rounds * lanes.count)
  }

  var scan = @start_scan(rounds, sound)
  spec var done = 0
  while @next_stray(sound, edit scan) is some(stray) {
    invariant scan.is_sound(self, sound) and scan.done == done and scan.end == rounds * lanes.count
    invariant every lane: Lane {
      counts[lane] == (old counts)[lane] + (old self).wrong_before(chip, lane, done)
    }

    decreases most_places - done

    proof kept_are_right(old self, chip, sound, done, stray.place)
    counts[picks.lane_of(stray.place)] += Int(is_wrong(chip, stray.division))
    spec done = Int(stray.place) + 1
  }

  proof kept_are_right(old self, chip, sound, done, rounds * lanes.count)
}

pub inline fn is_wrong(chip: Table, division: Division) -> Bool {
  divider.divide(chip, division) != divider.long_division(division)
}

// How many of a lane's divisions the chip gets wrong, in the places below `end`.
pub spec fn DivisionBlock.wrong_before(self, chip: Table, lane: Lane, end: Int) -> Int {
  require end <= most_places
  claim 0 <= result <= max(end, 0)

  if end <= 0 { return 0 }
  @wrong_before(chip, lane, end - 1)
    + Int((end - 1) % lanes.count == lane and is_wrong(chip, @division_at(end - 1)))
}

// How far a search of a block for its strays has got. It runs a batch of the block's picks at a
// time.
pub type Scan {
  pub readonly done: Size = 0,  // Every stray below this place has been returned.
  pub readonly end: Size,
  batch_end: Size = 0,
  strays: u64 = 0,  // a bit for each of the batch's strays that has yet to be returned
  estimates: [[i32; batch_size]; divider.step_count] = [[0; batch_size]; divider.step_count],
}

// `rows` are those of the division's path.
pub data Stray { place: Place, division: Division, rows: [Row; divider.step_count] }

// Begins a scan of the first `rounds`.
pub inline fn DivisionBlock.start_scan(edit self, rounds: Int, bands: Bands) -> Scan {
  require 0 <= rounds <= most_rounds
  claim result.is_sound(self, bands) and result.done == 0 and result.end == rounds * lanes.count
  claim every place in 0..most_places { @division_at(place) == (old self).division_at(place) }

  // A division can't stray in a column whose band is all of it.
  var narrowed = [u16(0); most_rounds]
  for round in 0..rounds {
    invariant every place in 0..round * lanes.count {
      has_bit(narrowed[place / lanes.count], place % lanes.count)
        or bands.narrowed[@division_at(place).column()] == 0
    }

    narrowed[round] = masks.bitmask_x16(k => {
      bands.narrowed[divider.column_of(@divisors[round * lanes.count + k])] != 0
    })
  }

  @picked.select(narrowed[..rounds])
  Scan { end: rounds * lanes.count }
}

// Returns the strays in the order of their places, and misses none.
pub inline fn DivisionBlock.next_stray(self, bands: Bands, edit scan: Scan) -> Stray? {
  proved require scan.is_sound(self, bands)
  claim scan.is_sound(self, bands) and scan.end == old scan.end
  claim every place in old scan.done..(if result is some(stray) {
    Int(stray.place)
  } else {
    scan.end
  }) {
    bands.keep(@division_at(place))
  }

  claim if result is some(stray) {
    old scan.done <= stray.place < scan.end
      and scan.done == Int(stray.place) + 1
      and stray.division == @division_at(stray.place)
      and every step in 0..divider.step_count { stray.rows[step] == stray.division.row_at(step) }
  }

  while scan.strays == 0 {
    invariant scan.is_sound(self, bands)
    decreases most_places + batch_size - scan.batch_end

    if scan.batch_end >= @picked.count { return none }
    scan.strays = @strays_in_batch(scan.batch_end, scan.end, bands, edit scan.estimates)
    scan.batch_end += batch_size
  }

  k = masks.first_set_bit(scan.strays)
  place = @picked.places[scan.batch_end - batch_size + k]
  var rows: [Row; divider.step_count] = [0; divider.step_count]
  for step in 0..divider.step_count { rows[step] = Int(scan.estimates[step][k] >> row_shift) }
  scan.strays = masks.clear_first_set_bit(scan.strays)
  scan.done = Int(place) + 1
  Stray {
    place,
    division: Division { dividend: @dividends[place], divisor: @divisors[place] },
    rows,
  }
}

// Runs the batch of picks that starts at `at`, out of those that were picked below the place `end`.
inline fn DivisionBlock.strays_in_batch(
  self,
  at: Size,
  end: Size,
  bands: Bands,
  edit estimates: [[i32; batch_size]; divider.step_count],
) -> u64 {
  require at < @picked.count <= most_places
  proved require @has_picks_below(end)
  claim every k in 0..64 {
    if has_bit(result, k) { k < batch_size and at + k < @picked.count }
  }

  claim every pick in at..min(at + batch_size, @picked.count) {
    has_bit(result, pick - at) or bands.keep(@picked_at(pick))
  }

  claim every k in 0..batch_size {
    if has_bit(result, k) { @has_rows(estimates, k, at + k) }
  }

  var dividends: [Operand; batch_size] = [0x80_0000; batch_size]
  var divisors: [Operand; batch_size] = [0x80_0000; batch_size]
  if @picked.count == end {
    proof all_are_picked(self, end)
    for k in 0..batch_size {
      (dividends[k], divisors[k]) = (@dividends[at + k], @divisors[at + k])
    }
  } else {
    for k in 0..batch_size {
      place = Int(u32(@picked.places[at + k]))
      (dividends[k], divisors[k]) = (@dividends[place], @divisors[place])
    }
  }

  size = min(@picked.count - at, batch_size)
  prove every k in 0..size { in_lane(dividends, divisors, k) == @picked_at(at + k) }
  strays = u64(bands.strays(dividends, divisors, edit estimates))
  strays & ((u64(1) << size) - 1)
}

// Runs a batch of divisions, keeps their estimates, and returns a bit for each stray.
inline fn Bands.strays(
  self,
  dividends: [Operand; batch_size],
  divisors: [Operand; batch_size],
  edit estimates: [[i32; batch_size]; divider.step_count],
) -> u32 {
  claim every k in 0..batch_size { has_bit(result, k) or @keep(in_lane(dividends, divisors, k)) }
  claim every k in 0..batch_size {
    every step in 0..divider.step_count {
      estimates[step][k] >> row_shift == in_lane(dividends, divisors, k).row_at(step)
    }
  }

  var lowest = [i32.max_value(); batch_size], highest = [i32.min_value(); batch_size]
  lane_divider.walk(dividends, divisors, Thresholds.for_each(divisors), (step, k, estimate, _) => {
    invariant every j in 0..batch_size {
      every earlier in 0..divider.step_count {
        if earlier < step or (earlier == step and j < k) {
          estimates[earlier][j] >> row_shift == in_lane(dividends, divisors, j).row_at(earlier)
            and lowest[j] <= estimates[earlier][j] <= highest[j]
        }
      }
    }

    estimates[step][k] = estimate
    (lowest[k], highest[k]) = (min(lowest[k], estimate), max(highest[k], estimate))
  })

  masks.bitmask_x32(k => {
    column = divider.column_of(divisors[k])
    (lowest[k] < @lowest[column]) | (highest[k] > @highest[column])
  })
}
