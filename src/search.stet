// The reference model's search for operands that approach a chosen cell.
//
// It runs many independent hill climbs. Each changes the operands a little at a time, and keeps a
// change unless it takes the division's path further from the cell.
part climbing, proofs/search, proofs/climbing, proofs/settling

import masks
import parallel
import random
import cpu/simd
import cpu/simd512
import ./cells { Cell, Column, Row }
import ./divider { Division, Operand }
import ./lane_divider { Thresholds, in_lane }
import ./lanes { Lane, Operands, Streams, Words }
import ./picks { Picks, batch_size, most_rounds }
import ./refusals { Refusal }
import ./sieve { Sieve }

const climb_count = 64
pub const full_effort = 16_000  // divisions in each climb

// The operands whose bits under `mask` are `bits`. Their leading 1 is always among those.
pub type Pattern { mask: u32, bits: Operand } where mask <= 0xff_ffff and (bits & ~mask) == 0

pub const anything = Pattern { mask: 0x80_0000, bits: 0x80_0000 }

// Reads up to six hex digits. A ? stands for any digit, and so does each that's missing at the end.
pub fn Pattern.parse(text: Str) -> Pattern? {
  if not 1 <= text.size <= 6 { return none }
  var mask: u32 = 0, bits: u32 = 0
  for at, symbol in text.bytes {
    if symbol == '?' { continue }
    shift = 20 - 4 * at
    mask |= u32(0xf) << shift
    bits |= u32(try symbol.to_digit(16)) << shift
  }

  if text[0] == '?' { (mask, bits) = (mask | anything.mask, bits | anything.bits) }
  Pattern { mask, bits: try Operand.of(bits) }
}

// The operands that begin with these two hex digits.
pub fn Pattern.beginning(digits: u32) -> Pattern {
  require 0x80 <= digits <= 0xff

  Pattern { mask: 0xff_0000, bits: digits << 16 }
}

pub fn Pattern.matches(self, operand: Operand) -> Bool { (operand & @mask) == @bits }

// Whether every operand that matches this pattern matches the other too.
pub fn Pattern.is_within(self, other: Pattern) -> Bool {
  (other.mask & ~@mask) == 0 and other.matches(@bits)
}

// Keeps the bits of `raw` that the pattern leaves free.
inline fn Pattern.fit(self, raw: u32) -> Operand { (raw & (0x7f_ffff & ~@mask)) | @bits }

// Narrows a pattern for the divisor to one column, or returns none if it rules that column out.
fn Pattern.in_column(self, column: Column) -> Pattern? {
  column_mask: u32 = 0xf8_0000
  column_bits = u32(16 + column) << 19
  if ((@bits ^ column_bits) & @mask & column_mask) != 0 { return none }
  Pattern { mask: @mask | column_mask, bits: @bits | column_bits }
}

pub data Goal { cell: Cell, dividend: Pattern = anything, divisor: Pattern = anything }

pub spec fn Goal.allows_divisor(self, divisor: Operand) -> Bool {
  @divisor.matches(divisor) and divider.column_of(divisor) == @cell.column
}

// Whether the division fits the patterns and is in the cell's column, and the rest is true of it.
pub spec fn Goal.is_answered_by(self, end: Approach) -> Bool {
  @dividend.matches(end.division.dividend)
    and @allows_divisor(end.division.divisor)
    and end.is_true_for(@cell.row)
}

// A goal whose pattern for the divisor keeps to its cell's column.
type Aim { cell: Cell, dividend: Pattern, divisor: Pattern }
  where (divisor.mask & 0xf8_0000) == 0xf8_0000 and divisor.bits >> 19 == 16 + cell.column

fn Aim.of_goal(goal: Goal) -> Aim {
  divisor = goal.divisor.in_column(goal.cell.column) else fail Refusal.wrong_column
  Aim { cell: goal.cell, dividend: goal.dividend, divisor }
}

// At `step`, counting from 0, the division comes within `gap` rows of the cell, and never nearer.
pub data Approach { division: Division, gap: Int, step: Int }

pub spec fn Approach.is_true_for(self, target: Row) -> Bool {
  0 <= @step < divider.step_count
    and (@division.row_at(@step) - target).abs() == @gap
    and every step in 0..divider.step_count {
      (@division.row_at(step) - target).abs() >= @gap + Int(step < @step)
    }
}

// Returns where each climb ended: the nearest first, and among those the earliest to arrive.
pub fn approach(goal: Goal, seed: u64, effort: Int = full_effort) -> List<Approach> {
  claim if succeeds {
    result.size == climb_count and every end in result { goal.is_answered_by(end) }
  }

  approach_all([Request(goal, seed)], effort)[0]
}

// A search that can be run.
pub type Request { aim: Aim, seed: u64 }

pub fn Request.new(goal: Goal, seed: u64) -> Request {
  claim if fails {
    every divisor: Operand { not goal.allows_divisor(divisor) }
  }

  claim if succeeds {
    result.aim.cell == goal.cell
      and result.aim.dividend == goal.dividend
      and every divisor: Operand {
        result.aim.divisor.matches(divisor) == goal.allows_divisor(divisor)
      }
  }

  claim if succeeds {
    every end: Approach {
      if result.is_answered_by(end) { goal.is_answered_by(end) }
    }
  }

  Request { aim: Aim.of_goal(goal), seed }
}

pub spec fn Request.is_answered_by(self, end: Approach) -> Bool {
  opaque

  @aim.allows(end.division) and end.is_true_for(@aim.cell.row)
}

const group_count = climb_count / lanes.count

// Gives each search's `approach`. One search has only four groups of climbs, which take unequal
// times, so running many together keeps the cores busier.
pub fn approach_all(requests: [Request], effort: Int) -> List<List<Approach>> {
  claim result.size == requests.size
  claim every at, ends in result {
    ends.size == climb_count and every end in ends { requests[at].is_answered_by(end) }
  }

  groups = parallel.filled_by(requests.size * group_count, at => {
    requests[at / group_count].run_group(u8(at % group_count * lanes.count), effort)
  })

  List.filled_by(requests.size, at => ranked(groups[at * group_count..(at + 1) * group_count]))
}

fn Request.run_group(self, first: u8, effort: Int) -> List<Approach> {
  claim result.size == lanes.count and every end in result { @is_answered_by(end) }

  divisions = climb_in_lanes(@aim, @seed, first, effort)
  divisions.map(end => measure(end, @aim.cell.row))
}

fn ranked(groups: [List<Approach>]) -> List<Approach> {
  claim result.size == groups.sum(group => group.size)
  claim every end in result {
    any group in groups { group.has(end) }
  }

  groups.flatten().sorted_by(end => (end.gap, end.step))
}

// This and the functions that it calls define the climbs. The game runs them with `climb_in_lanes`.
fn plain_climbs(aim: Aim, seed: u64, first: u8, effort: Int) -> List<Division> {
  claim result.size == lanes.count
  claim every k: Lane {
    result[k] == Climb { aim, seed, number: first + k }.best_after(effort)
  }

  List.filled_by(lanes.count, k => climb(aim, seed, first + k, effort))
}

fn climb(aim: Aim, seed: u64, number: lanes.Index, effort: Int) -> Division {
  spec model = Climb { aim, seed, number }
  claim result == model.best_after(effort)

  var rng = random.stream(seed, number)
  proof {
    unfold lanes.state_after(seed, number, 0)
    draws_twice(model, 0)
    unfold model.state_after(0).advanced()
    unfold model.state_after(1).advanced()
  }

  var best = Division {
    dividend: aim.dividend.fit(u32.wrap(rng.next())),
    divisor: aim.divisor.fit(u32.wrap(rng.next())),
  }

  var least = distance(best, aim.cell.row)
  for tries in 0..effort {
    invariant lanes.State.of(rng) == model.state_after(2 + 2 * tries)
    invariant best == model.best_after(tries) and least == distance_of(best, aim.cell.row)

    proof {
      draws_twice(model, 2 + 2 * tries)
      unfold model.state_after(2 + 2 * tries).advanced()
      unfold model.state_after(3 + 2 * tries).advanced()
      unfold model.tried(best, tries)
    }

    next = Division {
      dividend: aim.dividend.fit(nudged(best.dividend, rng.next())),
      divisor: aim.divisor.fit(nudged(best.divisor, rng.next())),
    }

    next_distance = distance(next, aim.cell.row)
    if next_distance <= least { (best, least) = (next, next_distance) }
  }

  best
}

// Adds noise of a random size and sign. Small noise only changes the path's later steps.
inline fn nudged(operand: Operand, noise: u64) -> u32 {
  operand +% u32.wrap(i32.wrap(noise >> 32) >> (8 + Int(u32.wrap(noise) % 24)))
}

// How far the path stays from a row. Counting the exact remainder too gives a climb a slope to
// follow between one row and the next.
inline fn distance(division: Division, target: Row) -> Int {
  claim result == distance_of(division, target)

  proof { divider.intact_keeps_to_path(division) }

  eighth = divider.one / 8
  var least = Int.max_value()
  _ = divider.divide_visiting(cells.intact, division, (step, row, remainder) => {
    invariant least == least_distance(division, target, step)

    rows_away = (row - target).abs()
    least = min(least, 4 * eighth * rows_away + (remainder - (target + 1) * eighth).abs())
  })

  least
}

fn measure(division: Division, target: Row) -> Approach {
  claim result.division == division and result.is_true_for(target)

  proof divider.intact_keeps_to_path(division)
  var nearest = Approach { division, gap: Int.max_value(), step: 0 }
  _ = divider.divide_visiting(cells.intact, division, (step, row, _) => {
    invariant nearest.division == division
      and if step == 0 {
        nearest.gap == Int.max_value()
      } else {
        0 <= nearest.step < step and (division.row_at(nearest.step) - target).abs() == nearest.gap
      }

    invariant every earlier in 0..step {
      (division.row_at(earlier) - target).abs() >= nearest.gap + Int(earlier < nearest.step)
    }

    gap = (row - target).abs()
    if gap < nearest.gap { nearest = Approach { division, gap, step } }
  })

  nearest
}
