import ./reference

fn pattern(text: Str) -> Pattern { Pattern.parse(text) else panic("a test's pattern is valid") }

fn cell(name: Str) -> Cell { Cell.parse(name) else panic("a test's cell is valid") }

test "a pattern fixes the digits that it gives" {
  expect pattern("b?F").matches(0xb0_f000) and pattern("b?F").matches(0xbf_ffff)
  expect not pattern("b?F").matches(0xb0_e000) and not pattern("b?F").matches(0xa0_f000)
  expect pattern("?????1").matches(0x80_0001) and not pattern("?????1").matches(0x80_0002)
  expect pattern("?") == anything
}

test "a pattern that no operand fits is refused" {
  expect Pattern.parse(each("", "7", "0FFFFF", "8000000", "8G", "8é", "-8")) is none
}

test "a search keeps to its patterns, and tells the truth about each result" (
  target: Cell,
  dividend: Operand,
  free_bits: u32,
  seed: u64,
) {
  mask = (~free_bits & 0x7f_ffff) | 0x80_0000
  goal = Goal {
    cell: target,
    dividend: Pattern { mask, bits: dividend & mask },
    divisor: pattern("???F"),
  }

  ends = approach(goal, seed, effort: 3)
  expect ends.map(end => (end.gap, end.step)).is_sorted()
  for end in ends {
    expect goal.dividend.matches(end.division.dividend)
      and goal.divisor.matches(end.division.divisor)
    expect end.division.column() == target.column
    gaps = reference.trace(end.division).steps.map(step => (step.cell.row - target.row).abs())
    expect gaps.min() == end.gap and gaps.find(end.gap) == end.step
  }
}

test "a divisor from another column is refused" {
  expect approach(
    Goal { cell: cell("B8+31"), divisor: pattern(each("B7", "C", "?0")) },
    1,
  ) fails :wrong_column
}

test "a search reaches a cell that one division in 40,000 does" {
  expect approach(Goal { cell: cell("B8+30") }, 1, effort: 1000)[0].gap == 0
}

test "the same seed finds the same divisions, and another finds others" {
  goal = Goal { cell: cell("80+20") }
  expect approach(goal, 1, effort: 20) == approach(goal, 1, effort: 20)
  expect approach(goal, 1, effort: 20) != approach(goal, 2, effort: 20)
}

fn aimed(name: Str, dividend: Str, divisor: Str) -> Aim {
  Aim.of_goal(Goal { cell: cell(name), dividend: pattern(dividend), divisor: pattern(divisor) })
}

fn climbs_agree(aim: Aim, seed: u64, effort: Int) -> Bool {
  climb_in_lanes(aim, seed, 16, effort) == plain_climbs(aim, seed, 16, effort)
}

test "the lanes end where the plain climbs do, for any cell and free bits" (
  target: Cell,
  start: Division,
  free_bits: (u32, u32),
  seed: u64,
  effort: u8,
) {
  masks = [free_bits.0, free_bits.1].map(free => (~free & 0x7f_ffff) | 0x80_0000)
  divisor_mask = masks[1] & 0x87_ffff
  aim = Aim.of_goal(Goal {
    cell: target,
    dividend: Pattern { mask: masks[0], bits: start.dividend & masks[0] },
    divisor: Pattern { mask: divisor_mask, bits: start.divisor & divisor_mask },
  })

  expect climbs_agree(aim, seed, effort % 64)
}

test "the lanes end where the plain climbs do, over blocks of every length" {
  set_time_limit(120s)
  aim = each(
    aimed("80+19", "?", "?"),
    aimed("B8+31", "?", "BFFF"),  // Most climbs stall a row short.
    aimed("D0-37", "EA", "D7F"),
    aimed("F8+63", "?", "?"),  // These two are far off the table.
    aimed("80-64", "?", "?"),
    aimed("A0-1", "?", "A00000"),  // Exact quotients tie.
    aimed("80+8", "900000", "?"),  // Every try ties at the first step, so every try is a move.
    aimed("B8+31", "800BF6", "BFFFFC"),  // No try changes anything.
  )

  expect climbs_agree(aim, 1, 1500)
}

test "the quick remainder by 24 is right" (n: u32) {
  expect modulo_24(n) == n % 24 and modulo_24(~n) == ~n % 24
}

test "a division's nearest step is within the radius of its distance" (
  division: Division,
  target: Row,
) {
  least = distance(division, target)
  var nearest = Int.max_value()
  _ = divider.divide_visiting(cells.intact, division, (_, row, remainder) => {
    off_middle = (remainder - 32 * Int(middle_of(target))).abs()
    if (1 << 27) * (row - target).abs() + off_middle == least { nearest = off_middle }
  })

  expect nearest <= 32 * Int(radius(u32(least / 32)))
}
