import ./moves
import ./samples { corner }

fn goal_of(patterns: Str, jig: Jig?) -> Goal {
  some(:look_for(typed)) = moves.parse("search B8+31 {patterns}") else panic("it's a search")
  typed.goal(jig)
}

test "the jig's digits stand in for a dividend pattern that's absent or a lone ?" {
  for (typed, meant) in [
    ("", "B4"),
    ("?", "B4"),
    ("? BFF", "B4 BFF"),
    ("? ?", "B4 ?"),
    ("??", "?"),
    ("?3", "?3"),
    ("C ?", "C ?"),
  ] {
    expect goal_of(typed, 0xb4) == goal_of(meant, none)
  }
}

test "with no jig, a search that gives no patterns tries every operand" {
  expect goal_of(each("", "?", "? ?"), none) == Goal { cell: corner }
}

test "any jig's pattern is the one that typing its digits gives" {
  jig = u32(each(0x80..=0xff))
  expect goal_of("", jig) == goal_of(jigs.name(jig), none)
}
