const famous = Division { dividend: 0x80_0bf6, divisor: 0xbf_fffc }
const corner = Cell { column: 7, row: 31 }

test "a division is typed in hex, or picked from the list" {
  expect parse("test 800BF6 BFFFFC") == :bench(:typed(famous))
  expect parse("  TRACE\t800bf6 / bffffc ") == :follow(:typed(famous))
  expect parse("t 2  # the second result") == :bench(:listed(2))
}

test "any division reads back" (division: Division) {
  expect parse("test {division.dividend.hex(6)} {division.divisor.hex(6)}")
    == :bench(:typed(division))
}

test "a search's patterns are optional" {
  narrow = pattern("BFFF")
  expect parse("search b8+31") == :look_for(Goal { cell: corner })
  expect parse("search B8+31 BFFF") == :look_for(Goal { cell: corner, dividend: narrow })
  expect parse("s B8+31 ? BFFF") == :look_for(Goal { cell: corner, divisor: narrow })
}

test "the jig's digits stand in for a dividend pattern that's absent or a lone ?" {
  for (typed, meant) in [
    ("", "B4"),
    ("?", "B4"),
    ("? BFF", "B4 BFF"),
    ("? ?", "B4 ?"),
    ("??", "?"),
    ("?3", "?3"),
    ("C ?", "C ?"),
  ] {
    expect parse("search B8+31 {typed}", 0xb4) == parse("search B8+31 {meant}")
  }
}

test "the other commands" {
  expect parse("fix B8+31") == :fix(corner)
  expect parse(each("fix", "f", " FIX  # the older one")) == :fix(none)
  expect parse("next") == :next and parse("ship") == :ship and parse("?") == :help
  expect parse(each("log", "l")) == :log
  expect parse(each("", "  ", "# a note")) is none
}

test "each mistake is named" {
  expect parse(each("divide", "u", "p 1")) fails :unknown_command
  expect parse(each("ship it", "log 1", "unjig now")) fails :extra_words
  expect parse(each("search", "search B8+31 ? ? ?")) fails :bad_search
  expect parse(each("fix B8+30 B8+31", "f x y")) fails :bad_fix
  expect parse(each("test", "test x", "test -1", "test 800000 * 800000")) fails :bad_choice
  expect parse(each("fix B9+31", "search 31")) fails :bad_cell
  expect parse(
    "test 800000 {each("0", "7FFFFF", "1000000", "F".repeat(40), "-800000")}"
  ) fails :bad_operand
  expect parse("search B8+31 7") fails :bad_pattern
}

test "no line causes a panic" (command: Text, rest: Text) {
  _ = parse("{each("", "search ", "test ", "fix ", "probe ")}{command} {rest}") catch _ { none }
}
