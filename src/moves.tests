import ./samples { corner, famous }

test "a division is typed in hex, or picked from the list" {
  expect parse("test 800BF6 BFFFFC") == :bench(:typed(famous))
  expect parse("  TRACE\t800bf6 / bffffc ") == :follow(:typed(famous))
  expect parse("t 2  # the second result") == :bench(:listed(2))
}

test "any division reads back" (division: Division) {
  expect parse("test {division.dividend.hex(6)} {division.divisor.hex(6)}")
    == :bench(:typed(division))
}

// A slip of the fingers, at some place in a word.
type Typo = insert(at: u8, key: u8) | drop(at: u8)

const keys = "0089aFfgx+-_?."

fn mistyped(word: Str, typos: [Typo]) -> Text {
  var typed: Text = word
  for typo in typos {
    match typo {
      :insert(at, key) =>
        typed.insert(Int(at) % (typed.size + 1), "{Char(keys[Int(key) % keys.size])}")
      :drop(at) if typed.size > 1 => {
        place = Int(at) % typed.size
        typed = "{typed[..place]}{typed[place + 1..]}"
      }
      :drop(_) => {}
    }
  }

  typed
}

test "an operand is accepted just when it's spelled as the game prints it, in either case" (
  meant: Operand,
  typos: List<Typo>,
) {
  word = mistyped(meant.hex(6), typos.first_items(each(1, 2, 8)))
  is_spelled = word.size == 6
    and "89abcdefABCDEF".has(word[0])
    and word.bytes.all(key => "0123456789abcdefABCDEF".has(key))
  (dividend, divisor) = each((word[..], "BFFFFC"), ("800BF6", word[..]))
  line = "{each("test", "trace")} {dividend}{each(" ", " / ")}{divisor}"
  if not is_spelled {
    expect parse(line) fails :bad_operand
    return
  }

  some(:bench(:typed(division)) | :follow(:typed(division))) =
    parse(line) else panic("it has operands")
  expect division.dividend.hex(6) == dividend.lower_ascii()
  expect division.divisor.hex(6) == divisor.lower_ascii()
}

test "a search's patterns are optional" {
  narrow = pattern("BFFF")
  expect parse("search b8+31") == :look_for(Query { cell: corner })
  expect parse("search B8+31 BFFF") == :look_for(Query { cell: corner, dividend: narrow })
  expect parse("s B8+31 ? BFFF") == :look_for(Query { cell: corner, divisor: narrow })
}

test "the other commands" {
  expect parse("fix B8+31") == :fix(corner)
  expect parse(each("fix", "f", " FIX  # the older one")) == :fix(none)
  expect parse("next") == :next and parse("ship") == :ship and parse("?") == :help
  expect parse(each("log", "l")) == :log
  expect parse(each("", "  ", "# a note")) is none
}

test "each mistake is named" {
  expect parse(each("divide", "u", "p 1")) fails :unknown_command
  expect parse(each("ship it", "log 1", "unjig now")) fails :extra_words
  expect parse(each("search", "search B8+31 ? ? ?")) fails :bad_search
  expect parse(each("fix B8+30 B8+31", "f x y")) fails :bad_fix
  expect parse(each("test", "test x", "test -1", "test 800000 * 800000")) fails :bad_choice
  expect parse(each("fix B9+31", "search 31")) fails :bad_cell
  expect parse(
    "test 800000 {each("0", "7FFFFF", "1000000", "F".repeat(40), "-800000")}"
  ) fails :bad_operand
  expect parse("search B8+31 7") fails :bad_pattern
}

test "no line causes a panic" (command: Text, rest: Text) {
  _ = parse("{each("", "search ", "test ", "fix ", "probe ")}{command} {rest}") catch _ { none }
}
