import random
import ./samples { corner, famous, harmless }

// Long division as it's taught, a bit at a time.
fn by_hand(division: Division) -> Answer {
  var quotient = 0, remainder = Int(division.dividend)
  for bit in 0..=30 {
    if bit > 0 { remainder *= 2 }
    quotient *= 2
    if remainder >= division.divisor {
      remainder -= division.divisor
      quotient += 1
    }
  }

  Answer { quotient, remainder }
}

test "an intact chip matches long division" (division: Division) {
  expect divide(cells.intact, division) == by_hand(division)
  expect long_division(division) == by_hand(division)
}

test "an intact chip is right at both edges of every column" {
  var rng = random.new(1)
  for column in 0..16 {
    for offset in [0, 1, 0x7_fffe, 0x7_ffff] {
      divisor = u32(0x80_0000 + column * 0x8_0000 + offset)
      for _ in 0..200 {
        division = Division { dividend: u32(rng.between(0x80_0000, 0xff_ffff)), divisor }
        expect divide(cells.intact, division) == by_hand(division)
      }
    }
  }
}

test "one and a half over one is exact" {
  expect divide(cells.intact, harmless) == Answer { quotient: 0x6000_0000, remainder: 0 }
}

test "one blank cell gives the Pentium's famous wrong answer" {
  answer = divide(Table.with_blanks([corner]), famous)
  expect (F64(answer.quotient) / F64(1 << 29)).to_fixed(6) == "1.333739"
}

test "any table gives some answer, without a panic" (blanks: List<Cell>, division: Division) {
  _ = divide(Table.with_blanks(blanks), division)
}
