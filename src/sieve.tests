import random
import ./cells
import ./divider { Division, Operand }
import ./suspects { Suspect }

// Whether the sieve passes the division for each of its remainders, wherever that is in the window.
fn passes_every_remainder(division: Division, radius: Amount) -> Bool {
  var is_passed = true
  _ = divider.divide_visiting(cells.intact, division, (_, _, padded) => {
    remainder = i32(padded >> divider.padding)
    for middle in [remainder - radius, remainder, remainder + radius] {
      near = Sieve(middle, [radius; lanes.count], division.column())
      passed =
        near.sift(near.prepare([division.dividend; lanes.count], [division.divisor; lanes.count]))
      is_passed = is_passed and passed == 0xffff
    }
  })

  is_passed
}

test "no remainder in the window is missed" (division: Division, size: u32, shift: u8) {
  expect passes_every_remainder(division, 0)
  expect passes_every_remainder(division, i32((size >> 5) >> (shift % 27)))
}

test "no remainder on the rim is missed" (suspect: Suspect, radius: u16) {
  expect passes_every_remainder(suspects.witness(suspect), i32(radius) * 64)
}

test "no remainder is missed at the ends of the range, or when a quotient is exact" {
  ends: List<Operand> = [
    0x80_0000, 0x80_0001, 0xa0_0000, 0xbf_ffff, 0xc0_0000, 0xff_fffe, 0xff_ffff,
  ]
  expect passes_every_remainder(Division { dividend: each(ends), divisor: each(ends) }, each(0, 1))
}

test "a narrow window rules out nearly everything" {
  var rng = random.new(1), passed = 0
  near = Sieve(each(-20 << 20, 20 << 20), [100; lanes.count], 0)
  for _ in 0..250 {
    var dividends: Operands = [0x80_0000; lanes.count], divisors = copy dividends
    for k in 0..lanes.count {
      dividends[k] = u32(rng.between(0x80_0000, 0xff_ffff))
      divisors[k] = u32(rng.between(0x80_0000, 0x87_ffff))
    }

    passed += near.sift(near.prepare(dividends, divisors)).count_ones()
  }

  expect passed < 4000 / 50
}
