import ./divider { Division }

test "the float quotient is never below the exact one, nor over four steps above it" (
  division: Division,
  is_negative: Bool,
) {
  divisor = as_float(division.divisor)
  dividend = as_float(division.dividend, if is_negative { 1 << 31 } else { 0 })
  (high, low) = quotient_words(dividend, divisor, 1.0 / divisor)
  scaled = i128(division.dividend) * (if is_negative { -1 } else { 1 }) * (1 << 42)
  rounded_up = Int(
    if is_negative {
      scaled / division.divisor
    } else {
      (scaled + division.divisor - 1) / division.divisor
    }
  )
  expect (Int(high) * 4096 + (low >> 20) - rounded_up).floor_mod(1 << 44) <= 4
}
