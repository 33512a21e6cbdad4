test "every refusal is one line that fits an 80-column terminal" (refusal: Refusal) {
  // The log has fifteen tests at most.
  if refusal is :unprobed(number) and not 1 <= number <= 15 { return }
  text = reply(refusal)
  expect text.find('\n') == text.size - 1 and text.size <= 81
}
