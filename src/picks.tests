fn listed(picks: Picks) -> List<Int> { picks.places[..picks.count].map(place => Int(place)) }

test "a selection has just the set bits' places, in order" (rounds: List<u16>) {
  block = rounds.first_items(most_rounds)
  var picks = Picks()
  picks.push(7)
  picks.select(block)
  expect listed(picks) == List
    .filled_by(16 * block.size, at => at)
    .filter(at => ((block[at / 16] >> (at % 16)) & 1) == 1)
}

test "a whole block can be selected" {
  var picks = Picks()
  picks.select([u16.max_value(); most_rounds])
  expect listed(picks) == List.filled_by(most_places, at => at)
}
