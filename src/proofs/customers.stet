// Why the vector lanes see the same divisions as each customer's workload has.
part of customers

spec fn Customer.stream(self) -> lanes.Index { stream_of(@market, @number) }

spec fn Customer.state_after(self, draws: Int) -> lanes.State {
  lanes.state_after(@seed, @stream(), draws)
}

spec fn Group.customer(self, lane: Lane, seed: u64) -> Customer {
  Customer { market: @market, number: @first + lane, seed }
}

spec fn Group.has_drawn(self, seed: u64, streams: Streams, draws: Int) -> Bool {
  every k: Lane { streams.state(k) == @customer(k, seed).state_after(draws) }
}

// Whether the block's first rounds have the customers' divisions, starting from number `done`.
spec fn Group.is_in(self, block: DivisionBlock, seed: u64, done: Int, rounds: Int) -> Bool {
  require 0 <= rounds <= picks.most_rounds

  every place in 0..rounds * lanes.count {
    block.division_at(place)
      == @customer(place % lanes.count, seed).division(done + place / lanes.count)
  }
}

proof fn block_adds_up(
  chip: Table,
  group: Group,
  seed: u64,
  block: DivisionBlock,
  done: Int,
  rounds: Int,
  lane: Lane,
) {
  spec customer = group.customer(lane, seed)

  require done >= 0, 0 <= rounds <= picks.most_rounds, group.is_in(block, seed, done, rounds)

  claim customer.wrong_answers(chip, done + rounds)
    == customer.wrong_answers(chip, done) + block.wrong_before(chip, lane, rounds * lanes.count)

  prove every end in 0..rounds * lanes.count + 1 {
    customer.wrong_answers(chip, done + picks.rounds_below(lane, end))
      == customer.wrong_answers(chip, done) + block.wrong_before(chip, lane, end)
  }
}

// Whether each lane has its suspects up to the place `end`, in the block that follows `done`
// rounds.
spec fn Group.has_visited(
  self,
  seed: u64,
  visited: [u64; lanes.count],
  done: Int,
  end: Int,
) -> Bool {
  every k: Lane {
    visited[k] == @customer(k, seed).suspect_bits(done + picks.rounds_below(k, end))
  }
}

proof fn stray_is_added(
  group: Group,
  seed: u64,
  block: DivisionBlock,
  before: [u64; lanes.count],
  after: [u64; lanes.count],
  done: Int,
  rounds: Int,
  place: Int,
) {
  spec lane = place % lanes.count

  require done >= 0,
    0 <= place < rounds * lanes.count <= picks.most_places,
    group.is_in(block, seed, done, rounds)
  require group.has_visited(seed, before, done, place)
  require after[lane] == before[lane] | path_bits(block.division_at(place), divider.step_count)
  require every k: Lane { k == lane or after[k] == before[k] }

  claim group.has_visited(seed, after, done, place + 1)
}

proof fn kept_has_no_bits(division: Division, steps: Int) {
  require unsuspected.bands.keep(division), 0 <= steps <= divider.step_count
  claim path_bits(division, steps) == 0

  if steps > 0 { kept_has_no_bits(division, steps - 1) }
}

proof fn kept_visit_nothing(
  group: Group,
  seed: u64,
  block: DivisionBlock,
  visited: [u64; lanes.count],
  done: Int,
  rounds: Int,
  from: Int,
  to: Int,
) {
  require done >= 0,
    0 <= from <= to <= rounds * lanes.count <= picks.most_places,
    group.is_in(block, seed, done, rounds)
  require group.has_visited(seed, visited, done, from)
  require every place in from..to { unsuspected.bands.keep(block.division_at(place)) }
  claim group.has_visited(seed, visited, done, to)
  decreases to - from

  if from < to {
    kept_visit_nothing(group, seed, block, visited, done, rounds, from, to - 1)
    kept_has_no_bits(block.division_at(to - 1), divider.step_count)
    stray_is_added(group, seed, block, visited, visited, done, rounds, to - 1)
  }
}

proof fn intact_is_never_wrong(chip: Table, size: Int) {
  require every column: Column { chip.is_intact_in(column) }
  claim every customer: Customer { customer.wrong_answers(chip, size) == 0 }
  decreases max(size, 0)

  if size > 0 { intact_is_never_wrong(chip, size - 1) }
}
