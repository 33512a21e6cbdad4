// Why the vector lanes see the same divisions as each customer's workload has.
part of customers

spec fn Customer.stream(self) -> lanes.Index { stream_of(@market, @number) }

spec fn Customer.state_after(self, draws: Int) -> lanes.State {
  lanes.state_after(@seed, @stream(), draws)
}

spec fn Group.customer(self, lane: Lane, seed: u64) -> Customer {
  Customer { market: @market, number: @first + lane, seed }
}

spec fn Group.has_drawn(self, seed: u64, streams: Streams, draws: Int) -> Bool {
  every k: Lane { streams.state(k) == @customer(k, seed).state_after(draws) }
}

// Whether the block's first rounds have the customers' divisions, starting from number `done`.
spec fn Group.is_in(self, block: Block, seed: u64, done: Int, rounds: Int) -> Bool {
  require 0 <= rounds <= picks.most_rounds

  every place in 0..rounds * lanes.count {
    block.division_at(place)
      == @customer(place % lanes.count, seed).division(done + place / lanes.count)
  }
}

proof fn round_is_added(
  group: Group,
  before: Block,
  after: Block,
  seed: u64,
  done: Int,
  round: Int,
) {
  require 0 <= round < picks.most_rounds, group.is_in(before, seed, done, round)
  require every place in 0..round * lanes.count {
    after.division_at(place) == before.division_at(place)
  }

  require every k: Lane {
    after.division_at(round * lanes.count + k) == group.customer(k, seed).division(done + round)
  }

  claim group.is_in(after, seed, done, round + 1)

  prove every place in round * lanes.count..(round + 1) * lanes.count {
    after.division_at(place)
      == group.customer(place % lanes.count, seed).division(done + place / lanes.count)
  } by {
    prove place / lanes.count == round and place == round * lanes.count + place % lanes.count
  }
}

// How many of a lane's places are below `end`.
spec fn rounds_below(lane: Lane, end: Int) -> Int { (end + lanes.count - 1 - lane) / lanes.count }

proof fn block_adds_up(
  chip: Table,
  group: Group,
  seed: u64,
  block: Block,
  done: Int,
  rounds: Int,
  lane: Lane,
) {
  spec customer = group.customer(lane, seed)

  require done >= 0, 0 <= rounds <= picks.most_rounds, group.is_in(block, seed, done, rounds)

  claim customer.wrong_answers(chip, done + rounds)
    == customer.wrong_answers(chip, done) + block.wrong_before(chip, lane, rounds * lanes.count)

  prove every end in 0..rounds * lanes.count + 1 {
    customer.wrong_answers(chip, done + rounds_below(lane, end))
      == customer.wrong_answers(chip, done) + block.wrong_before(chip, lane, end)
  }

  prove rounds_below(lane, rounds * lanes.count) == rounds
}

proof fn workload_adds_up(chip: Table, customer: Customer, divisions: [Division]) {
  require every at, division in divisions { division == customer.division(at) }
  claim divisions.count(
    division => divider.divide(chip, division) != divider.long_division(division)
  ) == customer.wrong_answers(chip, divisions.size)

  if divisions.size > 0 {
    workload_adds_up(chip, customer, divisions[..divisions.size - 1])
  }
}
