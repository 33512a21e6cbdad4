import ./reference

test "an intact chip costs nothing" (seed: u64) {
  for outcome in simulate(cells.intact, seed, 1) {
    expect outcome
      == Outcome { market: outcome.market, divisions: 1000, wrong_answers: 0, refunded: 0 }
  }
}

test "just the customers whose divisions cross a blank are refunded" {
  blanks = ["80+19", "B8-33", "E8+37"].filter_map(name => cells.Cell.parse(name))
  outcomes = simulate(Table.with_blanks(blanks), 7, 12)
  for outcome in outcomes {
    crossings = List.filled_by(12, customer => {
      workload(outcome.market, customer, 7).count(division => {
        path = reference.trace(division)
        blanks.any(blank => path.crosses(blank))
      })
    })

    expect outcome.wrong_answers == crossings.sum()
    expect outcome.refunded == crossings.count(count => count > 0)
  }

  expect outcomes.any(outcome => 0 < outcome.refunded < 12)
  expect outcomes.any(outcome => outcome.wrong_answers > outcome.refunded)
}

test "any noise makes a division" (market: Market, noise: u64) { _ = market.division(noise) }

test "whole numbers are scaled until their top bit is set" {
  expect significand(1) == 0x80_0000 and significand(4_195_835) == 0x80_0bf6
  expect whole(0, 99) == significand(1) and whole(0xffff_ffff, 99) == significand(99)
  expect bruised(0, 99) == 0xff_fffe
}

test "a refund is paid for each customer" {
  expect Outcome { market: :shops, divisions: 9000, wrong_answers: 7, refunded: 3 }.cost() == 1500
}

test "the forecast is what the same customers would be refunded, scaled to a full market" {
  predicted = forecast(3, 2)
  for suspect in suspects.all {
    outcomes = simulate(Table.with_blanks([suspects.cell(suspect)]), 3, 2)
    expect predicted[suspect] == 500 * outcomes.sum(outcome => outcome.cost())
  }

  expect predicted.count(refunds => refunds > 0) > 10
}

test "a bruised number is the significand of one that's just short" (noise: u32, most: Whole) {
  expect bruised(noise, most) == significand(whole(noise, most) - 1 - (noise & 63))
}

test "the lanes count each customer's wrong answers, over more than one block" (
  blanks: List<Cell>,
  market: Market,
  first: u32,
  seed: u64,
) {
  chip = Table.with_blanks(blanks)
  group = Group { market, first }
  expect count_wrong(chip, group, seed, 131) == plain_count_wrong(chip, group, seed, 131)
}

test "each customer's result is listed under their own market and number" (market_size: u8) {
  results = for_each_customer(market_size, group => {
    var names = [(group.market, 0); lanes.count]
    for k in 0..lanes.count { names[k].1 = Int(group.first) + k }
    names
  })

  expect results
    == Market.all.map(market => List.filled_by(market_size, customer => (market, customer)))
}

test "the lanes find each customer's suspects" {
  set_time_limit(120s)
  group = Group { market: each(Market.all), first: 496 }
  visited = suspects_visited(group, 5, divisions_each)
  expect visited == plain_suspects_visited(group, 5, divisions_each)
  expect visited.any(bits => bits != 0)
}
