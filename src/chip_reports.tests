import random
import ./cells { Table }
import ./customers { Outcome }
import ./game { Game }
import ./reference
import ./samples { corner, famous }

fn tested_on(table_under_test: Table, division: Division) -> BenchTest {
  BenchTest {
    day: 1,
    division,
    found: divider.divide(table_under_test, division),
    expected: divider.long_division(division),
    crossed: suspects.crossed_by(division),
  }
}

test "a pass lists what it cleared" {
  expect bench(tested_on(cells.intact, famous))
    == "PASS  800BF6 / BFFFFC = 0.6669102237\nCleared: B8+30@8 B8+31@9 B8+29@10\n"
}

test "a pass points to no cell" {
  expect tested_on(cells.intact, famous).cell_at_error() is none
}

test "a failure lines up the error with the steps" {
  flawed = Table.with_blanks([corner])
  expect bench(tested_on(flawed, famous)) == """
    FAIL  800BF6 / BFFFFC
                   quotient       in base four, a digit for each step   remainder
    long division  0.6669102237   0 2 2 2 2 2 3 2 2 2 2 0 0 3 2 0        12230880
    the chip       0.6668695342   0 2 2 2 2 2 3 1 3 3 3 1 2 0 3 2         3667512
    error                         0 0 0 0 0 0 0 0 2 2 2 2 2 2 2 2
    step                          1       5       9       13
    One of these is blank. Fix the one that was read where the error starts:
      B8+30@8 B8+31@9 B8+29@10

    """
}

test "the error starts at the step that first reads the blank, as the report says" {
  var rng = random.new(1), steps_seen = Set<Int>()
  for suspect in suspects.all {
    blank = suspects.cell(suspect)
    flawed = Table.with_blanks([blank])
    near = suspects.witness(suspect)
    for bits in 0..2000 {
      division = Division {
        dividend: near.dividend ^ u32(rng.below(2 << (bits % 23))),
        divisor: near.divisor ^ u32(rng.below(256)),
      }

      step = reference.trace(division).steps.find_where(each_step => each_step.cell == blank)
        else continue
      error = divider.divide(flawed, division).quotient - divider.long_division(division).quotient
      expect error.abs().to_radix(4).size == 16 - step
      expect tested_on(flawed, division).cell_at_error() == blank
      steps_seen.add(step)
    }
  }

  // The remainder takes two steps to climb to the rim, and the sample has every step after those.
  expect steps_seen.keys().sorted() == List.filled_by(14, at => at + 2)
}

test "the ending reveals each blank, and its accounts add up" {
  var shipped = Game(1).ship(0)
  shipped.exposures[0].fault.is_fixed = true
  shipped.fixes = 2
  shipped.outcomes = [
    Outcome { market: :labs, divisions: 1_000_000, wrong_answers: 1234, refunded: 700 },
  ]
  report = ending(shipped)
  for line in [
    "98+22  fixed   BA27F7 / 9FC1B3             1.1558587821  1.1652480634",
    "A0-29  MISSED  E00000 / A7FFFF             1.5238096621  1.3333334541",
    "laboratories      1,000,000    1,234       700   $1,400,000",
    "4 days early                $800,000",
    "2 fixes                    -$200,000",
    "Recall: 4 new masks      -$2,000,000",
    "Recall: refunds          -$1,400,000",
    "Profit                    $7,200,000",
  ] {
    expect report.lines().has(line)
  }

  for launch.Exposure { fault, .. } in shipped.exposures {
    expect report.contains(words.operands(fault.witness))
  }
}
