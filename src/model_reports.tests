import ./samples { corner, famous }
import ./suspects { Suspect }

// It's in the corner's column, and its first step is its nearest.
const far_from_corner = Division { dividend: 0xc0_0000, divisor: 0xb8_0000 }

test "a trace shows each step, and the suspects on the way" {
  lines = trace(famous, Notebook()).lines().map(line => "{line}")
  expect lines.size == 19
  expect lines[10]
    == "   9    3.9427 B8+31   2       ========------....------=======O       untested"
  expect lines[18] == "Quotient 0.6669102237, remainder 12230880."
}

test "a trace fits an 80-column terminal" (division: Division) {
  var notes = Notebook()
  notes.record_test(suspects.all, false)
  for shown in [division, famous] {
    expect trace(shown, notes).lines().all(line => line.size <= 80)
  }
}

test "a search lists one division for each set of open suspects" {
  approaches = [
    Approach { division: famous, gap: 0, step: 8 },
    Approach { division: famous, gap: 0, step: 8 },
    Approach { division: far_from_corner, gap: 19, step: 0 },
  ]
  var notes = Notebook()
  expect search_results(corner, shortlist(approaches, notes), notes) == """
        division         nearest to B8+31  open suspects @step
     1  800BF6 / BFFFFC  hit at step 9     B8+30@8 B8+31@9 B8+29@10
     2  C00000 / B80000  19 off at step 1  none

    """

  notes.record_test(suspects.crossed_by(famous), true)
  expect shortlist(approaches, notes).size == 1
}

test "a search that falls short says so" {
  short = [Approach { division: far_from_corner, gap: 19, step: 0 }]
  expect search_results(corner, short, Notebook()).contains("Try other patterns")
  expect search_results(Cell { column: 7, row: 40 }, short, Notebook()).contains("isn't a suspect")
}

test "the shortlist has the first six approaches whose open suspects differ" (
  aims: List<Suspect>,
  cleared: List<Suspect>,
) {
  var notes = Notebook()
  notes.record_test(cleared, true)
  approaches = aims.map(aim => Approach { division: suspects.witness(aim), gap: 0, step: aim })
  var expected = List<Approach>(), seen = Set<List<Suspect>>()
  for approach in approaches {
    open = notes.open_on_path(approach.division).sorted()
    if not seen.has(open) { expected.push(approach) }
    seen.add(open)
  }

  expect shortlist(approaches, notes)[..] == expected.first_items(6)
}

test "a search result that crosses five suspects fits an 80-column terminal" {
  busy = Division { dividend: 0xea_046c, divisor: 0xd7_ffee }
  approach = Approach { division: busy, gap: 0, step: 10 }
  expect search_results(Cell { column: 10, row: 35 }, [approach], Notebook()) == """
        division         nearest to D0+35  open suspects @step
     1  EA046C / D7FFEE  hit at step 11    D0-36@4 D0-37@5 D0+34@10 D0+35@11
                                           D0+33@12

    """
}
