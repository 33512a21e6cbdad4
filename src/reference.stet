// The reference model: a divider whose table is intact. It knows nothing of the chip under test.
import ./cells { Cell }
import ./divider { Answer, Division }

// The remainder is the exact one, which the divider itself never adds up.
pub data Step { cell: Cell, remainder: F64 }

spec fn Step.is_on_path(self, division: Division, at: Int) -> Bool {
  @cell == division.cell_at(at)
    and identical(@remainder, F64(division.remainder_at(at)) / F64(divider.one))
}

pub data Trace { steps: List<Step>, answer: Answer }

pub fn trace(division: Division) -> Trace {
  claim divider.is_right(division, result.answer)
  claim result.steps.size == divider.step_count
  claim every at, step in result.steps { step.is_on_path(division, at) }

  proof divider.intact_keeps_to_path(division)
  var steps = List<Step>()
  answer = divider.divide_visiting(cells.intact, division, (at, row, remainder) => {
    cell = Cell { column: division.column(), row }
    steps.push(Step { cell, remainder: F64(remainder) / F64(divider.one) })
  })

  Trace { steps, answer }
}

pub fn Trace.crosses(self, cell: Cell) -> Bool { @steps.any(step => step.cell == cell) }
