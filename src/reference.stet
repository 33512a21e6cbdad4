// The reference model: a divider whose table is intact. It knows nothing of the chip under test.
import ./cells { Cell }
import ./divider { Answer, Division }

// The remainder is the exact one, which the divider itself never adds up.
pub data Step { cell: Cell, remainder: F64 }

pub data Trace { steps: List<Step>, answer: Answer }

pub fn trace(division: Division) -> Trace {
  claim divider.is_right(division, result.answer)

  var steps = List<Step>()
  answer = divider.divide_visiting(cells.intact, division, (_, row, remainder) => {
    cell = Cell { column: division.column(), row }
    steps.push(Step { cell, remainder: F64(remainder) / F64(divider.one) })
  })

  Trace { steps, answer }
}

pub fn Trace.crosses(self, cell: Cell) -> Bool { @steps.any(step => step.cell == cell) }
