// The chip under test, with its secret blank cells.
import random
import ./cells { Column, Table }
import ./divider { Division }
import ./suspects { Suspect }

pub const blank_count = 5

// The witness is a division that the chip gets wrong because of this blank.
pub data Fault { suspect: Suspect, witness: Division, is_fixed: Bool = false }

// No two faults share a column. A division keeps to one column, so no blank can hide behind
// another.
pub type Chip { pub readonly faults: List<Fault> }

pub fn Chip.make(edit rng: random.Rng) -> Chip {
  var order = suspects.all, faults = List<Fault>()
  rng.shuffle(edit order)
  for suspect in order {
    column = suspects.cell(suspect).column
    if faults.size < blank_count
        and not faults.any(fault => suspects.cell(fault.suspect).column == column) {
      faults.push(Fault { suspect, witness: suspects.witness(suspect) })
    }
  }

  faults.sort_by(fault => fault.suspect)
  Chip { faults }
}

pub fn Chip.blanks(self) -> List<Suspect> {
  @faults.filter(fault => not fault.is_fixed).map(fault => fault.suspect)
}

pub spec fn Chip.is_sound_in(self, column: Column) -> Bool {
  every fault in @faults {
    fault.is_fixed or suspects.cell(fault.suspect).column != column
  }
}

pub fn Chip.table(self) -> Table {
  claim every column: Column {
    if @is_sound_in(column) { result.is_intact_in(column) }
  }

  Table.with_blanks(@blanks().map(suspect => suspects.cell(suspect)))
}

// Writes the designed digit into a cell, and returns whether it was blank.
pub fn Chip.fix(edit self, suspect: Suspect) -> Bool {
  edit fault =
    @faults.first_where(fault => fault.suspect == suspect and not fault.is_fixed) else return false
  fault.is_fixed = true
  true
}
