// The chip under test, with its secret blank cells.
import random
import ./cells { Cell, Column, Table }
import ./divider { Division }
import ./suspects { Suspect }

pub const blank_count = 5

// The witness is a division that the chip gets wrong because of this blank.
pub data Fault { suspect: Suspect, witness: Division, is_fixed: Bool = false }

// No two faults share a column. A division keeps to one column, so no blank can hide behind
// another.
pub type Chip { pub readonly faults: List<Fault> }
  claim @faults.size == blank_count
  claim are_in_different_columns(@faults)
  claim every fault in @faults { fault.witness == suspects.witness(fault.suspect) }

pub spec fn Fault.cell(self) -> Cell { suspects.cell(@suspect) }

spec fn are_in_different_columns(faults: [Fault]) -> Bool {
  every j in 0..faults.size {
    every i in 0..j { faults[i].cell().column != faults[j].cell().column }
  }
}

spec fn columns_of(faults: [Fault]) -> [Int] { faults.map(fault => fault.cell().column) }

pub spec fn Chip.is_blank(self, suspect: Suspect) -> Bool {
  any fault in @faults { fault.suspect == suspect and not fault.is_fixed }
}

pub spec fn Chip.was_fixed(self, suspect: Suspect) -> Bool {
  any fault in @faults { fault.suspect == suspect and fault.is_fixed }
}

pub spec fn Chip.has_blank_on_path(self, division: Division) -> Bool {
  any fault in @faults { not fault.is_fixed and division.crosses(fault.cell()) }
}

pub fn Chip.make(edit rng: random.Rng) -> Chip {
  claim every fault in result.faults { not fault.is_fixed }

  var order = suspects.all, faults = List<Fault>()
  rng.shuffle(edit order)
  for at, suspect in order {
    // A suspect is passed over only if its column is taken, or there are five already.
    invariant faults.size <= blank_count and are_in_different_columns(faults)
    invariant every fault in faults {
      fault.witness == suspects.witness(fault.suspect) and not fault.is_fixed
    }

    invariant faults.size == blank_count
      or every earlier in 0..at { columns_of(faults).has(suspects.cell(order[earlier]).column) }

    column = suspects.cell(suspect).column
    prove every fault in faults { columns_of(faults).has(fault.cell().column) }
    if faults.size < blank_count
        and not faults.any(fault => suspects.cell(fault.suspect).column == column) {
      spec before = faults
      faults.push(Fault { suspect, witness: suspects.witness(suspect) })
      prove columns_of(faults) == columns_of(before) + [column]
    }
  }

  // These five are in five columns, so fewer faults would have left room for one of them.
  prove every suspect in [0, 3, 6, 8, 9] { order.has(suspect) }
  prove faults.size == blank_count or every column in 0..5 { columns_of(faults).has(column) }
  prove faults.size == blank_count
  faults.sort_by(fault => fault.suspect)
  Chip { faults }
}

pub fn Chip.blanks(self) -> List<Suspect> {
  claim every suspect: Suspect { result.has(suspect) == @is_blank(suspect) }

  @faults.filter(fault => not fault.is_fixed).map(fault => fault.suspect)
}

pub spec fn Chip.is_sound_in(self, column: Column) -> Bool {
  every fault in @faults {
    fault.is_fixed or suspects.cell(fault.suspect).column != column
  }
}

pub fn Chip.table(self) -> Table {
  claim every column: Column {
    if @is_sound_in(column) { result.is_intact_in(column) }
  }

  claim every cell: Cell {
    result.digit(cell)
      == if any fault in @faults { not fault.is_fixed and fault.cell() == cell } {
        0
      } else {
        cell.designed_digit()
      }
  }

  blank_cells = @blanks().map(suspect => suspects.cell(suspect))
  prove every fault in @faults { fault.is_fixed or @blanks().has(fault.suspect) }
  prove every cell in blank_cells {
    any fault in @faults { not fault.is_fixed and fault.cell() == cell }
  }

  Table.with_blanks(blank_cells)
}

pub spec fn Chip.faults_after_fixing(self, suspect: Suspect) -> [Fault] {
  @faults.map(fault => Fault { ..fault, is_fixed: fault.is_fixed or fault.suspect == suspect })
}

// Writes the designed digit into a cell, and returns whether it was blank.
pub fn Chip.fix(edit self, suspect: Suspect) -> Bool {
  claim result == (old self).is_blank(suspect)
  claim every other: Suspect {
    @is_blank(other) == ((old self).is_blank(other) and other != suspect)
      and @was_fixed(other) == ((old self).was_fixed(other) or (result and other == suspect))
  }

  claim every at in 0..blank_count {
    before = (old @faults)[at]
    @faults[at] == Fault { ..before, is_fixed: before.is_fixed or before.suspect == suspect }
  }

  edit fault =
    @faults.first_where(fault => fault.suspect == suspect and not fault.is_fixed) else return false
  fault.is_fixed = true
  true
}

// The chip gets a division wrong exactly when its path has a blank.
pub proof fn only_a_blank_spoils(chip: Chip, division: Division) {
  spec (found, expected) = (divider.divide(chip.table(), division), divider.long_division(division))
  claim if chip.has_blank_on_path(division) {
    found.quotient != expected.quotient
  } else {
    found == expected
  }

  // Every suspect should hold 2 or -2, and reading 0 there loses more than can be made up.
  prove chip.table().has_only_outer_blanks()
  prove divider.reads_as_designed(chip.table(), division, divider.step_count)
    == not chip.has_blank_on_path(division)
}

// A witness goes wrong because of its own blank: until that's fixed, and no longer.
pub proof fn every_blank_can_be_exposed(chip: Chip, at: Int) {
  require 0 <= at < chip.faults.size

  spec fault = chip.faults[at]
  claim (divider.divide(chip.table(), fault.witness) == divider.long_division(fault.witness))
    == fault.is_fixed

  prove chip.has_blank_on_path(fault.witness) == not fault.is_fixed
  only_a_blank_spoils(chip, fault.witness)
}

// A failed division's error starts at a step that reads the blank.
pub proof fn error_points_to_blank(chip: Chip, division: Division, blank: Suspect) {
  spec (cell, found) = (suspects.cell(blank), divider.divide(chip.table(), division))
  spec error = found.quotient - divider.long_division(division).quotient

  require chip.is_blank(blank), division.crosses(cell)

  claim any at in 0..divider.step_count {
    division.cell_at(at) == cell and divider.error_starts_at(error, at)
  }

  suspects.is_far_out(blank)
  first = division.steps_before(cell, divider.step_count)
  prove every fault in chip.faults { fault.cell().column != cell.column or fault.cell() == cell }
  prove divider.reads_zero_at(chip.table(), division, first)
}
