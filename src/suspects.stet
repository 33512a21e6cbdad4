// The seldom-visited cells, which are the only ones that may have been left blank.
import ./cells { Cell, Column, Row }
import ./divider { Division, Operand }
import ./reference

pub const count = 50

pub type Suspect = Int where 0 <= it < count

type Entry { cell: Cell, witness: Division }
  claim @witness.crosses(@cell)
  claim @cell.designed_digit().abs() == 2
  claim @cell.is_far_out()

// This only runs in the build, so a suspect that couldn't be exposed is a compile error.
fn entry(column: Column, row: Row, dividend: Operand, divisor: Operand) -> Entry {
  (place, division) = (Cell { column, row }, Division { dividend, divisor })
  if not reference.trace(division).crosses(place) { panic("a witness must cross its suspect") }
  if place.designed_digit().abs() != 2 { panic("a suspect must hold 2 or -2") }
  if not place.is_far_out() { panic("a suspect must be at twice the divisor or beyond") }
  Entry { cell: place, witness: division }
}

// Cells on the rim of the table that fewer than one random division in 2,000 visits. Cells that
// the search can't reach are left out, since a blank there couldn't be exposed. Each witness was
// found by the search.
const entries: [Entry; count] = [
  entry(0, 20, 0xba_0668, 0x87_e167),
  entry(0, 19, 0xea_7812, 0x87_fb4d),
  entry(0, -22, 0x94_96d8, 0x87_abe0),
  entry(1, 23, 0xc2_ffdf, 0x8f_ffee),
  entry(1, 22, 0xa9_e692, 0x8f_c157),
  entry(1, -25, 0xc0_0000, 0x8f_ffff),
  entry(2, 22, 0xd7_1f20, 0x97_f400),
  entry(2, 21, 0xf7_fd43, 0x97_01e9),
  entry(3, 22, 0xba_27f7, 0x9f_c1b3),
  entry(4, 27, 0xed_fff7, 0xa7_fffe),
  entry(4, 26, 0xed_ee18, 0xa7_fea5),
  entry(4, 25, 0xed_2fa6, 0xa7_c590),
  entry(4, -29, 0xe0_0000, 0xa7_ffff),
  entry(5, 26, 0xf0_e7b6, 0xaf_f9e7),
  entry(6, 28, 0xfa_67ff, 0xb6_e000),
  entry(6, 27, 0xdc_bfff, 0xb4_0000),
  entry(6, -30, 0xc8_e28c, 0xb7_e870),
  entry(7, 31, 0xa3_fff3, 0xbf_fff3),
  entry(7, 30, 0xdf_a651, 0xbf_c046),
  entry(7, 29, 0x8b_33b0, 0xbf_9100),
  entry(7, -32, 0xce_604d, 0xbd_e6a4),
  entry(7, -33, 0xd0_0000, 0xbf_ffff),
  entry(8, 30, 0xe8_e600, 0xc7_c000),
  entry(8, 29, 0x84_3811, 0xc7_8ce8),
  entry(8, -32, 0xd9_38d4, 0xc7_f9a0),
  entry(9, 30, 0x8d_ad52, 0xcf_fc03),
  entry(9, 29, 0x95_fca5, 0xcf_40f0),
  entry(9, -32, 0xe2_364f, 0xcd_c50c),
  entry(10, 35, 0xfb_ffd3, 0xd7_ffe0),
  entry(10, 34, 0x82_5bff, 0xd7_cb00),
  entry(10, 33, 0x8f_66e7, 0xd7_d7d8),
  entry(10, -36, 0xe9_563f, 0xd7_3038),
  entry(10, -37, 0xea_0000, 0xd7_ffff),
  entry(11, 34, 0x98_a66d, 0xdf_f1c0),
  entry(11, 33, 0xc7_fe5a, 0xde_029e),
  entry(11, -36, 0xf4_dd50, 0xdf_e440),
  entry(12, 36, 0x9c_cfff, 0xe5_f800),
  entry(12, 35, 0xa6_f51e, 0xe5_c1a0),
  entry(12, -38, 0xfc_b965, 0xe7_c784),
  entry(13, 39, 0x9f_fff3, 0xef_fff8),
  entry(13, 38, 0x9f_7e79, 0xef_c120),
  entry(13, 37, 0xae_3717, 0xef_95f3),
  entry(13, -40, 0xf4_a28d, 0xef_6bd0),
  entry(13, -41, 0xf4_c000, 0xef_bfff),
  entry(14, 38, 0xc4_1d72, 0xf7_c500),
  entry(14, 37, 0xa4_7858, 0xf7_f3c0),
  entry(14, -40, 0xbe_c4a5, 0xf7_4da0),
  entry(15, 38, 0xb9_7b6d, 0xff_c01d),
  entry(15, 37, 0xa9_773b, 0xff_f1f8),
  entry(15, -40, 0xc4_c852, 0xfe_31a0),
]

pub const all: List<Suspect> = List.filled_by(count, suspect => suspect)

claim all.size == count and every suspect: Suspect { all[suspect] == suspect }

pub fn cell(suspect: Suspect) -> Cell { entries[suspect].cell }

// A division that goes wrong if this is the one blank cell in its column.
pub fn witness(suspect: Suspect) -> Division { entries[suspect].witness }

pub proof fn can_be_exposed(suspect: Suspect) {
  claim witness(suspect).crosses(cell(suspect))
  claim cell(suspect).designed_digit().abs() == 2
}

pub proof fn is_far_out(suspect: Suspect) { claim cell(suspect).is_far_out() }

// A cell's suspect, or `count` if it isn't one.
type Number = u8 where it <= count

type Numbering { grid: [[Number; 128]; cells.column_count] }
  claim every place: Cell {
    every suspect: Suspect {
      (@grid[place.column][place.row + 64] == suspect) == (cell(suspect) == place)
    }
  }

const numbers = number_cells()

fn number_cells() -> Numbering {
  var grid: [[Number; 128]; cells.column_count] = [[count; 128]; cells.column_count]
  for suspect in 0..count {
    invariant every place: Cell {
      every other: Suspect {
        (grid[place.column][place.row + 64] == other) == (other < suspect and cell(other) == place)
      }
    }

    edit number = grid[cell(suspect).column][cell(suspect).row + 64]
    if number != count { panic("two suspects can't share a cell") }
    number = u8(suspect)
  }

  Numbering { grid }
}

pub fn at(place: Cell) -> Suspect? {
  claim every suspect: Suspect { (result == suspect) == (cell(suspect) == place) }

  Suspect.of(numbers.grid[place.column][place.row + 64])
}

// Has bit s set if the cell is suspect s, and is otherwise 0. It takes no branch.
pub inline fn bit_at(place: Cell) -> u64 {
  claim result == if at(place) is some(suspect) { u64(1) <<% suspect } else { 0 }

  (u64(1) << numbers.grid[place.column][place.row + 64]) & ((1 << count) - 1)
}

pub fn in_column(column: Column) -> List<Suspect> {
  claim every suspect: Suspect { result.has(suspect) == (cell(suspect).column == column) }

  var found = List<Suspect>()
  for suspect in 0..count {
    if cell(suspect).column == column { found.push(suspect) }
  }

  found
}

// The suspects that an intact divider visits, in the order that it first reaches them.
pub fn crossed_by(division: Division) -> List<Suspect> {
  claim every suspect: Suspect { result.has(suspect) == division.crosses(cell(suspect)) }

  proof divider.intact_keeps_to_path(division)
  var crossed = List<Suspect>()
  _ = divider.divide_visiting(cells.intact, division, (step, row, _) => {
    invariant every suspect: Suspect {
      crossed.has(suspect) == any earlier in 0..step { division.cell_at(earlier) == cell(suspect) }
    }

    if at(Cell { column: division.column(), row }) is some(suspect) { crossed.push_unique(suspect) }
  })

  crossed
}
