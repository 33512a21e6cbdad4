// Divisions and cells that the tests of several modules use.
import ./cells { Cell }
import ./divider { Division }

// The significands of 4195835 and 3145727, which the Pentium got wrong. At its ninth step, this
// reads `corner`.
pub const famous = Division { dividend: 0x80_0bf6, divisor: 0xbf_fffc }

// B8+31, the outermost suspect in its column's positive half.
pub const corner = Cell { column: 7, row: 31 }

// One and a half over one. It crosses no suspect, so every chip gets it right.
pub const harmless = Division { dividend: 0xc0_0000, divisor: 0x80_0000 }
