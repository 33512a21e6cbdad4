// A hard game's jigs. Each day's limits the dividends that the bench takes, so that a division
// that was crafted for one game is seldom any use in another.
import ./divider { Operand }

// The two hex digits that a dividend has to begin with.
pub type Jig = u32 where 0x80 <= it <= 0xff

pub fn name(jig: Jig) -> Text { jig.hex(2).upper_ascii() }

pub fn fits(dividend: Operand, jig: Jig) -> Bool { dividend >> 16 == jig }

// This keeps no more of the seed than the first morning's jig shows.
pub type Schedule { start: Int } where 0 <= start < 128

pub fn Schedule.new(seed: u64) -> Schedule { Schedule { start: Int(seed % 128) } }

pub fn Schedule.on_day(self, day: Size) -> Jig { u32(128 + (@start + 45 * day) % 128) }
