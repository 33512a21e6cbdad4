// A list of the places in a block that a vector test picked out, so that slower code sees only
// those.
import ./lanes

// A block has this many rounds at most, and a round has a place for each lane.
pub const most_rounds = 128
pub const most_places = most_rounds * lanes.count

// Picks are read back two vectors at a time, which hide each other's latency.
pub const batch_size = 2 * lanes.count

// Sixteen times a round, plus a lane.
pub type Place = u16 where it < most_places

pub inline fn lane_of(place: Place) -> lanes.Lane { Int(u32(place) & 15) }

// The places beyond `count` are left over from before. They fill out the last batch.
pub type Picks {
  pub readonly places: [Place; most_places + batch_size] = [0; most_places + batch_size],
  pub readonly count: Size = 0,
}

pub inline fn Picks.new() -> Picks { Picks {} }

pub inline fn Picks.clear(edit self) { @count = 0 }

pub inline fn Picks.push(edit self, place: Place) {
  @places[@count] = place
  @count += 1
}

// Replaces the list with the places whose bits are set, given a mask for each round. It takes no
// branch on a bit, since those can't be predicted.
pub inline fn Picks.select(edit self, rounds: [u16]) {
  require rounds.size <= most_rounds

  var count = 0
  for round, mask in rounds {
    for half in 0..2 {
      byte = u8.wrap(mask >> (8 * half))
      first = u16(round * lanes.count + 8 * half)
      for k in 0..8 { @places[count + k] = first + set_bits[byte][k] }
      count += byte.count_ones()
    }
  }

  @count = count
}

type Bit = u16 where it < 8

// For each byte, the positions of its ones, and then zeros.
const set_bits: [[Bit; 8]; 256] = list_set_bits()

fn list_set_bits() -> [[Bit; 8]; 256] {
  var lists: [[Bit; 8]; 256] = [[0; 8]; 256]
  for byte in 0..256 {
    var count = 0
    for bit in 0..8 {
      if ((byte >> bit) & 1) == 1 {
        lists[byte][count] = u16(bit)
        count += 1
      }
    }
  }

  lists
}
