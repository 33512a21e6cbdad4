// A list of the places in a block that a vector test picked out, so that slower code sees only
// those.
part proofs/picks

import ./lanes

// A block has this many rounds at most, and a round has a place for each lane.
pub const most_rounds = 128
pub const most_places = most_rounds * lanes.count

// Picks are read back two vectors at a time, which hide each other's latency.
pub const batch_size = 2 * lanes.count

// Sixteen times a round, plus a lane.
pub type Place = u16 where it < most_places

pub inline fn lane_of(place: Place) -> lanes.Lane { Int(u32(place) & 15) }

// How many of a lane's places are below `end`.
pub spec fn rounds_below(lane: lanes.Lane, end: Int) -> Int {
  (end + lanes.count - 1 - lane) / lanes.count
}

// The places beyond `count` are left over from before. They fill out the last batch.
pub type Picks {
  pub readonly places: [Place; most_places + batch_size] = [0; most_places + batch_size],
  pub readonly count: Size = 0,
}

pub spec fn Picks.has(self, place: Int) -> Bool {
  any at in 0..min(@count, most_places) { @places[at] == place }
}

pub spec fn Picks.are_in_order(self) -> Bool {
  @count <= most_places and every later in 0..@count {
    every at in 0..later { @places[at] < @places[later] }
  }
}

pub spec fn is_set(rounds: [u16], place: Int) -> Bool {
  opaque

  0 <= place < rounds.size * lanes.count
    and has_bit(rounds[place / lanes.count], place % lanes.count)
}

pub inline fn Picks.new() -> Picks { Picks {} }

pub inline fn Picks.clear(edit self) { @count = 0 }

pub inline fn Picks.push(edit self, place: Place) {
  @places[@count] = place
  @count += 1
}

// Replaces the list with the places whose bits are set, given a mask for each round. It takes no
// branch on a bit, since those can't be predicted.
pub inline fn Picks.select(edit self, rounds: [u16]) {
  require rounds.size <= most_rounds
  claim @are_in_order() and @count <= rounds.size * lanes.count
  claim every at in 0..@count { is_set(rounds, @places[at]) }
  claim every place in 0..most_places {
    if is_set(rounds, place) { @has(place) }
  }

  var count = 0
  for round, mask in rounds {
    for half in 0..2 {
      byte = u8.wrap(mask >> (8 * half))
      first = u16(round * lanes.count + 8 * half)
      spec before = @places
      for k in 0..8 { @places[count + k] = first + set_bits.of[byte][k] }

      proof byte_is_listed(before, @places, count, rounds, round, half)
      count += byte.count_ones()
    }
  }

  @count = count
}

type Bit = u16 where it < 8

// For each byte, the positions of its ones, and then zeros.
type BitLists { of: [[Bit; 8]; 256] }
  claim every byte: u8 { lists_ones(@of[byte], byte) }

const set_bits = list_set_bits()

fn list_set_bits() -> BitLists {
  var lists: [[Bit; 8]; 256] = [[0; 8]; 256]
  for byte in 0..256 { lists[byte] = ones_of(u8(byte)) }

  BitLists { of: lists }
}

fn ones_of(byte: u8) -> [Bit; 8] {
  claim lists_ones(result, byte)

  var ones: [Bit; 8] = [0; 8], count = 0
  for bit in 0..8 {
    invariant count == (Int(byte) & ((1 << bit) - 1)).count_ones() and 0 <= count <= bit
    invariant every k in 0..count { ones[k] < bit and has_bit(byte, ones[k]) }
    invariant every k in 0..count {
      every j in 0..k { ones[j] < ones[k] }
    }

    invariant every lower in 0..bit {
      if has_bit(byte, lower) {
        any k in 0..count { ones[k] == lower }
      }
    }

    if ((byte >> bit) & 1) == 1 {
      ones[count] = u16(bit)
      count += 1
    }
  }

  ones
}
