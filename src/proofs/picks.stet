// Why a selection has each set bit's place once, in order.
part of picks

spec fn lists_ones(ones: [Bit; 8], byte: u8) -> Bool {
  (every k in 0..byte.count_ones() { has_bit(byte, ones[k]) })
    and (every k in 0..byte.count_ones() {
      every j in 0..k { ones[j] < ones[k] }
    })
    and every bit in 0..8 {
      if has_bit(byte, bit) {
        any k in 0..byte.count_ones() { ones[k] == bit }
      }
    }
}

type Places = [Place; most_places + batch_size]

// Whether the first `count` places are those below `end` whose bits are set.
spec fn lists_bits(places: Places, count: Int, rounds: [u16], end: Int) -> Bool {
  0 <= count <= end <= most_places
    and (every at in 0..count { places[at] < end and is_set(rounds, places[at]) })
    and (every later in 0..count {
      every at in 0..later { places[at] < places[later] }
    })
    and every place in 0..end {
      if is_set(rounds, place) {
        any at in 0..count { places[at] == place }
      }
    }
}

proof fn byte_is_listed(
  before: Places,
  after: Places,
  count: Int,
  rounds: [u16],
  round: Int,
  half: Int,
) {
  spec first = round * lanes.count + 8 * half
  spec byte = u8.wrap(rounds[round] >> (8 * half))

  require 0 <= round < rounds.size <= most_rounds, 0 <= half < 2
  require lists_bits(before, count, rounds, first)
  require every at in 0..count { after[at] == before[at] }
  require every at in count..count + 8 { after[at] == first + set_bits.of[byte][at - count] }

  claim lists_bits(after, count + byte.count_ones(), rounds, first + 8)

  ones = set_bits.of[byte]
  prove lists_ones(ones, byte)
  prove every place in first..first + 8 {
    if is_set(rounds, place) {
      any at in 0..count + byte.count_ones() { after[at] == place }
    }
  }
}
