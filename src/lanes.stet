// What the vector code shares. It runs sixteen climbs or customers side by side, one in each lane.
import random
import ./divider { Operand }

pub const count = 16

pub type Lane = Int where 0 <= it < count

// A word for each lane is one AVX-512 vector, or two of AVX2.
pub type Words = [u32; count]
pub type Operands = [Operand; count]

// Sixteen of `random.stream`'s generators. That library keeps its state private, so its algorithm,
// xoshiro256** seeded by SplitMix64, is repeated here. It promises never to change their numbers.
pub type Streams { a: [u64; count], b: [u64; count], c: [u64; count], d: [u64; count] }

// One generator's state.
pub spec data State { a: u64, b: u64, c: u64, d: u64 }

pub spec fn State.of(rng: random.Rng) -> State {
  (a, b, c, d) = rng.stand_in()
  State { a, b, c, d }
}

pub spec fn State.noise(self) -> u64 { (@b *% 5).rotate_left(7) *% 9 }

pub spec fn State.advanced(self) -> State {
  opaque

  State { a: @a ^ @d ^ @b, b: @b ^ @c ^ @a, c: @c ^ @a ^ (@b <<% 17), d: (@d ^ @b).rotate_left(45) }
}

// The state of the library's stream `index`, after some draws.
pub spec fn state_after(seed: u64, index: Index, draws: Int) -> State {
  opaque

  if draws <= 0 {
    State.of(random.stream(seed, index))
  } else {
    state_after(seed, index, draws - 1).advanced()
  }
}

pub type Index = Int where 0 <= it < 1 << 48

pub spec fn Streams.state(self, k: Lane) -> State {
  State { a: @a[k], b: @b[k], c: @c[k], d: @d[k] }
}

// Lane k gets the stream numbered `first + k * stride`.
pub inline fn Streams.new(seed: u64, first: Index, stride: u8 = 1) -> Streams {
  require first < 1 << 40
  claim every k: Lane { result.state(k) == state_after(seed, first + k * stride, 0) }

  var state = [[u64(0); count]; 4]
  for word in 0..4 {
    invariant every earlier in 0..word {
      every k: Lane {
        state[earlier][k] == seed_word(seed, first + k * stride, earlier)
      }
    }

    for k in 0..count {
      invariant every j in 0..k { state[word][j] == seed_word(seed, first + j * stride, word) }

      state[word][k] = seed_word(seed, first + k * stride, word)
    }
  }

  prove every k: Lane {
    State { a: state[0][k], b: state[1][k], c: state[2][k], d: state[3][k] }
      == state_after(seed, first + k * stride, 0)
  } by {
    seeded_alike(seed, first + k * stride)
  }

  Streams { a: state[0], b: state[1], c: state[2], d: state[3] }
}

inline fn seed_word(seed: u64, index: Index, word: Int) -> u64 {
  require 0 <= word < 4

  split_mix(seed +% (u64(index) *% 4 +% u64(word + 1)) *% 0x9e37_79b9_7f4a_7c15)
}

proof fn seeded_alike(seed: u64, index: Index) {
  claim state_after(seed, index, 0) == State {
    a: seed_word(seed, index, 0),
    b: seed_word(seed, index, 1),
    c: seed_word(seed, index, 2),
    d: seed_word(seed, index, 3),
  }

  unfold state_after(seed, index, 0)
}

inline fn split_mix(counter: u64) -> u64 {
  once = (counter ^ (counter >> 30)) *% 0xbf58_476d_1ce4_e5b9
  twice = (once ^ (once >> 27)) *% 0x94d0_49bb_1331_11eb
  twice ^ (twice >> 31)
}

// Returns 64 random bits for each lane.
pub inline fn Streams.next(edit self) -> [u64; count] {
  claim every k: Lane {
    result[k] == (old self).state(k).noise() and @state(k) == (old self).state(k).advanced()
  }

  var noise = [u64(0); count]
  for k in 0..count {
    invariant every j in 0..k {
      noise[j] == (old self).state(j).noise() and @state(j) == (old self).state(j).advanced()
    }

    (a, b, c, d) = (@a[k], @b[k], @c[k], @d[k])
    noise[k] = (b *% 5).rotate_left(7) *% 9
    @a[k] = a ^ d ^ b
    @b[k] = b ^ c ^ a
    @c[k] = c ^ a ^ (b <<% 17)
    @d[k] = (d ^ b).rotate_left(45)
  }

  noise
}

pub proof fn draws_once(seed: u64, index: Index, draws: Int) {
  require draws >= 0
  claim state_after(seed, index, draws + 1) == state_after(seed, index, draws).advanced()
}
