// What the vector code shares. It runs sixteen climbs or customers side by side, one in each lane.
import ./divider { Operand }

pub const count = 16

pub type Lane = Int where 0 <= it < count

// A word for each lane is one AVX-512 vector, or two of AVX2.
pub type Words = [u32; count]
pub type Operands = [Operand; count]

// Sixteen of `random.stream`'s generators. That library keeps its state private, so its algorithm,
// xoshiro256** seeded by SplitMix64, is repeated here. It promises never to change their numbers.
pub type Streams { a: [u64; count], b: [u64; count], c: [u64; count], d: [u64; count] }

// Lane k gets the stream numbered `first + k * stride`.
pub inline fn Streams.new(seed: u64, first: Int, stride: Int = 1) -> Streams {
  var state = [[u64(0); count]; 4]
  for word in 0..4 {
    for k in 0..count {
      position = u64.wrap(first + k * stride) *% 4 +% u64(word + 1)
      state[word][k] = split_mix(seed +% position *% 0x9e37_79b9_7f4a_7c15)
    }
  }

  Streams { a: state[0], b: state[1], c: state[2], d: state[3] }
}

inline fn split_mix(counter: u64) -> u64 {
  once = (counter ^ (counter >> 30)) *% 0xbf58_476d_1ce4_e5b9
  twice = (once ^ (once >> 27)) *% 0x94d0_49bb_1331_11eb
  twice ^ (twice >> 31)
}

// Returns 64 random bits for each lane.
pub inline fn Streams.next(edit self) -> [u64; count] {
  var noise = [u64(0); count]
  for k in 0..count {
    (a, b, c, d) = (@a[k], @b[k], @c[k], @d[k])
    noise[k] = (b *% 5).rotate_left(7) *% 9
    @a[k] = a ^ (d ^ b)
    @b[k] = b ^ c ^ a
    @c[k] = c ^ a ^ (b <<% 17)
    @d[k] = (d ^ b).rotate_left(45)
  }

  noise
}
