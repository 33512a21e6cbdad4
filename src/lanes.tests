import random

test "each lane has the library's stream of its number" (seed: u64, first: u32, stride: u8) {
  var streams = Streams(seed, first, stride)
  drawn = List.filled_by(8, _ => streams.next())
  for k in 0..count {
    var rng = random.stream(seed, Int(first) + k * stride)
    expect drawn.map(noise => noise[k]) == List.filled_by(8, _ => rng.next())
  }
}
