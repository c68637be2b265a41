import random

test "the sample shows every bit of a count that changes in the searched frames" (seed: u16) {
  var rng = random.new(seed)
  (frame_count, first) = (15 * 64 * rng.between(16, 200), [0, rng.below(1 << 20)][rng.below(2)])
  share = split.share(Bits.zeros(frame_count), :searched)
  all = share.frames(Framing { width: 1, offset: 0 }, frames_reached).flat_map(run => run.starts())
  expect changing_bits(sample_starts(share, 1), first) == changing_bits(all, first)
}

// Marks the bits of a count that differ between these frames.
fn changing_bits(frames: [Int], first: Int) -> u64 {
  var marks = u64(0)
  for frame in frames { marks |= u64(first + frame) ^ u64(first) }
  marks
}
