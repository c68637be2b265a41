import random
import ./samples

// Runs of either value, many of which are within a bit of two frames long.
fn draw_runs(edit rng: random.Rng, width: Int) -> List<Bool> {
  var values = List<Bool>(), value = rng.chance(0.5)
  for _ in 0..rng.below(30) {
    size = [2 * width + rng.between(-1, 1), rng.between(1, width), rng.between(1, 9 * width)]
    values.grow_by(size[rng.below(3)], value)
    value = not value
  }

  values
}

test "just the frames with a bit in a run of two frames or more are left out" (seed: u16) {
  var rng = random.new(seed)
  width = rng.between(1, 100)
  framing = Framing { width, offset: rng.below(width) }
  values = draw_runs(edit rng, width)
  expected = samples.silent_frames(values, width, framing.offset).keys()

  found = find(samples.to_bits(values), framing)
  expect found.gaps.flat_map(gap => gap.frames(framing, width).starts()) == expected
  expect found.frame_count(framing) == expected.size
  expect found.is_empty() == expected.is_empty()
}

test "a frame between zeros and ones is counted once" {
  recording = samples.to_bits(samples.from_digits("101" + "000000" + "111111" + "010"))
  expect find(recording, Framing { width: 3, offset: 1 }).gaps == [Stretch { start: 1, end: 16 }]
}

test "a look nearby agrees with a look at the whole recording" (seed: u16) {
  var rng = random.new(seed)
  width = rng.between(1, 100)
  values = draw_runs(edit rng, width)
  recording = samples.to_bits(values)
  offset = rng.below(width)
  expected = samples.silent_frames(values, width, offset)
  for start in offset..=values.size - width by width {
    expect touches(recording, Stretch { start, end: start + width }, width) == expected.has(start)
  }
}

test "a locked frame is silent even if most of its run is outside the lock" {
  var values = List.filled_by(100, at => at % 2 == 0)
  samples.mute(edit values, 22, 21, true)
  locks = [Stretch { start: 3, end: 23 }, Stretch { start: 36, end: 61 }]
  expect find_in(samples.to_bits(values), locks, 5).gaps.map(gap => Int(gap.start)) == [18, 36, 41]
}
