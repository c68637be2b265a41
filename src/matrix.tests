import random
import ./samples

test "a folded matrix has each row's bits, and zeros below the last row" (seed: u8) {
  var rng = random.new(seed), starts = List<Int>()
  values = samples.noise(seed, 300)
  column_count = rng.below(140)
  for _ in 0..rng.below(140) { starts.push(rng.below(values.size - column_count + 1)) }

  folded = fold(samples.to_bits(values), starts, column_count)
  for index in 0..column_count {
    var expected = List.filled(starts.size.ceil_div(64), u64(0))
    for row, start in starts {
      if values[start + index] { expected[row / 64] |= u64(1) << (row % 64) }
    }

    expect folded.column(index) == expected
    expect count_ones(expected) == starts.count(start => values[start + index])
  }
}
