import random
import ./samples

fn held_out_tally(values: [Bool], framing: Framing, equation: Equation) -> Tally {
  tally_all(split.share(samples.to_bits(values), :held_out), framing, [equation])[0]
}

fn expect_exact(values: [Bool], framing: Framing, equation: Equation) {
  counted = held_out_tally(values, framing, equation)
  expect (counted.passes, counted.frames)
    == samples.count_by_hand(values, framing.width, framing.offset, equation.bits, equation.is_odd)
  level = levels(split.share(samples.to_bits(values), :held_out), framing, [equation])[0]
  expect (level.frames - level.failures, level.frames) == (counted.passes, counted.frames)
}

test "a pass count is the one that's counted by hand" (seed: u16, is_odd: Bool) {
  var rng = random.new(seed)
  width = rng.between(1, if rng.chance(0.5) { 5 } else { 150 })
  bits = rng.sample(List.filled_by(width, bit => bit), rng.between(1, width)).sorted()
  framing = Framing { width, offset: rng.below(width) }
  expect_exact(samples.noise(seed, rng.below(6000)), framing, Equation { bits, is_odd })
}

test "a pass count is exact when a stretch takes several batches" {
  equation = Equation { bits: [0, 1], is_odd: true }
  expect_exact(samples.noise(1, 130_001), Framing { width: 2, offset: 1 }, equation)
}

test "a watch counts its bit's changes, and those that the other bits made up for" {
  values = "00 11 10 00 11".bytes.filter(c => c != ' ').map(c => c == '1')
  rows = matrix.fold(samples.to_bits(values), [0, 2, 4, 6, 8], 2)
  watches = List.filled(2, Watch { pairs: 4, changes: 3, made_up: 2 })
  two_apart = List.filled(2, Watch { pairs: 3, changes: 2, made_up: 1 })
  expect tally(rows, Equation { bits: [0, 1] }, lag_count: 2)
    == Tally { frames: 5, passes: 4, lags: [watches, two_apart] }
}

const pairs = Framing { width: 2, offset: 0 }

test "a bit that's sent twice shows parity" {
  values = samples.noise(1, 1000).flat_map(value => [value, value])
  expect held_out_tally(values, pairs, Equation { bits: [0, 1] }).shows_parity()
  expect not held_out_tally(values, pairs, Equation { bits: [0, 1], is_odd: true }).shows_parity()
  expect not held_out_tally(values, pairs, Equation { bits: [0] }).shows_padding()
}

test "lopsided, constant and mostly silent bits pass often, but don't show parity" {
  values = each(
    samples.noise(1, 30_000, share_of_ones: 0.08),
    samples.noise(1, 30_000, share_of_ones: 0.0),
    List.filled(25_000, false) + samples.noise(1, 5000),
  )
  counted = held_out_tally(values, pairs, Equation { bits: [0, 1] })
  expect 100 * counted.passes > 80 * counted.frames
  expect not counted.shows_parity()
}

test "padding that takes turns between patterns passes, but doesn't show parity" {
  values = samples.from_digits(each("0011", "001111", "0000111100110011").repeat(2000))
  counted = held_out_tally(values, pairs, Equation { bits: [0, 1] })
  expect counted.passes == counted.frames and not counted.shows_parity()
}

expect not shows_padding(48, 48)
expect shows_padding(49, 49)
expect not Tally { lags: [[Watch {}]] }.shows_parity()

// Whether an equation that never fails shows parity, given its evidence at the second lag.
fn shows_parity_with(has_gaps: Bool, pair_count: Size, changes: Size) -> Bool {
  first = Watch { pairs: 900, changes: 450, made_up: 450 }
  second = Watch { pairs: pair_count, changes, made_up: changes }
  Tally { frames: 1000, passes: 1000, lags: [[first], [second]], has_gaps }.shows_parity()
}

test shows_parity_with {
  false, 0, 0   => false
  true, 0, 0    => true
  true, 31, 0   => true
  true, 32, 0   => false
  true, 255, 31 => false
  true, 255, 32 => true
  true, 256, 48 => false
  true, 256, 49 => true
}

fn held_out_around_silence(values: [Bool], framing: Framing) -> Share {
  recording = samples.to_bits(values)
  split.share(recording, :held_out).without(silence.find(recording, framing))
}

test "a pass count is exact over the frames that aren't left out" (seed: u16, is_long: Bool) {
  var rng = random.new(seed)
  width = rng.between(1, if is_long { 3 } else { 150 })
  framing = Framing { width, offset: rng.below(width) }
  bits = rng.sample(List.filled_by(width, bit => bit), rng.between(1, width)).sorted()
  equation = Equation { bits, is_odd: rng.chance(0.5) }
  size = rng.below(if is_long { 200_000 } else { 20_000 })
  values = samples.with_gaps(samples.noise(seed, size), seed, width)
  left_out = samples.silent_frames(values, width, framing.offset)
  expected = samples.count_by_hand(values, width, framing.offset, bits, equation.is_odd, left_out)

  share = held_out_around_silence(values, framing)
  counted = tally_all(share, framing, [equation])[0]
  expect (counted.passes, counted.frames) == expected
  level = levels(share, framing, [equation])[0]
  expect (level.frames - level.failures, level.frames) == expected
}

test "what a frame that's left out holds changes no tally" (seed: u16) {
  framing = Framing { width: 12, offset: 5 }
  values = samples.with_gaps(samples.noise(seed, 20_000), seed, 12)
  var other = copy values
  for start in samples.silent_frames(values, 12, 5) {
    for at, value in samples.noise(start, 12) { other[start + at] = value }
  }

  share = held_out_around_silence(values, framing)
  equations = [Equation { bits: [0, 11] }, Equation { bits: [3], is_odd: true }]
  expect tally_all(share, framing, equations) == tally_all(
    split.share(samples.to_bits(other), :held_out).without(share.silence),
    framing,
    equations,
  )
}

// Sends each bit twice, between a 1 and a 0, in snatchs with silences of the same length between.
fn tally_in_snatches(message: [Bool], snatch: Int) -> Tally {
  var values = message.flat_map(value => [true, value, value, false])
  for start in 0..values.size by 8 * snatch { samples.mute(edit values, start, 4 * snatch, false) }
  framing = Framing { width: 4, offset: 0 }
  tally_all(held_out_around_silence(values, framing), framing, [Equation { bits: [1, 2] }])[0]
}

test "parity shows between gaps that leave no pairs of frames at some lags" {
  expect tally_in_snatches(samples.noise(1, 3000), each(4..24)).shows_parity()
}

test "parity shows between gaps in a short recording, where half of the pairs are too few" {
  expect tally_in_snatches(samples.noise(1, 900), each(8..24)).shows_parity()
}

test "padding that takes turns doesn't show parity between gaps" {
  message = samples.from_digits(each("01", "011", "00101", "00001111", "0000100110101111"))
  counted = tally_in_snatches(List.filled_by(6000, at => message[at % message.size]), each(12, 30))
  expect counted.passes == counted.frames and not counted.shows_parity()
}

test "with no gaps, every lag counts" {
  frame_count = each(8..200)
  values = samples.noise(1, 30 * frame_count - each(0, 14))
  share = split.share(samples.to_bits(values), each(split.Side.all))
  expect tally_all(share, pairs, [Equation { bits: [0, 1] }])[0].lags.size
    == min(frame_count / 4, 16)
}
