import random
import ./equation { Equation }
import ./samples { Beacon, sync7 }
import ./silence

fn locate(beacon: Beacon, values: [Bool]) -> Repairs {
  locate_in(beacon, values, [Stretch { start: 0, end: values.size }])
}

fn locate_in(beacon: Beacon, values: [Bool], spans: [Stretch]) -> Repairs {
  words = code.codewords(beacon.equations().keys().map(bits => Equation { bits }))
  framing = Framing { width: beacon.width(), offset: beacon.offset }
  locate_errors(samples.to_bits(values), framing, spans, words)
}

fn flipped(take values: List<Bool>, positions: [Int]) -> List<Bool> {
  for at in positions { values[at] = not values[at] }
  values
}

test "with any code, only wrong bits are flipped when no codeword has two" (seed: u16) {
  var rng = random.new(seed), rules = List<List<Int>>()
  data_size = rng.between(1, 6)
  for _ in 0..rng.between(1, 5) {
    rules.push(
      rng.sample(List.filled_by(data_size, bit => bit), rng.between(1, data_size)).sorted()
    )
  }

  beacon = Beacon { data_size, rules, codewords: 3, is_interleaved: rng.chance(0.5), offset: 2 }
  var errors = List<Int>()
  for frame in 0..70 {
    for codeword in 0..3 {
      at = 2 + frame * beacon.width() + beacon.position(codeword, rng.below(beacon.block_size()))
      if rng.chance(0.3) { errors.push(at) }
    }
  }

  clean = beacon.record(seed, 70)
  expect locate(beacon, clean) == Repairs {}
  expect locate(beacon, flipped(clean, errors)).flips.all(at => errors.has(at))
}

test "every single error in a Hamming code is located, from the first frame to the last" {
  beacon = Beacon { offset: 3 }
  phase = each(0..3)
  errors = List.filled_by(3000, turn => 3 + 7 * (3 * turn + phase) + turn % 7)
  expect locate(beacon, flipped(beacon.record(1, 9000), errors)) == Repairs { flips: errors }
}

test "interleaving spreads a burst into errors that can be located" {
  beacon = Beacon { codewords: 4, is_interleaved: true }
  burst = [34, 35, 36, 37]
  expect locate(beacon, flipped(beacon.record(1, 3), burst)) == Repairs { flips: burst }
}

test "a lone parity bit shows an error, but can't locate it" {
  beacon = Beacon { rules: [[0, 1, 2, 3]] }
  expect locate(beacon, flipped(beacon.record(1, 3), [6])) == Repairs { unresolved: 1 }
}

test "two errors in an extended Hamming codeword are left alone" {
  beacon = Beacon { rules: [[0, 1, 2], [0, 1, 3], [0, 2, 3], [1, 2, 3]] }
  first = each(0..8)
  second = (first + each(1..8)) % 8
  expect locate(beacon, flipped(beacon.record(1, 1), [first, second])) == Repairs { unresolved: 1 }
}

test "nothing is mended after the signal has faded or slipped" {
  beacon = Beacon {}
  sent = beacon.record(1, 1280)
  rest = each(samples.noise(2, 7 * 640), sent[7 * 640 + 1..] + [false])
  repairs = locate(beacon, flipped(sent[..7 * 640] + rest, [100]))
  expect repairs.flips == [100] and repairs.unresolved > 400
}

test "a silence is neither mended nor damaged, and the errors beside it are mended" {
  beacon = Beacon { sync: sync7 }
  var values = flipped(beacon.record(1, 64), [14 * 9 + 8, 14 * 10 + 8, 14 * 41 + 8])
  samples.mute(edit values, 14 * 10 + 12, 14 * 30, each(true, false))
  recording = samples.to_bits(values)
  framing = Framing { width: 14, offset: 0 }
  words = code.codewords(beacon.equations().keys().map(bits => Equation { bits }))
  whole = Stretch { start: 0, end: values.size }
  expect locate_errors(recording, framing, [whole], words, silence.find(recording, framing))
    == Repairs { flips: [14 * 9 + 8, 14 * 41 + 8] }
}

test "errors are mended until an equation fails more than 21 times in a group of 64 frames" {
  beacon = Beacon {}
  count = each(21, 22)
  errors = List.filled_by(count, turn => 7 * (64 + 3 * turn) + 4)
  expected = if count == 21 { Repairs { flips: errors } } else { Repairs { unresolved: 22 } }
  expect locate(beacon, flipped(beacon.record(1, 192), errors)) == expected
}

test "the groups of 64 start afresh with each lock, and nothing outside the locks is looked at" {
  beacon = Beacon {}
  values = beacon.record(1, 40) + samples.noise(2, 100) + beacon.record(3, 128)
  locks = [Stretch { start: 0, end: 7 * 40 }, Stretch { start: 380, end: values.size }]

  // Any other grouping would put more than 21 of these together.
  errors = List.filled_by(21, turn => 7 * (19 + turn) + 4)
    + List.filled_by(42, turn => 380 + 7 * (43 + turn) + 4)
  expect locate_in(beacon, flipped(values, errors), locks) == Repairs { flips: errors }
}
