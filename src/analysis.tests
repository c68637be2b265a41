// The rules that hold for any recording. The tests in beacons/ go on from here, a topic to a file.
import random
import ./report
import ./samples { Beacon, sync11, sync16 }
import ./beacons/helpers { verdict_of, frame_of, parity_bits, splice, from_pattern, followed }

test "a beacon under light noise is described exactly, with exact counts" (seed: u16) {
  expect_exact_description(seed)
}

test "a lucky equation or run of padding, on either side, doesn't cost a real equation" {
  expect_exact_description(each(787, 1088, 8281, 9705))
}

fn expect_exact_description(seed: Int) {
  var rng = random.new(seed)
  var beacon = Beacon {
    codewords: rng.between(2, 5),
    is_interleaved: rng.chance(0.5),
    sync: sync11,
  }

  beacon.offset = rng.below(beacon.width())
  values = samples.damage(beacon.record(seed, 800), seed, 0.005)

  frame = frame_of(values)
  expect frame.framing == Framing { width: beacon.width(), offset: beacon.offset }
  expect parity_bits(frame) == beacon.equations()
  expect frame.padding.map(one => one.equation.is_odd) == samples.from_digits(beacon.sync)
  for one in frame.parity + frame.padding {
    expect (one.tally.passes, one.tally.frames) == samples.count_by_hand(
      values,
      beacon.width(),
      beacon.offset,
      one.equation.bits,
      one.equation.is_odd,
    )
  }
}

test "a code on only one side of the split isn't reported" {
  coded = Beacon {}.record(1, 2000)
  plain = samples.noise(2, coded.size)
  expect verdict_of(splice(coded, plain)) is :nothing
  expect verdict_of(splice(plain, coded)) is :nothing
}

test "an equation that fails on the held-out bits is dropped, and the rest are kept" {
  other = Beacon { rules: [[0, 1, 2], [0, 1, 3], [1, 2, 3]] }
  frame = frame_of(splice(Beacon {}.record(1, 2000), other.record(2, 2000)))
  expect parity_bits(frame) == Set.of<List<Int>>([[0, 1, 2, 4], [0, 1, 3, 5]])
  expect frame.dropped == 1
}

test "noise has no code, however lopsided or silent it is" (seed: u16, percent: u8, silence: u8) {
  ones = F64(Int(percent) % 101) / 100.0
  values = samples.noise(seed, 8000, ones) + List.filled(100 * Int(silence), false)
  expect not verdict_of(values).has_code()
}

test "a repeating pattern is padding, and not parity" {
  frame = frame_of(samples.from_digits("1100101".repeat(1000)))
  expect frame.framing.width == 7 and frame.padding.size == 7 and frame.parity.is_empty()
}

test "padding isn't parity at a part of its frame, even when the whole is too wide to search" {
  expect not verdict_of(from_pattern("10????10001?0?11", 1688, 0.6)).has_code()
  expect not verdict_of(from_pattern("?000?101", 18_138, 0.57)).has_code()
  expect frame_of(from_pattern("11??11", 17_880, 0.2)).padding.size == 4
}

test "no mix of padding and lopsided data is a code" (seed: u16, size: u16, percent: u8) {
  var rng = random.new(seed), pattern = ""
  for _ in 0..rng.between(1, 16) { pattern.push("01??"[rng.below(4)]) }
  expect not verdict_of(from_pattern(pattern, size / 4, F64(Int(percent) % 101) / 100.0)).has_code()
}

test "a fixed scrambling pattern makes some equations odd" {
  values = Beacon {}.record(1, 1000)
  frame = frame_of(List.filled_by(values.size, at => values[at] != (at % 7 == 1)))
  expect frame.parity.map(one => one.equation.is_odd) == [true, true, false]
}

test "a convolutional code isn't given a block length" {
  message = samples.noise(1, 10_000)
  values = List.filled_by(message.size - 2, at => {
    [(message[at] != message[at + 1]) != message[at + 2], message[at] != message[at + 2]]
  })

  expect verdict_of(values.flat_map(pair => pair)) is :unframed
}

test "other bits outside the locks give the same report" (seed: u16) {
  heard = samples.as_pass(Beacon { sync: sync16, codewords: 2 }.record(seed, 700), seed, 30)
  found = followed(heard)
  :locked(locks) = found.following else panic("no lock")

  var other = List.filled_by(heard.size, at => at % 2 == 0)
  for one in locks.all {
    for at in one.span.start..one.span.end { other[at] = heard[at] }
  }

  again = analyze_locked(samples.to_bits(other), locks, [30], Plan { max_width: 64, samples: 4 })
  expect found.verdict.has_code() and again.repairs == found.repairs
  expect report.describe(Analysis { ..again, widths: found.widths }) == report.describe(found)
}
