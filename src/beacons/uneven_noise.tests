// Dropouts, and noise that strikes one value more than the other.
import random
import ../analysis { analyze }
import ../frames { Framing }
import ../samples { Beacon, sync16 }
import ../search { Plan }
import ./helpers { verdict_of, frame_of, parity_bits, weather, expect_whole_frame, any_sync }

test "short dropouts cost no bit of the sync word, and make no equation" (seed: u16) {
  var rng = random.new(seed)
  var beacon = Beacon {
    sync: any_sync(edit rng),
    rules: if rng.chance(0.5) { weather.rules } else { [] },
    codewords: rng.between(2, 4),
    is_interleaved: true,
  }

  width = beacon.width()
  beacon.offset = rng.below(width)
  sent = beacon.record(seed, 4000)
  longest = rng.between(4, 2 * width - 10)
  heard = beacon.with_dropouts(sent, seed, rng.between(20, 130), (edit dice) => {
    (dice.below(sent.size), dice.between(longest / 2, longest))
  })

  found = analyze(samples.to_bits(heard), Plan { max_width: 64, samples: 4 })
  :framed(frame) = found.verdict else panic("no frame was found")
  expect frame.framing == Framing { width, offset: beacon.offset }
  expect frame.padding.map(one => one.equation.is_odd) == samples.from_digits(beacon.sync)
  expect parity_bits(frame) == beacon.equations()
}

// Strikes one value at up to this rate, and the other never, less often or as often.
fn mistuned(sent: [Bool], seed: Int, highest_rate: F64) -> List<Bool> {
  var rng = random.new(-6 - seed)
  rate = highest_rate * F64(rng.between(1, 10)) / 10.0
  other = rate * [0.0, 0.0, 0.2, 1.0][rng.below(4)]
  (of_ones, of_zeros) = if rng.chance(0.5) { (rate, other) } else { (other, rate) }
  samples.damage_unevenly(sent, seed, of_ones, of_zeros)
}

test "a code with a sync word is found, whichever value the noise strikes" (seed: u16) {
  var rng = random.new(seed)
  var beacon = Beacon { ..weather, sync: any_sync(edit rng), codewords: rng.between(1, 3) }
  beacon.offset = rng.below(beacon.width())
  sent = beacon.record(seed, [2500, 20_000][rng.below(2)])
  expect_whole_frame(beacon, mistuned(sent, seed, 0.02))
}

test "uneven noise doesn't pass a habit off as parity or as padding" (seed: u16) {
  var rng = random.new(seed), payload = List<Bool>()
  bare = Beacon { sync: any_sync(edit rng), data_size: 8, rules: [] }

  // Two sign bits differ in one frame in ten, and a flag is set in one in 25.
  usual = rng.chance(0.5)
  for _ in 0..4000 {
    sign = rng.chance(0.5)
    payload.extend([sign, sign != rng.chance(0.1), usual != rng.chance(0.04)])
    payload.append(samples.noise(rng.below(1 << 30), 5))
  }

  frame = frame_of(mistuned(bare.send(payload), seed, 0.005))
  expect frame.framing == Framing { width: bare.width(), offset: 0 } and frame.parity.is_empty()
  expect frame.padding.map(one => one.equation.is_odd) == samples.from_digits(bare.sync)
}

test "dropouts that keep to one place in the frame don't make a code of the sync word" {
  bare = Beacon { sync: sync16, data_size: 16, rules: [] }
  var values = bare.record(1, 3000), rng = random.new(1)
  for frame in 0..3000 by 25 {
    samples.mute(edit values, 32 * (frame + rng.below(25)), 6, false)
  }

  expect not verdict_of(values).has_code()
}

test "no sync bit is in an equation, while dropouts spoil none in more than 1 frame in 25" (
  seed: u16,
) {
  expect_no_sync_bit_in_parity(seed)
}

test "a sync word that dropouts have hidden isn't taken for a codeword of a narrower frame" {
  expect_no_sync_bit_in_parity(249)
}

fn expect_no_sync_bit_in_parity(seed: Int) {
  var rng = random.new(seed)
  beacon = Beacon {
    sync: any_sync(edit rng),
    rules: if rng.chance(0.5) { weather.rules } else { [] },
    codewords: rng.between(1, 3),
  }

  // A run of zeros fails an odd equation, unless that takes in a one of the sync word.
  (width, frame_count, is_odd) = (beacon.width(), rng.between(1500, 5000), rng.chance(0.5))
  plain = beacon.record(seed, frame_count)
  sent = List.filled_by(plain.size, at => plain[at] != (is_odd and at % width == beacon.sync.size))

  // They may keep to one place in the frame, or to one spell of the recording.
  (place, spread) = (rng.below(width), [1, 4, width][rng.below(3)])
  spell = frame_count / [1, 1, 5][rng.below(3)]
  (first, longest) = (rng.between(0, frame_count - spell), rng.between(4, 2 * width - 6))
  heard = beacon.with_dropouts(sent, seed, frame_count / 25, (edit dice) => {
    start = (first + dice.below(spell)) * width + place + dice.below(spread)
    (start, dice.between(longest / 2, longest))
  })

  frame = frame_of(samples.damage(heard, seed, [0.0, 0.0, 0.01][rng.below(3)]))
  Framing { width: shown, offset } = frame.framing
  expect shown % width == 0
  expect frame.parity.all(
    one => one.equation.bits.all(bit => (offset + bit) % width >= beacon.sync.size)
  )
}

test "dropouts don't make a flag of padding that stands alone, though they fail an odd equation" (
  seed: u16,
) {
  var rng = random.new(seed)
  sent = Beacon {}.record(seed, 3000).chunks(7).list().flat_map(word => {
    samples.from_digits(sync16) + word[..2] + [true] + word[2..6] + [not word[6]]
  })

  var heard = copy sent
  for _ in 0..rng.between(5, 60) { samples.mute(edit heard, rng.below(sent.size), 30, false) }
  frame = frame_of(heard)
  expect frame.framing.width == 24 and frame.parity.all(one => not one.equation.bits.has(18))
}
