// Following a sync word that has padding or a preamble beside it.
import random
import ../analysis { follow }
import ../samples { Beacon, sync16 }
import ../search { Plan }
import ./helpers { parity_bits }

test "padding or a preamble costs neither the sync word nor the code" (seed: u16) {
  var rng = random.new(seed)
  beacon = Beacon {
    sync: samples.padded_sync(seed),
    codewords: rng.between(2, 8),
    is_interleaved: rng.chance(0.5),
  }

  sent = beacon.record(seed, 4 * beacon.width() + 600)
  expect_word_and_code(
    beacon,
    samples.as_pass(sent, seed, beacon.width(), [0.0, 0.002][rng.below(2)]),
  )
}

test "a frame that's nearly all preamble isn't taken for one that's two bits narrower" {
  beacon = Beacon { sync: "10".repeat(64) + sync16 }
  expect_word_and_code(beacon, samples.with_slips(beacon.record(1, 1214), 0, 50 * 151))
}

test "a frame that's nearly all preamble is found, however long the recording is" (seed: u16) {
  var rng = random.new(seed)
  beacon = Beacon { sync: samples.long_preamble(seed), data_size: 3, rules: [[0, 1, 2]] }
  sent = beacon.record(seed, 4 * beacon.width() + rng.between(600, 750))
  expect_word_and_code(beacon, samples.with_slips(sent, seed, 50 * beacon.width()))
}

test "one unlucky bit of a long preamble doesn't halve the frame" {
  beacon = Beacon { sync: "10".repeat(64) + sync16, codewords: 8, is_interleaved: true }
  var heard = beacon.record(1, 1400)
  for frame in 10..100 by 10 { heard[200 * frame + 40] = false }
  expect_word_and_code(beacon, heard)
}

test "a long preamble doesn't narrow the frame, whichever of its bits noise favors" (seed: u16) {
  var rng = random.new(seed)
  beacon = Beacon { sync: samples.long_preamble(seed), codewords: [4, 8][rng.below(2)] }
  var heard = beacon.record(seed, 4 * beacon.width() + 600)

  // The first frames are searched.
  for bit in Set.of(List.filled_by(rng.between(1, 4), _ => rng.below(beacon.sync.size))) {
    for frame in 1..=rng.between(7, 10) {
      at = 5 * frame * beacon.width() + bit
      heard[at] = not heard[at]
    }
  }

  expect_word_and_code(beacon, heard)
}

fn expect_word_and_code(beacon: Beacon, heard: [Bool]) {
  found = follow(samples.to_bits(heard), Plan { max_width: beacon.width() + 8, samples: 4 })
  :locked(locks) = found.following else panic("no lock")
  :framed(frame) = found.verdict else panic("no frame was found")
  word = samples.from_digits(beacon.sync)
  expect locks.width == beacon.width()
  expect locks.word.values() == word or locks.word.values() == samples.inverted(word)
  expect parity_bits(frame) == beacon.equations()
}
