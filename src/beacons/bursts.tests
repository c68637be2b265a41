// Bursts of inverted bits.
import random
import ../analysis { follow }
import ../samples { Beacon, sync11, sync16 }
import ../search { Plan }
import ./helpers { parity_bits, telemetry, weather, bytewise, expect_whole_code, with_flags }

test "bursts that are no longer than the depth neither lose nor join codewords" (seed: u16) {
  var rng = random.new(seed)
  kind = [weather, bytewise, samples.crc(16, 0x107)][rng.below(3)]
  depth = rng.between(2, 112 / kind.block_size())
  beacon = Beacon { ..kind, sync: sync16, codewords: depth, is_interleaved: true }
  has_flags = kind.data_size >= 6 and rng.chance(0.5)
  sent = if has_flags {
    with_flags(beacon, edit rng, 6000, 0.05)
  } else {
    beacon.record(seed, 6000)
  }

  size = [depth, rng.between(2, depth)][rng.below(2)]
  struck = samples.with_bursts(sent, seed, size, F64(rng.between(4, 8)) / 1000.0, beacon.width())
  expect_whole_code(beacon, sent, samples.damage(struck, seed, [0.0, 0.0002][rng.below(2)]))
}

test "bursts pass neither a habit nor a sync bit off as parity" (seed: u16) {
  expect_only_the_code_under_bursts(seed)
}

test "bursts that favor a sync word's last bits, or spare the word, cost nothing" {
  expect_only_the_code_under_bursts(each(260, 1465))
}

fn expect_only_the_code_under_bursts(seed: Int) {
  var rng = random.new(seed)
  sent = telemetry(Beacon { ..weather, sync: sync16 }, (_, chance) => [chance < 0.5, chance < 0.66])
  heard = samples.with_bursts(sent, seed, rng.between(2, 4), 0.004, 44)
  expect_whole_code(Beacon { ..weather, sync: sync16 }, sent, heard)
}

test "bursts cost a followed code nothing, though the hunt avoids a short word's missed hits" {
  beacon = Beacon { sync: each("11101011", sync11), codewords: 8, is_interleaved: true }
  heard = samples.with_bursts(beacon.record(1, 6000), 1, each(4, 8), 0.004, 70)
  found = follow(samples.to_bits(heard), Plan { max_width: 70, samples: 4 })
  :framed(frame) = found.verdict else panic("no frame was found")
  expect found.following is :locked(_) and parity_bits(frame) == beacon.equations()
}
