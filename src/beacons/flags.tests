// Rare flags in a code.
import random
import ../samples { Beacon, sync16 }
import ./helpers { frame_of, weather, bytewise, expect_whole_frame, expect_whole_code, with_flags }

test "a rare flag beside the sync word stays in its code" (seed: u16) {
  var rng = random.new(seed)
  beacon = Beacon { sync: sync16, codewords: 2, is_interleaved: rng.chance(0.5) }
  (flags, share) = (rng.between(1, 8), F64(rng.between(3, 10)) / 100.0)
  (rare, usual) = (samples.noise(seed, 8 * 5000, share), rng.chance(0.5))
  lively = samples.noise(seed + 1, rare.size)
  payload =
    List.filled_by(rare.size, at => if at % 8 < flags { rare[at] != usual } else { lively[at] })
  expect_whole_frame(beacon, beacon.send(payload))
}

test "a rare flag in a code doesn't make a sync word of the plain padding beside it" (seed: u16) {
  var rng = random.new(seed)
  usual = rng.chance(0.5)
  beacon = Beacon {
    ..if rng.chance(0.5) { weather } else { bytewise },
    sync: "{Int(not usual)}".repeat(rng.between(6, 12)),
    codewords: 1,
  }

  (size, share) = (beacon.data_size, F64(rng.between(2, 4)) / 100.0)
  (rare, lively) = (samples.noise(seed, 6000, share), samples.noise(seed + 1, 6000 * size))
  payload = List.filled_by(lively.size, at => if at % size == 0 {
    rare[at / size] != usual
  } else {
    lively[at]
  })

  frame = frame_of(samples.damage(beacon.send(payload), seed, [0.0, 0.0005][rng.below(2)]))
  expect frame.padding.size == beacon.sync.size and frame.parity.size == beacon.rules.size
}

test "a frame is found though all of its data is rare flags" {
  beacon = Beacon { sync: sync16, codewords: 2, is_interleaved: true }
  expect_whole_frame(beacon, beacon.send(samples.noise(1, 8 * 5000, share_of_ones: 0.03)))
}

// A code that can mend one error, with short equations or long ones.
fn any_code(edit rng: random.Rng) -> Beacon {
  all = [samples.crc(48, 0x11021), samples.crc(32, 0x18005), samples.crc(24, 0x107), bytewise]
  Beacon { ..all[rng.below(all.size)], sync: sync16, is_interleaved: true }
}

test "rare flags cost a code nothing, wherever they are in it" (seed: u16) {
  var rng = random.new(seed)
  beacon = any_code(edit rng)
  sent = with_flags(beacon, edit rng, 4000, F64(rng.between(1, 10)) / 100.0)
  expect_whole_code(beacon, sent, samples.damage(sent, seed, [0.0, 0.0005, 0.001][rng.below(3)]))
}

test "flags cost a code nothing, though they're too rare for a sample of the frames to show" (
  seed: u16,
) {
  expect_rarest_flags_found(seed)
}

test "a flag costs a code nothing, though its few lapses could pass for dropouts" {
  expect_rarest_flags_found(each(259, 946, 27_321))
}

fn expect_rarest_flags_found(seed: Int) {
  var rng = random.new(seed)
  beacon = Beacon { ..samples.crc(18, 0x107), sync: sync16 }
  sent = with_flags(beacon, edit rng, 40_000, 0.001)
  expect_whole_code(beacon, sent, sent)
}
