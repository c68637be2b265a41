// Static, without --follow.
import random
import ../analysis { analyze }
import ../equation { Equation }
import ../runs { Runs }
import ../samples { Beacon, sync16 }
import ../search { Plan }
import ../signal
import ../split
import ../verdict { Frame, Verdict }
import ./helpers { weather, binary, bytewise, any_sync, with_flags, with_count }

fn verdict_under_static(beacon: Beacon, heard: [Bool]) -> Verdict {
  analyze(samples.to_bits(heard), Plan { max_width: max(beacon.width(), 64), samples: 8 }).verdict
}

// Expects just the beacon's codewords, and returns their frame. Static may hide the sync word, so
// the frame needn't begin there.
fn frame_under_static(beacon: Beacon, heard: [Bool]) -> Frame {
  width = beacon.width()
  :framed(frame) = verdict_under_static(beacon, heard) else panic("no frame was found")
  expect frame.framing.width == width and frame.parity.size == beacon.equations().size
  expect frame.codewords().map(word => word.bits.map(bit => (frame.framing.offset + bit) % width))
    == List.filled_by(beacon.codewords, word => {
      List.filled_by(beacon.block_size(), bit => beacon.position(word, bit))
    })

  frame
}

test "static on up to a twentieth costs a code nothing, and still counts as noise" (seed: u16) {
  var rng = random.new(seed)
  (kind, highest_rate) = match rng.below(4) {
    0 => (Beacon { ..weather, codewords: rng.between(1, 8) }, 0.005)
    1 => (Beacon { ..bytewise, codewords: rng.between(1, 3), tail: "0000" }, 0.005)
    2 => (samples.crc(48, 0x11021), 0.001)
    else => (samples.crc(112, 0x11021), 0.0002)
  }

  beacon = Beacon { ..kind, sync: any_sync(edit rng) }
  width = beacon.width()
  sent = beacon.record(seed, [4 * width + 500, 2000, 4000, 20_000][rng.below(4)])
  size = sent.size / [20, rng.between(20, 100)][rng.below(2)]
  error_rate = highest_rate * [0.0, 0.2, 1.0][rng.below(3)]
  heard = samples.with_static(samples.damage(sent, seed, error_rate), seed, size)

  frame = frame_under_static(beacon, heard)
  offset = frame.framing.offset
  for one in frame.parity + frame.padding {
    Equation { bits, is_odd } = one.equation
    expect (one.tally.passes, one.tally.frames)
      == samples.count_by_hand(heard, width, offset, bits, is_odd)
  }

  // No bit is shown as padding if it misses the threshold on the searched frames.
  for one in frame.padding {
    Equation { bits, is_odd } = one.equation
    (passes, frames) = samples.count_by_hand(heard, width, offset, bits, is_odd, is_searched: true)
    expect 20 * passes >= 19 * frames
  }
}

test "static costs no code beside flags, a counter, bursts or fill" (seed: u16) {
  var rng = random.new(seed)
  checked = Beacon { ..samples.crc(24, 0x107), sync: sync16 }
  deep = Beacon { ..weather, sync: sync16, codewords: 8 }
  filled = Beacon { sync: ["0101", "0011"][rng.below(2)].repeat(43) + "0" + sync16 }
  (beacon, sent) = match rng.below(5) {
    0 => (checked, samples.damage(with_flags(checked, edit rng, 4000, 0.03), seed, 0.001))
    1 => (checked, with_flags(checked, edit rng, 40_000, 0.001))
    2 => (checked, with_count(checked, 11, [3840, rng.between(4000, 20_000)][rng.below(2)], seed))
    3 => (deep, samples.with_bursts(deep.record(seed, 6000), seed, 8, 0.004, deep.width()))
    else => (filled, filled.record(seed, 1500))
  }

  _ = frame_under_static(beacon, samples.with_static(sent, seed, sent.size / 20))
}

test "static on over a twentieth puts no padding in an equation, with a sync word or without" (
  seed: u16,
) {
  var rng = random.new(seed)
  beacon = Beacon { sync: [sync16, "111001", "00000000"][rng.below(3)] }
  sent = samples.damage(beacon.record(seed, 4000), seed, [0.0, 0.002][rng.below(2)])
  heard = samples.with_static(sent, seed, sent.size * rng.between(5, 12) / 100)

  // Plain padding doesn't show where the static is, and now and then that costs the code.
  if beacon.sync == "00000000" and not verdict_under_static(beacon, heard).has_code() { return }
  _ = frame_under_static(beacon, heard)
}

test "with plain padding, static on a tenth seldom costs the code" {
  found = List.filled_by(40, seed => {
    sent = Beacon { sync: "00000000" }.record(seed, 4000)
    heard = samples.to_bits(samples.with_static(sent, seed, sent.size / 10))
    analyze(heard, Plan { max_width: 32, samples: 4 }).verdict.has_code()
  })

  expect found.count(has_code => has_code) >= 38
}

test "a held-out fade that costs all of the padding doesn't make slow data look convolutional" {
  beacon = Beacon { ..samples.crc(24, 0x107), sync: sync16 }
  readings = samples.walk(1, 4500, 1.0)
  payload =
    List.filled_by(4500, frame => binary(readings[frame] % 16, 4) + samples.noise(frame, 20))
  var heard = beacon.send(payload.flat_map(message => message))
  for at, value in samples.noise(2, heard.size / 20) { heard[48 * 320 + at] = value }
  _ = frame_under_static(beacon, samples.damage(heard, each(0..4), 0.004))
}

test "static doesn't hide the silence beside it" (seed: u16) {
  var rng = random.new(seed)
  beacon = Beacon { ..weather, sync: sync16, codewords: rng.between(1, 4) }
  sent = samples.damage(beacon.record(seed, [4000, 12_000][rng.below(2)]), seed, 0.002)
  broken = samples.with_gaps(sent, seed, beacon.width())
  heard = samples.with_static(broken, seed, sent.size / 20)

  // The held-out frames may still rule the code out, if static is far more than a twentieth of
  // those that aren't silent.
  (width, recording) = (beacon.width(), samples.to_bits(heard))
  (searched, plan) = (split.share(recording, :searched), Plan { max_width: 64, samples: 4 })
  best = signal.find(Runs.of(recording), searched, search.widths(searched, plan), plan)
    else panic("no frame was found")
  offset = best.found.framing.offset
  expect best.found.framing.width == width
  expect Set.of(best.found.parity.map(one => one.equation.shifted(offset).bits))
    == beacon.equations()
  expect best.silent.frame_count(best.found.framing)
    == samples.silent_frames(heard, width, offset).size

  // Where the gaps cut into the static too, it's about a twentieth of what's heard.
  _ = frame_under_static(
    beacon,
    samples.with_gaps(samples.with_static(sent, seed, sent.size / 20), seed, width),
  )
}

test "a few frames of static don't halve a frame that's nearly all fill" {
  beacon = Beacon { sync: "01".repeat(86) + "0" + sync16 }
  static = samples.noise(1, each(3..10) * beacon.width())
  _ = frame_under_static(beacon, static + beacon.record(1, 1500) + static)
}

test "static doesn't make a code of the sync word, though half of the recording is silent" {
  beacon = Beacon { ..weather, sync: sync16 }
  var heard = samples.damage(beacon.record(1, 4000), 1, 0.002)
  for frame in 0..4000 by 20 { samples.mute(edit heard, 44 * frame, 440, false) }
  for at, value in samples.noise(2, heard.size / 20) { heard[at] = value }
  _ = frame_under_static(beacon, heard)
}

test "static on a sixth of the recording doesn't double the frame" {
  (beacon, seed) = (Beacon { sync: sync16 }, each(0..12))
  sent = samples.damage(beacon.record(seed, 4000), seed, 0.002)
  _ = frame_under_static(beacon, samples.with_static(sent, seed, sent.size / 6))
}
