// Frame counters.
import random
import ../code
import ../samples { Beacon, sync11, sync16, sync7 }
import ./helpers { frame_of, telemetry, binary, expect_whole_code, with_count }

test "a counter isn't a code" {
  bare = Beacon { sync: sync7, data_size: 16, rules: [] }
  frame = frame_of(telemetry(bare, (frame, _) => binary(frame % 256, 8)))
  expect frame.framing.width == 23 and frame.padding.size == 7 and frame.parity.is_empty()
}

test "a frame counter doesn't lower the interleaving depth" {
  beacon = Beacon { sync: sync11, codewords: 8, is_interleaved: true }
  payload = List.filled_by(2000, frame => binary(frame, 16) + samples.noise(frame, 16))
  words = frame_of(beacon.send(payload.flat_map(message => message))).codewords()
  expect words.size < 8 and code.interleaving_depth(words) == 8
}

fn expect_counted_frames(kind: Beacon, size: Int, frame_count: Int, seed: Int, error_rate: F64) {
  beacon = Beacon { ..kind, sync: sync16 }
  sent = with_count(beacon, size, frame_count, seed)
  expect_whole_code(beacon, sent, samples.damage(sent, seed, error_rate))
}

test "a count doesn't hide a CRC, though one of its bits changes just where the stretches do" {
  expect_counted_frames(samples.crc(32, 0x11021), 16, 61_440, 1, 0.0)
}

test "a count doesn't hide a CRC at any length of recording" (seed: u16) {
  var rng = random.new(seed)

  // Round lengths are the likeliest to keep step with it.
  frame_count = match rng.below(3) {
    0 => rng.between(4000, 32_000)
    1 => 15 * 64 * rng.between(4, 32)
    else => (15 << rng.between(8, 11)) + [0, rng.between(-3, 3)][rng.below(2)]
  }

  kind = if rng.chance(0.5) { samples.crc(24, 0x107) } else { samples.crc(24, 0x11021) }
  size = [8, u64(frame_count).bit_width() - 1][rng.below(2)]
  expect_counted_frames(kind, size, frame_count, seed, [0.0, 0.0005][rng.below(2)])
}

test "a constant above a count is still padding, at the length that would hide a bit there" {
  beacon = Beacon { ..samples.crc(24, 0x107), sync: sync16 }
  payload = List.filled_by(15 * 256, frame => {
    samples.noise(frame, 15) + [false] + binary(frame % 256, 8)
  })

  frame = frame_of(beacon.send(payload.flat_map(message => message)))
  expect frame.parity.size == 8 and frame.padding.any(one => one.equation.bits == [31])
}
