// The frame's width and depth, whatever patterns its data or its header have.
import random
import ../analysis { analyze }
import ../frames { Framing }
import ../mend { Repairs }
import ../samples { Beacon, sync11, sync16, sync7 }
import ../search { Plan }
import ./helpers {
  frame_of, from_pattern, telemetry, weather, expect_only_the_code, binary, bytewise,
  expect_whole_frame,
}

test "a frame counter doesn't make a multiple of the frame look better" {
  modulus = each(2, 8, 64)
  size = u64(modulus - 1).bit_width()

  // An equation on just the bits of a short counter is a repeating pattern, like padding.
  patterns: List<List<Int>> = if modulus == 8 { [[7, 11, 15, 23]] } else { [] }
  values = telemetry(weather, (frame, _) => binary(frame % modulus, size))
  expect_only_the_code(values, without: patterns)
}

test "a checksum across bytes is found, though their padding repeats sooner" {
  values = samples.noise(1, 9 * 2000).chunks(9).list().flat_map(message => {
    checksum = List.filled_by(3, at => (message[at] != message[at + 3]) != message[at + 6])
    (message + checksum).chunks(3).list().flat_map(byte => byte + [false])
  })

  frame = frame_of(values)
  expect frame.framing.width == 16 and frame.parity.size == 3 and frame.padding.size == 4
}

test "lines of text don't widen a frame to something that isn't even a multiple of it" {
  var rng = random.new(1), payload = List<Bool>()
  for _ in 0..1200 {
    line = "WIND {rng.below(100).zero_pad(4)}\n"
    payload.append(line.bytes.flat_map(byte => binary(byte, 8)))
  }

  beacon = Beacon { sync: sync16, codewords: 8, is_interleaved: true }
  found = analyze(samples.to_bits(beacon.send(payload)), Plan { max_width: 180, samples: 8 })
  :framed(frame) = found.verdict else panic("no frame was found")
  expect frame.framing == Framing { width: 72, offset: 0 }
  expect found.verdict.has_code() and found.repairs == Repairs {}
}

test "no pattern in the data widens a frame that a sync word and a code mark" (seed: u16) {
  var rng = random.new(seed), pattern = "????"
  for _ in 0..4 * rng.between(1, 6) { pattern.push("01??"[rng.below(4)]) }
  var beacon = Beacon {
    sync: if rng.chance(0.5) { sync7 } else { sync11 },
    codewords: rng.between(1, 3),
    is_interleaved: rng.chance(0.5),
  }

  beacon.offset = rng.below(beacon.width())
  sent = beacon.send(from_pattern(pattern, 4 * beacon.codewords * 4000, 0.5))
  heard = samples.damage(sent, seed, if rng.chance(0.5) { 0.0 } else { 0.002 })
  frame = frame_of(heard)
  expect frame.framing.width == beacon.width() and not frame.parity.is_empty()
}

test "a sync word alone, or a code alone, doesn't settle the width" {
  beacon = each(Beacon { sync: sync11, rules: [] }, Beacon {}, Beacon { sync: "111001" })
  values = beacon.send(from_pattern("01??????????", 4 * 3000, 0.5))
  expect frame_of(values).framing.width == 3 * beacon.width()
}

test "a codeword that spans two sync words is found, though padding takes turns beside it" {
  sync = samples.from_digits(sync11)
  values = Beacon {}.record(1, 2000).chunks(7).list().flat_map(word => {
    sync + [false, false] + word[..4] + sync + [true, true] + word[4..] + [word[0]]
  })

  frame = frame_of(values)
  expect frame.framing.width == 34 and frame.parity.size == 4
}

fn spelled(text: Str) -> Text {
  samples.to_digits(text.bytes.flat_map(byte => binary(byte, 8)))
}

test "a preamble or a call sign doesn't halve the frame" {
  beacon = each(
    Beacon { ..weather, sync: "01".repeat(32) + sync16 },
    Beacon { ..bytewise, sync: sync16 + spelled("NOAA-9") },
  )
  expect_whole_frame(beacon, beacon.record(1, 1500))
}

test "no fixed header is taken for frames of its own" (seed: u16) {
  var rng = random.new(seed), letters = ""
  for _ in 0..rng.between(2, 8) { letters.push(u8(rng.between(65, 90))) }
  header = match rng.below(3) {
    0 => "01".repeat(rng.between(8, 40)) + sync16
    1 => "01111110".repeat(rng.between(3, 9))
    else => sync16 + spelled(letters)
  }

  extended = Beacon { rules: weather.rules + [[1, 2, 3]] }
  var beacon = Beacon {
    ..[weather, extended, bytewise][rng.below(3)],
    sync: header,
    codewords: rng.between(1, 4),
    is_interleaved: rng.chance(0.5),
  }

  beacon.offset = rng.below(beacon.width())
  expect_whole_frame(beacon, samples.damage(beacon.record(seed, 1200), seed, 0.001))
}

test "frames that really are idle by turns keep their width" (seed: u16) {
  var rng = random.new(seed)
  kind = if rng.chance(0.5) { weather } else { bytewise }
  beacon = Beacon {
    ..kind,
    sync: if rng.chance(0.5) { sync7 } else { sync11 },
    codewords: rng.between(1, 2),
  }

  // The first data bit says which frames are busy, and the rest of an idle one is fixed.
  (size, turns) = (kind.data_size * beacon.codewords, rng.between(2, 3))
  idle = "0" + samples.to_digits(samples.noise(seed, size - 1))
  pattern = "1" + "?".repeat(size - 1) + idle.repeat(turns - 1)
  sent = beacon.send(from_pattern(pattern, size * 3000, 0.5))
  expect frame_of(sent).framing.width == beacon.width()
}

test "lines of text keep their frame's width, though their digits are in every second frame" {
  var rng = random.new(1), text = ""
  for _ in 0..1000 { text.add("TEMP {rng.below(100).zero_pad(2)}\n") }
  beacon = Beacon { ..bytewise, codewords: 4 }
  expect frame_of(beacon.send(samples.from_digits(spelled(text)))).framing.width == 59
}

test "a sync word of 16 bits marks idle frames, whatever comes before it" {
  beacon = Beacon { ..bytewise, sync: sync16 }
  frames = beacon.send(from_pattern("1???????00000000", 8 * 3000, 0.5)).chunks(28).list()
  values = List.filled_by(frames.size, frame => frames[frame] + [frame % 2 == 0])
  expect frame_of(values.flat_map(frame => frame)).framing.width == 29
}
