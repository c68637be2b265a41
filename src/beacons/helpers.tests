// What the tests in this folder share. They analyze made-up beacons, a topic to a file.
import random
import ../analysis { Analysis, analyze, follow }
import ../code
import ../frames { Framing }
import ../mend { Repairs }
import ../samples { Beacon, sync11, sync16, sync7 }
import ../search { Plan }
import ../verdict { Frame, Verdict }

pub const weather = Beacon { sync: sync7, codewords: 4, is_interleaved: true }

// The (12,8) Hamming code.
pub const bytewise = Beacon {
  data_size: 8,
  rules: [[0, 2, 4, 5], [0, 1, 3, 5, 6], [0, 1, 2, 4, 6, 7], [1, 3, 4, 7]],
  is_interleaved: true,
  sync: sync11,
}

pub fn verdict_of(values: [Bool]) -> Verdict {
  analyze(samples.to_bits(values), Plan { max_width: 100, samples: 8 }).verdict
}

pub fn frame_of(values: [Bool]) -> Frame {
  :framed(frame) = verdict_of(values) else panic("no frame was found")
  frame
}

pub fn parity_bits(frame: Frame) -> Set<List<Int>> {
  Set.of(frame.parity.map(one => one.equation.bits))
}

// Takes the searched bits from one recording, and the held-out bits from another.
pub fn splice(searched: [Bool], held_out: [Bool]) -> List<Bool> {
  stretch = (searched.size + 14) / 15
  List.filled_by(searched.size, at => if at / stretch % 2 == 0 {
    searched[at]
  } else {
    held_out[at]
  })
}

// Fills each ? of the repeated pattern with a random bit.
pub fn from_pattern(pattern: Str, size: Size, share_of_ones: F64) -> List<Bool> {
  filler = samples.noise(1, size, share_of_ones)
  List.filled_by(size, at => match pattern[at % pattern.size] {
    '?' => filler[at]
    digit => digit == '1'
  })
}

// A beacon with 16 data bits, of which some are given by `field`, from a random number for each
// frame.
pub fn telemetry(beacon: Beacon, field: fn(Int, F64) -> List<Bool>) -> List<Bool> {
  var rng = random.new(1), payload = List<Bool>()
  for frame in 0..2000 {
    bits = field(frame, rng.float())
    payload.append(bits + samples.noise(frame, 16 - bits.size))
  }

  beacon.send(payload)
}

pub fn expect_only_the_code(values: [Bool], without: [List<Int>] = []) {
  found = analyze(samples.to_bits(values), Plan { max_width: 140, samples: 8 })
  :framed(frame) = found.verdict else panic("no frame was found")
  expect frame.framing == Framing { width: 35, offset: 0 }
  expect parity_bits(frame) == weather.equations().difference(Set.of(without))
  expect frame.padding.size == 7
  expect found.repairs == Repairs {}
}

pub fn binary(number: Int, size: Int) -> List<Bool> {
  samples.from_digits(number.to_radix(2, size))
}

pub fn expect_whole_frame(beacon: Beacon, values: [Bool]) {
  found = analyze(samples.to_bits(values), Plan { max_width: beacon.width(), samples: 4 })
  :framed(frame) = found.verdict else panic("no frame was found")
  expect frame.framing == Framing { width: beacon.width(), offset: beacon.offset }
  expect frame.padding.map(one => one.equation.is_odd) == samples.from_digits(beacon.sync)
  expect frame.parity.size == beacon.equations().size
  expect frame.codewords().map(word => word.bits.size)
    == List.filled(beacon.codewords, beacon.block_size())
}

// A sync word of 7 to 32 bits, with anything from one 1 to one 0.
pub fn any_sync(edit rng: random.Rng) -> Text {
  [sync7, sync11, sync16, "00011010110011111111110000011101", "0001000", "11111110"][rng.below(6)]
}

pub fn followed(values: [Bool]) -> Analysis {
  follow(samples.to_bits(values), Plan { max_width: 64, samples: 4 })
}

// Expects every equation of every codeword, and that each codeword with one error or none is mended
// to what was sent. The codewords have to be interleaved, and the recording to begin with a frame.
pub fn expect_whole_code(beacon: Beacon, sent: [Bool], heard: [Bool]) {
  width = beacon.width()
  found = analyze(samples.to_bits(heard), Plan { min_width: width, max_width: width, samples: 8 })
  :framed(frame) = found.verdict else panic("no frame was found")
  expect frame.framing == Framing { width, offset: 0 }
  expect frame.parity.size == beacon.equations().size
  expect code.interleaving_depth(frame.codewords()) == beacon.codewords

  words = List.filled_by(beacon.codewords, word => {
    List.filled_by(beacon.block_size(), bit => beacon.position(word, bit))
  })

  expect frame.codewords().map(word => word.bits) == words

  var mended = copy heard
  for at in found.repairs.flips { mended[at] = not mended[at] }
  for start in 0..sent.size by width {
    for bits in words {
      expect bits.count(bit => heard[start + bit] != sent[start + bit]) > 1
        or bits.all(bit => mended[start + bit] == sent[start + bit])
    }
  }
}

// Sends random data, but for a few flags that are each set in this share of the frames.
pub fn with_flags(
  beacon: Beacon,
  edit rng: random.Rng,
  frame_count: Int,
  share: F64,
) -> List<Bool> {
  size = beacon.data_size * beacon.codewords
  all = List.filled_by(size, bit => bit)
  count = rng.between(1, beacon.data_size / 6)
  places = if rng.chance(0.5) { all[..count] } else { rng.sample(all, count) }
  usual = rng.chance(0.3)
  var payload = samples.noise(rng.below(1 << 30), size * frame_count)
  for start in 0..payload.size by size {
    for bit in places { payload[start + bit] = usual != rng.chance(share) }
  }

  beacon.send(payload)
}

// Sends a count of this many bits, and random data.
pub fn with_count(beacon: Beacon, size: Int, frame_count: Int, seed: Int) -> List<Bool> {
  var payload = samples.noise(seed, beacon.data_size * frame_count)
  for frame in 0..frame_count {
    for bit in 0..size {
      payload[frame * beacon.data_size + bit] = (frame >> (size - 1 - bit)) & 1 == 1
    }
  }

  beacon.send(payload)
}
