// Slow data, and where a frame begins.
import random
import ../analysis { analyze }
import ../candidate { Candidate }
import ../frames { Framing }
import ../mend { Repairs }
import ../samples { Beacon, sync11, sync16 }
import ../search { Plan }
import ../split
import ./helpers { frame_of, weather, binary, bytewise }

test "a slow count doesn't pull the frame off its sync word, or get good bits flipped" {
  beacon = Beacon { ..bytewise, codewords: 4 }
  readings = samples.walk(1, 8000, 0.1)
  payload = List.filled_by(8000, frame => {
    binary(frame / 2, 16) + binary(readings[frame], 8) + samples.noise(frame, 8)
  })

  sent = beacon.send(payload.flat_map(message => message))
  heard = samples.damage(sent, 1, 0.0005)
  found = analyze(samples.to_bits(heard), Plan { max_width: 60, samples: 8 })
  :framed(frame) = found.verdict else panic("no frame was found")
  expect found.repairs.flips.count(at => heard[at] == sent[at]) == 0
  expect frame.framing == Framing { width: 59, offset: 0 }
}

test "the number of a sensor, outside the code, doesn't pull the frame off its sync word" {
  marker = samples.from_digits(sync11)
  words = Beacon {}.record(1, 20_000).chunks(7).list()
  frames = List.filled_by(words.size, frame => marker + binary(frame % 3, 2) + words[frame])
  expect frame_of(frames.flat_map(frame => frame)).framing == Framing { width: 20, offset: 0 }
}

// Each frame's message is one or two slow bytes.
fn slow_messages(seed: Int, frame_count: Int) -> List<List<Bool>> {
  fields = List.filled_by(1 + seed % 2, field => samples.slow_bytes(2 * seed + field, frame_count))
  List.filled_by(frame_count, frame => fields.flat_map(bytes => binary(bytes[frame], 8)))
}

test "a frame begins at its sync word, however well its data foretells the next" (seed: u16) {
  var rng = random.new(seed)
  payload = slow_messages(seed, 2000)
  size = payload[0].size + 8
  kind = if rng.chance(0.5) { weather } else { bytewise }
  var beacon = Beacon { ..kind, sync: sync11, codewords: size / kind.data_size }
  width = beacon.width()
  beacon.offset = rng.below(width)

  // The last byte is random, so there's a code to find, and no padding before the sync word.
  sent = beacon.send(payload.flat_map(message => message + samples.noise(rng.below(1 << 30), 8)))
  heard = samples.damage(sent, seed, [0.0, 0.0005, 0.003][rng.below(3)])
  found = analyze(samples.to_bits(heard), Plan { min_width: width, max_width: width, samples: 4 })
  :framed(frame) = found.verdict else panic("no frame was found")
  expect frame.framing == Framing { width, offset: beacon.offset } and found.verdict.has_code()
}

test "a sync word that really is inside a codeword doesn't cut it, though some of its data is slow" {
  payload = slow_messages(each(0, 2, 4, 6), 2000)
  sent = Beacon { ..bytewise, sync: "", codewords: 2 }.send(
    List.filled_by(2000, frame => payload[frame] + samples.noise(frame, 8)).flat_map(it => it)
  )
  marker = samples.from_digits(sync11)
  frame = frame_of(sent.chunks(24).list().flat_map(word => word[..12] + marker + word[12..]))
  expect frame.framing.width == 35 and frame.framing.offset != 12
  expect frame.codewords().any(word => word.bits.size == 12 and word.data_size() == 8)
}

test "a slow count doesn't hide the frame, or put sync bits in an equation" {
  beacon = Beacon { sync: sync16, codewords: 4, is_interleaved: true }
  payload = List.filled_by(8000, frame => binary(frame / 10, 16))
  sent = beacon.send(payload.flat_map(message => message))
  found = analyze(samples.to_bits(sent), Plan { max_width: 200, samples: 8 })
  :framed(frame) = found.verdict else panic("no frame was found")
  expect frame.framing == Framing { width: 44, offset: 0 } and found.verdict.has_code()
}

test "a slow reading isn't taken for a convolutional code" {
  bare = Beacon { sync: sync11, data_size: 8, rules: [] }
  sent = bare.send(samples.walk(1, 4000, 0.03).flat_map(reading => binary(reading, 8)))
  expect frame_of(sent).framing.width == 19
}

test "a sync word is found and is never parity, however slow the data is" (seed: u16) {
  var rng = random.new(seed)
  payload = slow_messages(seed, 2000)
  kind = [weather, bytewise, Beacon { data_size: 8, rules: [] }][rng.below(3)]
  beacon = Beacon { ..kind, sync: sync11, codewords: payload[0].size / kind.data_size }
  sent = beacon.send(payload.flat_map(message => message))
  frame = frame_of(samples.damage(sent, seed, [0.0, 0.0005, 0.003][rng.below(3)]))

  // With no code to mark it, the frame may be several of the real ones.
  Framing { width, offset } = frame.framing
  expect width % beacon.width() == 0
  is_sync = List.filled_by(width, bit => (offset + bit) % beacon.width() < sync11.size)
  expect frame.padding.count(one => is_sync[one.equation.first()]) == is_sync.count(bit => bit)
}

// What comes of taking each equation's bits from the searched frames that begin at one offset.
data Reading { failures: Int, distances: List<List<Int>> }

fn read_from(values: [Bool], found: Candidate, start: Int) -> Reading {
  Framing { width, offset } = found.framing
  var failures = 0, distances = List<List<Int>>()
  for one in found.parity {
    bits = one.equation.bits.map(bit => (offset + bit - start).floor_mod(width)).sorted()
    (passes, frames) =
      samples.count_by_hand(values, width, start, bits, one.equation.is_odd, is_searched: true)
    failures += frames - passes
    distances.push(bits.map(bit => bit - bits[0]))
  }

  Reading { failures, distances }
}

// Sends slow data under a code, between these fixed bits.
fn slow_recording(seed: Int, header: Str, frame_count: Int) -> (Beacon, List<Bool>) {
  var rng = random.new(-7 - seed)
  kind = if rng.chance(0.3) { weather } else { bytewise }
  payload = slow_messages(seed, frame_count)
  var beacon = Beacon {
    ..kind,
    sync: header,
    codewords: payload[0].size / kind.data_size,
    is_interleaved: rng.chance(0.5),
  }

  beacon.offset = rng.below(beacon.width())
  (beacon, beacon.send(payload.flat_map(message => message)))
}

test "no start is given or listed where the equations fail more often" (seed: u16) {
  var rng = random.new(seed)
  (beacon, sent) = slow_recording(seed, ["10", "1", "0110", sync11][rng.below(4)], 3000)
  heard = samples.damage(sent, seed, [0.0, 0.0, 0.002][rng.below(3)])
  width = beacon.width()
  searched = split.share(samples.to_bits(heard), :searched)
  found = search.best_candidate(searched, [width], Plan { max_width: width, samples: 4 })
    else panic("no frame was found")

  readings = List.filled_by(width, start => read_from(heard, found, start))
  given = readings[found.framing.offset]
  expect found.offsets.has(found.framing.offset)
  for start, reading in readings {
    // Starts that take the same bits differ only by the frames at the edges, so they count as one.
    alike = readings.filter(other => other.distances == reading.distances)
    expect found.has_sync_word() or alike.any(other => other.failures >= given.failures)
    expect not found.offsets.has(start) or alike.any(other => other.failures <= given.failures)
  }
}

test "a count with no errors is never mended, though there's no sync word" (seed: u16) {
  var rng = random.new(seed)
  beacon = Beacon { ..bytewise, sync: ["10", "1", "0110"][rng.below(3)] }
  (width, missed) = (beacon.width(), rng.below(13))
  (first, step) = (rng.below(256), rng.between(1, 4))
  counts = List.filled_by([3000, 40_000][rng.below(2)], frame => (first + frame / step) % 256)
  sent = beacon.send(counts.flat_map(count => binary(count, 8)))
  plan = Plan { min_width: width, max_width: width, samples: 4 }
  found = analyze(samples.to_bits(sent[missed..]), plan)
  :framed(frame) = found.verdict else panic("no frame was found")

  // If the top bit only changes in held-out frames, the searched ones can't tell two starts apart.
  stretch = (found.size + 14) / 15
  is_settled = any at in 1..counts.size - 1 {
    (begin, end) = ((at - 1) * width - missed, (at + 2) * width - missed)
    counts[at] / 128 != counts[at - 1] / 128 and begin / stretch % 2 == 0 and end / stretch % 2 == 0
  }

  if not is_settled { return }
  expect frame.framing == Framing { width, offset: (beacon.sync.size - missed).floor_mod(width) }
  expect frame.parity.size == 4 and found.repairs == Repairs {}
}
