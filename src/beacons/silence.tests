// Silence, and snatches of signal between silences.
import random
import ../analysis { analyze }
import ../equation { Equation }
import ../frames { Framing, Width }
import ../mend { Repairs }
import ../report
import ../samples { Beacon, sync11, sync16, sync7 }
import ../search { Plan }
import ../split
import ../verdict
import ./helpers { parity_bits, splice, binary }

test "wherever silence falls, just the other frames are counted and mended" (seed: u16) {
  expect_silence_left_out(seed)
}

fn expect_silence_left_out(seed: Int) {
  var rng = random.new(seed)
  var beacon = Beacon {
    sync: if rng.chance(0.5) { sync7 } else { sync11 },
    rules: if rng.chance(0.8) { Beacon {}.rules } else { [] },
    codewords: rng.between(1, 3),
    is_interleaved: rng.chance(0.5),
  }

  width = beacon.width()
  beacon.offset = rng.below(width)

  // Silence passes even equations, and fails odd ones. At most one bit of a frame is wrong.
  is_odd = rng.chance(0.5)
  error_rate = if rng.chance(0.5) { 0.0 } else { 0.05 }
  var values = beacon.record(seed, 2000), errors = List<Int>()
  for start in beacon.offset..values.size by width {
    for bit in beacon.sync.size..width {
      if is_odd and beacon.equations().any(bits => bits[3] == bit) {
        values[start + bit] = not values[start + bit]
      }
    }

    if rng.chance(error_rate) { errors.push(start + rng.below(width)) }
  }

  for at in errors { values[at] = not values[at] }
  heard = samples.with_gaps(values, seed, width)
  left_out = samples.silent_frames(heard, width, beacon.offset)

  found = analyze(samples.to_bits(heard), Plan { max_width: 100, samples: 4 })
  :framed(frame) = found.verdict else panic("no frame was found")
  expect frame.framing == Framing { width, offset: beacon.offset }
  expect parity_bits(frame) == beacon.equations()
  expect frame.parity.all(one => one.equation.is_odd == is_odd)
  expect frame.padding.map(one => one.equation.is_odd) == samples.from_digits(beacon.sync)
  for one in frame.parity + frame.padding {
    Equation { bits, is_odd: sum } = one.equation
    expect (one.tally.passes, one.tally.frames)
      == samples.count_by_hand(heard, width, beacon.offset, bits, sum, left_out)
  }

  mendable = errors.filter(at => {
    bit = (at - beacon.offset) % width
    not beacon.rules.is_empty() and bit >= beacon.sync.size and not left_out.has(at - bit)
  })

  expect found.repairs == Repairs { flips: mendable }
  expect report.describe(found)
    .contains("\nSilence    {left_out.size.with_noun("frame", "frames")} left out\n\n")
}

// Expects the answer that comes of searching, counting and mending every frame.
fn expect_nothing_left_out(values: [Bool], plan: Plan) {
  recording = samples.to_bits(values)
  found = analyze(recording, plan)
  searched = split.share(recording, :searched)
  best = search.best_candidate(searched, search.widths(searched, plan), plan)
  expect found.verdict
    == (best.map(one => verdict.judge(one, split.share(recording, :held_out))) else :nothing)
  expect not report.describe(found).contains("Silence")
}

test "without a sync word, no run is a silence" (seed: u16) {
  var rng = random.new(seed)
  beacon = Beacon { sync: ["", "111001", "0000000"][rng.below(3)], codewords: rng.between(1, 3) }
  heard = samples.with_gaps(beacon.record(seed, 1500), seed, beacon.width())
  expect_nothing_left_out(heard, Plan { max_width: 60, samples: 2 })
}

test "a run of less than two frames is noise" (seed: u16) {
  var rng = random.new(seed)
  beacon = Beacon { sync: sync11, codewords: rng.between(1, 3) }
  var values = beacon.record(seed, 1500)
  for start in 1..values.size - 100 by rng.between(200, 10_000) {
    size = 2 * beacon.width() - rng.between(1, 3)
    value = rng.chance(0.5)
    samples.mute(edit values, start - 1, size + 2, not value)
    samples.mute(edit values, start, size, value)
  }

  expect_nothing_left_out(values, Plan { max_width: 60, samples: 2 })
}

test "with every held-out frame silent, there's no evidence of anything" {
  beacon = Beacon { sync: sync11 }
  sent = beacon.record(1, 1500)
  found = analyze(samples.to_bits(splice(sent, List.filled(sent.size, each(true, false)))), Plan {
    max_width: 40,
    samples: 4,
  })

  expect found.verdict is :nothing and found.silent_frames >= 700
  expect report.describe(found)
    .ends_with(" frames left out\n\nNo code found. No equation cleared the evidence threshold.\n")
}

// Sends a sync word, a field and 16 random bits in each frame, with no code.
fn uncoded(seed: Int, sync: Str, frame_count: Int, field: fn(Int) -> List<Bool>) -> List<Bool> {
  marker = samples.from_digits(sync)
  List
    .filled_by(frame_count, frame => marker + field(frame) + samples.noise(seed << 16 | frame, 16))
    .flat_map(frame => frame)
}

test "a counter isn't a code in short snatches between gaps" {
  (snatches, gaps) = each(((7, 8), (2, 9)), ((9, 10), (2, 11)), ((7, 8), (4, 9)))
  seed = each(0..3)
  sent = uncoded(seed, sync16, 8000, frame => binary(frame % 256, 8))
  heard = samples.in_snatches(sent, seed, 40, snatches, gaps)
  expect_only_the_sync_word(heard, sync16, 40, Plan { max_width: 200, samples: 4 })
}

fn expect_only_the_sync_word(heard: [Bool], sync: Str, width: Width, plan: Plan) {
  found = analyze(samples.to_bits(heard), plan)
  :framed(frame) = found.verdict else panic("no frame was found")
  expect frame.framing == Framing { width, offset: 0 }
  expect frame.padding.map(one => one.equation.is_odd) == samples.from_digits(sync)
  expect frame.parity.is_empty() and found.repairs == Repairs {}
  expect found.silent_frames == samples.silent_frames(heard, width, 0).size
}

test "gaps that are too short for a wider frame don't make a code of its sync word" {
  turns = each(2, 3)
  sent = uncoded(1, sync11, 4000, frame => binary(frame % turns + 1, 2))
  heard = samples.in_snatches(sent, 1, 29, (20, 30), (2, 3), share_of_ones: each(0.0, 1.0))
  expect_only_the_sync_word(heard, sync11, 29, Plan { max_width: 130, samples: 2 })
}

test "no snatches and gaps make a code of a sync word, whatever the data does" (seed: u16) {
  expect_no_code_from_gaps(seed)
}

test "gaps don't pass for the noise that would hide a short counter's repeating" {
  expect_no_code_from_gaps(each(201, 829))
}

fn expect_no_code_from_gaps(seed: Int) {
  var rng = random.new(seed)
  (sync, size) = (if rng.chance(0.5) { sync7 } else { sync11 }, rng.between(1, 8))
  modulus = rng.between(1, 1 << size)
  sent = uncoded(seed, sync, 4000, frame => binary(frame % modulus, size))

  // Gaps at an exact period are a wide frame's padding, so these vary.
  (snatch, gap, width) = (rng.between(4, 24), rng.between(2, 5), sync.size + size + 16)
  snatches = (snatch, snatch + rng.between(1, 4))
  gaps = (gap, gap + rng.between(1, 9))
  heard = samples.in_snatches(sent, seed, width, snatches, gaps, [0.0, 0.5, 1.0][rng.below(3)])

  found = analyze(samples.to_bits(heard), Plan { max_width: 4 * width, samples: 2 })
  :framed(frame) = found.verdict else panic("no frame was found")
  Framing { width: shown, offset } = frame.framing
  expect shown % width == 0 and found.repairs.flips.is_empty()
  expect found.silent_frames == samples.silent_frames(heard, shown, offset).size

  // Some counters really do tie a frame to the next, and those ties may be shown.
  expect frame.parity.all(one => one.equation.bits.all(bit => (offset + bit) % width >= sync.size))
}

test "snatches that are too brief to search show their sync word, and no code" {
  (snatches, gaps) = each(((2, 2), (2, 9)), ((2, 3), (2, 4)), ((3, 3), (4, 8)))
  sent = uncoded(1, sync16, 8000, frame => binary(frame % 256, 8))
  heard = samples.in_snatches(sent, 1, 40, snatches, gaps, share_of_ones: each(0.0, 0.5, 1.0))
  expect_only_the_sync_word(heard, sync16, 40, Plan { max_width: 100, samples: 4 })
}

test "runs that are short for a frame with a code are noise, though they cost it its sync word" {
  marker = samples.from_digits(sync11)
  var values = Beacon {}.record(1, 3000)
    .chunks(7)
    .list()
    .flat_map(word => { marker + word[..4] + marker + word[4..] + [word[0]] })

  for frame in 10..3000 by 13 { samples.mute(edit values, 30 * frame, 30, false) }
  expect_nothing_left_out(values, Plan { max_width: 30, samples: 4 })
}
