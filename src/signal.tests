import random
import ./samples { Beacon, sync11 }

fn signal_in(values: [Bool], max_width: Width = 100) -> Signal {
  recording = samples.to_bits(values)
  searched = split.share(recording, :searched)
  plan = Plan { max_width, samples: 4 }
  find(Runs.of(recording), searched, search.widths(searched, plan), plan)
    else panic("no frame was found")
}

// Two of each frame's four data bits say which of three sensors it's from.
fn sensors(frame_count: Int) -> List<Bool> {
  List
    .filled_by(frame_count, frame => [frame % 3 == 1, frame % 3 == 2] + samples.noise(frame, 2))
    .flat_map(message => message)
}

test "a few short silences don't let data that takes turns widen the frame" {
  var values = Beacon { sync: sync11 }.send(sensors(3000))
  for frame in 100..3000 by 400 { samples.mute(edit values, 18 * frame, 18 * 3, false) }
  signal = signal_in(values)
  expect signal.found.framing == Framing { width: 18, offset: 0 }
  expect signal.silent.frame_count(signal.found.framing)
    == samples.silent_frames(values, 18, 0).size
}

test "with no code, a wider frame stands only if it keeps its sync word" {
  var values = Beacon { sync: sync11, rules: [] }.send(sensors(3000))
  samples.mute(edit values, 0, 900, true)
  expect signal_in(values).found.framing.width == 45 and not signal_in(values).silent.is_empty()

  // These are silences to the single frame, but noise to the wider one.
  for frame in 100..3000 by 25 { samples.mute(edit values, 15 * frame, 15 * 4, true) }
  signal = signal_in(values)
  expect signal.found.framing == Framing { width: 15, offset: 0 } and signal.found.has_sync_word()
  expect signal.silent.frame_count(signal.found.framing)
    == samples.silent_frames(values, 15, 0).size
}

test "a long run of padding in every frame isn't silence" {
  snatch = each(1, 2, 4)
  values = Beacon { sync: sync11 }.record(1, 800 * snatch)
    .chunks(18 * snatch)
    .list()
    .flat_map(part => part + List.filled(54, false))

  signal = signal_in(values, max_width: 130)
  expect signal.found.framing.width == 18 * snatch + 54 and signal.silent.is_empty()
}

test "a run is measured by the whole frame, when a codeword spans two sync words" {
  marker = samples.from_digits(sync11)
  var values = Beacon {}.record(1, 2000)
    .chunks(7)
    .list()
    .flat_map(word => marker + word[..4] + marker + word[4..] + [word[0]])

  samples.mute(edit values, 30 * 40, 45, false)
  expect signal_in(values).found.framing.width == 30 and signal_in(values).silent.is_empty()

  samples.mute(edit values, 30 * 300, 30 * 500, false)
  signal = signal_in(values)
  expect signal.found.framing.width == 30 and signal.found.parity.size == 4
  expect signal.silent.frame_count(signal.found.framing)
    == samples.silent_frames(values, 30, signal.found.framing.offset).size
}

test "a counter that looks like a sync word in a multiple of the frame makes no silence" {
  payload = List.filled_by(4000, frame => {
    samples.from_digits((frame % 8).to_radix(2, 3)) + [frame % 2 == 0] + samples.noise(frame, 4)
  })

  var values = Beacon { codewords: 2 }.send(payload.flat_map(message => message))
  samples.mute(edit values, 14 * 100, 14 * 40, false)
  recording = samples.to_bits(values)
  expect glimpse(Runs.of(recording), split.share(recording, :searched), 8 * 14) is not none

  // Codewords with nothing between them are a frame each.
  signal = signal_in(values, max_width: 120)
  expect signal.found.framing.width == 7 and signal.silent.is_empty()
}

test "static in the rest of a frame that's left out costs nothing" (seed: u16) {
  var rng = random.new(seed)
  beacon = Beacon { sync: sync11, codewords: 2, offset: rng.below(25) }
  var values = beacon.record(seed, 2000)
  for start in beacon.offset..values.size - 150 by 25 * rng.between(20, 60) {
    for at in start..start + 100 { values[at] = rng.chance(0.5) }
    samples.mute(edit values, start + rng.below(25), 76, rng.chance(0.5))
  }

  found = signal_in(values, max_width: 30).found
  expect found.framing == Framing { width: 25, offset: beacon.offset }
  expect found.parity.size == 6 and found.padding().count() == 11
  expect found.parity.all(finding => finding.level.failures == 0)
  expect found.padding().list().all(constant => constant.level.failures == 0)
}

test "a wide frame with a code keeps its silence out, though shorter runs cost it its sync word" {
  marker = samples.from_digits(sync11)
  var values = Beacon {}.record(1, 3000)
    .chunks(7)
    .list()
    .flat_map(word => marker + word[..4] + marker + word[4..] + [word[0]])

  for frame in 10..3000 by 13 { samples.mute(edit values, 30 * frame, 30, false) }
  samples.mute(edit values, 30 * 300, 30 * 500, false)
  signal = signal_in(values)
  expect signal.found.framing.width == 30 and signal.found.has_sync_word()
  expect signal.found.parity.size == 4 and signal.found.padding().count() == 22
  expect signal.silent.frame_count(signal.found.framing)
    == samples.silent_frames(values, 30, signal.found.framing.offset).size
}

test "a counter that looks like a sync word makes no brief snatches of a short recording" {
  payload = List.filled_by(4800, frame => {
    samples.from_digits((frame % 8).to_radix(2, 3)) + [frame % 2 == 0] + samples.noise(frame, 4)
  })

  var values = Beacon { codewords: 2 }.send(payload.flat_map(message => message))
  samples.mute(edit values, 14 * 100, 14 * 150, false)
  recording = samples.to_bits(values)
  searched = split.share(recording, :searched)
  silent = silence.find(recording, Framing { width: 112, offset: 0 })
  expect pool.can_search(searched, 112) and not pool.can_search(searched.without(silent), 112)

  signal = signal_in(values, max_width: 112)
  expect signal.found.framing.width == 7 and signal.silent.is_empty()
}

test "nothing about the held-out bits but their long runs changes what's found" (seed: u16) {
  var rng = random.new(seed)
  beacon = Beacon { sync: if rng.chance(0.7) { sync11 } else { "" }, codewords: 3 }
  width = beacon.width()
  var values = samples.damage(beacon.record(seed, 1500), seed, 0.002)
  if rng.chance(0.7) { values = samples.with_gaps(values, seed, width) }

  // A sync word is at least 7 bits, so a run of less than 14 is never a silence. A stretch's first
  // and last bits can lengthen a searched run, so those stay too.
  var other = copy values
  stretch = (values.size + 14) / 15
  for start in stretch..values.size by 2 * stretch {
    for at in start + 20..start + stretch - 20 by 40 {
      around = values[at - 14..at + 18]
      if around.chunks_by(value => value).all(run => run.size < 5) {
        for bit in at..at + 4 { other[bit] = rng.chance(0.5) }
      }
    }
  }

  expect other != values
  (one, another) = (signal_in(values, max_width: 64), signal_in(other, max_width: 64))
  expect one.found == another.found and one.silent == another.silent
}
