// Habits of the data, which mustn't pass for a code.
import random
import ../analysis { analyze }
import ../equation { Equation }
import ../frames { Framing }
import ../mend { Repairs }
import ../samples { Beacon, sync11 }
import ../search { Plan }
import ./helpers { frame_of, parity_bits, telemetry, weather, expect_only_the_code }

test "a flag that's seldom set is data, and not padding" {
  expect_only_the_code(telemetry(weather, (_, chance) => [chance < 0.03]))
}

test "sign bits that usually agree are data, and aren't mended" {
  expect_only_the_code(telemetry(weather, (_, chance) => [
    chance < 0.5,
    chance < 0.54,
    chance < 0.58,
  ]))
}

test "lopsided data doesn't crowd out the code" {
  values = weather.send(samples.noise(1, 16 * 4000, share_of_ones: 0.15))
  expect parity_bits(frame_of(samples.damage(values, 1, 0.002))) == weather.equations()
}

test "uncoded data has no code and no padding, whatever its habits" (seed: u16) {
  var rng = random.new(seed), columns = List.filled_by(3, bit => samples.noise(seed + bit, 3000))

  // A habit is the sum of some earlier bits, or of none, except in a share of the frames.
  for _ in 0..rng.between(1, 5) {
    terms = rng.sample(columns[..3], rng.between(0, 3))
    lapses = samples.noise(rng.below(1 << 30), 3000, F64(rng.between(4, 15)) / 100.0)
    columns.push(
      List.filled_by(3000, frame => (terms.count(term => term[frame]) % 2 == 1) != lapses[frame])
    )
  }

  rng.shuffle(edit columns)
  bare = Beacon { sync: sync11, data_size: columns.size, rules: [] }
  sent =
    bare.send(List.filled_by(3000, frame => columns.map(bits => bits[frame])).flat_map(it => it))
  heard = samples.damage(sent, seed, if rng.chance(0.5) { 0.0 } else { 0.001 })

  found = analyze(samples.to_bits(heard), Plan { max_width: 40, samples: 4 })
  :framed(frame) = found.verdict else panic("no frame was found")
  expect frame.parity.is_empty() and found.repairs == Repairs {}
  expect frame.framing == Framing { width: bare.width(), offset: 0 }
  expect frame.padding.map(one => one.equation.is_odd) == samples.from_digits(sync11)
}

// A reading's top three bits follow a habit, except in a spell of 150 frames. Nothing that the
// spell breaks may be reported or mended, and the other three codewords have to be found.
fn expect_spell_left_alone(seed: Int, frame_count: Int, first_frame: Int) {
  var rng = random.new(seed), payload = samples.noise(seed, 16 * frame_count)
  is_signed = rng.chance(0.5)
  calm = samples.noise(seed + 1, 3)
  for frame in 0..frame_count {
    if first_frame <= frame < first_frame + 150 { continue }
    sign = is_signed and rng.chance(0.5)
    for bit, value in calm { payload[16 * frame + bit] = value != sign }
  }

  sent = weather.send(payload)
  found = analyze(samples.to_bits(sent), Plan { min_width: 35, max_width: 35, samples: 2 })
  :framed(frame) = found.verdict else panic("no frame was found")
  expect found.repairs == Repairs {}

  // If the searched side has just a few frames of the spell, it's a habit too rare to tell from
  // noise there, and may move the place where frames begin.
  offset = frame.framing.offset
  rows = sent[offset..][..35 * (frame_count - 1)]
  for one in frame.parity + frame.padding {
    Equation { bits, is_odd } = one.equation
    expect rows.chunks(35).all(row => bits.count(bit => row[bit]) % 2 == Int(is_odd))
  }

  shown = Set.of(frame.parity.map(one => one.equation.shifted(offset).bits))
  others = weather.equations().keys().filter(bits => bits[0] != weather.position(0, 0))
  expect shown.has_all(Set.of(others))
}

test "a spell of other weather is left alone, wherever it falls" (seed: u16, is_long: Bool) {
  var rng = random.new(-1 - Int(seed))
  frame_count = if is_long { 40_000 } else { 6000 }
  expect_spell_left_alone(seed, frame_count, rng.below(frame_count - 150))
}

test "the held-out padding alone, or the parity alone, can rule an equation out" {
  has_sync = each(true, false)
  beacon = if has_sync { Beacon { sync: sync11, rules: [[0, 1, 2]] } } else { Beacon {} }
  var values = beacon.record(1, 1500)
  for frame in 100..130 {
    at = frame * beacon.width() + beacon.position(0, 4)
    values[at] = not values[at]
  }

  frame = frame_of(values)
  expect frame.dropped == 1 and frame.parity.size == beacon.rules.size - 1
}

test "a spell is left alone in searched frames that the hunt skips" {
  expect_spell_left_alone(1, 60_000, 100)
}
