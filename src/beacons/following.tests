// Following a pass through static, slips and inversions.
import random
import ../analysis { analyze }
import ../report
import ../samples { Beacon, sync16 }
import ../search { Plan }
import ./helpers { parity_bits, splice, followed }

test "a pass gives its code, with the locks and counts that you get by hand" (seed: u16) {
  var rng = random.new(seed)
  beacon = Beacon { sync: sync16, codewords: rng.between(1, 4), is_interleaved: rng.chance(0.5) }
  width = beacon.width()
  var sent = beacon.record(seed, 4 * width + 550)
  for _ in 0..3 {
    samples.mute(edit sent, rng.below(sent.size), 2 * width, rng.chance(0.5))
  }

  heard = samples.as_pass(sent, seed, width)

  found = followed(heard)
  :locked(locks) = found.following else panic("no lock")
  :framed(frame) = found.verdict else panic("no frame was found")
  expect locks.width == width and parity_bits(frame) == beacon.equations()

  var upright = copy heard, starts = List<Int>(), silent_count = 0
  for one in samples.locks_by_hand(heard, locks.word.values(), width) {
    silent = samples.silent_frames(heard, width, one.first % width)
    for at in one.first..one.first + one.frames * width {
      upright[at] = heard[at] != one.is_inverted
      if (at - one.first) % width != 0 { continue }
      if silent.has(at) { silent_count += 1 } else { starts.push(at) }
    }
  }

  expect found.silent_frames == silent_count
  expect found.repairs.flips.all(at => starts.any(start => start <= at < start + width))

  stretch = (heard.size + 14) / 15
  held_out = starts.filter(at => at / stretch % 2 == 1 and (at + width - 1) / stretch % 2 == 1)
  for one in frame.parity + frame.padding {
    expect one.tally.frames == held_out.size
    expect one.tally.passes == held_out.count(start => {
      one.equation.bits.count(bit => upright[start + bit]) % 2 == Int(one.equation.is_odd)
    })
  }
}

test "static, slips and inversions make no code, even where a lock runs through them" (seed: u16) {
  var rng = random.new(seed)

  // The second word still fits after a slip of one bit.
  sync = [sync16, "1111111100000000"][rng.below(2)]
  pattern = "{sync}??????011010??11???"
  filler = samples.noise(seed, 1500 * pattern.size)
  var values = List.filled_by(filler.size, at => {
    pattern[at % pattern.size] == '1' or (pattern[at % pattern.size] == '?' and filler[at])
  })

  width = pattern.size
  values =
    samples.with_inversions(values, seed, (width, rng.between(25, 400) * width), (width, 2 * width))
  found = followed(samples.as_pass(values, seed, width, [0.0, 0.005][rng.below(2)]))
  expect found.following is :locked(_) and not found.verdict.has_code()
}

test "a message that loops within 16 frames is no code, though slips keep every lock short" {
  message = samples.noise(1, 24 * each(13, 16))
  payload = List.filled_by(24 * 2000, at => message[at % message.size])
  sent = Beacon { sync: sync16, data_size: 24, rules: [] }.send(payload)
  found = followed(samples.with_slips(sent, 1, 30 * 40))
  expect found.following is :locked(_) and not found.verdict.has_code()
}

test "a pass on only one side of the split has no code" {
  sent = Beacon { sync: sync16 }.record(1, 1500)
  static = samples.noise(2, sent.size)
  expect followed(splice(static, sent)).following is :no_lock

  text = report.describe(followed(splice(sent, static)))
  expect text.contains(
    "the first locked one begins at bit 0\n\nLocks\n    bits 0-2276, 99 frames\n"
  )
  expect text.ends_with("frames\n\nNo code found. No equation cleared the evidence threshold.\n")
}

test "a recording that's too short to search reads the same when it's followed" {
  values = samples.noise(1, each(0, 1, 100))
  expect report.describe(followed(values))
    == report.describe(analyze(samples.to_bits(values), Plan { max_width: 64, samples: 4 }))
}
