import ./samples { Beacon, sync7 }

const beacon = Beacon { sync: sync7 }

fn clear_share(values: [Bool], width: Width) -> Share? {
  clear_pool(split.share(samples.to_bits(values), :searched), width, wanted: []).clear
}

test "static is left out at both ends and in a fade, with hardly any of the signal" {
  spells = [(0, 60), (850, 950), (2940, 3000)]
  var values = samples.damage(beacon.record(1, 3000), 1, 0.005)
  for (first, end) in spells {
    for at, value in samples.noise(end, 14 * (end - first)) { values[14 * first + at] = value }
  }

  clear = clear_share(values, 14) else panic("no static was found")
  for frame in 0..3000 {
    is_kept = clear.has(Stretch { start: 14 * frame, end: 14 * frame + 14 })
    if spells.any(((first, end)) => first <= frame < end) {
      expect not is_kept
    } else if not spells.any(((first, end)) => first - 4 <= frame < end + 4) {
      expect is_kept == (frame / 200 % 2 == 0)
    }
  }
}

test "scattered errors, bursts and silence aren't static" {
  var values = beacon.record(1, 3000)
  expect clear_share(samples.damage(values, 1, 0.01), 14) is none
  expect clear_share(samples.with_bursts(values, 1, 8, 0.005, 14), 14) is none
  samples.mute(edit values, 0, 1400, false)
  expect clear_share(values, 14) is none
}

// Sends a fixed message, except in the first 200 frames. The last `lively` bits are always random.
fn mostly_idle(sender: Beacon, lively: Int) -> List<Bool> {
  size = sender.data_size * sender.codewords
  busy = samples.noise(1, 3000 * size)
  sender.send(List.filled_by(busy.size, at => {
    if at < 200 * size or at % size >= size - lively { busy[at] } else { at % 4 == 0 }
  }))
}

test "a busy spell of idle data isn't static, beside padding or with nothing else in the frame" {
  (sync, lively) = each((sync7, 4), ("10", 4), ("", 0))
  sender = Beacon { sync, codewords: 3 }
  expect clear_share(mostly_idle(sender, lively), sender.width()) is none
}

test "a busy spell of a field that passes for a sync word isn't static, if a code holds there" {
  sender = samples.crc(24, 0x107)
  expect clear_share(samples.damage(mostly_idle(sender, 10), 1, 0.001), 32) is none
}

test "lopsided data isn't static, though its changes sometimes come in a row" {
  (seed, share) = (each(0..10), each(0.08, 0.12, 0.16))
  (rare, lively) = (samples.noise(seed, 9 * 700, share), samples.noise(-1 - seed, 9 * 700))
  values = List.filled_by(rare.size, at => if at % 9 == 8 {
    lively[at]
  } else {
    rare[at] != (at % 3 == 0)
  })

  expect clear_share(values, 9) is none
}

test "a busy spell isn't static at half of the width, where every second frame has the sync word" {
  // At a width of 24, the idle data lines up with half of this word.
  sender = Beacon { ..samples.crc(24, 0x107), sync: "1000100011010111" }
  expect clear_share(mostly_idle(sender, each(0, 4)), 24) is none
}
