import random
import ./samples { Beacon, HandLock, sync16 }

const beacon = Beacon { sync: sync16, codewords: 2 }

fn locks_of(values: [Bool], sync: Str = beacon.sync, width: Width = 30) -> Locks? {
  place(samples.to_bits(values), SyncWord(samples.from_digits(sync)), width)
}

fn listed(found: Locks?) -> List<HandLock> {
  locks = found else return []
  locks.all.map(lock => HandLock {
    first: lock.span.start,
    frames: lock.span.size() / locks.width,
    is_inverted: lock.is_inverted,
  })
}

// Each lock's first frame and its number of frames, where these frames have this many wrong sync
// bits.
fn spoiled(frame_count: Int, frames: [Int], wrong: Int) -> List<(Int, Int)> {
  var values = beacon.record(1, frame_count)
  for frame in frames {
    for at in 30 * frame..30 * frame + wrong { values[at] = not values[at] }
  }

  listed(locks_of(values)).map(lock => (lock.first / 30, lock.frames))
}

test "it takes nine hits in a row, and the last one's frame is left out" {
  expect spoiled(8, [], 0) == []
  expect spoiled(9, [], 0) == [(0, 8)]
  expect spoiled(26, [8, 17], 3) == []
}

test "a hit may have one wrong bit in eight, and a chain may miss two hits" {
  expect spoiled(30, [10, 11, 12], 2) == [(0, 29)]
  expect spoiled(30, [10, 11], 3) == [(0, 29)]
  expect spoiled(30, [10, 11, 12], 3) == [(0, 9), (13, 16)]
}

test "a hit needs room for the whole word, and no more" {
  values = beacon.record(1, 9)
  expect locks_of(values[..8 * 30 + 16]) is not none
  expect locks_of(values[..each(0, 5, 8 * 30 + 15)]) is none
}

test "upright is the polarity with more frames, or on a tie the first lock's" {
  later = each(19, 20, 21)
  values = samples.inverted(beacon.record(1, 20)) + beacon.record(2, later)
  locks = locks_of(values, each(sync16, "0001010001101111")) else panic("no lock")
  expect locks.all.map(lock => lock.is_inverted) == [later > 20, later <= 20]
  upright = locks.upright(samples.to_bits(values))
  expect locks.all.all(lock => locks.word.differences(upright, lock.span.start) == 0)
}

test "a chain is one lock across the parts that are scanned" {
  expect spoiled(5000, [], 0) == [(0, 4999)]
}

test "the locks are those that you get by hand, even where chains compete" (seed: u16) {
  var rng = random.new(seed)

  // A lopsided word hits beside its true place too, and all through a silence.
  size = [7, 8, 15, 16, 24, 64, 65, 130][rng.below(8)]
  sync = samples.to_digits(samples.noise(seed, size, [0.5, 0.1][rng.below(2)]))
  source = Beacon { sync }
  width = source.width()
  var values = samples.with_slips(source.record(seed, 150), seed, rng.between(5, 60) * width)
  values = samples.with_inversions(values, seed, (0, 60 * width), (1, 40 * width))
  samples.mute(edit values, rng.below(values.size), rng.below(20 * width), rng.chance(0.5))
  values = samples.damage(values, seed, [0.0, 0.01, 0.08][rng.below(3)])

  found = locks_of(values, sync, width)
  word = found.map(locks => locks.word.values()) else samples.from_digits(sync)
  expect listed(found) == samples.locks_by_hand(values, word, width)
}

test "the locks are those by hand with padding or a preamble, and a silence or a tone that fits" (
  seed: u16,
) {
  var rng = random.new(seed)
  source = Beacon { sync: samples.padded_sync(seed), codewords: rng.between(1, 3) }
  width = source.width()
  var values = samples.with_slips(source.record(seed, 100), seed, rng.between(5, 40) * width)
  values = samples.with_inversions(values, seed, (0, 60 * width), (1, 40 * width))
  (start, is_tone) = (rng.below(values.size), rng.chance(0.5))
  for at in start..min(start + rng.below(20 * width), values.size) {
    values[at] = is_tone and at % 2 == 0
  }

  values = samples.damage(values, seed, [0.0, 0.001, 0.01, 0.08][rng.below(4)])
  found = locks_of(values, source.sync, width)
  word = found.map(locks => locks.word.values()) else samples.from_digits(source.sync)
  expect listed(found) == samples.locks_by_hand(values, word, width)
}

test "every locked frame has its data as it was sent, however the receiver slips" (seed: u16) {
  expect_data_as_sent(seed, has_slips: each(false, true))
}

test "a word that an inversion splits may hit out of step, but only spoils the frames beside it" {
  expect_data_as_sent(each(4998, 48_332), has_slips: true)
}

fn expect_data_as_sent(seed: Int, has_slips: Bool) {
  source = Beacon { sync: samples.padded_sync(seed), data_size: 32, rules: [] }
  (width, size) = (source.width(), source.sync.size)
  sent = source.record(seed, 200)
  slipped = if has_slips { samples.with_slips(sent, seed, 30 * width) } else { copy sent }
  long = (10 * width, 60 * width)
  heard = samples.with_inversions(slipped, seed, long, long)
  locks = locks_of(heard, source.sync, width) else panic("no lock")
  expect locks.spans().sum(span => span.size()) >= 120 * width

  // A chance hit where the polarity turns can stretch a chain over a slip, by up to three frames.
  turns = List.filled_by(heard.size - 1, at => at).filter(at => {
    (heard[at] == slipped[at]) != (heard[at + 1] == slipped[at + 1])
  })

  payloads = Set.of(sent.chunks(width).map(frame => copy frame[size..]))
  for lock in locks.all {
    for at in lock.span.start..lock.span.end by width {
      is_stretched = has_slips and [lock.span.start, lock.span.end].any(end => {
        (at - end).abs() <= 3 * width and turns.any(turn => (turn - end).abs() <= 3 * width)
      })

      field = heard[at + size..at + width]
      expect is_stretched or payloads.has(field) or payloads.has(samples.inverted(field))
    }
  }
}
