import random
import ./samples
import ./silence

test "each bit is on one side, and erased from the other" (hundreds: u8, ones: u8) {
  size = Int(hundreds) % 30 * 100 + ones
  recording = samples.to_bits(List.filled(size, true))
  searched = share(recording, :searched)
  held_out = share(recording, :held_out)
  var held = List<Int>()
  for at in 0..size {
    is_held = at / ((size + 14) / 15) % 2 == 1
    expect held_out.bits.get(at) == is_held
    expect searched.bits.get(at) == not is_held
    if is_held { held.push(at) }
  }

  expect held_out.frames(Framing { width: 1, offset: 0 }, 1).flat_map(run => run.starts()) == held
}

test "the frames and their sample stay clear of every gap" (seed: u16) {
  var rng = random.new(seed)
  framing = Framing { width: rng.between(4, 9), offset: rng.below(4) }
  values = samples.with_gaps(samples.noise(seed, 15_000), seed, framing.width)
  recording = samples.to_bits(values)
  silent = silence.find(recording, framing)
  searched = share(recording, :searched).without(silent)

  other = Framing { width: rng.between(3, 20), offset: rng.below(3) }
  (reach, size, step) = (rng.between(1, 60), rng.between(1, 10), rng.between(10, 99))
  var all = List<Int>(), sampled = List<Int>()
  for stretch in 0..15_000 by 2000 {
    clear = List.filled_by(1000 - reach + 1, at => stretch + at).filter(at => {
      at % other.width == other.offset
        and silent.gaps.all(gap => at + reach <= gap.start or gap.end <= at)
    })

    all.extend(clear)
    for index, at in clear {
      if index % step < size { sampled.push(at) }
    }
  }

  expect searched.frames(other, reach).flat_map(run => run.starts()) == all
  expect sampled == searched.sample(other, reach, count => {
    List.filled_by(count, index => index).filter(index => index % step < size)
  })
}

test "a share has just the bits that are on its side and in no gap" (start: u8, size: u8) {
  var values = List.filled_by(450, at => at % 2 == 0)
  samples.mute(edit values, 70, 9, true)
  recording = samples.to_bits(values)
  silent = silence.find(recording, Framing { width: 2, offset: 0 })
  part = Stretch { start, end: Int(start) + size % 30 + 1 }
  expect share(recording, :searched).without(silent).has(part)
    == every at in part.start..part.end { at / 30 % 2 == 0 and not (70 <= at < 80) }
}

test "with locks, a side has just their frames that are wholly in one of its stretches" (
  seed: u16,
) {
  var rng = random.new(seed), locks = List<Stretch>(), wanted = List<Int>(), end = 0
  framing = Framing { width: rng.between(7, 30), offset: 0 }
  side = Side.all[rng.below(2)]
  while end < 12_000 {
    start = end + rng.below(50)
    end = start + rng.between(8, 90) * framing.width
    locks.push(Stretch { start, end })
    for at in start..end by framing.width {
      is_whole = at / 1000 == (at + framing.width - 1) / 1000
      if is_whole and (at / 1000 % 2 == 0) == (side is :searched) { wanted.push(at) }
    }
  }

  locked = share(Bits.zeros(15_000), side).within(locks)
  expect locked.frames(framing, framing.width).flat_map(run => run.starts()) == wanted
  expect locked.batches(framing).flat_map(run => run.starts()) == wanted
  expect wanted.all(start => locked.has(Stretch { start, end: start + framing.width }))
  expect not locks.any(lock => locked.has(Stretch { start: lock.end - 1, end: lock.end + 1 }))
}
