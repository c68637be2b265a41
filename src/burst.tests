import random
import ./matrix
import ./samples { Beacon, sync16 }

const beacon = Beacon { sync: sync16, codewords: 2 }

fn shows_bursts(heard: [Bool]) -> Bool {
  rows = matrix.fold(samples.to_bits(heard), List.filled_by(1999, frame => 30 * frame), 60)
  spread_in(rows, constants.of_pattern(beacon.sync + "?".repeat(14))) is :in_bursts
}

test "inverted runs are bursts, short or long, and with other noise too" {
  heard = samples.with_bursts(beacon.record(1, 2000), 1, each(2, 8, 64), 0.01, 30)
  expect shows_bursts(samples.damage(heard, 1, each(0.0, 0.002)))
}

test "scattered errors aren't bursts" {
  expect not shows_bursts(samples.damage(beacon.record(1, 2000), 1, each(0.0, 0.001, 0.02)))
}

test "dropouts of either value, and spells of static, aren't bursts" {
  var heard = beacon.record(1, 2000), rng = random.new(1)
  is_static = each(false, true)
  for start in 0..heard.size - 50 by 1001 {
    value = rng.chance(0.5)
    for at in start..start + 50 {
      heard[at] = if is_static { rng.chance(0.5) } else { value }
    }
  }

  expect not shows_bursts(heard)
}
