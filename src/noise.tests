import random

fn constants(failures: [Int]) -> List<Level> {
  failures.map(count => Level { failures: count, frames: 460, weight: 1 })
}

fn shown_by(failures: [Int]) -> Noise { Noise { by_padding: of_padding(constants(failures)) } }

fn pair(failures: Int) -> Level { Level { failures, frames: 460, weight: 2 } }

expect shown_by([]).explains(pair(90))
expect shown_by([0; 11]).explains(pair(10)) and not shown_by([0; 11]).explains(pair(11))
expect shown_by([10; 11]).explains(pair(40)) and not shown_by([10; 11]).explains(pair(70))

test "either the padding or the parity is enough to rule an equation out" {
  expect not Noise { ..shown_by([0; 11]), by_parity: pair(29) }.explains(pair(29))
  expect not Noise { ..shown_by([10; 11]), by_parity: pair(0) }.explains(pair(29))
}

test "habits among the constants don't pass for noise, however many there are" {
  flags = List.filled_by(20, flag => flag + 1)
  expect shown_by([0, 0, 0] + flags + [0, 0, 0, 0]) == shown_by([0; 7])
}

// The level of an equation that only noise breaks.
fn struck(edit rng: random.Rng, weight: Int, error_rate: F64) -> Level {
  chance = (1.0 - (1.0 - 2.0 * error_rate).powi(weight)) / 2.0
  var failures = 0
  for _ in 0..460 { failures += Int(rng.chance(chance)) }
  Level { failures, frames: 460, weight }
}

test "a lucky bit of padding doesn't rule out a real equation" {
  var rng = random.new(1)
  error_rate = each(0.002, 0.01, 0.015, 0.03)
  padding = List.filled_by(each(7, 16, 200), _ => struck(edit rng, 1, error_rate))
  channel = Noise { by_padding: of_padding([Level { ..padding[0], failures: 0 }] + padding) }
  for weight in 1..=30 {
    expect channel.explains(struck(edit rng, weight, error_rate))
  }
}

test "a lucky equation among many doesn't rule out the rest" {
  var rng = random.new(1)
  parity = List.filled_by(192, _ => struck(edit rng, 4, 0.004))
  lucky = Level { ..parity[0], failures: 0 }
  expect not parity.all(level => level.is_explained_by(lucky))
  expect parity.all(level => measure([lucky] + parity, []).explains(level))
}

test "one clean equation rules out any number of habits" {
  expect of_parity([pair(0)] + List.filled(50, pair(25))) == pair(0)
}

test "of several equations that are about as good, the luckiest third are passed over" {
  expect of_parity([9, 4, 8, 5, 7, 6].map(failures => pair(failures))) == pair(6)
}
