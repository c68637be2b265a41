import random

fn constant(value: Bool, failures: Int) -> Constant {
  Constant { value, level: Level { failures, frames: 460, weight: 1 } }
}

fn constants(value: Bool, failures: [Int]) -> List<Constant> {
  failures.map(count => constant(value, count))
}

fn shown_by(failures: [Int]) -> Noise {
  Noise {
    by_padding: of_padding(constants(false, failures), has_sync_word: false, spread: :scattered),
  }
}

fn pair(failures: Int) -> Level { Level { failures, frames: 460, weight: 2 } }

expect shown_by([]).explains(pair(90))
expect shown_by([0; 11]).explains(pair(10)) and not shown_by([0; 11]).explains(pair(11))
expect shown_by([10; 11]).explains(pair(40)) and not shown_by([10; 11]).explains(pair(70))

test "either the padding or the parity is enough to rule an equation out" {
  expect not Noise { ..shown_by([0; 11]), by_parity: pair(29) }.explains(pair(29))
  expect not Noise { ..shown_by([10; 11]), by_parity: pair(0) }.explains(pair(29))
}

test "habits among the constants don't pass for noise, however many there are" {
  flags = List.filled_by(20, flag => flag + 1)
  expect shown_by([0, 0, 0] + flags + [0, 0, 0, 0]) == shown_by([0; 7])
}

// The noise in a frame with a sync word, whose ones and zeros fail this often.
fn by_value(ones: [Int], zeros: [Int]) -> Noise {
  measure(
    [],
    constants(true, ones) + constants(false, zeros),
    has_sync_word: true,
    spread: :scattered,
  )
}

test "a constant is judged by the padding of its own value, however seldom an equation fails" {
  weak = Noise { ..by_value([10; 8], [0; 8]), by_parity: each(pair(0), pair(90)) }
  expect weak.explains_constant(constant(true, 37))
    and not weak.explains_constant(constant(true, 38))
  expect weak.explains_constant(constant(false, 7))
    and not weak.explains_constant(constant(false, 8))
}

test "an equation is judged by the noisier value, and by the most reliable equations" {
  uneven = each(by_value([10; 8], [0; 8]), by_value([0; 8], [10; 8]))
  expect uneven.explains(pair(65)) and not uneven.explains(pair(66))
  expect not Noise { ..uneven, by_parity: pair(0) }.explains(pair(29))
}

test "without a sync word, the quieter value and the equations judge every constant" {
  padding = constants(true, [20; 8]) + constants(false, [0; 8])
  expect not measure([], padding, has_sync_word: false, spread: :scattered)
    .explains_constant(constant(true, 20))
  expect not Noise { ..shown_by([10; 11]), by_parity: pair(0) }.explains_constant(
    constant(false, 20)
  )
}

// The most failures that two bits are allowed, beside clean ones and zeros that fail this often.
fn most_allowed(zeros: [Int]) -> Int {
  List
    .filled_by(460, count => count + 1)
    .count(count => by_value([0; 4], zeros).explains(pair(count)))
}

test most_allowed {
  [0, 0, 0, 0, 0, 0, 0]     => 10
  [0, 0, 0]                 => 10
  [0]                       => 21  // One bit alone may be lucky.
  [0, 0, 0, 12, 12, 12, 12] => 18  // Rare flags don't make up the seven.
}

// The level of an equation that only noise breaks.
fn struck(edit rng: random.Rng, weight: Int, error_rate: F64) -> Level {
  chance = (1.0 - (1.0 - 2.0 * error_rate).powi(weight)) / 2.0
  var failures = 0
  for _ in 0..460 { failures += Int(rng.chance(chance)) }
  Level { failures, frames: 460, weight }
}

test "a lucky bit of padding doesn't rule out a real equation" {
  var rng = random.new(1)
  error_rate = each(0.002, 0.01, 0.015, 0.03)
  padding = List.filled_by(each(7, 16, 200), _ => struck(edit rng, 1, error_rate))
  failures = [0] + padding.map(level => level.failures)
  all = List.filled_by(failures.size, at => constant(at % 2 == 0, failures[at]))
  channel = measure([], all, has_sync_word: each(false, true), spread: :scattered)
  for weight in 1..=30 {
    expect channel.explains(struck(edit rng, weight, error_rate))
  }
}

test "a lucky equation among many doesn't rule out the rest" {
  var rng = random.new(1)
  parity = List.filled_by(192, _ => struck(edit rng, 4, 0.004))
  lucky = Level { ..parity[0], failures: 0 }
  expect not parity.all(level => level.is_explained_by(lucky))
  expect parity.all(
    level => measure([lucky] + parity, [], has_sync_word: false, spread: :scattered).explains(level)
  )
}

test "one clean equation rules out any number of habits" {
  expect of_parity([pair(0)] + List.filled(50, pair(25)), :scattered) == pair(0)
}

test "of several equations that are about as good, the luckiest third are passed over" {
  expect of_parity([9, 4, 8, 5, 7, 6].map(failures => pair(failures)), :scattered) == pair(6)
}
