// Tells the channel's noise from the payload's habits. A flag that's seldom set, or a small
// reading's sign bits, obey an equation most of the time, and mending by it would destroy real
// data. But they break it far more often than noise breaks a real parity equation.
part proofs/noise

// How often an equation on `weight` bits failed.
pub data Level { failures: Int, frames: Int, weight: Int }

// How often a bit of padding didn't have its value.
pub data Constant { value: Bool, level: Level }

// The highest share of wrong bits that the padding allows. A dropout or a badly tuned receiver
// strikes one value more than the other, but it takes a sync word to tell that from a habit.
pub type ErrorRate = even(F64) | by_value(ones: F64, zeros: F64)

// What the parity equations and the padding each show of the noise. Habits only add failures, so
// either is enough to rule an equation out.
pub data Noise { by_parity: Level? = none, by_padding: ErrorRate? = none }

// An equation may fail this many times as often as expected, since noise is never quite even.
const leeway = 2.0

// The padding is measured on this many constants in a row, so that a sync word is enough.
const constants_measured = 7

// How the errors lie, and so how many of them those constants may have escaped by luck. A stray
// burst spares neighbors together, and where bursts are the rule they may have escaped five whole
// ones.
pub table Spread | errors_escaped: F64 {
  scattered      | 12.0
  in_bursts      | 35.0
}

// Fewer constants of one value escape fewer errors, but never fewer than this many would.
const fewest_escaping = 3

// Yardsticks to try before the noise is known, from the strictest up.
pub const guesses: List<Level?> = [
  Level { failures: 0, frames: 10_000, weight: 4 },
  Level { failures: 50, frames: 10_000, weight: 4 },
  Level { failures: 200, frames: 10_000, weight: 4 },
  none,
]

pub fn Level.rate(self) -> F64 { F64(@failures) / F64(@frames) }

fn ErrorRate.highest(self) -> F64 {
  match self {
    :even(rate) => rate
    :by_value(ones, zeros) => max(ones, zeros)
  }
}

pub fn Noise.is_measured(self) -> Bool { @by_parity is not none or @by_padding is not none }

// Whether noise can account for an equation's failures. Its bits may have either value.
pub fn Noise.explains(self, level: Level) -> Bool {
  claim result
    == ((if @by_parity is some(yardstick) { level.is_explained_by(yardstick) })
      and if @by_padding is some(rate) { level.is_within(rate.highest()) })

  if @by_parity is some(yardstick) and not level.is_explained_by(yardstick) { return false }
  error_rate = @by_padding else return true
  level.is_within(error_rate.highest())
}

// The equations have no say where noise is measured by value, since a dropout spoils a constant
// and yet passes them.
pub fn Noise.explains_constant(self, constant: Constant) -> Bool {
  claim if @by_padding is some(:by_value(ones, _)) and constant.value {
    result == constant.level.is_within(ones)
  }

  claim if @by_padding is some(:by_value(_, zeros)) and not constant.value {
    result == constant.level.is_within(zeros)
  }

  claim if @by_padding is not some(:by_value(_, _)) { result == @explains(constant.level) }

  match @by_padding {
    some(:by_value(ones, zeros)) =>
      constant.level.is_within(if constant.value { ones } else { zeros })
    else => @explains(constant.level)
  }
}

// Whether this share of wrong bits can account for the failures.
fn Level.is_within(self, error_rate: F64) -> Bool {
  // It allows the failures that the rate would cause, and at most 21% and 13.1 more.
  spec caused = error_rate * F64(@weight * @frames)
  claim if 0.0 <= caused <= 1e30 and F64(@failures) <= 0.999999 * caused { result }
  claim if 0.0 <= caused <= 1e30 and result { F64(@failures) <= 1.21 * caused + 13.1 }

  F64(@failures) <= with_luck(error_rate * F64(@weight * @frames))
}

pub fn measure(
  parity: [Level],
  constants: [Constant],
  has_sync_word: Bool,
  spread: Spread,
) -> Noise {
  Noise {
    by_parity: of_parity(parity, spread),
    by_padding: of_padding(constants, has_sync_word, spread),
  }
}

// Returns the level of the most reliable equations. Where several are about as good, the best of
// them owe too much to luck, so a third are passed over. Bursts spare some equations far more than
// others, so with those there's none to judge by.
pub fn of_parity(parity: [Level], spread: Spread) -> Level? {
  claim if result is some(yardstick) { near_the_best(parity).has(yardstick) }

  if spread is :in_bursts { return none }
  quiet = near_the_best(parity).sorted_by(level => level.rate())
  quiet.get(quiet.size / 3)
}

// Measures the noise on a frame's constant bits, which are given in order.
pub fn of_padding(constants: [Constant], has_sync_word: Bool, spread: Spread) -> ErrorRate? {
  // Without a sync word, noise is taken to be even.
  claim if result is some(:by_value(_, _)) { has_sync_word }

  escaped = spread.errors_escaped
  if has_sync_word
      and of_value(constants, true, escaped) is some(ones)
      and of_value(constants, false, escaped) is some(zeros) {
    return :by_value(ones, zeros)
  }

  quiet = near_the_best(constants.map(constant => constant.level))
  :even(try quietest_rate(quiet, min(quiet.size, constants_measured), escaped))
}

// A sync word may have only a few bits of this value, and habits mustn't make up the number. So
// runs of every size are tried.
fn of_value(constants: [Constant], value: Bool, most_escaped: F64) -> F64? {
  quiet = near_the_best(constants.filter(one => one.value == value).map(one => one.level))
  longest = min(quiet.size, constants_measured)
  escaped = most_escaped * F64(max(longest, fewest_escaping)) / F64(constants_measured)
  rates = List.filled_by(longest, at => quietest_rate(quiet, at + 1, escaped))
  rates.filter_map(rate => rate).min_by(rate => rate)
}

// Takes the quietest run of `size` constants, since one bit alone may be lucky, and all of them
// together may include habits.
fn quietest_rate(constants: [Level], size: Int, escaped: F64) -> F64? {
  around = constants + constants
  sums =
    List.filled_by(constants.size, start => around[start..][..size].sum(level => level.failures))
  fewest = try sums.min()
  (leeway * F64(fewest) + escaped) / F64(size * constants[0].frames)
}

// Returns the levels that the most reliable one can account for.
fn near_the_best(levels: [Level]) -> List<Level> {
  claim every level in result {
    levels.has(level) and most_reliable(levels) is some(best) and level.is_explained_by(best)
  }

  best = most_reliable(levels) else return []
  levels.filter(level => level.is_explained_by(best))
}

fn most_reliable(levels: [Level]) -> Level? { levels.min_by(level => level.rate()) }

// Whether noise can account for an equation's failures, given those of a reliable one.
fn Level.is_explained_by(self, yardstick: Level) -> Bool {
  // Nearly twice the failures are always allowed.
  claim if @is_comparable_to(yardstick) and F64(@failures) <= 1.99 * F64(yardstick.failures) {
    result
  }

  // Far more never are: at most three times as many and 60, for each time that it's as long.
  claim if @is_comparable_to(yardstick) and result {
    F64(@failures)
      <= max(F64(@weight) / F64(yardstick.weight), 1.0) * (3.0 * F64(yardstick.failures) + 60.0)
  }

  // Scattered errors strike more bits more often, but a burst strikes few bits as often as many.
  scale = max(F64(@weight) / F64(yardstick.weight), 1.0)

  // The yardstick was picked for its few failures, which were partly luck.
  highest_rate = with_luck(F64(yardstick.failures)) / F64(yardstick.frames)
  expected = leeway * scale * highest_rate * F64(@frames)
  proof if @is_comparable_to(yardstick) {
    margin_is_bounded(F64(yardstick.failures), F64(@frames), scale)
  }

  F64(@failures) <= with_luck(expected)
}

// Whether the two were counted on the same frames.
spec fn Level.is_comparable_to(self, other: Level) -> Bool {
  @frames == other.frames
    and 1 <= @frames <= 1 << 40
    and 0 <= @failures <= @frames
    and 0 <= other.failures <= @frames
    and 1 <= @weight <= 1 << 24
    and 1 <= other.weight <= 1 << 24
}

// About the most that chance would add to a count of rare events.
pub fn with_luck(count: F64) -> F64 {
  claim if 0.0 <= count <= 1e30 { count * 0.999999 + 1.999 <= result <= 1.21 * count + 13.1 }

  spec root = count.sqrt()
  prove if 0.0 <= root <= 1e16 { 3.0 * root <= 0.205 * (root * root) + 10.99 }
  count + 3.0 * count.sqrt() + 2.0
}

const one_percent = Level { failures: 40, frames: 4000, weight: 4 }

expect Level { failures: 120, frames: 4000, weight: 1 }.is_explained_by(one_percent)
expect not Level { failures: 200, frames: 4000, weight: 4 }.is_explained_by(one_percent)
expect Level { failures: 10, frames: 200, weight: 4 }.is_explained_by(one_percent)
expect Level { failures: 200, frames: 4000, weight: 8 }.is_explained_by(one_percent)
