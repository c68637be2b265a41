// Tells the channel's noise from the payload's habits. A flag that's seldom set, or a small
// reading's sign bits, obey an equation most of the time, and mending by it would destroy real
// data. But they break it far more often than noise breaks a real parity equation.

// How often an equation on `weight` bits failed.
pub data Level { failures: Int, frames: Int, weight: Int }

// What the parity equations and the padding each show of the noise. It strikes all bits alike, and
// habits only add failures, so either is enough to rule an equation out.
pub data Noise {
  by_parity: Level? = none,
  by_padding: F64? = none,  // The highest share of wrong bits that the padding allows.
}

// An equation may fail this many times as often as expected, since noise is never quite even.
const leeway = 2.0

// The padding is measured on this many constants in a row, so that a sync word is enough.
const constants_measured = 7

// How many errors those constants may have escaped by luck. A burst spares neighbors together.
const errors_escaped = 12.0

// Yardsticks to try before the noise is known, from the strictest up.
pub const guesses: List<Level?> = [
  Level { failures: 0, frames: 10_000, weight: 4 },
  Level { failures: 50, frames: 10_000, weight: 4 },
  Level { failures: 200, frames: 10_000, weight: 4 },
  none,
]

pub fn Level.rate(self) -> F64 { F64(@failures) / F64(@frames) }

pub fn Noise.explains(self, level: Level) -> Bool {
  if @by_parity is some(yardstick) and not level.is_explained_by(yardstick) { return false }
  error_rate = @by_padding else return true
  F64(level.failures) <= with_luck(error_rate * F64(level.weight * level.frames))
}

pub fn measure(parity: [Level], constants: [Level]) -> Noise {
  Noise { by_parity: of_parity(parity), by_padding: of_padding(constants) }
}

// Returns the level of the most reliable equations. Where several are about as good, the best of
// them owe too much to luck, so a third are passed over.
pub fn of_parity(parity: [Level]) -> Level? {
  quiet = near_the_best(parity).sorted_by(level => level.rate())
  quiet.get(quiet.size / 3)
}

// Measures the noise on a frame's constant bits, which are given in order. It takes the quietest
// run of them, since one bit alone may be lucky, and all of them together may include habits.
pub fn of_padding(constants: [Level]) -> F64? {
  quiet = near_the_best(constants)
  size = min(quiet.size, constants_measured)
  around = quiet + quiet
  sums = List.filled_by(quiet.size, start => around[start..][..size].sum(level => level.failures))
  fewest = try sums.min()
  (leeway * F64(fewest) + errors_escaped) / F64(size * quiet[0].frames)
}

// Returns the levels that the most reliable one can account for.
fn near_the_best(levels: [Level]) -> List<Level> {
  best = levels.min_by(level => level.rate()) else return []
  levels.filter(level => level.is_explained_by(best))
}

// Whether noise can account for an equation's failures, given those of a reliable one.
fn Level.is_explained_by(self, yardstick: Level) -> Bool {
  // Scattered errors strike more bits more often, but a burst strikes few bits as often as many.
  scale = max(F64(@weight) / F64(yardstick.weight), 1.0)

  // The yardstick was picked for its few failures, which were partly luck.
  highest_rate = with_luck(F64(yardstick.failures)) / F64(yardstick.frames)
  F64(@failures) <= with_luck(leeway * scale * highest_rate * F64(@frames))
}

// About the most that chance would add to a count of rare events.
fn with_luck(count: F64) -> F64 { count + 3.0 * count.sqrt() + 2.0 }

const one_percent = Level { failures: 40, frames: 4000, weight: 4 }

expect Level { failures: 120, frames: 4000, weight: 1 }.is_explained_by(one_percent)
expect not Level { failures: 200, frames: 4000, weight: 4 }.is_explained_by(one_percent)
expect Level { failures: 10, frames: 200, weight: 4 }.is_explained_by(one_percent)
expect Level { failures: 200, frames: 4000, weight: 8 }.is_explained_by(one_percent)
