// A flag that's seldom set is easily left out of an equation, or put in one by mistake. A sample
// may never show it set, and a long equation's margin for noise has room for the failures. But
// those come just where the flag is set, and that shows whether it belongs.
import ./equation { Equation }
import ./evidence
import ./frames { Width }
import ./matrix { Matrix }

// An equation that's wrong about a livelier bit than this misses the evidence threshold.
const frames_per_lapse = 5

// Luck hardly ever gives a gain this large.
const standard_deviations = 5

// A column that seldom lapses from its usual value, and the rows in which it does.
pub type Flag { column: Int, usual: Bool, lapses: List<u64>, count: Int, lucky_gain: Int }

// Returns the flags among these columns.
pub fn among(rows: Matrix, columns: [Int]) -> List<Flag> {
  ones = List.filled_by(rows.column_count, column => matrix.count_ones(rows.column(column)))
  fewest = ones.map(count => min(count, rows.row_count - count)).min() else return []
  columns.filter_map(column => {
    usual = 2 * ones[column] > rows.row_count
    lapses = evidence.failures(rows, Equation { bits: [column], is_odd: usual })
    count = matrix.count_ones(lapses)
    if frames_per_lapse * count > rows.row_count { return none }
    Flag { column, usual, lapses, count, lucky_gain: lucky_gain(lapses, count, fewest) }
  })
}

// Static makes padding look like a flag whose lapses come in spells, and any equation fails in
// about half of those. So such a flag has to gain more than luck would, or most of what it could.
// Static spares no column, so the `fewest` lapses of any show how much there is.
fn lucky_gain(lapses: [u64], count: Int, fewest: Int) -> Int {
  repeated = lapses.sum(word => (word & (word >> 1)).count_ones())
  if 4 * repeated < count { 0 } else { min(standard_deviations * fewest.isqrt(), count / 2) }
}

// How many fewer failures an equation would have, if the flag were added to it.
simd fn Flag.gain(self, failed: [u64]) -> Int {
  var both = 0
  for w, word in failed { both += (word & @lapses[w]).count_ones() }
  2 * both - @count
}

// Puts flags in the equation or takes them out, for as long as that makes it fail less. Each row is
// two frames.
pub fn corrected(rows: Matrix, width: Width, flags: [Flag], take equation: Equation) -> Equation {
  // Where all of the bits are rare, as in idle frames, that would only lead to their habits.
  if equation.bits.all(bit => flags.any(flag => flag.column == bit)) { return equation }

  for _ in flags {
    var most = 0, best = copy equation

    // Between them, its places in a row show the bits on both sides of it.
    for placed in [-width, 0, width].map(shift => equation.shifted(shift)) {
      if placed.first() < 0 or placed.last() >= 2 * width { continue }
      failed = evidence.failures(rows, placed)
      if 3 * matrix.count_ones(failed) > rows.row_count { return equation }

      for flag in flags {
        if not placed.last() - width < flag.column < placed.first() + width { continue }
        gain = flag.gain(failed)
        if gain <= max(most, flag.lucky_gain) { continue }
        most = gain
        best = placed.plus(Equation { bits: [flag.column], is_odd: flag.usual })
      }
    }

    if most == 0 or best.bits.is_empty() { break }
    equation = best
  }

  equation
}
