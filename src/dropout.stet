// Dropouts can spoil some bits of a sync word too often for those to count as constants. They then
// rise and fall with their neighbors, as a code's bits do. A rare flag beside the sync word looks
// much the same, but it really is in the code. This tells the two apart.
import ./constants { Constants }
import ./equation { Equation }
import ./evidence
import ./frames { Width }
import ./matrix { Matrix }

// A steady bit lapses from its value in at most one of this many frames. That allows for a share of
// the recording that has more than its part of the dropouts, and for noise as well.
const frames_per_lapse = 8

// An equation has to hold in this many more of a bit's lapses than it fails in.
const least_lead = 3

// Returns the bits that may be a sync word's, whether or not they're steady enough to be constants.
pub fn suspects(rows: Matrix, width: Width) -> Constants {
  Constants.usual_in(rows, width).steady(frames_per_lapse).in_sync_words()
}

// Leaves out each suspect bit that the equation only needs where one dropout covers it and another.
pub fn without_spoiled_bits(rows: Matrix, suspects: Constants, equation: Equation) -> List<Int> {
  equation.bits.filter(bit => {
    usual = suspects.value(bit) else return true
    is_made_up_for(rows, equation, bit, usual)
  })
}

// Whether the equation holds when this bit lapses alone: with no run of equal bits to join it to
// another of the equation's.
pub fn is_made_up_for(rows: Matrix, equation: Equation, bit: Int, usual: Bool) -> Bool {
  var lapses = evidence.failures(rows, Equation { bits: [bit], is_odd: usual })
  if equation.bits.last_where(other => other < bit) is some(before) {
    clear_runs(edit lapses, rows, before, bit)
  }

  if equation.bits.first_where(other => other > bit) is some(after) {
    clear_runs(edit lapses, rows, bit, after)
  }

  failed = evidence.failures(rows, equation)
  failures = matrix.count_ones(List.filled_by(lapses.size, w => lapses[w] & failed[w]))
  passes = matrix.count_ones(lapses) - failures
  passes - failures >= least_lead
}

// Clears the mark of each row whose bits are all equal from `first` to `last`.
fn clear_runs(edit marks: [u64], rows: Matrix, first: Int, last: Int) {
  var differs = List.filled(marks.size, u64(0))
  for bit in first..last {
    (column, next) = (rows.column(bit), rows.column(bit + 1))
    for w in 0..marks.size { differs[w] |= column[w] ^ next[w] }
  }

  for w in 0..marks.size { marks[w] &= differs[w] }
}
