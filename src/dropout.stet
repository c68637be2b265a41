// Dropouts can spoil some bits of a sync word too often for those to count as constants. They then
// rise and fall with their neighbors, as a code's bits do. A rare flag beside the sync word looks
// much the same, but it really is in the code. This tells the two apart.
import ./candidate
import ./equation { Equation }
import ./evidence
import ./matrix { Matrix }

// A steady bit lapses from its value in at most one of this many frames. That allows for a share of
// the recording that has more than its part of the dropouts, and for noise as well.
const frames_per_lapse = 8

// An equation has to hold in this many more of a bit's lapses than it fails in.
const least_lead = 3

// For each bit of the frame, its usual value if it lapses in at most one of so many rows.
pub fn steady_bits(rows: Matrix, width: Int, rows_per_lapse: Int) -> List<Bool?> {
  List.filled_by<Bool?>(width, bit => {
    ones = matrix.count_ones(rows.column(bit))
    zeros = rows.row_count - ones
    if rows_per_lapse * min(ones, zeros) <= rows.row_count { ones > zeros } else { none }
  })
}

// For each bit of the frame, its usual value if it's in a run of steady bits that may hold a sync
// word, and otherwise none.
pub fn suspects(rows: Matrix, width: Int) -> List<Bool?> {
  steady = steady_bits(rows, width, frames_per_lapse)
  var found = List.filled<Bool?>(width, none)
  for start in if steady.has(none) { candidate.sync_starts(steady) } else { [0] } {
    for at in start..start + candidate.sync_size(steady, start) {
      found[at % width] = steady[at % width]
    }
  }

  found
}

// Leaves out each suspect bit that the equation only needs where one dropout covers it and another.
pub fn without_spoiled_bits(rows: Matrix, suspects: [Bool?], equation: Equation) -> List<Int> {
  equation.bits.filter(bit => {
    usual = suspects[bit % suspects.size] else return true
    is_made_up_for(rows, equation, bit, usual)
  })
}

// Whether the equation holds when this bit lapses alone: with no run of equal bits to join it to
// another of the equation's.
pub fn is_made_up_for(rows: Matrix, equation: Equation, bit: Int, usual: Bool) -> Bool {
  var lapses = evidence.failures(rows, Equation { bits: [bit], is_odd: usual })
  if equation.bits.last_where(other => other < bit) is some(before) {
    clear_runs(edit lapses, rows, before, bit)
  }

  if equation.bits.first_where(other => other > bit) is some(after) {
    clear_runs(edit lapses, rows, bit, after)
  }

  failed = evidence.failures(rows, equation)
  failures = matrix.count_ones(List.filled_by(lapses.size, w => lapses[w] & failed[w]))
  passes = matrix.count_ones(lapses) - failures
  passes - failures >= least_lead
}

// Clears the mark of each row whose bits are all equal from `first` to `last`.
fn clear_runs(edit marks: [u64], rows: Matrix, first: Int, last: Int) {
  var differs = List.filled(marks.size, u64(0))
  for bit in first..last {
    (column, next) = (rows.column(bit), rows.column(bit + 1))
    for w in 0..marks.size { differs[w] |= column[w] ^ next[w] }
  }

  for w in 0..marks.size { marks[w] &= differs[w] }
}
