// Whatever repeats at one width repeats at its multiples, and a multiple can even explain more: it
// sees a counter's low bit as a constant, and a slow reading as a copy of the one before. So the
// best-scoring width may be several frames, and this finds the single one.
import ./candidate { Candidate }
import ./code
import ./equation { Equation }
import ./evidence { failure_count }
import ./frames { Width }
import ./matrix { Matrix }
import ./split { Share }

const frames_per_stretch = 256

// Where there are gaps, a lag is only used if this many rows of its length fit between them.
const fewest_rows = 64

// Whether the wide frame is only a frame of `period` bits, several times over.
pub fn repeats_every(share: Share, wide: Candidate, period: Width) -> Bool {
  width = wide.framing.width
  if period == width { return true }
  if width % period != 0 { return false }

  longest_lag = telling_lags(width, period).sorted().last_where(lag => {
    share.silence.is_empty() or share.frame_count(wide.framing, width + lag) >= fewest_rows
  })

  reach = width + max(longest_lag else width, width)
  starts = share.sample(wide.framing, reach, frames_per_stretch, step: share.bits.size)
  rows = matrix.fold(share.bits, starts, reach)
  shifts = List.filled_by(width / period - 1, index => (index + 1) * period)
  padding_recurs(rows, wide, shifts) and parity_recurs(rows, wide, period, shifts)
}

// Whether each constant bit is constant in the other copies of the shorter frame too.
fn padding_recurs(rows: Matrix, wide: Candidate, shifts: [Int]) -> Bool {
  wide.padding.all(finding => shifts.all(shift => {
    moved = finding.equation.shifted(shift)

    // A counter's low bit is a constant with another value in each copy. Allowing for that only
    // helps if there's parity to explain.
    misses = if wide.parity.is_empty() {
      failure_count(rows, moved)
    } else {
      exceptions(rows, moved)
    }

    8 * misses <= rows.row_count
  }))
}

// Whether each equation fits in the shorter frame, and has a steady sum in its other copies too.
fn parity_recurs(rows: Matrix, wide: Candidate, period: Width, shifts: [Int]) -> Bool {
  parity = wide.parity.map(finding => finding.equation)

  // An equation that doesn't recur is excused if all that it adds is a tie between drifting bits.
  // But if every bit drifts and none is padding, such ties may be all there is to mark the frame.
  drifts = drifting_bits(rows, wide.framing.width, period)
  is_excused = if wide.padding.is_empty() and drifts.all(bit => bit) {
    List.filled(period, false)
  } else {
    drifts
  }

  recurring = parity.filter(equation => {
    equation.span() <= period
      and shifts.all(shift => 3 * exceptions(rows, equation.shifted(shift)) <= rows.row_count)
  })

  rank_without(parity, is_excused) == rank_without(recurring, is_excused)
}

// The distances at which to compare a bit with its later self. Any bit of a counter, and any slow
// bit, is nearly always the same or nearly always the opposite at one of them.
fn telling_lags(width: Width, period: Width) -> List<Int> {
  List.filled_by(16, frames => (frames + 1) * period) + [width, 2 * width, 4 * width]
}

// For each bit of the shorter frame, whether every copy of it foretells its later self.
fn drifting_bits(rows: Matrix, width: Width, period: Width) -> List<Bool> {
  lags = telling_lags(width, period).filter(lag => width + lag <= rows.column_count)
  var drifts = List.filled(period, true)
  for bit in 0..width {
    drifts[bit % period] = drifts[bit % period] and lags.any(lag => {
      5 * exceptions(rows, Equation { bits: [bit, bit + lag] }) <= rows.row_count
    })
  }

  drifts
}

// Counts the rows in which the sum of the equation's bits has its rarer value.
fn exceptions(rows: Matrix, equation: Equation) -> Int {
  failures = failure_count(rows, equation)
  min(failures, rows.row_count - failures)
}

// Counts the equations that are still independent when the excused bits are struck out.
fn rank_without(equations: [Equation], is_excused: [Bool]) -> Int {
  code.rank(equations.map(equation => {
    Equation { bits: equation.bits.filter(bit => not is_excused[bit % is_excused.size]) }
  }))
}
