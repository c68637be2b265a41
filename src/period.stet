// Whatever repeats at one width repeats at its multiples, and a multiple can even explain more: it
// sees a counter's low bit as a constant, and a slow reading as a copy of the one before. So the
// best-scoring width may be several frames, and this finds the single one.
import ./candidate { Candidate }
import ./code
import ./equation { Equation }
import ./evidence
import ./frames { Width }
import ./matrix { Matrix }
import ./split { Share }

const frames_per_stretch = 256

// Whether the wide frame is only a frame of `period` bits, several times over.
pub fn repeats_every(share: Share, wide: Candidate, period: Width) -> Bool {
  width = wide.framing.width
  if period == width { return true }
  if width % period != 0 { return false }

  lags = telling_lags(width, period)
  reach = width + (lags.max() else panic("there are always lags"))
  runs = share.frames(wide.framing, reach)
  starts = runs.flat_map(run => run.part(0, frames_per_stretch).starts())
  rows = matrix.fold(share.bits, starts, reach)
  padding = wide.padding.map(finding => finding.equation)
  parity = wide.parity.map(finding => finding.equation)

  // A counter's low bit is a constant with another value in each copy. Allowing for that only helps
  // if there's parity to explain.
  shifts = List.filled_by(width / period - 1, copy_index => (copy_index + 1) * period)
  padding_recurs = padding.all(bit => shifts.all(shift => {
    moved = bit.shifted(shift)
    8
        * (if parity.is_empty() {
          evidence.failure_count(rows, moved)
        } else {
          exceptions(rows, moved)
        })
      <= rows.row_count
  }))

  if not padding_recurs { return false }

  // An equation that doesn't recur is excused if all that it adds is a tie between drifting bits.
  // But if every bit drifts and none is padding, such ties may be all there is to mark the frame.
  drifts = drifting_bits(rows, width, period, lags)
  is_excused = if padding.is_empty() and drifts.all(bit => bit) {
    List.filled(period, false)
  } else {
    drifts
  }

  recurring = parity.filter(equation => {
    equation.span() <= period
      and shifts.all(shift => 3 * exceptions(rows, equation.shifted(shift)) <= rows.row_count)
  })

  rank_without(parity, is_excused) == rank_without(recurring, is_excused)
}

// The distances at which to compare a bit with its later self. Any bit of a counter, and any slow
// bit, is nearly always the same or nearly always the opposite at one of them.
fn telling_lags(width: Width, period: Width) -> List<Int> {
  List.filled_by(16, frames => (frames + 1) * period) + [width, 2 * width, 4 * width]
}

// For each bit of the shorter frame, whether every copy of it foretells its later self.
fn drifting_bits(rows: Matrix, width: Width, period: Width, lags: [Int]) -> List<Bool> {
  var drifts = List.filled(period, true)
  for bit in 0..width {
    drifts[bit % period] = drifts[bit % period] and lags.any(lag => {
      5 * exceptions(rows, Equation { bits: [bit, bit + lag] }) <= rows.row_count
    })
  }

  drifts
}

// Counts the rows in which the sum of the equation's bits has its rarer value.
fn exceptions(rows: Matrix, equation: Equation) -> Int {
  failures = evidence.failure_count(rows, equation)
  min(failures, rows.row_count - failures)
}

// Counts the equations that are still independent when the excused bits are struck out.
fn rank_without(equations: [Equation], is_excused: [Bool]) -> Int {
  code.rank(equations.map(equation => {
    Equation { bits: equation.bits.filter(bit => not is_excused[bit % is_excused.size]) }
  }))
}
