// Whatever repeats at one width repeats at its multiples, and a multiple can even explain more: it
// sees a counter's low bit as a constant, and a slow reading as a copy of the one before. So the
// best-scoring width may be several frames, and this finds the single one.
import ./candidate { Candidate }
import ./code
import ./equation { Equation }
import ./evidence { failure_count }
import ./frames { Stretch, Width }
import ./matrix { Matrix }
import ./split { Share }

const frames_per_stretch = 256

// Where there are gaps, a lag is only used if they leave this many pairs of frames that far apart.
const fewest_pairs = 64

// Whether the wide frame is only a frame of `period` bits, several times over.
pub fn repeats_every(share: Share, wide: Candidate, period: Width) -> Bool {
  width = wide.framing.width
  if period == width { return true }
  if width % period != 0 { return false }

  // Long rows may not fit between gaps, so there each lag finds its own pairs of frames.
  longest_lag = if share.silence.is_empty() { telling_lags(width, period).max() } else { none }
  reach = width + (longest_lag else width)
  starts = share.sample(
    wide.framing,
    reach,
    count => List.filled_by(min(count, frames_per_stretch), index => index),
  )
  rows = matrix.fold(share.bits, starts, 2 * width)
  shifts = List.filled_by(width / period - 1, index => (index + 1) * period)
  padding_recurs(rows, wide, shifts)
    and (wide.has_sync_word() or suspects_recur(rows, wide, shifts))
    and parity_recurs(rows, wide, shifts, drifting_bits(share, starts, width, period))
}

// Whether each constant bit is constant in the other copies of the shorter frame too.
fn padding_recurs(rows: Matrix, wide: Candidate, shifts: [Int]) -> Bool {
  // A counter's low bit is a constant with another value in each copy. Allowing for that only helps
  // if there's parity to explain, and would let any period fit if no bit changes much.
  may_take_turns = not (wide.parity.is_empty() or wide.suspects.are_whole_frame())
  wide.constants.equations().all(constant => shifts.all(shift => {
    moved = constant.shifted(shift)
    misses = if may_take_turns { exceptions(rows, moved) } else { failure_count(rows, moved) }
    8 * misses <= rows.row_count
  }))
}

// A sync word that dropouts have hidden is no padding, and any equation has a steady sum in it. So
// it would pass for one more codeword, unless its bits have to be steady in the other copies too.
fn suspects_recur(rows: Matrix, wide: Candidate, shifts: [Int]) -> Bool {
  wide.suspects.equations()
    .all(bit => shifts.all(shift => 3 * exceptions(rows, bit.shifted(shift)) <= rows.row_count))
}

// Whether each equation fits in the shorter frame, and has a steady sum in its other copies too.
fn parity_recurs(rows: Matrix, wide: Candidate, shifts: [Int], drifts: [Bool]) -> Bool {
  period = drifts.size
  parity = wide.parity.map(finding => finding.equation)

  // An equation that doesn't recur is excused if all that it adds is a tie between drifting bits.
  // But if every bit drifts and none is padding, such ties may be all there is to mark the frame.
  is_excused = if wide.constants.is_empty() and drifts.all(bit => bit) {
    List.filled(period, false)
  } else {
    copy drifts
  }

  recurring = parity.filter(equation => {
    equation.span() <= period
      and shifts.all(shift => 3 * exceptions(rows, equation.shifted(shift)) <= rows.row_count)
  })

  rank_without(parity, is_excused) == rank_without(recurring, is_excused)
}

// The distances at which to compare a bit with its later self. Any bit of a counter, and any slow
// bit, is nearly always the same or nearly always the opposite at one of them.
fn telling_lags(width: Width, period: Width) -> List<Int> {
  List.filled_by(16, frames => (frames + 1) * period) + [width, 2 * width, 4 * width]
}

// For each bit of the shorter frame, whether every copy of it foretells its later self. Frames keep
// their step across a gap, so the later self may be on the other side of one.
fn drifting_bits(share: Share, starts: [Int], width: Width, period: Width) -> List<Bool> {
  var foretells = List.filled(width, false)
  for lag in telling_lags(width, period) {
    paired = starts.filter(at => share.has(Stretch { start: at + lag, end: at + lag + width }))
    if paired.size < min(fewest_pairs, starts.size) { continue }

    earlier = matrix.fold(share.bits, paired, width)
    later = matrix.fold(share.bits, paired.map(at => at + lag), width)
    for bit in 0..width {
      changes = differences(earlier.column(bit), later.column(bit))
      if 5 * min(changes, paired.size - changes) <= paired.size { foretells[bit] = true }
    }
  }

  List.filled_by(period, bit => foretells.chunks(period).all(each_copy => each_copy[bit]))
}

fn differences(column: [u64], other: [u64]) -> Int {
  matrix.count_ones(List.filled_by(column.size, w => column[w] ^ other[w]))
}

// Counts the rows in which the sum of the equation's bits has its rarer value.
fn exceptions(rows: Matrix, equation: Equation) -> Int {
  failures = failure_count(rows, equation)
  min(failures, rows.row_count - failures)
}

// Counts the equations that are still independent when the excused bits are struck out.
fn rank_without(equations: [Equation], is_excused: [Bool]) -> Int {
  code.rank(equations.map(equation => {
    Equation { bits: equation.bits.filter(bit => not is_excused[bit % is_excused.size]) }
  }))
}
