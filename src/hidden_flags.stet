// A flag passes for padding if it's set hardly more often than noise strikes, or never in the
// frames that the hunt sampled. The equations that need it give it away, by failing where it's set.
import ./candidate { Candidate, Finding }
import ./dropout
import ./equation { Equation }
import ./evidence
import ./frames { Framing }
import ./matrix { Matrix }
import ./noise
import ./pool { frames_reached }
import ./split { Share }

// This many lapses of a bit are enough to tell by.
const ample_lapses = 64

// Noise may be no likelier than this to make an equation fail in so many of them.
const most_chance = 1e-7

// A bit that's known to be data, however constant it looks, and some rows that show it.
pub data DataBit { bit: Int, starts: List<Int> }

// Returns the nearly constant bits that the code lacks. It takes a sync word to show how often a
// real constant lapses.
pub fn find(found: Candidate, share: Share) -> List<DataBit> {
  if found.parity.is_empty() or not found.has_sync_word() { return [] }

  // Beside the sync word, a flag's few lapses in the sample may also have passed for dropouts.
  padding = found.constants.equations()
  constants =
    padding + found.suspects.equations().filter(one => not found.constants.has(one.first()))
  lapses = evidence.levels(share, found.framing, constants).map(level => level.failures)
  ranked = lapses[..padding.size].sorted().map(count => F64(count))
  (typical, high) = (ranked[(ranked.size - 1) / 2], ranked[3 * ranked.size / 4])

  // Unless most of its lapses are its own, a flag makes its equations no better. Bursts make
  // neighbors unlucky together, so it takes more to be sure that a bit isn't steady.
  least = max(
    noise.with_luck(if found.spread is :in_bursts { 2.0 * typical } else { typical }),
    1.5 * typical,
  )
  all = List.filled_by(constants.size, at => at)
  steady = all.filter(at => F64(lapses[at]) <= noise.with_luck(3.0 * typical + 2.0))

  width = found.framing.width
  all.filter(at => F64(lapses[at]) > least).filter_map(at => {
    constant = constants[at]
    starts = lapses_of(constant, share, found.framing, step: max(lapses[at] / ample_lapses, 1))
    rows = matrix.fold(share.bits, starts, width)
    others = steady.filter(one => one != at).map(one => constants[one])

    // Dropouts would strike the other constants of its value too, unless they keep to one place.
    may_be_dropouts =
      found.suspects.has(constant.first()) or F64(lapses[at]) <= noise.with_luck(2.0 * high)
    telling = try rows_that_need(constant, found.parity, others, rows, may_be_dropouts)

    // The hunt's rows are two frames long, so each lapse is in two of them.
    bit = (found.framing.offset + constant.first()) % width
    places = telling.map(row => starts[row] + constant.first() - bit)
    DataBit { bit, starts: places.flat_map(start => [start - width, start]) }
  })
}

// Looks at one frame in every `step`, and returns where those begin in which the constant lapses.
// It leaves room for the hunt's rows on both sides.
fn lapses_of(constant: Equation, share: Share, framing: Framing, step: Int) -> List<Int> {
  var starts = List<Int>()
  for run in share.frames(framing, (frames_reached + 1) * framing.width) {
    for index in 2..run.count by step {
      start = run.first + index * run.width
      if share.bits.get(start + constant.first()) == constant.is_odd { continue }
      starts.push(start)
      if starts.size == ample_lapses { return starts }
    }
  }

  starts
}

// The constant lapses in each row. If an equation fails in most of them, this returns those. A
// burst or a dropout can do that too, but it also spoils the steady bits, or leaves a run of equal
// ones.
fn rows_that_need(
  constant: Equation,
  parity: [Finding],
  steady: [Equation],
  rows: Matrix,
  may_be_dropouts: Bool,
) -> List<Int>? {
  var unspoiled = copy rows
  for other in steady {
    for row in failing_rows(rows, other) { unspoiled.leave_out(row) }
  }

  for finding in parity {
    failing = failing_rows(unspoiled, finding.equation)
    rate = F64(finding.level.failures + 1) / F64(finding.level.frames)
    is_needed = 2 * failing.size > rows.row_count
      and 2.0.powi(rows.row_count) * rate.powi(failing.size) <= most_chance
    if not is_needed { continue }

    with_flag = finding.equation.plus(constant)
    if not may_be_dropouts
        or dropout.is_made_up_for(rows, with_flag, constant.first(), constant.is_odd) {
      return failing
    }
  }

  none
}

fn failing_rows(rows: Matrix, equation: Equation) -> List<Int> {
  failed = evidence.failures(rows, equation)
  List
    .filled_by(rows.row_count, row => row)
    .filter(row => (failed[row / 64] >> (row % 64)) & 1 == 1)
}
