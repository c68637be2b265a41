// A flag passes for padding if it's set hardly more often than noise strikes, or never in the
// frames that the hunt sampled. The equations that need it give it away, by failing where it's set.
import ./candidate { Candidate, Finding }
import ./dropout
import ./equation { Equation }
import ./evidence
import ./frames { Framing }
import ./matrix { Matrix }
import ./noise { Spread }
import ./pool { frames_reached }
import ./split { Share }

// This many lapses of a bit are enough to tell by.
const ample_lapses = 64

// Noise may be no likelier than this to make an equation fail in so many of them.
const most_chance = 1e-7

// A flag lapses at least this many times as often as a typical constant. With fewer lapses of its
// own, it would make its equations no better.
const least_flag_factor = 1.5

// Bursts make neighbors unlucky together, so a constant may then lapse this many times as often.
const burst_factor = 2.0

// A steady bit lapses at most this many times as often, and this much more in a clean recording.
const steady_factor = 3.0
const steady_allowance = 2.0

// Dropouts make a bit lapse at most this many times as often as the noisier constants.
const dropout_factor = 2.0

// How often the real constants lapse: the median, and the upper quartile.
data Yardstick { typical: F64, high: F64 }

fn Yardstick.new(lapses: [Int]) -> Yardstick {
  ranked = lapses.sorted().map(count => F64(count))
  Yardstick { typical: ranked[(ranked.size - 1) / 2], high: ranked[3 * ranked.size / 4] }
}

fn Yardstick.may_be_flag(self, lapses: Int, spread: Spread) -> Bool {
  expected = if spread is :in_bursts { burst_factor * @typical } else { @typical }
  F64(lapses) > max(noise.with_luck(expected), least_flag_factor * @typical)
}

fn Yardstick.is_steady(self, lapses: Int) -> Bool {
  F64(lapses) <= noise.with_luck(steady_factor * @typical + steady_allowance)
}

// Dropouts would strike the other constants of its value too, unless they keep to one place.
fn Yardstick.may_be_dropouts(self, lapses: Int) -> Bool {
  F64(lapses) <= noise.with_luck(dropout_factor * @high)
}

// A bit that's known to be data, however constant it looks, and some rows that show it.
pub data DataBit { bit: Int, starts: List<Int> }

// Returns the nearly constant bits that the code lacks. It takes a sync word to show how often a
// real constant lapses.
pub fn find(found: Candidate, share: Share) -> List<DataBit> {
  if found.parity.is_empty() or not found.has_sync_word() { return [] }

  // Beside the sync word, a flag's few lapses in the sample may also have passed for dropouts.
  padding = found.constants.equations()
  constants =
    padding + found.suspects.equations().filter(one => not found.constants.has(one.first()))
  lapses = evidence.levels(share, found.framing, constants).map(level => level.failures)
  usual = Yardstick(lapses[..padding.size])
  all = List.filled_by(constants.size, at => at)
  steady = all.filter(at => usual.is_steady(lapses[at]))

  width = found.framing.width
  all.filter(at => usual.may_be_flag(lapses[at], found.spread)).filter_map(at => {
    constant = constants[at]
    starts = lapses_of(constant, share, found.framing, step: max(lapses[at] / ample_lapses, 1))
    rows = matrix.fold(share.bits, starts, width)
    others = steady.filter(one => one != at).map(one => constants[one])
    may_be_dropouts = found.suspects.has(constant.first()) or usual.may_be_dropouts(lapses[at])
    telling = try rows_that_need(constant, found.parity, others, rows, may_be_dropouts)

    // The hunt's rows are two frames long, so each lapse is in two of them.
    bit = (found.framing.offset + constant.first()) % width
    places = telling.map(row => starts[row] + constant.first() - bit)
    DataBit { bit, starts: places.flat_map(start => [start - width, start]) }
  })
}

// Looks at one frame in every `step`, and returns where those begin in which the constant lapses.
// It leaves room for the hunt's rows on both sides.
fn lapses_of(constant: Equation, share: Share, framing: Framing, step: Int) -> List<Int> {
  var starts = List<Int>()
  for run in share.frames(framing, (frames_reached + 1) * framing.width) {
    for index in 2..run.count by step {
      start = run.first + index * run.width
      if share.bits.get(start + constant.first()) == constant.is_odd { continue }
      starts.push(start)
      if starts.size == ample_lapses { return starts }
    }
  }

  starts
}

// The constant lapses in each row. If an equation fails in most of them, this returns those. A
// burst or a dropout can do that too, but it also spoils the steady bits, or leaves a run of equal
// ones.
fn rows_that_need(
  constant: Equation,
  parity: [Finding],
  steady: [Equation],
  rows: Matrix,
  may_be_dropouts: Bool,
) -> List<Int>? {
  var unspoiled = copy rows
  for other in steady {
    for row in failing_rows(rows, other) { unspoiled.leave_out(row) }
  }

  for finding in parity {
    failing = failing_rows(unspoiled, finding.equation)
    rate = F64(finding.level.failures + 1) / F64(finding.level.frames)
    is_needed = 2 * failing.size > rows.row_count
      and 2.0.powi(rows.row_count) * rate.powi(failing.size) <= most_chance
    if not is_needed { continue }

    with_flag = finding.equation.plus(constant)
    if not may_be_dropouts
        or dropout.is_made_up_for(rows, with_flag, constant.first(), constant.is_odd) {
      return failing
    }
  }

  none
}

fn failing_rows(rows: Matrix, equation: Equation) -> List<Int> {
  failed = evidence.failures(rows, equation)
  List
    .filled_by(rows.row_count, row => row)
    .filter(row => (failed[row / 64] >> (row % 64)) & 1 == 1)
}
