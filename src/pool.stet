// The searched frames on which one width is tried.
import random
import ./bits { Bits }
import ./constants { Constants }
import ./elimination
import ./equation { Equation }
import ./evidence
import ./frames { Framing, Width }
import ./matrix { Matrix }
import ./noise { Level }
import ./split { Share }

// This many frames measure a pass rate to within about 1%, so more would only take longer.
const ample_frames = 4096

// Frames are taken in runs, because evidence comes from comparing each frame with the next.
const run_size = 64

// A bit that repeats within this many frames is a pattern, like a short counter's.
pub const most_turns = 16

// Nothing is known yet about alignment, so these frames begin at multiples of the width, and each
// row covers two of them. That shows any equation whole, wherever it begins.
pub data Pool {
  bits: Frozen<Bits>,
  width: Width,
  starts: List<Int>,
  rows: Matrix,
  clear: Share? = none,  // What's left of the share, if static was left out.
}

// Whether there are enough frames to eliminate on a window that's two frames wide.
pub fn can_search(share: Share, width: Width) -> Bool {
  usable_count(share, width) >= 2 * width + elimination.spare_rows
}

// A window may begin anywhere in the first frame, so it can reach into the third.
pub const frames_reached = 3

fn usable_count(share: Share, width: Width) -> Int {
  share.frame_count(Framing { width, offset: 0 }, frames_reached * width)
}

// Runs at even steps could keep step with a counter, and never see one of its bits change. So each
// is at a random place in its step. A counter's slowest bits may only change near an end of a
// stretch, so both ends are always taken.
pub fn sample_starts(share: Share, width: Width) -> List<Int> {
  step = run_size * max(usable_count(share, width) / max(ample_frames, 4 * width), 1)
  var rng = random.new(width)
  share.sample(Framing { width, offset: 0 }, frames_reached * width, count => {
    var indexes = List<Int>()
    last_run = max(count - run_size, 0)
    for block in 0..last_run by step {
      first = if block == 0 { 0 } else { block + rng.below(step - run_size + 1) }
      for index in first..min(first + run_size, last_run) { indexes.push(index) }
    }

    for index in last_run..count { indexes.push(index) }
    indexes
  })
}

// Silence and static may leave fewer frames than `can_search` asks for, or none. The hunt makes do
// with them.
pub fn Pool.new(share: Share, width: Width, take starts: List<Int>) -> Pool {
  rows = matrix.fold(share.bits, starts, 2 * width)
  Pool { bits: share.bits, width, starts, rows }
}

// The bits that clear the threshold for a constant in these frames.
pub fn Pool.constants(self) -> Constants { Constants.usual_in(@rows, @width).above_threshold() }

pub fn Pool.level(self, equation: Equation) -> Level {
  failures = evidence.failure_count(@rows, equation)
  Level { failures, frames: @rows.row_count, weight: equation.bits.size }
}

// Whether any of the equation's bits changes in at least one frame in eight.
pub fn Pool.is_lively(self, equation: Equation) -> Bool {
  evidence.tally(@rows, equation).lags[0].any(watch => 8 * watch.changes >= @rows.row_count)
}

// Whether the equation crosses a cut at this offset only because each frame's data foretells the
// next one's. It then holds as well on the bits of one frame alone, or all of its bits take turns.
pub fn Pool.is_tie_across(self, equation: Equation, offset: Int) -> Bool {
  cut = if offset > equation.first() { offset } else { offset + @width }
  if cut > equation.last() { return false }

  in_one_frame = equation.bits.map(bit => if bit < cut { bit } else { bit - @width }).sorted()
  F64(@level(@fit(in_one_frame)).failures) <= noise.with_luck(F64(@level(equation).failures))
    or equation.bits.all(bit => @takes_turns(bit))
}

// Whether a short pattern gives the bit's value in 95% of the frames.
fn Pool.takes_turns(self, bit: Int) -> Bool {
  column = @rows.column(bit)
  for turns in 2..=most_turns {
    var leads = List.filled(turns, 0)  // How many more ones than zeros each turn has.
    for row, start in @starts {
      is_one = (column[row / 64] >> (row % 64)) & 1 == 1
      leads[start / @width % turns] += if is_one { 1 } else { -1 }
    }

    if 10 * leads.sum(lead => lead.abs()) >= 9 * @starts.size { return true }
  }

  false
}

// Returns the equation on these bits, odd or even, that holds more often.
pub fn Pool.fit(self, bits: [Int]) -> Equation {
  even = Equation { bits }.shifted(bits[0].floor_mod(@width) - bits[0])
  Equation { ..even, is_odd: @level(even).rate() > 0.5 }
}
