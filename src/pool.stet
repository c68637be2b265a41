// The searched frames on which one width is tried, and the hunt for equations among them.
import random
import ./basis { Basis }
import ./bits { Bits }
import ./burst
import ./constants { Constants }
import ./dropout
import ./elimination
import ./equation { Equation }
import ./evidence
import ./flag { Flag }
import ./frames { Framing, Stretch, Width }
import ./matrix { Matrix }
import ./noise { Level, Noise }
import ./split { Share }
import ./static

// This many frames measure a pass rate to within about 1%, so more would only take longer.
const ample_frames = 4096

// Frames are taken in runs, because evidence comes from comparing each frame with the next.
const run_size = 64

// A bit that repeats within this many frames is a pattern, like a short counter's.
const most_turns = 16

// This many samples show a code in frames that were taken for static.
const samples_of_static = 16

// This many frames of static show no sync word by chance.
const frames_per_turn = 16

// Nothing is known yet about alignment, so these frames begin at multiples of the width, and each
// row covers two of them. That shows any equation whole, wherever it begins.
pub type Pool {
  pub readonly width: Width,
  starts: List<Int>,
  rows: Matrix,
  channel: Noise,  // As much as is known of it so far.
  pub readonly constants: Constants,
  pub readonly suspects: Constants,   // The bits that may be a sync word's, constant or not.
  pub readonly clear: Share? = none,  // The share without its static, if it has any.
  flags: List<Flag> = [],             // The columns that vary, but seldom.
}

// A bit that's known to be data, however constant it looks, and some rows that show it.
pub data DataBit { bit: Int, starts: List<Int> }

// Whether there are enough frames to eliminate on a window that's two frames wide.
pub fn can_search(share: Share, width: Width) -> Bool {
  usable_count(share, width) >= 2 * width + elimination.spare_rows
}

// A window may begin anywhere in the first frame, so it can reach into the third.
pub const frames_reached = 3

fn usable_count(share: Share, width: Width) -> Int {
  share.frame_count(Framing { width, offset: 0 }, frames_reached * width)
}

// Runs at even steps could keep step with a counter, and never see one of its bits change. So each
// is at a random place in its step. A counter's slowest bits may only change near an end of a
// stretch, so both ends are always taken.
fn sample_starts(share: Share, width: Width) -> List<Int> {
  step = run_size * max(usable_count(share, width) / max(ample_frames, 4 * width), 1)
  var rng = random.new(width)
  share.sample(Framing { width, offset: 0 }, frames_reached * width, count => {
    var indexes = List<Int>()
    last_run = max(count - run_size, 0)
    for block in 0..last_run by step {
      first = if block == 0 { 0 } else { block + rng.below(step - run_size + 1) }
      for index in first..min(first + run_size, last_run) { indexes.push(index) }
    }

    for index in last_run..count { indexes.push(index) }
    indexes
  })
}

// Silence and static may leave fewer frames than `can_search` asks for, or none. The hunt makes do
// with them.
pub fn Pool.new(
  share: Share,
  width: Width,
  channel: Noise = Noise {},
  data_bits: [DataBit] = [],
) -> Pool {
  var starts = sample_starts(share, width)
  sampled = starts.size
  for start in data_bits.flat_map(one => one.starts) { starts.push_unique(start) }

  rows = matrix.fold(share.bits, starts, 2 * width)
  if static.left_out_of(share, width, starts[..sampled], rows) is some(clear)
      and not has_signal_outside(clear, width, starts[..sampled]) {
    return Pool { ..Pool.new(clear, width, channel, data_bits), clear }
  }

  known_data = data_bits.map(one => one.bit)
  constants = Constants.usual_in(rows, width).above_threshold().explained_by(channel)
  var pool = Pool {
    width,
    starts,
    constants: constants.without(known_data),
    suspects: dropout.suspects(rows, width).without(known_data),
    rows,
    channel,
  }

  // A first look tries every width, and at a wrong one long fill makes each bit look like a flag.
  if channel != Noise {} {
    varying = List.filled_by(2 * width, column => column).filter(column => pool.varies(column))
    pool.flags = flag.among(pool.rows, varying)
  }

  pool
}

// Data that's fixed but for a busy spell looks like a sync word in static. But static has no sync
// word at a multiple of the width, and obeys no equation.
fn has_signal_outside(clear: Share, width: Width, all: [Int]) -> Bool {
  starts = all.filter(start => not clear.has(Stretch { start, end: start + width }))
  for turns in 2..=min(most_turns, starts.size / frames_per_turn) {
    for turn in 0..turns {
      in_turn = starts.filter(start => start / width % turns == turn)
      if in_turn.size < frames_per_turn { continue }
      rows = matrix.fold(clear.bits, in_turn, width)
      if not dropout.suspects(rows, width).is_empty() { return true }
    }
  }

  rows = matrix.fold(clear.bits, starts, 2 * width)
  unknown = Constants.unknown(width)
  outside = Pool { width, starts, rows, channel: Noise {}, suspects: unknown, constants: unknown }
  outside.hunt(clear.bits, samples_of_static).crossings().any(count => count > 0)
}

pub fn Pool.shows_bursts(self) -> Bool { burst.are_shown(@rows, @constants) }

pub fn Pool.level(self, equation: Equation) -> Level {
  failures = evidence.failure_count(@rows, equation)
  Level { failures, frames: @rows.row_count, weight: equation.bits.size }
}

pub fn Pool.shows_parity(self, equation: Equation) -> Bool {
  @channel.explains(@level(equation)) and evidence.tally(@rows, equation).shows_parity()
}

// Whether any of the equation's bits changes in at least one frame in eight.
pub fn Pool.is_lively(self, equation: Equation) -> Bool {
  evidence.tally(@rows, equation).lags[0].any(watch => 8 * watch.changes >= @rows.row_count)
}

// Whether the equation crosses a cut at this offset only because each frame's data foretells the
// next one's. It then holds as well on the bits of one frame alone, or all of its bits take turns.
pub fn Pool.is_tie_across(self, equation: Equation, offset: Int) -> Bool {
  cut = if offset > equation.first() { offset } else { offset + @width }
  if cut > equation.last() { return false }

  in_one_frame = equation.bits.map(bit => if bit < cut { bit } else { bit - @width }).sorted()
  F64(@level(@fit(in_one_frame)).failures) <= noise.with_luck(F64(@level(equation).failures))
    or equation.bits.all(bit => @takes_turns(bit))
}

// Whether a short pattern gives the bit's value in 95% of the frames.
fn Pool.takes_turns(self, bit: Int) -> Bool {
  column = @rows.column(bit)
  for turns in 2..=most_turns {
    var leads = List.filled(turns, 0)  // How many more ones than zeros each turn has.
    for row, start in @starts {
      is_one = (column[row / 64] >> (row % 64)) & 1 == 1
      leads[start / @width % turns] += if is_one { 1 } else { -1 }
    }

    if 10 * leads.sum(lead => lead.abs()) >= 9 * @starts.size { return true }
  }

  false
}

// Returns the equation on these bits, odd or even, that holds more often.
fn Pool.fit(self, bits: [Int]) -> Equation {
  even = Equation { bits }.shifted(bits[0].floor_mod(@width) - bits[0])
  Equation { ..even, is_odd: @level(even).rate() > 0.5 }
}

fn Pool.varies(self, position: Int) -> Bool { not @constants.has(position) }

// Eliminates on separate random samples of the frames, since noise can hide an equation in any one
// of them, and keeps the equations that hold throughout the pool. `bits` are the pool's own.
pub fn Pool.hunt(self, bits: Bits, sample_count: Int) -> Basis {
  var known = Basis.new(@width), starts = copy @starts
  most_columns = Size.of(starts.size - elimination.spare_rows) else return known
  var rng = random.new(@width)  // The seed is fixed, so a recording always gets the same report.
  for sample in 0..sample_count {
    // Only a window of two frames is sure to hold all of a long codeword, but it costs eight times
    // as much as a window of one.
    is_double = sample % 4 == 0
    size = if is_double { 2 * @width } else { @width }
    shift = rng.below(@width)

    // Leaving out bits that are already explained leaves fewer pivots for noise to strike.
    is_open = List.filled_by(size, column => {
      @varies(shift + column) and not known.determines(shift, shift + column)
    })

    wanted_rows = (is_open.count(open => open) + elimination.spare_rows).round_up(64)
    row_count = min(wanted_rows, starts.size)
    for row in 0..row_count { starts.swap(row, row + rng.below(starts.size - row)) }
    window = matrix.fold(bits, starts[..row_count].map(start => start + shift), size)

    // With the right stride, the columns hold one of many interleaved codewords, and need few
    // pivots.
    last_stride = if is_double { max(@width / 2, 1) } else { 1 }
    for stride in 1..=last_stride {
      chosen = List.filled_by(size.ceil_div(stride), at => at * stride).filter(at => is_open[at])
      elimination.offer_dependencies(window, chosen.first_items(most_columns), columns => {
        @consider(Equation { bits: columns }.shifted(shift), edit known)
      })
    }
  }

  known
}

// Returns whether the proposal's last bit is now explained.
fn Pool.consider(self, proposal: Equation, edit known: Basis) -> Bool {
  // An equation that holds often holds one bit along too: in the next of the interleaved codewords,
  // or further on in a cyclic code. So one lucky sample can reveal a whole family.
  if proposal.span() <= @width and @admit_corrected(proposal, edit known) is some(found) {
    for step in [1, -1] {
      var last = copy found
      while @admit_corrected(last.shifted(step), edit known) is some(next) { last = next }
    }
  }

  known.determines(proposal.first(), proposal.last())
}

// Gives the proposal the flags that it needs, and returns it if it's then admitted.
fn Pool.admit_corrected(self, proposal: Equation, edit known: Basis) -> Equation? {
  if known.determines(proposal.first(), proposal.last()) { return none }
  equation = flag.corrected(@rows, @width, @flags, @fit(proposal.bits))
  if @admit(equation, edit known) { equation } else { none }
}

// Adds an equation on these bits if it holds, has no padding in it, and isn't known already.
fn Pool.admit(self, proposal: Equation, edit known: Basis) -> Bool {
  if known.determines(proposal.first(), proposal.last()) { return false }
  if not proposal.bits.all(bit => @varies(bit)) { return false }
  equation = @fit(proposal.bits)
  if not @shows_parity(equation) { return false }
  unspoiled = dropout.without_spoiled_bits(@rows, @suspects, equation)
  if unspoiled != equation.bits {
    return not unspoiled.is_empty() and @admit(Equation { bits: unspoiled }, edit known)
  }

  known.add(equation)
  true
}
