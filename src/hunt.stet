// The hunt for equations among a pool's frames.
import random
import ./basis { Basis }
import ./constants { Constants }
import ./dropout
import ./elimination
import ./equation { Equation }
import ./evidence
import ./flag { Flag }
import ./matrix
import ./noise { Noise }
import ./pool { Pool }

pub type Hunt {
  pub readonly pool: read Pool,
  pub readonly constants: Constants,
  pub readonly suspects: Constants,  // The bits that may be a sync word's, constant or not.
  channel: Noise,                    // As much as is known of it so far.
  flags: List<Flag>,                 // The columns that vary, but seldom.
}

// Takes every bit for data, and goes by the evidence threshold alone.
pub fn Hunt.blind(pool: Pool) -> Hunt {
  unknown = Constants.unknown(pool.width)
  Hunt { pool, constants: unknown, suspects: unknown, channel: Noise {}, flags: [] }
}

// A first look tries every width, and at a wrong one long fill makes each bit look like a flag. So
// it goes without flags.
pub fn Hunt.at_first_look(pool: Pool) -> Hunt {
  suspects = dropout.suspects(pool.rows, pool.width)
  Hunt { pool, constants: pool.constants(), suspects, channel: Noise {}, flags: [] }
}

// Looks for just the equations and constants that this much noise can account for. The bits in
// `known_data` vary, however constant they look.
pub fn Hunt.under(pool: Pool, channel: Noise, known_data: [Int]) -> Hunt {
  constants = pool.constants().explained_by(channel).without(known_data)
  suspects = dropout.suspects(pool.rows, pool.width).without(known_data)

  // Until padding or parity has measured the noise, the width is as doubtful as at a first look.
  varying = List.filled_by(2 * pool.width, column => column).filter(at => not constants.has(at))
  flags: List<Flag> = if channel.is_measured() { flag.among(pool.rows, varying) } else { [] }
  Hunt { pool, constants, suspects, channel, flags }
}

pub fn Hunt.shows_parity(self, equation: Equation) -> Bool {
  @channel.explains(@pool.level(equation)) and evidence.tally(@pool.rows, equation).shows_parity()
}

fn Hunt.varies(self, position: Int) -> Bool { not @constants.has(position) }

// Eliminates on separate random samples of the frames, since noise can hide an equation in any one
// of them, and keeps the equations that hold throughout the pool.
pub fn Hunt.run(self, sample_count: Int) -> Basis {
  var known = Basis.new(@pool.width), starts = copy @pool.starts
  most_columns = Size.of(starts.size - elimination.spare_rows) else return known

  // The seed is fixed, so a recording always gets the same report.
  var rng = random.new(@pool.width)
  for sample in 0..sample_count {
    // Only a window of two frames is sure to hold all of a long codeword, but it costs eight times
    // as much as a window of one.
    is_double = sample % 4 == 0
    size = if is_double { 2 * @pool.width } else { @pool.width }
    shift = rng.below(@pool.width)

    // Leaving out bits that are already explained leaves fewer pivots for noise to strike.
    is_open = List.filled_by(size, column => {
      @varies(shift + column) and not known.determines(shift, shift + column)
    })

    wanted_rows = (is_open.count(open => open) + elimination.spare_rows).round_up(64)
    row_count = min(wanted_rows, starts.size)
    for row in 0..row_count { starts.swap(row, row + rng.below(starts.size - row)) }
    window = matrix.fold(@pool.bits, starts[..row_count].map(start => start + shift), size)

    // With the right stride, the columns hold one of many interleaved codewords, and need few
    // pivots.
    last_stride = if is_double { max(@pool.width / 2, 1) } else { 1 }
    for stride in 1..=last_stride {
      chosen = List.filled_by(size.ceil_div(stride), at => at * stride).filter(at => is_open[at])
      elimination.offer_dependencies(window, chosen.first_items(most_columns), columns => {
        @consider(Equation { bits: columns }.shifted(shift), edit known)
      })
    }
  }

  known
}

// Returns whether the proposal's last bit is now explained.
fn Hunt.consider(self, proposal: Equation, edit known: Basis) -> Bool {
  // An equation that holds often holds one bit along too: in the next of the interleaved codewords,
  // or further on in a cyclic code. So one lucky sample can reveal a whole family.
  if proposal.span() <= @pool.width and @admit_corrected(proposal, edit known) is some(found) {
    for step in [1, -1] {
      var last = copy found
      while @admit_corrected(last.shifted(step), edit known) is some(next) { last = next }
    }
  }

  known.determines(proposal.first(), proposal.last())
}

// Gives the proposal the flags that it needs, and returns it if it's then admitted.
fn Hunt.admit_corrected(self, proposal: Equation, edit known: Basis) -> Equation? {
  if known.determines(proposal.first(), proposal.last()) { return none }
  equation = flag.corrected(@pool.rows, @pool.width, @flags, @pool.fit(proposal.bits))
  if @admit(equation, edit known) { equation } else { none }
}

// Adds an equation on these bits if it holds, has no padding in it, and isn't known already.
fn Hunt.admit(self, proposal: Equation, edit known: Basis) -> Bool {
  if known.determines(proposal.first(), proposal.last()) { return false }
  if not proposal.bits.all(bit => @varies(bit)) { return false }
  equation = @pool.fit(proposal.bits)
  if not @shows_parity(equation) { return false }
  unspoiled = dropout.without_spoiled_bits(@pool.rows, @suspects, equation)
  if unspoiled != equation.bits {
    return not unspoiled.is_empty() and @admit(Equation { bits: unspoiled }, edit known)
  }

  known.add(equation)
  true
}
