// What the counts mean, a frame at a time. Only claims use these.
import ./equation { Equation }
import ./frames { Run }
import ./split { Share }

pub spec fn frames(share: Share, batch: Run) -> Int {
  range_list(0, batch.count).count(row => share.silence.keeps(batch, row))
}

pub spec fn passes(share: Share, batch: Run, equation: Equation) -> Int {
  range_list(0, batch.count).count(row => {
    share.silence.keeps(batch, row) and equation.holds_at(share.bits, batch.start_of(row))
  })
}

// A frame is paired with the one `lag` later if both are kept, and are in the same group of 64.
pub spec fn is_paired(share: Share, batch: Run, row: Int, lag: Int) -> Bool {
  row % 64 + lag < 64 and share.silence.keeps(batch, row) and share.silence.keeps(batch, row + lag)
}

pub spec fn is_change(share: Share, batch: Run, row: Int, lag: Int, bit: Int) -> Bool {
  is_paired(share, batch, row, lag)
    and share.bits.bit(batch.start_of(row) + bit) != share.bits.bit(batch.start_of(row + lag) + bit)
}

// The bit changes, and the equation's sum doesn't.
pub spec fn is_made_up(
  share: Share,
  batch: Run,
  row: Int,
  lag: Int,
  bit: Int,
  equation: Equation,
) -> Bool {
  is_change(share, batch, row, lag, bit)
    and equation.holds_at(share.bits, batch.start_of(row))
      == equation.holds_at(share.bits, batch.start_of(row + lag))
}

pub spec fn pairs(share: Share, batch: Run, lag: Int) -> Int {
  range_list(0, batch.count).count(row => is_paired(share, batch, row, lag))
}

pub spec fn changes(share: Share, batch: Run, lag: Int, bit: Int) -> Int {
  range_list(0, batch.count).count(row => is_change(share, batch, row, lag, bit))
}

pub spec fn made_up(share: Share, batch: Run, lag: Int, bit: Int, equation: Equation) -> Int {
  range_list(0, batch.count).count(row => is_made_up(share, batch, row, lag, bit, equation))
}
