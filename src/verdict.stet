// Puts a candidate to the held-out bits. Only what clears the evidence threshold, and fails no more
// often than noise can account for, comes out.
import ./candidate { Candidate }
import ./code
import ./equation { Equation }
import ./evidence { Tally }
import ./frames { Framing }
import ./noise { Constant, Level, Noise }
import ./split { Share }

pub data Checked { equation: Equation, tally: Tally }

pub spec fn Checked.is_counted_on(self, share: Share, framing: Framing) -> Bool {
  @equation.fits_in(framing.width)
    and @tally.is_count_of(@equation, share, share.all_batches(framing))
    and @tally.has_gaps == share.has_gaps()
    and every batch in share.all_batches(framing) { @tally.lags.size >= min(batch.count / 4, 16) }
}

fn Checked.level(self) -> Level {
  Level {
    failures: @tally.frames - @tally.passes,
    frames: @tally.frames,
    weight: @equation.bits.size,
  }
}

fn Checked.as_constant(self) -> Constant { Constant { value: @equation.is_odd, level: @level() } }

fn Checked.has_a_bit_of(self, others: [Checked]) -> Bool {
  others.any(other => other.equation.bits.any(bit => @equation.bits.has(bit)))
}

// The report and the mending take their equations from here, and nowhere else.
pub type Frame {
  pub readonly framing: Framing,
  pub readonly offsets: List<Int>,
  pub readonly parity: List<Checked>,
  pub readonly padding: List<Checked>,
  pub readonly dropped: Int,  // How many parity equations fell short on the held-out bits.
  channel: Noise,             // As the held-out bits show it.
}
  claim every checked in @parity { checked.tally.shows_parity() }
  claim every checked in @padding { checked.tally.shows_padding() }
  claim every checked in @parity { @channel.explains(checked.level()) }
  claim every checked in @padding { @channel.explains_constant(checked.as_constant()) }
  // Constant padding is never passed off as parity.
  claim every checked in @parity {
    every constant in @padding {
      every bit in constant.equation.bits { not checked.equation.bits.has(bit) }
    }
  }

pub type Verdict =
  | nothing
  | unframed  // Bits depend on their neighbors, but not in blocks.
  | framed(Frame)

pub fn judge(found: Candidate, held_out: Share) -> Verdict {
  // All that was proposed is sifted, and the threshold is applied to true counts.
  claim before sift(_, all_parity, all_padding) {
    are_checks_of(all_parity, found.equations(), held_out, found.framing)
      and are_checks_of(all_padding, found.padding().equations(), held_out, found.framing)
  }

  claim any sift(_, _, _) returned sifted { identical(result, sifted) }
  claim if result is :framed(frame) {
    frame.framing == found.framing
      and every one in frame.parity + frame.padding { one.is_counted_on(held_out, frame.framing) }
  }

  proposed = found.equations()
  constants = found.padding().equations()
  sift(found, check(proposed, found.framing, held_out), check(constants, found.framing, held_out))
}

spec fn are_checks_of(
  checks: [Checked],
  equations: [Equation],
  share: Share,
  framing: Framing,
) -> Bool {
  checks.size == equations.size and every at, one in checks {
    one.equation == equations[at] and one.is_counted_on(share, framing)
  }
}

fn sift(found: Candidate, all_parity: [Checked], all_padding: [Checked]) -> Verdict {
  // The noise is measured on the same counts, and on all of them. The searched bits alone say
  // whether there's a sync word.
  spec measured = noise.measure(
    all_parity.map(one => one.level()),
    all_padding.map(one => one.as_constant()),
    found.has_sync_word(),
    found.spread,
  )
  claim if result is :framed(frame) { identical(frame.channel, measured) }

  // Nothing is left out that clears the threshold, is within the margin, and has no constant in it.
  claim every one in all_parity {
    if one.tally.shows_parity()
        and measured.explains(one.level())
        and not one.has_a_bit_of(all_padding) {
      (result is :framed(frame) and frame.parity.has(one))
        or (result is :unframed and found.is_seamless)
    }
  }

  // Nor is a constant that clears the threshold and is within the margin.
  claim every one in all_padding {
    if one.tally.shows_padding() and measured.explains_constant(one.as_constant()) {
      result is :framed(frame) and frame.padding.has(one)
    }
  }

  channel = noise.measure(
    all_parity.map(one => one.level()),
    all_padding.map(one => one.as_constant()),
    found.has_sync_word(),
    found.spread,
  )
  padding = all_padding.filter(
    one => one.tally.shows_padding() and channel.explains_constant(one.as_constant())
  )

  // The hunt keeps constants out of its equations, but the report doesn't rest on that.
  parity = all_parity.filter(one => {
    one.tally.shows_parity() and channel.explains(one.level()) and not one.has_a_bit_of(padding)
  })

  if parity.is_empty() and padding.is_empty() { return :nothing }

  // With neither a clean cut nor padding to mark the frames, their width would mean nothing. A sync
  // word still marks them if static keeps it below the threshold.
  if found.is_seamless and padding.is_empty() and not found.has_sync_word() { return :unframed }

  dropped = all_parity.size - parity.size
  :framed(Frame {
    framing: found.framing,
    offsets: found.offsets,
    parity,
    padding,
    dropped,
    channel,
  })
}

fn check(equations: [Equation], framing: Framing, held_out: Share) -> List<Checked> {
  claim result.size == equations.size
  claim every at, one in result {
    one.equation == equations[at] and one.is_counted_on(held_out, framing)
  }

  tallies = evidence.tally_all(held_out, framing, equations)
  List.filled_by(equations.size, at => Checked { equation: equations[at], tally: tallies[at] })
}

pub fn Frame.codewords(self) -> List<code.Codeword> {
  claim code.are_grouped(@parity.map(checked => checked.equation), result)

  code.codewords(@parity.map(checked => checked.equation))
}

pub fn Verdict.has_code(self) -> Bool { self is :framed(frame) and not frame.parity.is_empty() }
