// Puts a candidate to the held-out bits. Only what clears the evidence threshold comes out.
import ./candidate { Candidate }
import ./code
import ./equation { Equation }
import ./evidence { Tally }
import ./frames { Framing }
import ./split { Share }

pub data Checked { equation: Equation, tally: Tally }

// The report and the mending take their equations from here, and nowhere else.
pub type Frame {
  pub readonly framing: Framing,
  pub readonly offsets: List<Int>,
  pub readonly parity: List<Checked>,
  pub readonly padding: List<Checked>,
  pub readonly dropped: Int,  // How many parity equations fell short on the held-out bits.
}
  claim every checked in @parity { checked.tally.shows_parity() }
  claim every checked in @padding { checked.tally.shows_padding() }

pub type Verdict =
  | nothing
  | unframed  // Bits depend on their neighbors, but not in blocks.
  | framed(Frame)

pub fn judge(found: Candidate, held_out: Share) -> Verdict {
  proposed = code.simplify(found.parity.map(finding => finding.equation))
  constants = found.padding.map(finding => finding.equation)
  parity = check(proposed, found.framing, held_out).filter(one => one.tally.shows_parity())
  padding = check(constants, found.framing, held_out).filter(one => one.tally.shows_padding())
  if parity.is_empty() and padding.is_empty() { return :nothing }

  // With neither a clean cut nor padding to mark the frames, their width would mean nothing.
  if found.is_seamless and padding.is_empty() { return :unframed }

  dropped = proposed.size - parity.size
  :framed(Frame { framing: found.framing, offsets: found.offsets, parity, padding, dropped })
}

fn check(equations: [Equation], framing: Framing, held_out: Share) -> List<Checked> {
  tallies = evidence.tally_all(held_out, framing, equations)
  List.filled_by(equations.size, at => Checked { equation: equations[at], tally: tallies[at] })
}

pub fn Frame.codewords(self) -> List<code.Codeword> {
  code.codewords(@parity.map(checked => checked.equation))
}

pub fn Verdict.has_code(self) -> Bool { self is :framed(frame) and not frame.parity.is_empty() }
