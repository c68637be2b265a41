// The best account of the searched bits at one width. It hasn't yet met the held-out bits.
import ./code
import ./constants { Constants }
import ./equation { Equation }
import ./evidence
import ./frames { Framing, Stretch }
import ./noise { Level, Spread }
import ./split { Share }

pub data Finding { equation: Equation, level: Level }

// How many bits of a frame an equation or a constant accounts for: 1 if it never fails, and less if
// it does.
fn worth(level: Level) -> F64 {
  rate = level.rate()
  if rate == 0.0 {
    1.0
  } else {
    1.0 + rate * rate.log2() + (1.0 - rate) * (1.0 - rate).log2()
  }
}

// An offset at which frames could begin, and how many of the hunt's equations that cuts in two.
pub data Cut { offset: Int, crossings: Int, lively_crossings: Int }

pub fn Cut.is_as_clean_as(self, other: Cut) -> Bool {
  @lively_crossings == other.lively_crossings and @crossings <= other.crossings
}

pub data Candidate {
  framing: Framing,
  offsets: List<Int>,    // Every offset that fits the equations as well as the framing's does.
  cuts: List<Cut> = [],  // Every offset, best first, as the hunt alone would rank them.
  is_seamless: Bool,     // Whether each possible cut between frames goes through an equation.
  parity: List<Finding>,
  constants: Constants,  // These mark the frame, but only `padding` may be reported.
  suspects: Constants,  // The bits that may be a sync word's, which bad luck can't thin out.
  spread: Spread,  // Whether the sync word shows bursts. Only a close look asks.
  clear_spans: List<Stretch>? = none,  // Where it was hunted, if static was left out.
}

// The share of the recording's bits that this candidate shows to be redundant.
pub fn Candidate.score(self) -> F64 {
  levels = @parity.map(finding => finding.level) + @constants.list().map(one => one.level)
  levels.sum(level => worth(level)) / F64(@framing.width)
}

// The same, as if nothing ever failed.
pub fn Candidate.coverage(self) -> F64 {
  F64(@parity.size + @constants.count()) / F64(@framing.width)
}

pub fn Candidate.has_static(self) -> Bool { @clear_spans is not none }

pub fn Candidate.has_sync_word(self) -> Bool { @constants.has_sync_word() }

pub fn Candidate.equations(self) -> List<Equation> { @parity.map(finding => finding.equation) }

// The constants to put to the held-out bits. The hunt passes over static, but it's still noise, so
// a constant that it keeps below the threshold isn't padding.
pub fn Candidate.padding(self) -> Constants {
  if @has_static() { @constants.above_threshold() } else { @constants }
}

// An account of frames that can't be searched for parity, from the bits that were seen to be
// constant.
pub fn of_constants(share: Share, framing: Framing, constants: Constants) -> Candidate {
  placed = constants.begun_at(framing.offset)
  Candidate {
    framing,
    offsets: List.filled_by(framing.width, offset => offset),
    is_seamless: false,
    parity: [],
    constants: placed.recounted(evidence.levels(share, framing, placed.equations())),
    suspects: Constants.unknown(framing.width),
    spread: :scattered,
  }
}

// Counts the failures on the whole share.
pub fn counted(equations: [Equation], share: Share, framing: Framing) -> List<Finding> {
  levels = evidence.levels(share, framing, equations)
  List.filled_by(equations.size, at => Finding { equation: equations[at], level: levels[at] })
}

// Returns the same equations for frames that begin at this offset, counted on the whole share.
pub fn Candidate.begun_at(take self, offset: Int, share: Share) -> Candidate {
  framing = Framing { ..@framing, offset }
  parity = code.simplify(@parity.map(finding => finding.equation.reframed(@framing, framing)))
  constants = @constants.begun_at(offset - @framing.offset)
  findings = counted(parity + constants.equations(), share, framing)
  Candidate {
    ..self,
    framing,
    parity: findings[..parity.size],
    constants: constants.recounted(findings[parity.size..].map(finding => finding.level)),
    suspects: @suspects.begun_at(offset - @framing.offset),
  }
}
