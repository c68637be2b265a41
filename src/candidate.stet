// The best account of the searched bits at one width. It hasn't yet met the held-out bits.
import ./basis { Basis }
import ./code
import ./constants { Constants }
import ./counter
import ./equation { Equation }
import ./evidence
import ./frames { Framing, Stretch, Width }
import ./noise { ErrorRate, Level, Noise }
import ./pool { DataBit, Pool }
import ./split { Share }
import ./start { Cut, Fit }

pub data Finding { equation: Equation, level: Level }

// How many bits of a frame an equation or a constant accounts for: 1 if it never fails, and less if
// it does.
fn worth(level: Level) -> F64 {
  rate = level.rate()
  if rate == 0.0 {
    1.0
  } else {
    1.0 + rate * rate.log2() + (1.0 - rate) * (1.0 - rate).log2()
  }
}

pub data Candidate {
  framing: Framing,
  offsets: List<Int>,    // Every offset that fits the equations as well as the framing's does.
  cuts: List<Cut> = [],  // Every offset, best first, as the hunt alone would rank them.
  is_seamless: Bool,     // Whether each possible cut between frames goes through an equation.
  parity: List<Finding>,
  constants: Constants,  // These mark the frame, but only `padding` may be reported.
  suspects: Constants,  // The bits that may be a sync word's, which bad luck can't thin out.
  has_bursts: Bool = false,  // Whether the sync word shows bursts of inverted bits.
  clear_spans: List<Stretch>? = none,  // Where it was hunted, if static was left out.
}

// The share of the recording's bits that this candidate shows to be redundant.
pub fn Candidate.score(self) -> F64 {
  levels = @parity.map(finding => finding.level) + @constants.list().map(one => one.level)
  levels.sum(level => worth(level)) / F64(@framing.width)
}

// The same, as if nothing ever failed.
pub fn Candidate.coverage(self) -> F64 {
  F64(@parity.size + @constants.count()) / F64(@framing.width)
}

pub fn Candidate.has_static(self) -> Bool { @clear_spans is not none }

pub fn Candidate.has_sync_word(self) -> Bool { @constants.has_sync_word() }

pub fn Candidate.equations(self) -> List<Equation> { @parity.map(finding => finding.equation) }

// The constants to put to the held-out bits. The hunt passes over static, but it's still noise, so
// a constant that it keeps below the threshold isn't padding.
pub fn Candidate.padding(self) -> Constants {
  if @has_static() { @constants.above_threshold() } else { @constants }
}

pub fn examine(
  share: Share,
  width: Width,
  sample_count: Int,
  channel: Noise = Noise {},
  is_aligned: Bool = false,  // Whether frames are known to begin at offset 0.
  data_bits: [DataBit] = [],
) -> Candidate {
  frames = Pool.new(share, width, channel, data_bits)
  known = frames.hunt(share.bits, sample_count)
  cuts: List<Cut> = if is_aligned {
    [Cut { offset: 0, crossings: 0, lively_crossings: 0 }]
  } else {
    align(frames, known)
  }

  offset = cuts[0].offset
  parity = known.within_frame(offset).filter(rule => frames.shows_parity(rule.shifted(offset)))
  constants = frames.constants.begun_at(offset)
  levels = constants.equations().map(constant => frames.level(constant.shifted(offset)))
  Candidate {
    framing: Framing { width, offset },
    offsets: cuts.filter(cut => cut.is_as_clean_as(cuts[0])).map(cut => cut.offset).sorted(),
    is_seamless: cuts.all(cut => cut.crossings > 0),
    cuts,
    parity: parity.map(equation => weigh(frames, offset, equation)),
    constants: constants.recounted(levels),
    suspects: frames.suspects.begun_at(offset),
    clear_spans: frames.clear?.spans,
  }
}

// An account of frames that can't be searched for parity, from the bits that were seen to be
// constant.
pub fn of_constants(share: Share, framing: Framing, constants: Constants) -> Candidate {
  placed = constants.begun_at(framing.offset)
  Candidate {
    framing,
    offsets: List.filled_by(framing.width, offset => offset),
    is_seamless: false,
    parity: [],
    constants: placed.recounted(evidence.levels(share, framing, placed.equations())),
    suspects: Constants.unknown(framing.width),
  }
}

// Counts the failures on the whole share.
fn counted(equations: [Equation], share: Share, framing: Framing) -> List<Finding> {
  levels = evidence.levels(share, framing, equations)
  List.filled_by(equations.size, at => Finding { equation: equations[at], level: levels[at] })
}

fn weigh(frames: Pool, offset: Int, equation: Equation) -> Finding {
  Finding { equation, level: frames.level(equation.shifted(offset)) }
}

// What the padding at this width shows of the noise, for a hunt to go by.
pub fn padding_noise(share: Share, width: Width, sample_count: Int) -> ErrorRate? {
  frames = Pool.new(share, width)
  constants = frames.constants
  rate = error_rate(constants, frames.shows_bursts())
  even = noise.of_padding(constants.list(), has_sync_word: false)
  if rate == even or keeps_sync_word(constants, even) { return rate }

  // A rare flag beside plain padding looks like a sync word under uneven noise, unless a code shows
  // it to be data.
  plain = examine(share, width, sample_count, Noise { by_padding: even })
  coded = plain.parity.flat_map(finding => finding.equation.shifted(plain.framing.offset).bits)
  if keeps_sync_word(constants.without(coded), rate) { rate } else { even }
}

// Which bits are constant depends on the noise. So each value is given its own, to see whether
// that leaves a sync word.
fn error_rate(constants: Constants, has_bursts: Bool) -> ErrorRate? {
  all = constants.list()
  uneven = noise.of_padding(all, has_sync_word: true, has_bursts: has_bursts)
  noise.of_padding(all, has_sync_word: keeps_sync_word(constants, uneven), has_bursts: has_bursts)
}

// Whether there's a sync word among the constants that this much noise can account for.
fn keeps_sync_word(constants: Constants, rate: ErrorRate?) -> Bool {
  constants.explained_by(Noise { by_padding: rate }).has_sync_word()
}

// Puts the parity in its standard form, settles where the frame begins, and leaves out whatever
// fails more often than noise can account for. All of that goes by the whole share, since the hunt
// sees only some frames of a long one.
pub fn Candidate.finished(self, share: Share) -> Candidate {
  // At the wrong start a real equation can look like a habit, and a habit can pick the wrong start.
  placed = @begun_at(@framing.offset, share).settled(share)
  kept = placed.with_unseen_count(share).without_habits()
  found = if kept == placed { kept } else { kept.settled(share) }
  if @has_static() { found.with_static_counted(share) } else { found }
}

// Static is noise, so a constant that it keeps below the threshold isn't padding, and has no say in
// which of the equally good starts is shown.
fn Candidate.with_static_counted(take self, share: Share) -> Candidate {
  Framing { width, offset: own } = @framing
  shown = @padding()
  equations = @equations()
  best = @offsets.max_by(offset => {
    at = (offset - own).floor_mod(width)
    (
      not equations.any(equation => equation.first() < at <= equation.last()),
      shown.sync_size(at),
      shown.count_before(at),
      equations.any(equation => (equation.last() + 1) % width == at),
      -offset,
    )
  }) else panic("a frame fits where it is")

  if best == own { self } else { @begun_at(best, share) }
}

// Moves a counter's bit from the padding to the code, if the share only has one of its values.
fn Candidate.with_unseen_count(self, share: Share) -> Candidate {
  (bit, parity) = counter.unseen_bit(share, @framing, @equations(), @constants) else return self
  constants = @constants.without([bit])
  Candidate { ..self, parity: counted(code.simplify(parity), share, @framing), constants }
}

// Returns the same equations for frames that begin at this offset, counted on the whole share.
fn Candidate.begun_at(take self, offset: Int, share: Share) -> Candidate {
  framing = Framing { ..@framing, offset }
  parity =
    code.simplify(@parity.map(finding => start.reframed(finding.equation, @framing, framing)))
  constants = @constants.begun_at(offset - @framing.offset)
  findings = counted(parity + constants.equations(), share, framing)
  Candidate {
    ..self,
    framing,
    parity: findings[..parity.size],
    constants: constants.recounted(findings[parity.size..].map(finding => finding.level)),
    suspects: @suspects.begun_at(offset - @framing.offset),
  }
}

// Moves the frame to where its equations fail least, and lists the offsets that are as good.
fn Candidate.settled(take self, share: Share) -> Candidate {
  var found = self, tried = Set<Int>()

  // The standard form depends on the start, so each move has to be looked at again.
  loop {
    (own, rivals) = (found.own_fit(), found.rivals())
    cuts = found.cuts.filter(cut => rivals.has(cut.offset) or cut.is_as_clean_as(own.cut))
    fits = start.fits(share, found.framing, found.equations(), own.failures, cuts)
    best = start.least_failing(fits.filter(fit => rivals.has(fit.cut.offset)))
      else panic("a frame fits where it is")

    tried.add(own.cut.offset)
    if tried.has(best.cut.offset) {
      return Candidate { ..found, offsets: start.as_good_as(own, fits) }
    }

    found = found.begun_at(best.cut.offset, share)
  }
}

fn Candidate.own_fit(self) -> Fit {
  cut = @cuts.first_where(one => one.offset == @framing.offset) else panic("each offset has a cut")
  Fit { cut, failures: @parity.sum(finding => finding.level.failures) }
}

// The offsets that the frame may move to. If it begins at a sync word, that rules out the rest.
fn Candidate.rivals(self) -> Set<Int> {
  own = @constants.sync_size(0)
  all = List.filled_by(@framing.width, offset => offset)
  Set.of(all.filter(offset => @constants.sync_size(offset - @framing.offset) >= own))
}

fn Candidate.without_habits(self) -> Candidate {
  channel = Noise {
    by_parity: noise.of_parity(@parity.map(finding => finding.level), @has_bursts),
    by_padding: error_rate(@constants, @has_bursts),
  }

  Candidate {
    ..self,
    parity: @parity.filter(finding => channel.explains(finding.level)),
    constants: @constants.explained_by(channel),
  }
}

// Ranks the places where a frame could begin. A slow bit matches its copies in the next frame as
// well as those in its own, so equations on such bits count for less than a sync word does.
fn align(frames: Pool, known: Basis) -> List<Cut> {
  cuts = ranked_cuts(frames, known, doubted: [])
  marks = frames.constants.sync_starts()
  if marks.is_empty() or marks.has(cuts[0].offset) { return cuts }

  // A lively equation can take in such a copy too, and so pull the frame off its sync word.
  ranked_cuts(frames, known, doubted: marks + [cuts[0].offset])
}

// An equation doesn't count as lively if it's only a tie between frames at a doubted offset.
fn ranked_cuts(frames: Pool, known: Basis, doubted: [Int]) -> List<Cut> {
  crossings = known.crossings()
  lively = known.crossings_where(equation => {
    frames.is_lively(equation) and not doubted.any(offset => frames.is_tie_across(equation, offset))
  })

  merits = List.filled_by(
    frames.width,
    offset => (
      -lively[offset],
      frames.constants.sync_size(offset),
      -crossings[offset],
      frames.constants.count_before(offset),
      known.has_end_before(offset),
      -offset,
    ),
  )

  cuts = List.filled_by(frames.width, offset => Cut {
    offset,
    crossings: crossings[offset],
    lively_crossings: lively[offset],
  })

  cuts.sorted_by(cut => merits[cut.offset]).reversed()
}
