// The best account of the searched bits at one width. It hasn't yet met the held-out bits.
import ./basis { Basis }
import ./code
import ./counter
import ./equation { Equation }
import ./evidence { Tally }
import ./frames { Framing, Stretch, Width }
import ./noise { Constant, ErrorRate, Level, Noise }
import ./pool { DataBit, Pool }
import ./split { Share }
import ./start { Cut, Fit }

// A shorter pattern than this is likelier to be start and stop bits than a sync word.
pub const shortest_sync = 7

pub data Finding { equation: Equation, level: Level }

// How many bits of a frame this accounts for: 1 if it never fails, and less if it does.
pub fn Finding.worth(self) -> F64 {
  rate = @level.rate()
  if rate == 0.0 {
    1.0
  } else {
    1.0 + rate * rate.log2() + (1.0 - rate) * (1.0 - rate).log2()
  }
}

fn Finding.as_constant(self) -> Constant { Constant { value: @equation.is_odd, level: @level } }

fn Finding.shows_padding(self) -> Bool {
  Tally {
    frames: @level.frames,
    passes: @level.frames - @level.failures,
    lags: [[]],
  }.shows_padding()
}

pub data Candidate {
  framing: Framing,
  offsets: List<Int>,    // Every offset that fits the equations as well as the framing's does.
  cuts: List<Cut> = [],  // Every offset, best first, as the hunt alone would rank them.
  is_seamless: Bool,     // Whether each possible cut between frames goes through an equation.
  parity: List<Finding>,
  padding: List<Finding>,
  suspects: List<Equation> = [],  // The bits that may be a sync word's, even if it can't be seen.
  has_bursts: Bool = false,  // Whether the sync word shows bursts of inverted bits.
  clear_spans: List<Stretch>? = none,  // Where it was hunted, if static was left out.
  drowned: List<Finding> = [],  // Constants that miss the threshold once that static is counted.
}

// The share of the recording's bits that this candidate shows to be redundant.
pub fn Candidate.score(self) -> F64 {
  (@parity + @padding).sum(finding => finding.worth()) / F64(@framing.width)
}

// The same, as if nothing ever failed.
pub fn Candidate.coverage(self) -> F64 { F64(@parity.size + @padding.size) / F64(@framing.width) }

pub fn Candidate.has_static(self) -> Bool { @clear_spans is not none }

pub fn examine(
  share: Share,
  width: Width,
  sample_count: Int,
  channel: Noise = Noise {},
  is_aligned: Bool = false,  // Whether frames are known to begin at offset 0.
  data_bits: [DataBit] = [],
) -> Candidate {
  frames = Pool.new(share, width, channel, data_bits)
  known = frames.hunt(share.bits, sample_count)
  cuts: List<Cut> = if is_aligned {
    [Cut { offset: 0, crossings: 0, lively_crossings: 0 }]
  } else {
    align(frames, known)
  }

  offset = cuts[0].offset
  parity = known.within_frame(offset).filter(rule => frames.shows_parity(rule.shifted(offset)))
  padding = padding_from(frames.constants, offset)
  Candidate {
    framing: Framing { width, offset },
    offsets: cuts.filter(cut => cut.is_as_clean_as(cuts[0])).map(cut => cut.offset).sorted(),
    is_seamless: cuts.all(cut => cut.crossings > 0),
    cuts,
    parity: parity.map(equation => weigh(frames, offset, equation)),
    padding: padding.map(equation => weigh(frames, offset, equation)),
    suspects: padding_from(frames.suspects, offset),
    clear_spans: frames.clear?.spans,
  }
}

// An account of frames that can't be searched for parity, from the bits that were seen to be
// constant.
pub fn of_constants(share: Share, framing: Framing, constants: [Bool?]) -> Candidate {
  Candidate {
    framing,
    offsets: List.filled_by(framing.width, offset => offset),
    is_seamless: false,
    parity: [],
    padding: counted(padding_from(constants, framing.offset), share, framing),
  }
}

// Counts the failures on the whole share.
fn counted(equations: [Equation], share: Share, framing: Framing) -> List<Finding> {
  levels = evidence.levels(share, framing, equations)
  List.filled_by(equations.size, at => Finding { equation: equations[at], level: levels[at] })
}

// Returns an equation for each constant, by its position in a frame that begins at `offset`.
fn padding_from(constants: [Bool?], offset: Int) -> List<Equation> {
  var padding = List<Equation>()
  for bit in 0..constants.size {
    if constants[(offset + bit) % constants.size] is some(is_odd) {
      padding.push(Equation { bits: [bit], is_odd })
    }
  }

  padding
}

fn weigh(frames: Pool, offset: Int, equation: Equation) -> Finding {
  Finding { equation, level: frames.level(equation.shifted(offset)) }
}

// What the padding at this width shows of the noise, for a hunt to go by.
pub fn padding_noise(share: Share, width: Width, sample_count: Int) -> ErrorRate? {
  frames = Pool.new(share, width)
  padding = padding_from(frames.constants, 0).map(equation => weigh(frames, 0, equation))
  rate = error_rate(padding, width, frames.shows_bursts())
  even = noise.of_padding(padding.map(finding => finding.as_constant()), has_sync_word: false)
  if rate == even or keeps_sync_word(padding, width, even) { return rate }

  // A rare flag beside plain padding looks like a sync word under uneven noise, unless a code shows
  // it to be data.
  plain = examine(share, width, sample_count, Noise { by_padding: even })
  coded = plain.parity.flat_map(finding => finding.equation.shifted(plain.framing.offset).bits)
  uncoded = padding.filter(finding => not coded.any(bit => bit % width == finding.equation.first()))
  if keeps_sync_word(uncoded, width, rate) { rate } else { even }
}

// Which bits are constant depends on the noise. So each value is given its own, to see whether
// that leaves a sync word.
fn error_rate(padding: [Finding], width: Width, has_bursts: Bool) -> ErrorRate? {
  all = padding.map(finding => finding.as_constant())
  uneven = noise.of_padding(all, has_sync_word: true, has_bursts: has_bursts)
  noise.of_padding(
    all,
    has_sync_word: keeps_sync_word(padding, width, uneven),
    has_bursts: has_bursts,
  )
}

// Whether there's a sync word among the constants that this much noise can account for.
fn keeps_sync_word(padding: [Finding], width: Width, rate: ErrorRate?) -> Bool {
  channel = Noise { by_padding: rate }
  kept = padding.filter(finding => channel.explains_constant(finding.as_constant()))
  shows_sync_word(constants_of(kept, width))
}

// Puts the parity in its standard form, settles where the frame begins, and leaves out whatever
// fails more often than noise can account for. All of that goes by the whole share, since the hunt
// sees only some frames of a long one.
pub fn Candidate.finished(self, share: Share) -> Candidate {
  // At the wrong start a real equation can look like a habit, and a habit can pick the wrong start.
  placed = @begun_at(@framing.offset, share).settled(share)
  kept = placed.with_unseen_count(share).without_habits()
  found = if kept == placed { kept } else { kept.settled(share) }
  if @has_static() { found.with_static_counted(share) } else { found }
}

// Static is noise, so a constant that it keeps below the threshold isn't padding, and has no say in
// which of the equally good starts is shown.
fn Candidate.with_static_counted(take self, share: Share) -> Candidate {
  Framing { width, offset: own } = @framing
  shown = constants_of(@padding.filter(finding => finding.shows_padding()), width)
  equations = @parity.map(finding => finding.equation)
  best = @offsets.max_by(offset => {
    at = (offset - own).floor_mod(width)
    (
      not equations.any(equation => equation.first() < at <= equation.last()),
      sync_size(shown, at),
      padding_before(shown, at),
      equations.any(equation => (equation.last() + 1) % width == at),
      -offset,
    )
  }) else panic("a frame fits where it is")

  moved = if best == own { self } else { @begun_at(best, share) }
  Candidate {
    ..moved,
    padding: moved.padding.filter(finding => finding.shows_padding()),
    drowned: moved.padding.filter(finding => not finding.shows_padding()),
  }
}

// Moves a counter's bit from the padding to the code, if the share only has one of its values.
fn Candidate.with_unseen_count(self, share: Share) -> Candidate {
  (constant, parity) = counter.unseen_bit(
    share,
    @framing,
    @parity.map(finding => finding.equation),
    @padding.map(finding => finding.equation),
  ) else return self

  padding = @padding.filter(finding => finding.equation != constant)
  Candidate { ..self, parity: counted(code.simplify(parity), share, @framing), padding }
}

// Returns the same equations for frames that begin at this offset, counted on the whole share.
fn Candidate.begun_at(take self, offset: Int, share: Share) -> Candidate {
  framing = Framing { ..@framing, offset }
  parity =
    code.simplify(@parity.map(finding => start.reframed(finding.equation, @framing, framing)))
  all = parity + padding_from(@constants(), (offset - @framing.offset).floor_mod(framing.width))
  findings = counted(all, share, framing)
  Candidate {
    ..self,
    framing,
    parity: findings[..parity.size],
    padding: findings[parity.size..],
    suspects: @suspects.map(bit => start.reframed(bit, @framing, framing)),
  }
}

// Moves the frame to where its equations fail least, and lists the offsets that are as good.
fn Candidate.settled(take self, share: Share) -> Candidate {
  var found = self, tried = Set<Int>()

  // The standard form depends on the start, so each move has to be looked at again.
  loop {
    (own, rivals) = (found.own_fit(), found.rivals())
    cuts = found.cuts.filter(cut => rivals.has(cut.offset) or cut.is_as_clean_as(own.cut))
    equations = found.parity.map(finding => finding.equation)
    fits = start.fits(share, found.framing, equations, own.failures, cuts)
    best = start.least_failing(fits.filter(fit => rivals.has(fit.cut.offset)))
      else panic("a frame fits where it is")

    tried.add(own.cut.offset)
    if tried.has(best.cut.offset) {
      return Candidate { ..found, offsets: start.as_good_as(own, fits) }
    }

    found = found.begun_at(best.cut.offset, share)
  }
}

fn Candidate.own_fit(self) -> Fit {
  cut = @cuts.first_where(one => one.offset == @framing.offset) else panic("each offset has a cut")
  Fit { cut, failures: @parity.sum(finding => finding.level.failures) }
}

// The offsets that the frame may move to. If it begins at a sync word, that rules out the rest.
fn Candidate.rivals(self) -> Set<Int> {
  constants = @constants()
  own = sync_size(constants, 0)
  all = List.filled_by(@framing.width, offset => offset)
  Set.of(all.filter(offset => sync_size(constants, offset - @framing.offset) >= own))
}

fn Candidate.without_habits(self) -> Candidate {
  channel = Noise {
    by_parity: noise.of_parity(@parity.map(finding => finding.level), @has_bursts),
    by_padding: error_rate(@padding, @framing.width, @has_bursts),
  }

  Candidate {
    ..self,
    parity: @parity.filter(finding => channel.explains(finding.level)),
    padding: @padding.filter(finding => channel.explains_constant(finding.as_constant())),
  }
}

// Ranks the places where a frame could begin. A slow bit matches its copies in the next frame as
// well as those in its own, so equations on such bits count for less than a sync word does.
fn align(frames: Pool, known: Basis) -> List<Cut> {
  cuts = ranked_cuts(frames, known, doubted: [])
  marks = sync_starts(frames.constants)
  if marks.is_empty() or marks.has(cuts[0].offset) { return cuts }

  // A lively equation can take in such a copy too, and so pull the frame off its sync word.
  ranked_cuts(frames, known, doubted: marks + [cuts[0].offset])
}

// An equation doesn't count as lively if it's only a tie between frames at a doubted offset.
fn ranked_cuts(frames: Pool, known: Basis, doubted: [Int]) -> List<Cut> {
  crossings = known.crossings()
  lively = known.crossings_where(equation => {
    frames.is_lively(equation) and not doubted.any(offset => frames.is_tie_across(equation, offset))
  })

  merits = List.filled_by(
    frames.width,
    offset => (
      -lively[offset],
      sync_size(frames.constants, offset),
      -crossings[offset],
      padding_before(frames.constants, offset),
      known.has_end_before(offset),
      -offset,
    ),
  )

  cuts = List.filled_by(frames.width, offset => Cut {
    offset,
    crossings: crossings[offset],
    lively_crossings: lively[offset],
  })

  cuts.sorted_by(cut => merits[cut.offset]).reversed()
}

// Each bit of the frame, or none if it varies.
pub fn Candidate.constants(self) -> List<Bool?> {
  constants_of(@padding + @drowned, @framing.width)
}

// The same for the bits that may be a sync word's, which bad luck can't thin out.
pub fn Candidate.steady_bits(self) -> List<Bool?> {
  var values = List.filled<Bool?>(@framing.width, none)
  for suspect in @suspects { values[suspect.first()] = suspect.is_odd }
  values
}

fn constants_of(padding: [Finding], width: Width) -> List<Bool?> {
  var constants = List.filled<Bool?>(width, none)
  for finding in padding {
    constants[finding.equation.first()] = finding.equation.is_odd
  }

  constants
}

pub fn Candidate.has_sync_word(self) -> Bool { shows_sync_word(@constants()) }

pub fn shows_sync_word(constants: [Bool?]) -> Bool {
  any offset in 0..constants.size { sync_size(constants, offset) > 0 }
}

// Counts the constant bits from `offset` on if they look like a sync word, and otherwise returns 0.
pub fn sync_size(constants: [Bool?], offset: Int) -> Int {
  run = constant_run(constants, offset, 1)
  if run.size >= shortest_sync and run.has(true) and run.has(false) { run.size } else { 0 }
}

// Returns where each sync word begins.
pub fn sync_starts(constants: [Bool?]) -> List<Int> {
  all = List.filled_by(constants.size, offset => offset)
  all.filter(offset => padding_before(constants, offset) == 0 and sync_size(constants, offset) > 0)
}

fn padding_before(constants: [Bool?], offset: Int) -> Int {
  constant_run(constants, offset - 1, -1).size
}

// Returns the constants that are met, going around the frame from `first`, before any other bit.
pub fn constant_run(constants: [Bool?], first: Int, step: Int) -> List<Bool> {
  var run = List<Bool>()
  for taken in 0..constants.size {
    run.push(constants[(first + taken * step).floor_mod(constants.size)] else break)
  }

  run
}
