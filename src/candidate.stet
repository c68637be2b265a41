// The best account of the searched bits at one width. It hasn't yet met the held-out bits.
import ./basis { Basis }
import ./code
import ./equation { Equation }
import ./evidence
import ./frames { Framing, Width }
import ./noise { Constant, ErrorRate, Level, Noise }
import ./pool { Pool }
import ./split { Share }

// A shorter pattern than this is likelier to be start and stop bits than a sync word.
const shortest_sync = 7

pub data Finding { equation: Equation, level: Level }

// How many bits of a frame this accounts for: 1 if it never fails, and less if it does.
pub fn Finding.worth(self) -> F64 {
  rate = @level.rate()
  if rate == 0.0 {
    1.0
  } else {
    1.0 + rate * rate.log2() + (1.0 - rate) * (1.0 - rate).log2()
  }
}

fn Finding.as_constant(self) -> Constant { Constant { value: @equation.is_odd, level: @level } }

pub data Candidate {
  framing: Framing,
  offsets: List<Int>,  // Every offset that fits the equations as well as the framing's does.
  is_seamless: Bool,   // Whether each possible cut between frames goes through an equation.
  parity: List<Finding>,
  padding: List<Finding>,
}

// The share of the recording's bits that this candidate shows to be redundant.
pub fn Candidate.score(self) -> F64 {
  (@parity + @padding).sum(finding => finding.worth()) / F64(@framing.width)
}

pub fn examine(
  share: Share,
  width: Width,
  sample_count: Int,
  channel: Noise = Noise {},
) -> Candidate {
  frames = Pool.new(share, width, channel)
  known = frames.hunt(share.bits, sample_count)
  Alignment { offset, offsets, is_seamless } = align(frames, known)
  parity = known.within_frame(offset).filter(rule => frames.shows_parity(rule.shifted(offset)))
  padding = padding_from(frames.constants, offset)
  Candidate {
    framing: Framing { width, offset },
    offsets,
    is_seamless,
    parity: parity.map(equation => weigh(frames, offset, equation)),
    padding: padding.map(equation => weigh(frames, offset, equation)),
  }
}

// An account of frames that can't be searched for parity, from the bits that were seen to be
// constant.
pub fn of_constants(share: Share, framing: Framing, constants: [Bool?]) -> Candidate {
  padding = padding_from(constants, framing.offset)
  levels = evidence.levels(share, framing, padding)
  Candidate {
    framing,
    offsets: List.filled_by(framing.width, offset => offset),
    is_seamless: false,
    parity: [],
    padding: List.filled_by(padding.size, at => Finding {
      equation: padding[at],
      level: levels[at],
    }),
  }
}

// Returns an equation for each constant, by its position in a frame that begins at `offset`.
fn padding_from(constants: [Bool?], offset: Int) -> List<Equation> {
  var padding = List<Equation>()
  for bit in 0..constants.size {
    if constants[(offset + bit) % constants.size] is some(is_odd) {
      padding.push(Equation { bits: [bit], is_odd })
    }
  }

  padding
}

fn weigh(frames: Pool, offset: Int, equation: Equation) -> Finding {
  Finding { equation, level: frames.level(equation.shifted(offset)) }
}

// What the padding at this width shows of the noise, before there's been any hunt.
pub fn padding_noise(share: Share, width: Width) -> ErrorRate? {
  frames = Pool.new(share, width)
  error_rate(padding_from(frames.constants, 0).map(equation => weigh(frames, 0, equation)), width)
}

// Which bits are constant depends on the noise. So each value is given its own, to see whether
// that leaves a sync word.
fn error_rate(padding: [Finding], width: Width) -> ErrorRate? {
  all = padding.map(finding => finding.as_constant())
  uneven = Noise { by_padding: noise.of_padding(all, has_sync_word: true) }
  kept = padding.filter(finding => uneven.explains_constant(finding.as_constant()))
  noise.of_padding(all, has_sync_word: shows_sync_word(constants_of(kept, width)))
}

// Puts the parity in its standard form, and leaves out whatever fails more often in the whole share
// than noise can account for. The hunt sees only some frames of a long one.
pub fn Candidate.finished(self, share: Share) -> Candidate {
  equations = code.simplify(@parity.map(finding => finding.equation))
  all = equations + @padding.map(finding => finding.equation)
  levels = evidence.levels(share, @framing, all)
  findings = List.filled_by(all.size, at => Finding { equation: all[at], level: levels[at] })
  (parity, padding) = (findings[..equations.size], findings[equations.size..])
  channel = Noise {
    by_parity: noise.of_parity(levels[..equations.size]),
    by_padding: error_rate(padding, @framing.width),
  }

  Candidate {
    ..self,
    parity: parity.filter(finding => channel.explains(finding.level)),
    padding: padding.filter(finding => channel.explains_constant(finding.as_constant())),
  }
}

data Alignment { offset: Int, offsets: List<Int>, is_seamless: Bool }

// Chooses where a frame begins. A slow bit matches its copies in the next frame as well as those in
// its own, so equations on such bits count for less than a sync word does.
fn align(frames: Pool, known: Basis) -> Alignment {
  first = best_cut(frames, known, doubted: [])
  marks = sync_starts(frames.constants)
  if marks.is_empty() or marks.has(first.offset) { return first }

  // A lively equation can take in such a copy too, and so pull the frame off its sync word.
  best_cut(frames, known, doubted: marks + [first.offset])
}

// An equation doesn't count as lively if it's only a tie between frames at a doubted offset.
fn best_cut(frames: Pool, known: Basis, doubted: [Int]) -> Alignment {
  crossings = known.crossings()
  lively = known.crossings_where(equation => {
    frames.is_lively(equation) and not doubted.any(offset => frames.is_tie_across(equation, offset))
  })

  all = List.filled_by(frames.width, offset => offset)
  best = all.max_by(
    offset => (
      -lively[offset],
      sync_size(frames.constants, offset),
      -crossings[offset],
      padding_before(frames.constants, offset),
      known.has_end_before(offset),
      -offset,
    )
  ) else panic("a frame has at least one bit")

  offsets = all.filter(at => lively[at] == lively[best] and crossings[at] <= crossings[best])
  Alignment { offset: best, offsets, is_seamless: not crossings.has(0) }
}

// Each bit of the frame, or none if it varies.
pub fn Candidate.constants(self) -> List<Bool?> { constants_of(@padding, @framing.width) }

fn constants_of(padding: [Finding], width: Width) -> List<Bool?> {
  var constants = List.filled<Bool?>(width, none)
  for finding in padding {
    constants[finding.equation.first()] = finding.equation.is_odd
  }

  constants
}

pub fn Candidate.has_sync_word(self) -> Bool { shows_sync_word(@constants()) }

fn shows_sync_word(constants: [Bool?]) -> Bool {
  any offset in 0..constants.size { sync_size(constants, offset) > 0 }
}

// Counts the constant bits from `offset` on if they look like a sync word, and otherwise returns 0.
pub fn sync_size(constants: [Bool?], offset: Int) -> Int {
  run = constant_run(constants, offset, 1)
  if run.size >= shortest_sync and run.has(true) and run.has(false) { run.size } else { 0 }
}

// Returns where each sync word begins.
pub fn sync_starts(constants: [Bool?]) -> List<Int> {
  all = List.filled_by(constants.size, offset => offset)
  all.filter(offset => padding_before(constants, offset) == 0 and sync_size(constants, offset) > 0)
}

fn padding_before(constants: [Bool?], offset: Int) -> Int {
  constant_run(constants, offset - 1, -1).size
}

// Returns the constants that are met, going around the frame from `start`, before any other bit.
pub fn constant_run(constants: [Bool?], start: Int, step: Int) -> List<Bool> {
  var run = List<Bool>()
  for taken in 0..constants.size {
    run.push(constants[(start + taken * step).floor_mod(constants.size)] else break)
  }

  run
}
