// One hunt at one width, and the account of the frame that comes of it.
import ./candidate { Candidate, Cut, Finding }
import ./equation { Equation }
import ./frames { Framing, Width }
import ./noise { Noise }
import ./pool { DataBit, Pool }
import ./split { Share }
import ./start

pub fn examine(
  share: Share,
  width: Width,
  sample_count: Int,
  channel: Noise = Noise {},
  is_aligned: Bool = false,  // Whether frames are known to begin at offset 0.
  data_bits: [DataBit] = [],
) -> Candidate {
  frames = Pool.new(share, width, channel, data_bits)
  known = frames.hunt(share.bits, sample_count)
  cuts: List<Cut> = if is_aligned {
    [Cut { offset: 0, crossings: 0, lively_crossings: 0 }]
  } else {
    start.ranked(frames, known)
  }

  offset = cuts[0].offset
  parity = known.within_frame(offset).filter(rule => frames.shows_parity(rule.shifted(offset)))
  constants = frames.constants.begun_at(offset)
  levels = constants.equations().map(constant => frames.level(constant.shifted(offset)))
  Candidate {
    framing: Framing { width, offset },
    offsets: cuts.filter(cut => cut.is_as_clean_as(cuts[0])).map(cut => cut.offset).sorted(),
    is_seamless: cuts.all(cut => cut.crossings > 0),
    cuts,
    parity: parity.map(equation => weigh(frames, offset, equation)),
    constants: constants.recounted(levels),
    suspects: frames.suspects.begun_at(offset),
    clear_spans: frames.clear?.spans,
  }
}

fn weigh(frames: Pool, offset: Int, equation: Equation) -> Finding {
  Finding { equation, level: frames.level(equation.shifted(offset)) }
}
