// One hunt at one width, and the account of the frame that comes of it.
import ./basis { Basis }
import ./candidate { Candidate, Cut, Finding }
import ./frames { Framing, Width }
import ./hunt { Hunt }
import ./noise { Noise }
import ./pool { Pool }
import ./split { Share }
import ./start
import ./static

// A look with nothing known of the width.
pub fn first(share: Share, width: Width, sample_count: Int) -> Candidate {
  pool = static.clear_pool(share, width, wanted: [])
  hunt = Hunt.at_first_look(pool)
  known = hunt.run(sample_count)
  account_of(hunt, known, start.ranked(hunt, known))
}

pub fn examine(
  pool: Pool,
  sample_count: Int,
  channel: Noise,
  is_aligned: Bool = false,  // Whether frames are known to begin at offset 0.
  known_data: [Int] = [],
) -> Candidate {
  hunt = Hunt.under(pool, channel, known_data)
  known = hunt.run(sample_count)
  cuts: List<Cut> = if is_aligned {
    [Cut { offset: 0, crossings: 0, lively_crossings: 0 }]
  } else {
    start.ranked(hunt, known)
  }

  account_of(hunt, known, cuts)
}

// The frame begins at the first of the cuts.
fn account_of(hunt: Hunt, known: Basis, take cuts: List<Cut>) -> Candidate {
  offset = cuts[0].offset
  parity = known.within_frame(offset).filter(rule => hunt.shows_parity(rule.shifted(offset)))
  constants = hunt.constants.begun_at(offset)
  levels = constants.equations().map(constant => hunt.pool.level(constant.shifted(offset)))
  Candidate {
    framing: Framing { width: hunt.pool.width, offset },
    offsets: cuts.filter(cut => cut.is_as_clean_as(cuts[0])).map(cut => cut.offset).sorted(),
    is_seamless: cuts.all(cut => cut.crossings > 0),
    cuts,
    parity: parity.map(equation => Finding {
      equation,
      level: hunt.pool.level(equation.shifted(offset)),
    }),
    constants: constants.recounted(levels),
    suspects: hunt.suspects.begun_at(offset),
    clear_spans: hunt.pool.clear?.spans,
  }
}
