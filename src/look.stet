// One hunt at one width, and the account of the frame that comes of it.
import ./basis { Basis }
import ./candidate { Candidate, Cut, Finding }
import ./frames { Framing, Width }
import ./hunt { Hunt }
import ./noise { Level, Noise, Spread }
import ./pool { Pool }
import ./split { Share }
import ./start
import ./static

// Where frames may begin. Locked ones begin at their sync word, which is at offset 0.
pub type Alignment = unknown | locked

// What earlier looks have shown of a width, for the next one to go by.
pub data Clues {
  channel: Noise,
  spread: Spread,
  known_data: List<Int>,  // The bits that vary, however constant they look.
  alignment: Alignment,
}

pub fn Clues.of_noise(channel: Noise) -> Clues {
  Clues { channel, spread: :scattered, known_data: [], alignment: :unknown }
}

// The same clues, with this as the level of a reliable equation.
pub fn Clues.judging_by(self, yardstick: Level?) -> Clues {
  Clues { ..self, channel: Noise { ..@channel, by_parity: yardstick } }
}

// A look with nothing known of the width.
pub fn first(share: Share, width: Width, sample_count: Int) -> Candidate {
  pool = static.clear_pool(share, width, wanted: [])
  hunt = Hunt.at_first_look(pool)
  known = hunt.run(sample_count)
  account_of(hunt, known, start.ranked(hunt, known), :scattered)
}

pub fn with_clues(pool: Pool, clues: Clues, sample_count: Int) -> Candidate {
  hunt = Hunt.under(pool, clues.channel, clues.known_data)
  known = hunt.run(sample_count)
  cuts: List<Cut> = match clues.alignment {
    :unknown => start.ranked(hunt, known)
    :locked => [Cut { offset: 0, crossings: 0, lively_crossings: 0 }]
  }

  account_of(hunt, known, cuts, clues.spread)
}

// The frame begins at the first of the cuts.
fn account_of(hunt: Hunt, known: Basis, take cuts: List<Cut>, spread: Spread) -> Candidate {
  offset = cuts[0].offset
  parity = known.within_frame(offset).filter(rule => hunt.shows_parity(rule.shifted(offset)))
  constants = hunt.constants.begun_at(offset)
  levels = constants.equations().map(constant => hunt.pool.level(constant.shifted(offset)))
  Candidate {
    framing: Framing { width: hunt.pool.width, offset },
    offsets: cuts.filter(cut => cut.is_as_clean_as(cuts[0])).map(cut => cut.offset).sorted(),
    is_seamless: cuts.all(cut => cut.crossings > 0),
    cuts,
    parity: parity.map(equation => Finding {
      equation,
      level: hunt.pool.level(equation.shifted(offset)),
    }),
    constants: constants.recounted(levels),
    suspects: hunt.suspects.begun_at(offset),
    spread,
    clear_spans: hunt.pool.clear?.spans,
  }
}
