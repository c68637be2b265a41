// Measures the noise on the searched side, by how often a frame's constants lapse.
import ./burst
import ./constants { Constants }
import ./look { Clues }
import ./noise { ErrorRate, Noise, Spread }
import ./pool { Pool }

// What the padding in the pool shows of the noise, for a hunt to go by.
pub fn measure(pool: Pool, sample_count: Int) -> Noise {
  constants = pool.constants()
  rate = error_rate(constants, burst.spread_in(pool.rows, constants))
  even = noise.of_padding(constants.list(), has_sync_word: false, spread: :scattered)
  if rate == even or keeps_sync_word(constants, even) { return Noise { by_padding: rate } }

  // A rare flag beside plain padding looks like a sync word under uneven noise, unless a code shows
  // it to be data.
  plain = look.with_clues(pool, Clues.of_noise(Noise { by_padding: even }), sample_count)
  coded = plain.parity.flat_map(finding => finding.equation.shifted(plain.framing.offset).bits)
  Noise { by_padding: if keeps_sync_word(constants.without(coded), rate) { rate } else { even } }
}

// Which bits are constant depends on the noise. So each value is given its own, to see whether
// that leaves a sync word.
pub fn error_rate(constants: Constants, spread: Spread) -> ErrorRate? {
  all = constants.list()
  uneven = noise.of_padding(all, has_sync_word: true, spread: spread)
  noise.of_padding(all, has_sync_word: keeps_sync_word(constants, uneven), spread: spread)
}

// Whether there's a sync word among the constants that this much noise can account for.
fn keeps_sync_word(constants: Constants, rate: ErrorRate?) -> Bool {
  constants.explained_by(Noise { by_padding: rate }).has_sync_word()
}
