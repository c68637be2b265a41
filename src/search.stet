// Tries every width, and picks the one that explains the most.
import parallel
import ./candidate { Candidate }
import ./frames { Width }
import ./pool
import ./split { Share }

pub type SampleCount = Int where 1 <= it <= 1 << 32

pub data Plan { min_width: Width = 1, max_width: Width, samples: SampleCount }

// The few widths that come out of the first round get this many times the samples.
const second_round_factor = 32

// How much higher a multiple of a width may score, by chance, without being preferred to it.
const score_tolerance = 1.1

// Returns the plan's widths, as far as the recording is long enough for them.
pub fn widths(share: Share, plan: Plan) -> List<Width> {
  var all = List<Width>()
  for width in plan.min_width..=plan.max_width {
    if not pool.can_search(share, width) { break }
    all.push(width)
  }

  all
}

// Returns none if no width shows any parity or padding.
pub fn best_candidate(share: Share, plan: Plan) -> Candidate? {
  all = widths(share, plan)
  scores = parallel.map(all, width => candidate.examine(share, width, plan.samples).score())
  leader = try scores.find_max_by(score => score)
  if scores[leader] == 0.0 { return none }

  // Whatever repeats at one width repeats at its multiples, so the leader may be several frames.
  divisors = all.filter(width => all[leader] % width == 0)
  finalists = parallel.map(divisors, width => {
    candidate.examine(share, width, second_round_factor * plan.samples)
  })

  wide = try finalists.max_by(finalist => finalist.score())
  finalists.first_where(narrow => is_repetition(wide, narrow))
}

// Whether the wide frame is only the narrow one, several times over.
fn is_repetition(wide: Candidate, narrow: Candidate) -> Bool {
  if wide.framing.width % narrow.framing.width != 0 { return false }
  copies = wide.framing.width / narrow.framing.width
  wide.parity.size + wide.padding.size <= copies * (narrow.parity.size + narrow.padding.size)
    and wide.score() <= score_tolerance * narrow.score()
}
