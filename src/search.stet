// Tries every width, and picks the one that explains the most, unless a sync word and a code mark a
// narrower one.
import parallel
import ./burst
import ./candidate { Candidate }
import ./doubt
import ./finish
import ./frames { Width }
import ./header
import ./hidden_flags { DataBit }
import ./lock { Locks }
import ./look { Alignment, Clues }
import ./noise
import ./padding_noise
import ./period
import ./pool
import ./split { Share }
import ./static
import ./verdict

pub type SampleCount = Int where 1 <= it <= 1 << 32

pub data Plan { min_width: Width = 1, max_width: Width, samples: SampleCount }

// The width that comes out of the first round gets this many times the samples.
const second_round_factor = 32

pub fn Plan.close_samples(self) -> Int { second_round_factor * @samples }

// Returns the plan's widths, as far as the recording is long enough for them.
pub fn widths(share: Share, plan: Plan) -> List<Width> {
  var all = List<Width>()
  for width in plan.min_width..=plan.max_width {
    if not pool.can_search(share, width) { break }
    all.push(width)
  }

  all
}

// Returns none if no width shows any parity or padding.
pub fn best_candidate(share: Share, all: [Width], plan: Plan) -> Candidate? {
  surveyed = parallel.map(all, width => look.first(share, width, plan.samples))
  found = single_frame(share, try leader_of(surveyed), all, plan)

  // Data that takes several frames to repeat explains more at a greater width, which needn't even
  // be a multiple. A sync word and a code outrank that.
  narrower = surveyed.filter(rough => {
    rough.framing.width < found.framing.width
      and rough.has_sync_word()
      and not header.rules_out_at_first_look(found, rough)
  })

  first_with_code(share, narrower.map(rough => rough.framing.width), found, plan) else found
}

// Returns the candidate that explains the most, or none if none explains anything.
fn leader_of(surveyed: [Candidate]) -> read Candidate? {
  top = try surveyed.max_by(found => found.score())
  if top.score() == 0.0 { return none }

  // A spell of static may be too few frames to be left out at a multiple, and so lower its score.
  best = try surveyed.max_by(found => {
    (width, least) = (found.framing.width, top.framing.width)
    (width == least or (top.has_static() and width % least == 0), found.coverage())
  })

  if not best.is_seamless { return best }

  // Where the data is slow, most bits are copies of those a frame earlier. Any greater width sees
  // that, and may explain more by it, but only the frame and its multiples show the sync word.
  surveyed.max_by(found => (found.has_sync_word(), found.score()))
}

// Returns the candidate at the first of these widths that has both a sync word and a code, and
// isn't just a piece of the wide frame.
fn first_with_code(share: Share, allowed: [Width], wide: Candidate, plan: Plan) -> Candidate? {
  // One hunt is enough to pass over a width with no equations at all.
  hunts = parallel.map(allowed, width => {
    frames = static.clear_pool(share, width, wanted: [])
    channel = padding_noise.measure(frames, plan.close_samples())
    look.with_clues(frames, Clues.of_noise(channel), plan.close_samples())
  })

  for hunt in hunts.filter(hunt => not hunt.parity.is_empty()) {
    found = examine_fully(share, hunt.framing.width, plan)
    if header.rules_out_with_code(wide, found) { continue }

    // The code has to clear the whole threshold, or padding that takes turns could pass for one.
    // The searched bits stand in for the held-out ones, which have no say in the choice.
    if found.has_sync_word() and verdict.judge(found, share).has_code() { return found }
  }

  none
}

// Cuts the leading candidate down to the shortest frame that repeats, and examines that closely.
fn single_frame(share: Share, leader: Candidate, allowed: [Width], plan: Plan) -> Candidate {
  // A close look can drop the very equations that made a multiple of the frame seem right.
  var width = shortest_period(share, leader, allowed)
  loop {
    found = examine_closely(share, width, plan)
    width = shortest_period(share, found, allowed)
    if width == found.framing.width { return finish.on_whole_share(found, share) }
  }
}

fn shortest_period(share: Share, found: Candidate, allowed: [Width]) -> Width {
  clear = share.within(found.clear_spans else share.spans)
  allowed.first_where(width => period.repeats_every(clear, found, width))
    else panic("a frame repeats at its own width")
}

// Measures the noise by the padding and by the most reliable equation that can be found, and then
// hunts for just the equations that this much noise can account for. A lax hunt alone wouldn't do
// for the measuring, since the payload's habits can crowd the real equations out of it.
pub fn examine_closely(share: Share, width: Width, plan: Plan) -> Candidate {
  examine_in(share, share, width, plan, :unknown)
}

// The same, and goes over the result on the whole share.
pub fn examine_fully(share: Share, width: Width, plan: Plan) -> Candidate {
  finish.on_whole_share(examine_closely(share, width, plan), share)
}

// The same for locked frames, which begin at the sync word. All of them show the noise, but only
// the sure ones are hunted in.
pub fn examine_locked(locked: Share, locks: Locks, plan: Plan) -> Candidate {
  claim result.framing == locks.framing()

  sure = doubt.sure_frames(locked, locks.framing(), locks.word)
  hunted = examine_in(sure, locked, locks.width, plan, :locked)
  found = finish.on_whole_share(hunted, locked)
  if found.framing != locks.framing() { panic("an aligned frame has nowhere to move to") }
  found
}

// Hunts in `share`, under the noise that `whole` shows.
fn examine_in(
  share: Share,
  whole: Share,
  width: Width,
  plan: Plan,
  alignment: Alignment,
) -> Candidate {
  sample_count = plan.close_samples()
  gauge = static.clear_pool(whole, width, wanted: [])
  channel = padding_noise.measure(gauge, sample_count)
  spread = burst.spread_in(gauge.rows, gauge.constants().explained_by(channel))
  var data_bits = List<DataBit>()
  loop {
    frames = static.clear_pool(share, width, wanted: data_bits.flat_map(one => one.starts))
    clues = Clues { channel, spread, known_data: data_bits.map(one => one.bit), alignment }
    trials = parallel.map(noise.guesses, guess => {
      look.with_clues(frames, clues.judging_by(guess), sample_count)
    })

    // Only the laxest hunt is sure to have the equations that lack a flag.
    flags = hidden_flags.find(trials[trials.size - 1], gauge.clear else whole)
    if flags.is_empty() {
      levels = trials.flat_map(trial => trial.parity.map(finding => finding.level))
      return look.with_clues(
        frames,
        clues.judging_by(noise.of_parity(levels, spread)),
        sample_count,
      )
    }

    data_bits.append(flags)
  }
}
