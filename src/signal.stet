// Finds the frame of a recording that may have silences. What's silent depends on the frame, and
// the frame can't be found until the silence is left out. So a glimpse of the sync word comes
// first.
import parallel
import random
import ./bits { Bits }
import ./candidate { Candidate }
import ./evidence { Tally }
import ./frames { Framing, Stretch, Width }
import ./matrix
import ./pool { frames_reached }
import ./search { Plan }
import ./silence { Silence }
import ./split { Share }

const glimpses_per_stretch = 512

// The search itself only gets the searched bits. The others just say how long a run is.
pub fn best_candidate(recording: Bits, widths: [Width], plan: Plan) -> Candidate? {
  if search_around_silence(recording, widths, plan) is some(found) { return found }
  found = try search.best_candidate(split.share(recording, :searched), widths, plan)
  look_again(recording, found, plan) else found
}

// Without a sync word nothing is silence, since idle data looks the same.
pub fn silence_of(recording: Bits, found: Candidate) -> Silence {
  claim if not found.has_sync_word() { result.is_empty() }

  if found.has_sync_word() { silence.find(recording, found.framing) } else { Silence {} }
}

// Returns none unless the frame turns out to have a sync word and a silence.
fn search_around_silence(recording: Bits, widths: [Width], plan: Plan) -> Candidate? {
  likely = try likely_framing(recording, widths)
  silent = silence.find(recording, likely)
  if silent.is_empty() { return none }

  // A wider frame is made of whole sync words. Any other could seem to repeat between even gaps.
  allowed = widths.filter(width => width < likely.width or width % likely.width == 0)
  found = try search.best_candidate(split.share(recording, :searched, silent), allowed, plan)
  if found.framing == likely and found.has_sync_word() { return found }
  look_again(recording, found, plan)
}

// Examines a width again, now that it's known just which frames to leave out. Returns none if there
// are none, or if the rest have no sync word.
fn look_again(recording: Bits, rough: Candidate, plan: Plan) -> Candidate? {
  silent = silence_of(recording, rough)
  if silent.is_empty() { return none }
  share = split.share(recording, :searched, silent)
  found = search.examine_closely(share, rough.framing.width, plan).finished(share)
  if found.has_sync_word() { found } else { none }
}

// A sync word that shows at some width, once the silences for that width are passed over.
data Glimpse { framing: Framing, constants: List<Bool?> }

// Takes the narrowest frame with a sync word, unless its silences are a wider one's padding.
fn likely_framing(recording: Bits, widths: [Width]) -> Framing? {
  searched = split.share(recording, :searched)
  seen = parallel.map(widths, width => glimpse(recording, searched, width)).filter_map(one => one)
  padding = try seen.map(one => longest_equal_run(one.constants)).max()
  seen.first_where(one => 2 * one.framing.width > padding)?.framing
}

fn glimpse(recording: Bits, searched: Share, width: Width) -> Glimpse? {
  rows = matrix.fold(searched.bits, frames_with_signal(recording, searched, width), width)
  constants = List.filled_by<Bool?>(width, bit => {
    ones = matrix.count_ones(rows.column(bit))
    zeros = rows.row_count - ones
    tally = Tally { frames: rows.row_count, passes: max(ones, zeros), lags: [[]] }
    if tally.shows_padding() { ones > zeros } else { none }
  })

  all = List.filled_by(width, offset => offset)
  offset = try all.max_by(at => candidate.sync_size(constants, at))
  if candidate.sync_size(constants, offset) == 0 { return none }
  Glimpse { framing: Framing { width, offset }, constants }
}

// Returns where some frames begin that have no bit in a silence. They're drawn at random, since
// gaps may keep any step. They come several in a row, or a lone piece of a wider frame could pass
// for one.
fn frames_with_signal(recording: Bits, searched: Share, width: Width) -> List<Int> {
  reach = frames_reached * width
  var starts = List<Int>(), rng = random.new(width)
  for run in searched.frames(Framing { width, offset: 0 }, reach) {
    for turn in 0..min(run.count, glimpses_per_stretch) {
      index = if run.count > glimpses_per_stretch { rng.below(run.count) } else { turn }
      start = run.first + index * width
      if silence.touches(recording, Stretch { start, end: start + reach }, width) { continue }
      for at in start..start + reach by width { starts.push(at) }
    }
  }

  starts
}

// The most equal constants in a row, going around the frame.
fn longest_equal_run(constants: [Bool?]) -> Int {
  var longest = 0, size = 0
  around = constants + constants
  for at, value in around {
    size = if value is none { 0 } else if at > 0 and value == around[at - 1] { size + 1 } else { 1 }
    longest = max(longest, size)
  }

  longest
}
