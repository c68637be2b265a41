// Finds the frame of a recording that may have silences. What's silent depends on the frame, and
// the frame can't be found until the silence is left out. So a glimpse of the sync word is first.
import parallel
import random
import ./bits { Bits }
import ./candidate { Candidate }
import ./evidence { Tally }
import ./frames { Framing, Stretch, Width }
import ./matrix
import ./pool { frames_reached }
import ./search { Plan }
import ./silence { Silence }
import ./split { Share }

const glimpses_per_stretch = 512

// The best account of the searched bits, and the frames that it leaves out on both sides.
pub type Signal { pub readonly found: Candidate, pub readonly silent: Silence }
  // Without a sync word nothing is silence, since idle data looks the same.
  claim @found.has_sync_word() or @silent.is_empty()

fn Signal.new(recording: Bits, found: Candidate) -> Signal {
  silent = if found.has_sync_word() { silence.find(recording, found.framing) } else { Silence {} }
  Signal { found, silent }
}

// The recording is only used to tell how long a run is. The search gets just the searched bits.
pub fn find(recording: Bits, searched: Share, widths: [Width], plan: Plan) -> Signal? {
  if around_silence(recording, searched, widths, plan) is some(signal) { return signal }
  plain = Signal(recording, try search.best_candidate(searched, widths, plan))
  look_again(recording, searched.without(plain.silent), plain.found.framing.width, plan) else plain
}

// Returns none unless the frame turns out to have a sync word and a silence.
fn around_silence(recording: Bits, searched: Share, widths: [Width], plan: Plan) -> Signal? {
  likely = try likely_framing(recording, searched, widths)
  silent = silence.find(recording, likely)
  if silent.is_empty() { return none }

  // A wider frame is made of whole sync words. Any other could seem to repeat between even gaps.
  allowed = widths.filter(width => width < likely.width or width % likely.width == 0)
  found = try search.best_candidate(searched.without(silent), allowed, plan)
  if found.framing == likely and found.has_sync_word() { return Signal { found, silent } }

  width = found.framing.width
  rough = Signal(recording, found)
  if rough.silent.is_empty() { return none }
  if look_again(recording, searched.without(rough.silent), width, plan) is some(signal) {
    return signal
  }

  // The shorter silences are noise to a wider frame, and have cost it its sync word. With no code,
  // it was only wider because its data takes turns.
  if width <= likely.width or not found.parity.is_empty() { return none }
  look_again(recording, searched.without(silent), likely.width, plan)
}

// Examines a width again, now that it's known just which frames to leave out. Returns none if there
// are none, or if the rest have no sync word.
fn look_again(recording: Bits, share: Share, width: Width, plan: Plan) -> Signal? {
  if share.silence.is_empty() { return none }
  found = search.examine_closely(share, width, plan).finished(share)
  if found.has_sync_word() { Signal(recording, found) } else { none }
}

// A sync word that shows at some width, once the silences for that width are passed over.
data Glimpse { framing: Framing, constants: List<Bool?> }

// Takes the narrowest frame with a sync word, unless its silences are a wider one's padding.
// Returns none as soon as it's plain that there's no silence.
fn likely_framing(recording: Bits, searched: Share, widths: [Width]) -> Framing? {
  first = try parallel.find_where(widths, width => glimpse(recording, searched, width) is not none)
  whole = Stretch { start: 0, end: recording.size }
  if not silence.touches(recording, whole, widths[first]) { return none }

  seen = parallel.map(widths, width => glimpse(recording, searched, width)).filter_map(one => one)
  padding = try seen.map(one => longest_equal_run(one.constants)).max()
  seen.first_where(one => 2 * one.framing.width > padding)?.framing
}

fn glimpse(recording: Bits, searched: Share, width: Width) -> Glimpse? {
  rows = matrix.fold(searched.bits, frames_with_signal(recording, searched, width), width)
  constants = List.filled_by<Bool?>(width, bit => {
    ones = matrix.count_ones(rows.column(bit))
    zeros = rows.row_count - ones
    tally = Tally { frames: rows.row_count, passes: max(ones, zeros), lags: [[]] }
    if tally.shows_padding() { ones > zeros } else { none }
  })

  all = List.filled_by(width, offset => offset)
  offset = try all.max_by(at => candidate.sync_size(constants, at))
  if candidate.sync_size(constants, offset) == 0 { return none }
  Glimpse { framing: Framing { width, offset }, constants }
}

// Returns where some frames begin that have no bit in a silence. They're drawn at random, since
// gaps may keep any step. They come several in a row, or a lone piece of a wider frame could pass
// for one.
fn frames_with_signal(recording: Bits, searched: Share, width: Width) -> List<Int> {
  reach = frames_reached * width
  var starts = List<Int>(), rng = random.new(width)
  for run in searched.frames(Framing { width, offset: 0 }, reach) {
    for turn in 0..min(run.count, glimpses_per_stretch) {
      index = if run.count > glimpses_per_stretch { rng.below(run.count) } else { turn }
      start = run.first + index * width
      if silence.touches(recording, Stretch { start, end: start + reach }, width) { continue }
      for at in start..start + reach by width { starts.push(at) }
    }
  }

  starts
}

// The most equal constants in a row, going around the frame.
fn longest_equal_run(constants: [Bool?]) -> Int {
  var longest = 0, size = 0
  around = constants + constants
  for at, value in around {
    size = if value is none { 0 } else if at > 0 and value == around[at - 1] { size + 1 } else { 1 }
    longest = max(longest, size)
  }

  longest
}
