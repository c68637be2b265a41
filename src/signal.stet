// Finds the frame of a recording that may have silences. What's silent depends on the frame, and
// the frame can't be found until the silence is left out. So a glimpse of the sync word is first.
import parallel
import random
import ./candidate { Candidate }
import ./constants { Constants }
import ./frames { Framing, Stretch, Width }
import ./matrix
import ./pool { frames_reached }
import ./runs { Runs }
import ./search { Plan }
import ./silence { Silence }
import ./split { Share }
import ./static
import ./verdict

const glimpses_per_stretch = 512

// The best account of the searched bits, and the frames that it leaves out on both sides.
pub type Signal { pub readonly found: Candidate, pub readonly silent: Silence }
  // Without a sync word nothing is silence, since idle data looks the same.
  claim @found.has_sync_word() or @silent.is_empty()

fn Signal.new(runs: Runs, found: Candidate) -> Signal {
  silent = if found.has_sync_word() { runs.silence(found.framing) } else { Silence() }
  Signal { found, silent }
}

// The search gets just the searched bits, and the whole recording's long runs.
pub fn find(runs: Runs, searched: Share, widths: [Width], plan: Plan) -> Signal? {
  // With a sync word, just the silent frames are left out.
  claim if result is some(signal) and signal.found.has_sync_word() {
    runs.are_left_out_by(signal.silent, signal.found.framing)
  }

  if likely_framing(runs, searched, widths) is some(likely)
      and around_silence(runs, searched, likely, widths, plan) is some(signal) {
    return signal
  }

  plain = as_it_stands(runs, searched, widths, plan)
  if plain is some(signal) and signal.found.has_sync_word() { return signal }
  in_brief_bursts(runs, searched, widths, plain) else plain
}

// Searches every frame, and leaves silence out afterward if they show a sync word all the same.
fn as_it_stands(runs: Runs, searched: Share, widths: [Width], plan: Plan) -> Signal? {
  plain = Signal(runs, try search.best_candidate(searched, widths, plan))
  look_again(runs, searched.without(plain.silent), plain.found.framing.width, plan) else plain
}

// Searches between the likely frame's silences. Returns none if it turns out that there are none,
// because the frame is another one or has no sync word.
fn around_silence(
  runs: Runs,
  searched: Share,
  likely: Framing,
  widths: [Width],
  plan: Plan,
) -> Signal? {
  clear = searched.without(runs.silence(likely))
  if clear.silence.is_empty() { return none }

  // A wider frame is made of whole sync words. Any other could seem to repeat between even gaps.
  allowed = widths.filter(width => width < likely.width or width % likely.width == 0)
  rough = Signal(runs, try search.best_candidate(clear, allowed, plan))
  framing = rough.found.framing
  if framing == likely and rough.found.has_sync_word() { return rough }

  again = look_again(runs, searched.without(rough.silent), framing.width, plan)
  if framing.width > likely.width {
    wide = if rough.silent.is_empty() { as_it_stands(runs, searched, widths, plan) } else { again }

    if wide is some(signal) and stands_in_spite_of_gaps(signal, framing.width, clear) {
      return signal
    }

    // The gaps have cost the wider frame its sync word, but its code may still mark it.
    if not rough.silent.is_empty()
        and shows_code(rough, clear)
        and shows_code(rough, clear.without(rough.silent)) {
      return rough
    }

    if look_again(runs, clear, likely.width, plan) is some(single) { return single }
  }

  // A search of every frame would take these silences for data, and the sync word for a code.
  if rough.silent.is_empty() { none } else { again else rough }
}

// The single frame's shorter silences are noise to a wider one. They mustn't make a code for it, or
// cost an uncoded one its sync word. `clear` leaves all of them out.
fn stands_in_spite_of_gaps(wide: Signal, width: Width, clear: Share) -> Bool {
  if shows_code(wide, clear) {
    wide.found.has_sync_word() or wide.found.framing.width == width
  } else {
    wide.found.has_sync_word() and not shows_code(wide, clear.without(wide.silent))
  }
}

fn shows_code(signal: Signal, share: Share) -> Bool {
  verdict.judge(signal.found, share).has_code()
}

// Examines a width again, now that it's known just which frames to leave out. Returns none if there
// are none, or if the rest have no sync word.
fn look_again(runs: Runs, share: Share, width: Width, plan: Plan) -> Signal? {
  if share.silence.is_empty() { return none }
  found = search.examine_fully(share, width, plan)
  if found.has_sync_word() { Signal(runs, found) } else { none }
}

// Bursts that are too brief to search can still show their sync word, a frame at a time. That's
// then all that is reported, since any equation on all of the frames may only tell signal from
// silence.
fn in_brief_bursts(runs: Runs, searched: Share, widths: [Width], plain: Signal?) -> Signal? {
  // An opening this long with no silence would be enough to search.
  broken = widths.filter(width => {
    opening = Stretch { start: 0, end: min((4 * width + 256) * width, runs.size()) }
    runs.touch(opening, width)
  })

  seen = parallel.map(broken, width => glimpse(runs, searched, width, in_a_row: 1))
  Glimpse { framing, constants } = try try seen.first_where(one => one is not none)
  clear = searched.without(runs.silence(framing))
  if pool.can_search(clear, framing.width) { return none }

  // A counter can look like a sync word in a multiple of a frame that has none.
  if plain is some(narrow) and narrow.found.framing.width < framing.width {
    is_just_padding = narrow.found.parity.is_empty() and not narrow.found.padding().is_empty()
    if is_just_padding or shows_code(narrow, clear) { return none }
  }

  found = candidate.of_constants(clear, framing, constants)
  if found.has_sync_word() { Signal(runs, found) } else { none }
}

// A sync word that shows at some width, once the silences for that width are passed over.
data Glimpse { framing: Framing, constants: Constants }

// Takes the narrowest frame with a sync word, unless its silences are a wider one's padding.
// Returns none as soon as it's plain that there's no silence.
fn likely_framing(runs: Runs, searched: Share, widths: [Width]) -> Framing? {
  first = try parallel.find_where(widths, width => glimpse(runs, searched, width) is not none)
  whole = Stretch { start: 0, end: runs.size() }
  if not runs.touch(whole, widths[first]) { return none }

  seen = parallel.map(widths, width => glimpse(runs, searched, width)).filter_map(one => one)
  padding = try seen.map(one => one.constants.longest_equal_run()).max()
  seen.first_where(one => 2 * one.framing.width > padding)?.framing
}

fn glimpse(runs: Runs, searched: Share, width: Width, in_a_row: Int = frames_reached) -> Glimpse? {
  starts = frames_with_signal(runs, searched, width, in_a_row)
  rows = matrix.fold(searched.bits, starts, width)
  constants = Constants.usual_in(rows, width).above_threshold()
  all = List.filled_by(width, offset => offset)
  offset = try all.max_by(at => constants.sync_size(at))
  if constants.sync_size(offset) > 0 {
    return Glimpse { framing: Framing { width, offset }, constants }
  }

  // Static may be all that hides the word. A glance at it will do, since a glimpse only suggests
  // which frames are silent and which bits are constant. Both are then tried on frames that still
  // have the spells in them.
  glimpse(runs, try static.left_out_at_a_glance(searched, width, starts, rows), width, in_a_row)
}

// Returns where some frames begin that have no bit in a silence. They're drawn at random, since
// gaps may keep any step. Unless they come several in a row, a lone piece of a wider frame can pass
// for one.
fn frames_with_signal(runs: Runs, searched: Share, width: Width, in_a_row: Int) -> List<Int> {
  reach = in_a_row * width
  var starts = List<Int>(), rng = random.new(width)
  for run in searched.frames(Framing { width, offset: 0 }, reach) {
    for turn in 0..min(run.count, glimpses_per_stretch) {
      index = if run.count > glimpses_per_stretch { rng.below(run.count) } else { turn }
      start = run.first + index * width
      if runs.touch(Stretch { start, end: start + reach }, width) { continue }
      for at in start..start + reach by width { starts.push(at) }
    }
  }

  starts
}
