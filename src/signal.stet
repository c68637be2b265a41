// Finds the frame of a recording that may have silences. What's silent depends on the frame, and
// the frame can't be found until the silence is left out. So a glimpse of the sync word is first.
import parallel
import random
import ./candidate { Candidate }
import ./constants { Constants }
import ./frames { Framing, Stretch, Width }
import ./matrix
import ./pool { frames_reached }
import ./runs { Runs }
import ./search { Plan }
import ./silence { Silence }
import ./split { Share }
import ./static
import ./verdict

const glimpses_per_stretch = 512

// The best account of the searched bits, and the frames that it leaves out on both sides.
pub type Signal { pub readonly found: Candidate, pub readonly silent: Silence }
  // Without a sync word nothing is silence, since idle data looks the same.
  claim @found.has_sync_word() or @silent.is_empty()

fn Signal.new(runs: Runs, found: Candidate) -> Signal {
  silent = if found.has_sync_word() { runs.silence(found.framing) } else { Silence() }
  Signal { found, silent }
}

// The search gets just the searched bits, and the whole recording's long runs.
data Finder { runs: read Runs, searched: read Share, widths: [Width], plan: Plan }

pub fn find(runs: Runs, searched: Share, widths: [Width], plan: Plan) -> Signal? {
  // With a sync word, just the silent frames are left out.
  claim if result is some(signal) and signal.found.has_sync_word() {
    runs.are_left_out_by(signal.silent, signal.found.framing)
  }

  finder = Finder { runs, searched, widths, plan }
  if likely_framing(runs, searched, widths) is some(likely)
      and finder.around_silence(likely) is some(signal) {
    return signal
  }

  plain = finder.as_it_stands()
  if plain is some(signal) and signal.found.has_sync_word() { return signal }
  finder.in_brief_snatches(plain) else plain
}

// Searches every frame, and leaves silence out afterward if they show a sync word all the same.
fn Finder.as_it_stands(self) -> Signal? {
  plain = Signal(@runs, try search.best_candidate(@searched, @widths, @plan))
  @look_again(plain.found.framing.width, plain.silent) else plain
}

// Searches between the likely frame's silences. Returns none if it turns out that there are none,
// because the frame is another one or has no sync word.
fn Finder.around_silence(self, likely: Framing) -> Signal? {
  clear = @searched.without(@runs.silence(likely))
  if clear.silence.is_empty() { return none }

  // A wider frame is made of whole sync words. Any other could seem to repeat between even gaps.
  allowed = @widths.filter(width => width < likely.width or width % likely.width == 0)
  rough = Signal(@runs, try search.best_candidate(clear, allowed, @plan))
  framing = rough.found.framing
  if framing == likely and rough.found.has_sync_word() {
    rough
  } else if framing.width > likely.width {
    @wide_or_single(rough, likely.width, clear)
  } else if rough.silent.is_empty() {
    none
  } else {
    // A search of every frame would take these silences for data, and the sync word for a code.
    @look_again(framing.width, rough.silent) else rough
  }
}

// Chooses between a frame that was found in `clear`, and the single one that it's a multiple of,
// whose silences `clear` leaves out. Each choice is tried in turn.
fn Finder.wide_or_single(self, rough: Signal, single: Width, clear: Share) -> Signal? {
  width = rough.found.framing.width
  if rough.silent.is_empty() {
    in_spite_of_gaps(@as_it_stands(), width, clear) else @look_again(single, clear.silence)
  } else {
    again = @look_again(width, rough.silent)
    in_spite_of_gaps(again, width, clear)
      else marked_by_its_code(rough, clear)
      else @look_again(single, clear.silence)
      else again
      else rough
  }
}

// The single frame's shorter silences are noise to a wider one. Returns that unless they've made a
// code for it, or cost an uncoded one its sync word.
fn in_spite_of_gaps(found: Signal?, width: Width, clear: Share) -> Signal? {
  wide = try found
  stands = if shows_code(wide, clear) {
    wide.found.has_sync_word() or wide.found.framing.width == width
  } else {
    wide.found.has_sync_word() and not shows_code(wide, clear.without(wide.silent))
  }

  if stands { wide } else { none }
}

// Where the gaps cost a wider frame its sync word, it stands if its code shows with them and
// without.
fn marked_by_its_code(wide: Signal, clear: Share) -> Signal? {
  if shows_code(wide, clear) and shows_code(wide, clear.without(wide.silent)) { wide } else { none }
}

fn shows_code(signal: Signal, share: Share) -> Bool {
  verdict.judge(signal.found, share).has_code()
}

// Examines a width again, now that it's known just which frames to leave out. Returns none if there
// are none, or if the rest have no sync word.
fn Finder.look_again(self, width: Width, silent: Silence) -> Signal? {
  if silent.is_empty() { return none }
  found = search.examine_fully(@searched.without(silent), width, @plan)
  if found.has_sync_word() { Signal(@runs, found) } else { none }
}

// Snatches of signal that are too brief to search can still show their sync word, a frame at a
// time. That's then all that is reported, since any equation on all of the frames may only tell
// signal from silence.
fn Finder.in_brief_snatches(self, plain: Signal?) -> Signal? {
  // An opening this long with no silence would be enough to search.
  broken = @widths.filter(width => {
    opening = Stretch { start: 0, end: min((4 * width + 256) * width, @runs.size()) }
    @runs.touch(opening, width)
  })

  seen = parallel.map(broken, width => glimpse(@runs, @searched, width, in_a_row: 1))
  Glimpse { framing, constants } = try try seen.first_where(one => one is not none)
  clear = @searched.without(@runs.silence(framing))
  if pool.can_search(clear, framing.width) { return none }

  // A counter can look like a sync word in a multiple of a frame that has none.
  if plain is some(narrow) and narrow.found.framing.width < framing.width {
    is_just_padding = narrow.found.parity.is_empty() and not narrow.found.padding().is_empty()
    if is_just_padding or shows_code(narrow, clear) { return none }
  }

  found = candidate.of_constants(clear, framing, constants)
  if found.has_sync_word() { Signal(@runs, found) } else { none }
}

// A sync word that shows at some width, once the silences for that width are passed over.
data Glimpse { framing: Framing, constants: Constants }

// Takes the narrowest frame with a sync word, unless its silences are a wider one's padding.
// Returns none as soon as it's plain that there's no silence.
fn likely_framing(runs: Runs, searched: Share, widths: [Width]) -> Framing? {
  first = try parallel.find_where(widths, width => glimpse(runs, searched, width) is not none)
  whole = Stretch { start: 0, end: runs.size() }
  if not runs.touch(whole, widths[first]) { return none }

  seen = parallel.map(widths, width => glimpse(runs, searched, width)).filter_map(one => one)
  padding = try seen.map(one => one.constants.longest_equal_run()).max()
  seen.first_where(one => 2 * one.framing.width > padding)?.framing
}

fn glimpse(runs: Runs, searched: Share, width: Width, in_a_row: Int = frames_reached) -> Glimpse? {
  starts = frames_with_signal(runs, searched, width, in_a_row)
  rows = matrix.fold(searched.bits, starts, width)
  constants = Constants.usual_in(rows, width).above_threshold()
  all = List.filled_by(width, offset => offset)
  offset = try all.max_by(at => constants.sync_size(at))
  if constants.sync_size(offset) > 0 {
    return Glimpse { framing: Framing { width, offset }, constants }
  }

  // Static may be all that hides the word. A glance at it will do, since a glimpse only suggests
  // which frames are silent and which bits are constant. Both are then tried on frames that still
  // have the spells in them.
  glimpse(runs, try static.left_out_at_a_glance(searched, width, starts, rows), width, in_a_row)
}

// Returns where some frames begin that have no bit in a silence. They're drawn at random, since
// gaps may keep any step. Unless they come several in a row, a lone piece of a wider frame can pass
// for one.
fn frames_with_signal(runs: Runs, searched: Share, width: Width, in_a_row: Int) -> List<Int> {
  reach = in_a_row * width
  var starts = List<Int>(), rng = random.new(width)
  for run in searched.frames(Framing { width, offset: 0 }, reach) {
    for turn in 0..min(run.count, glimpses_per_stretch) {
      index = if run.count > glimpses_per_stretch { rng.below(run.count) } else { turn }
      start = run.first + index * width
      if runs.touch(Stretch { start, end: start + reach }, width) { continue }
      for at in start..start + reach by width { starts.push(at) }
    }
  }

  starts
}
