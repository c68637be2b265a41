// Finds the sync word and the width of a recording that slips, from the searched bits alone.
import parallel
import ./constants { Constants, shortest_sure_sync }
import ./doubt
import ./frames { Framing, Stretch, Width }
import ./lock
import ./noise { Constant, Level }
import ./padding_noise
import ./search { Plan }
import ./sighting { Sighting }
import ./silence
import ./split { Share }
import ./static
import ./sync_word { SyncWord }
import ./verdict

// The shortest word that may have a wrong bit.
const anchor_size = 8

pub data Sync { word: SyncWord, width: Width }

pub fn find(searched: Share, widths: [Width], plan: Plan) -> Sync? {
  seen = parallel.map(widths, width => sighting.at_width(searched, width)).filter_map(one => one)
  most = try seen.map(one => one.bits_covered).max()
  plentiful = seen.filter(one => 2 * one.bits_covered >= most)
  sure = plentiful.filter(one => one.is_sure())
  common = plentiful.filter(one => not sure.any(whole => one.is_fill_of(whole)))

  // Part of a word may line up at other widths, but all of it only at the frame's multiples.
  leader = try common.max_by(one => one.still_edges)
  divisors = common.filter(one => leader.width % one.width == 0)
  narrowest = narrowest_frame(searched, divisors, plan)
  for one in divisors.filter(one => one.width >= narrowest) {
    if exact_word(searched, one, plan) is some(word) { return Sync { word, width: one.width } }
  }

  none
}

// A short word or a preamble may be only a piece of a wider frame's sync word. The rules for a
// steady recording settle that, on the wider frame's locks.
fn narrowest_frame(searched: Share, seen: [Sighting], plan: Plan) -> Width {
  narrow = seen[0].width
  sure = seen.first_where(one => one.is_sure()) else return narrow
  if sure.width == narrow { return narrow }

  locked = locked_on(searched, sure) else return narrow
  vouched = anchored(locked, sure) else return narrow
  widths = seen.map(one => one.width).filter(width => sure.width % width == 0)
  search.best_candidate(vouched, widths, plan)?.framing.width else narrow
}

// Places locks on the searched bits, and returns their frames.
fn locked_on(searched: Share, seen: Sighting) -> Share? {
  locks = try lock.place(searched.bits, seen.word, seen.width)
  silent = silence.find_in(searched.bits, locks.spans(), seen.width)
  split.share(locks.upright(searched.bits), :searched).within(locks.spans()).without(silent)
}

// Settles which bits are constant, by the threshold and the margin for noise, and returns the run
// of them that a frame begins with.
fn exact_word(searched: Share, seen: Sighting, plan: Plan) -> SyncWord? {
  locked = try locked_on(searched, seen)
  gauge = static.clear_pool(locked, seen.width, wanted: [])
  channel = padding_noise.measure(gauge, plan.close_samples())
  sure = try anchored(locked, seen)
  usual = Constants.usual_on(sure, Framing { width: seen.width, offset: 0 })
  constants = usual.above_threshold().only(one => channel.explains_constant(excused(one)))
  word = constants.run_from(try frame_start(sure, constants, plan))
  if is_weak(word) and not search.examine_closely(locked, seen.width, plan).has_sync_word() {
    return none
  }

  // A word that fills the frame may be just the idle data of a code that has no sync word.
  if word.size == seen.width and has_code_outside(locked, seen.width, plan) { return none }
  SyncWord(word)
}

// One unlucky bit would cut the word in two, so each is let off one more standard deviation.
fn excused(constant: Constant) -> Constant {
  level = constant.level
  Constant {
    ..constant,
    level: Level { ..level, failures: level.failures - level.failures.isqrt() },
  }
}

fn has_code_outside(locked: Share, width: Width, plan: Plan) -> Bool {
  var between = List<Stretch>(), start: Size = 0
  for span in locked.spans {
    between.push(Stretch { start, end: span.start })
    start = span.end
  }

  outside = locked.within(between + [Stretch { start, end: locked.bits.size }])
  verdict.judge(search.examine_fully(outside, width, plan), outside).has_code()
}

// A fixed field can pass for a sync word too, and then the equations show which begins the frame.
fn frame_start(sure: Share, constants: Constants, plan: Plan) -> Int? {
  if constants.are_whole_frame() { return 0 }
  starts = constants.sync_starts()
  if starts.size <= 1 { return starts.first() }

  cuts = search.examine_closely(sure, constants.width(), plan).cuts
  cuts.first_where(cut => starts.has(cut.offset))?.offset
}

// Locking flatters a short word, and a nearly plain one may be just a rare flag beside padding. So
// these have to pass the rules for a steady recording as well, on all of the locked frames.
fn is_weak(word: [Bool]) -> Bool {
  word.size < shortest_sure_sync or [false, true].any(value => word.count(bit => bit == value) <= 2)
}

// Keeps the frames that the word's most reliable piece vouches for. The whole word would pass over
// those in which lopsided data has its rarer value, and so make that look constant.
fn anchored(locked: Share, seen: Sighting) -> Share? {
  framing = Framing { width: seen.width, offset: 0 }
  usual = Constants.usual_on(locked, framing).list()
  values = usual[..seen.word.size()].map(bit => bit.value)  // The word that was seen, but upright.
  size = min(anchor_size, values.size)
  start = try List
    .filled_by(values.size - size + 1, at => at)
    .filter(at => values[at..at + size].has(not values[at]))
    .min_by(at => usual[at..at + size].sum(bit => bit.level.failures))
  doubt.anchored_frames(locked, framing, SyncWord(values), Stretch { start, end: start + size })
}
