// A long fixed header can pass for frames whose data never changes. Fold the real frame, and some
// of its header may line up like a sync word. The code then holds in the header too, by luck or by
// taking in a bit that takes turns. So where a code's bits change in just one of every few frames,
// all rests on the sync word, and this says which ones are too weak for that. It's asked twice of a
// narrow frame that might outrank a wide one: after the first look, and again once it has a code.
import ./candidate { Candidate }
import ./constants { Constants, Word, shortest_sure_sync }
import ./fill
import ./frames { Framing }

// Fill that passes for a constant gives way to the rest of the frame no more often than this.
const views_per_miss = 8

// The wide frame's constants, with positions that count from where a narrow frame begins in it.
data View { constants: read Constants, start: Int }

fn View.bit(self, at: Int) -> Bool? { @constants.value(@start + at) }

fn View.changes(self, at: Int) -> Bool { @bit(at) is none }

// Whether the constants are all in one run, in a frame this wide.
fn View.has_one_header(self, width: Int) -> Bool {
  List.filled_by(width, at => at).count(at => @changes(at) and not @changes(at + 1)) == 1
}

// One for each place in the wide frame where a narrow one can begin.
fn views_of(constants: Constants, wide: Framing, narrow: Framing) -> List<View> {
  step = narrow.width.gcd(wide.width)
  List.filled_by(wide.width / step, turn => View {
    constants,
    start: narrow.offset - wide.offset + turn * step,
  })
}

// Whether any view shows this sync word of the narrow frame to be fill.
fn is_fill(word: Word, views: [View], narrow: Framing) -> Bool {
  views.any(view => fill.is_in_frame(word.values, word.start, narrow.width, at => view.bit(at)))
}

// Whether the narrow frame has no sync word but the wide one's fill.
pub fn rules_out_at_first_look(wide: Candidate, narrow: Candidate) -> Bool {
  views = views_of(wide.suspects, wide.framing, narrow.framing)

  // Fill that's nine tenths of a frame is nearly constant at many widths, where the rest of the
  // frame passes for its noise. A real sync bit is steady in every view, or else in few.
  strays = List.filled_by(narrow.framing.width, at => at).filter(at => {
    misses = views.count(view => view.bit(at) != narrow.constants.value(at))
    misses > 0 and views_per_miss * misses <= views.size
  })

  marks = narrow.constants.without(strays)

  // That leaves some fill whole, if all of the rest fits in one narrow frame.
  fixed = wide.suspects.sync_words().map(word => word.values.size).max() else 0
  is_mostly_fixed = wide.framing.width - fixed <= narrow.framing.width

  // A frame that seems to be all fixed may have a code of rare flags.
  not marks.are_whole_frame()
    and marks.sync_words().all(word => is_mostly_fixed and is_fill(word, views, narrow.framing))
}

// Whether the narrow frame's code is busy in just some of the views, and each of its sync words is
// fill or may be a chance piece of the header.
pub fn rules_out_with_code(wide: Candidate, narrow: Candidate) -> Bool {
  views = views_of(wide.constants, wide.framing, narrow.framing)
  step = narrow.framing.width.gcd(wide.framing.width)
  coded = narrow.parity.flat_map(finding => finding.equation.bits).map(bit => bit % step)
  busy = views.filter(view => coded.any(bit => view.changes(bit)))
  first = busy.first() else return false
  var spacing = wide.framing.width
  for view in busy { spacing = spacing.gcd(view.start - first.start) }
  if spacing == step { return false }

  // Real frames that are half idle look much the same, so it takes all of this to doubt them.
  is_halved = spacing == 2 * step
    and coded.any(bit => not first.changes(bit))
    and first.has_one_header(spacing)

  narrow.constants.sync_words().all(word => {
    is_inside_header = views.all(view => not view.changes(word.start - 1))
    is_fill(word, views, narrow.framing)
      or (is_halved and is_inside_header and word.values.size < shortest_sure_sync)
  })
}
