// A long fixed header can pass for frames whose data never changes. Fold the real frame, and some
// of its header may line up like a sync word. The code then holds in the header too, by luck or by
// taking in a bit that takes turns. So where a code's bits change in just one of every few frames,
// all rests on the sync word, and this says which ones are too weak for that.
import ./candidate { Candidate }
import ./constants { Constants, shortest_sure_sync }
import ./frames { Framing }

// A preamble repeats a pattern of up to this many bits.
pub const longest_pattern = 8

// Fill that passes for a constant gives way to the rest of the frame no more often than this.
const views_per_miss = 8

// The wide frame's constants, with positions that count from where a narrow frame begins in it.
data View { constants: read Constants, start: Int }

fn View.bit(self, at: Int) -> Bool? { @constants.value(@start + at) }

fn View.changes(self, at: Int) -> Bool { @bit(at) is none }

// One for each place in the wide frame where a narrow one can begin.
fn views_of(constants: Constants, wide: Framing, narrow: Framing) -> List<View> {
  step = narrow.width.gcd(wide.width)
  List.filled_by(wide.width / step, turn => View {
    constants,
    start: narrow.offset - wide.offset + turn * step,
  })
}

// Whether the narrow frame has no sync word but the wide one's fill.
pub fn has_only_fill(wide: Candidate, narrow: Candidate) -> Bool {
  views = views_of(wide.suspects, wide.framing, narrow.framing)

  // Fill that's nine tenths of a frame is nearly constant at many widths, where the rest of the
  // frame passes for its noise. A real sync bit is steady in every view, or else in few.
  strays = List.filled_by(narrow.framing.width, at => at).filter(at => {
    misses = views.count(view => view.bit(at) != narrow.constants.value(at))
    misses > 0 and views_per_miss * misses <= views.size
  })

  marks = narrow.constants.without(strays)

  // That leaves some fill whole, if all of the rest fits in one narrow frame.
  fixed = wide.suspects.sync_words().map(word => word.values.size).max() else 0
  is_mostly_fixed = wide.framing.width - fixed <= narrow.framing.width

  // A frame that seems to be all fixed may have a code of rare flags.
  not marks.are_whole_frame() and marks.sync_words().all(word => {
    is_mostly_fixed
      and views.any(view => view.has_fill(word.start, word.values, narrow.framing.width))
  })
}

// Whether the narrow frames are only pieces of a wide one.
pub fn is_mistaken_for_frames(wide: Candidate, narrow: Candidate) -> Bool {
  views = views_of(wide.constants, wide.framing, narrow.framing)
  step = narrow.framing.width.gcd(wide.framing.width)
  coded = narrow.parity.flat_map(finding => finding.equation.bits).map(bit => bit % step)
  busy = views.filter(view => coded.any(bit => view.changes(bit)))
  first = busy.first() else return false
  var spacing = wide.framing.width
  for view in busy { spacing = spacing.gcd(view.start - first.start) }
  if spacing == step { return false }

  // Real frames that are half idle look much the same, so it takes all of this to doubt them.
  is_halved = spacing == 2 * step
    and coded.any(bit => not first.changes(bit))
    and first.has_one_header(spacing)

  narrow.constants.sync_words().all(word => {
    is_inside_header = views.all(view => not view.changes(word.start - 1))
    views.any(view => view.has_fill(word.start, word.values, narrow.framing.width))
      or (is_halved and is_inside_header and word.values.size < shortest_sure_sync)
  })
}

// Whether the piece is only some of a preamble that the word has.
pub fn is_in_preamble(piece: [Bool], word: [Bool], longest_step: Int) -> Bool {
  any start in 0..word.size {
    (every at, value in piece { bit_of(word, start + at) == value })
      and has_preamble(at => bit_of(word, start + at), piece, min(longest_step, word.size / 2))
  }
}

// Reads a word as a frame of its own, which one bit of data ends.
fn bit_of(word: [Bool], at: Int) -> Bool? { word.get(at.floor_mod(word.size + 1)) }

// Whether the constants are all in one run, in a frame this wide.
fn View.has_one_header(self, width: Int) -> Bool {
  List.filled_by(width, at => at).count(at => @changes(at) and not @changes(at + 1)) == 1
}

// Whether the word at bit 0 comes twice more at a short step, and so lines up at many widths.
fn has_preamble(bit: fn(Int) -> Bool?, word: [Bool], longest_step: Int) -> Bool {
  any step in -longest_step..=longest_step {
    step != 0
      and every at, value in word { bit(at + step) == value and bit(at + 2 * step) == value }
  }
}

// Fill may have a longer pattern than a preamble. But no real frame has its sync word three times,
// or two halves that are alike and fixed.
fn View.has_fill(self, start: Int, word: [Bool], width: Int) -> Bool {
  half = width / 2
  has_preamble(at => @bit(start + at), word, max(longest_pattern, (width - 1) / 2))
    or (width % 2 == 0 and any first in 0..width {
      every at in first..first + half { not @changes(at) and @bit(at) == @bit(at + half) }
    })
}
