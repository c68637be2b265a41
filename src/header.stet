// A long fixed header can pass for frames whose data never changes. Fold the real frame, and some
// of its header may line up like a sync word. The code then holds in the header too, by luck or by
// taking in a bit that takes turns. So where a code's bits change in just one of every few frames,
// all rests on the sync word, and this says which ones are too weak for that.
import ./candidate { Candidate }
import ./frames { Framing }

// A preamble repeats a pattern of up to this many bits.
pub const longest_pattern = 8

// Fewer bits than this can match by chance, somewhere in two halves of a header.
pub const shortest_sure_sync = 16

// Fill that passes for a constant gives way to the rest of the frame no more often than this.
const views_per_miss = 8

// The wide frame's constants, with positions that count from where a narrow frame begins in it.
data View { constants: [Bool?], start: Int }

fn View.bit(self, at: Int) -> Bool? { @constants[(@start + at).floor_mod(@constants.size)] }

fn View.changes(self, at: Int) -> Bool { @bit(at) is none }

// One for each place in the wide frame where a narrow one can begin.
fn views_of(constants: [Bool?], wide: Framing, narrow: Framing) -> List<View> {
  step = narrow.width.gcd(wide.width)
  List.filled_by(wide.width / step, turn => View {
    constants,
    start: narrow.offset - wide.offset + turn * step,
  })
}

// Whether the narrow frame has no sync word but the wide one's fill.
pub fn has_only_fill(wide: Candidate, narrow: Candidate) -> Bool {
  steady = wide.steady_bits()
  views = views_of(steady, wide.framing, narrow.framing)

  // Fill that's nine tenths of a frame is nearly constant at many widths, where the rest of the
  // frame passes for its noise. A real sync bit is steady in every view, or else in few.
  var marks = narrow.constants()
  for at, edit mark in marks {
    misses = views.count(view => view.bit(at) != mark)
    if misses > 0 and views_per_miss * misses <= views.size { mark = none }
  }

  // That leaves some fill whole, if all of the rest fits in one narrow frame.
  fixed =
    candidate.sync_starts(steady).map(start => candidate.sync_size(steady, start)).max() else 0
  is_mostly_fixed = wide.framing.width - fixed <= narrow.framing.width

  // A frame that seems to be all fixed may have a code of rare flags.
  marks.has(none) and candidate.sync_starts(marks).all(start => {
    word = candidate.constant_run(marks, start, 1)
    is_mostly_fixed and views.any(view => view.has_fill(start, word, narrow.framing.width))
  })
}

// Whether the narrow frames are only pieces of a wide one.
pub fn is_mistaken_for_frames(wide: Candidate, narrow: Candidate) -> Bool {
  constants = wide.constants()
  views = views_of(constants, wide.framing, narrow.framing)
  step = narrow.framing.width.gcd(wide.framing.width)
  coded = narrow.parity.flat_map(finding => finding.equation.bits).map(bit => bit % step)
  busy = views.filter(view => coded.any(bit => view.changes(bit)))
  first = busy.first() else return false
  var spacing = wide.framing.width
  for view in busy { spacing = spacing.gcd(view.start - first.start) }
  if spacing == step { return false }

  // Real frames that are half idle look much the same, so it takes all of this to doubt them.
  is_halved = spacing == 2 * step
    and coded.any(bit => not first.changes(bit))
    and first.has_one_header(spacing)

  marks = narrow.constants()
  candidate.sync_starts(marks).all(start => {
    word = candidate.constant_run(marks, start, 1)
    is_inside_header = views.all(view => not view.changes(start - 1))
    views.any(view => view.has_fill(start, word, narrow.framing.width))
      or (is_halved and is_inside_header and word.size < shortest_sure_sync)
  })
}

// Whether the piece is only some of a preamble that the word has.
pub fn is_in_preamble(piece: [Bool], word: [Bool], longest_step: Int) -> Bool {
  constants = word.map<Bool?>(value => value) + [none]
  any start in 0..word.size {
    view = View { constants, start }
    (every at, value in piece { view.bit(at) == value })
      and view.has_preamble(0, piece, min(longest_step, word.size / 2))
  }
}

// Whether the constants are all in one run, in a frame this wide.
fn View.has_one_header(self, width: Int) -> Bool {
  List.filled_by(width, at => at).count(at => @changes(at) and not @changes(at + 1)) == 1
}

// Whether the word at `start` comes twice more at a short step, and so lines up at many widths.
fn View.has_preamble(self, start: Int, word: [Bool], longest_step: Int) -> Bool {
  any step in -longest_step..=longest_step {
    step != 0 and every at, value in word {
      @bit(start + at + step) == value and @bit(start + at + 2 * step) == value
    }
  }
}

// Fill may have a longer pattern than a preamble. But no real frame has its sync word three times,
// or two halves that are alike and fixed.
fn View.has_fill(self, start: Int, word: [Bool], width: Int) -> Bool {
  half = width / 2
  @has_preamble(start, word, max(longest_pattern, (width - 1) / 2))
    or (width % 2 == 0 and any first in 0..width {
      every at in first..first + half { not @changes(at) and @bit(at) == @bit(at + half) }
    })
}
