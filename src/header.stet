// A long fixed header can pass for frames whose data never changes. Fold the real frame, and some
// of its header may line up like a sync word. The code then holds in the header too, by luck or by
// taking in a bit that takes turns. So where a code's bits change in just one of every few frames,
// all rests on the sync word, and this says which ones are too weak for that.
import ./candidate { Candidate }

// A preamble repeats a pattern of up to this many bits.
pub const longest_pattern = 8

// Fewer bits than this can match by chance, somewhere in two halves of a header.
pub const shortest_sure_sync = 16

// The wide frame's constants, with positions that count from where a narrow frame begins in it.
data View { constants: [Bool?], start: Int }

fn View.bit(self, at: Int) -> Bool? { @constants[(@start + at).floor_mod(@constants.size)] }

fn View.changes(self, at: Int) -> Bool { @bit(at) is none }

// Whether the narrow frames are only pieces of a wide one.
pub fn is_mistaken_for_frames(wide: Candidate, narrow: Candidate) -> Bool {
  constants = wide.constants()
  step = narrow.framing.width.gcd(wide.framing.width)
  views = List.filled_by(wide.framing.width / step, turn => View {
    constants,
    start: narrow.framing.offset - wide.framing.offset + turn * step,
  })

  coded = narrow.parity.flat_map(finding => finding.equation.bits).map(bit => bit % step)
  busy = views.filter(view => coded.any(bit => view.changes(bit)))
  first = busy.first() else return false
  var spacing = wide.framing.width
  for view in busy { spacing = spacing.gcd(view.start - first.start) }
  if spacing == step { return false }

  // Real frames that are half idle look much the same, so it takes all of this to doubt them.
  is_halved = spacing == 2 * step
    and coded.any(bit => not first.changes(bit))
    and first.has_one_header(spacing)

  marks = narrow.constants()
  candidate.sync_starts(marks).all(start => {
    word = candidate.constant_run(marks, start, 1)
    is_inside_header = views.all(view => not view.changes(start - 1))
    views.any(view => view.has_preamble(start, word))
      or (is_halved and is_inside_header and word.size < shortest_sure_sync)
  })
}

// Whether the piece is only some of a preamble that the word has.
pub fn is_in_preamble(piece: [Bool], word: [Bool]) -> Bool {
  constants = word.map<Bool?>(value => value) + [none]
  any start in 0..word.size {
    view = View { constants, start }
    (every at, value in piece { view.bit(at) == value }) and view.has_preamble(0, piece)
  }
}

// Whether the constants are all in one run, in a frame this wide.
fn View.has_one_header(self, width: Int) -> Bool {
  List.filled_by(width, at => at).count(at => @changes(at) and not @changes(at + 1)) == 1
}

// Whether the word at `start` comes twice more at a short step, and so lines up at many widths.
fn View.has_preamble(self, start: Int, word: [Bool]) -> Bool {
  any step in -longest_pattern..=longest_pattern {
    step != 0 and every at, value in word {
      @bit(start + at + step) == value and @bit(start + at + 2 * step) == value
    }
  }
}
