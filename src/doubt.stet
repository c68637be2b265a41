// A lock can hold bad frames. It runs on through two missed hits, and a word that's much like
// itself a bit along still hits after a slip. Constant bits change together in such frames, just as
// a code's bits do. So they're counted like any others, but nothing is learned from them.
import ./bits { Bits }
import ./frames { Framing, Stretch }
import ./split { Share }
import ./sync_word { SyncWord }

// Keeps the locked frames that the word vouches for at both ends. It stands at `bit` of each.
pub fn sure_frames(locked: Share, framing: Framing, word: SyncWord, bit: Int = 0) -> Share {
  var spans = List<Stretch>()
  for run in locked.frames(framing, framing.width) {
    whole = Stretch { start: run.first, end: run.first + run.count * run.width }
    var start = run.first
    for at in whole.start..whole.end by run.width {
      errors = word.differences(locked.bits, at + bit)

      // The trouble before the first of these frames may have reached into its word.
      allowed = if at == start { 0 } else { word.tolerance() }
      if errors == 0 or (errors <= allowed and fits_best(locked.bits, whole, word, at + bit)) {
        continue
      }

      if start < at - run.width { spans.push(Stretch { start, end: at - run.width }) }
      start = at + run.width
    }

    if start < whole.end { spans.push(Stretch { start, end: whole.end }) }
  }

  locked.within(spans)
}

// Whether no place in the stretch that overlaps this one has fewer wrong bits, in either polarity.
fn fits_best(bits: Bits, stretch: Stretch, word: SyncWord, at: Int) -> Bool {
  (size, errors) = (word.size(), word.differences(bits, at))
  every other in max(at - size + 1, stretch.start)..min(at + size, stretch.end - size + 1) {
    errors <= word.differences(bits, other) <= size - errors
  }
}
