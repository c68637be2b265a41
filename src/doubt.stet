// A lock can hold bad frames, since it runs on through two missed hits: where the word doesn't fit,
// or fits better nearby. Constant bits change together in such frames, just as a code's bits do. So
// they're counted like any others, but nothing is learned from them.
import ./bits { Bits }
import ./frames { Framing, Stretch }
import ./split { Share }
import ./sync_word { SyncWord }

// Keeps the locked frames that the word vouches for at both ends.
pub fn sure_frames(locked: Share, framing: Framing, word: SyncWord) -> Share {
  anchored_frames(locked, framing, word, Stretch { start: 0, end: word.size() })
}

// The same, where only the `anchor` bits of the word have to fit.
pub fn anchored_frames(locked: Share, framing: Framing, word: SyncWord, anchor: Stretch) -> Share {
  piece = SyncWord(word.values()[anchor.start..anchor.end])
  var spans = List<Stretch>()
  for run in locked.frames(framing, framing.width) {
    whole = Stretch { start: run.first, end: run.first + run.count * run.width }
    var start = run.first
    for at in whole.start..=whole.end by run.width {
      is_good = at < whole.end
        and piece.differences(locked.bits, at + anchor.start) <= piece.tolerance()
        and not has_better_hit(locked.bits, whole, word, at)
      if is_good { continue }

      // The trouble before a run of good hits may have reached into its first word.
      if start < at and word.differences(locked.bits, start) > 0 { start += run.width }
      end = if at < whole.end { at - run.width } else { at }
      if start < end { spans.push(Stretch { start, end }) }
      start = at + run.width
    }
  }

  locked.within(spans)
}

// Whether the stretch has a hit with fewer wrong bits, within half a word of this place.
fn has_better_hit(bits: Bits, stretch: Stretch, word: SyncWord, at: Int) -> Bool {
  size = word.size()
  most = min(word.differences(bits, at) - 1, word.tolerance())
  if most < 0 { return false }

  any other in max(at - size / 2, stretch.start)..=min(at + size / 2, stretch.end - size) {
    word.errors_at(bits, other) <= most
  }
}
