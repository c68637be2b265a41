// Fill is a fixed pattern that repeats, and a preamble is just fill beside a sync word. A piece of
// it stands still at many widths, so it can pass for the sync word of a narrower frame. What gives
// it away is that the wide frame has it twice more, at a short step.

// A step of up to this many bits is short, however narrow the frame is.
pub const longest_pattern = 8

// The kinds of narrow frame that a piece of fill may seem to mark.
pub type Narrow = steady | followed | followed_and_all_fixed

// A longer step is short too, if no real frame of this width would have its sync word at that step.
fn longest_step(narrow: Narrow, width: Int) -> Int {
  by_width = match narrow {
    // No real frame has its word three times. It may have it twice, half a frame apart, so there
    // `is_in_frame` asks for more.
    :steady => (width - 1) / 2

    // Only the word is known yet, and not the rest of the frame, so half a frame has to count.
    :followed => width / 2

    // One turn of the pattern may be the whole frame.
    :followed_and_all_fixed => width
  }

  max(longest_pattern, by_width)
}

// Whether the piece at bit 0 comes twice more. `bit` gives none where the wide frame varies.
fn recurs(piece: [Bool], bit: fn(Int) -> Bool?, longest: Int) -> Bool {
  any step in -longest..=longest {
    step != 0
      and every at, value in piece { bit(at + step) == value and bit(at + 2 * step) == value }
  }
}

// Whether the sync word at `start` of a steady frame this wide is only a wider one's fill. `bit`
// reads the wider one's constants, counting from where the narrow frame begins.
pub fn is_in_frame(piece: [Bool], start: Int, width: Int, bit: fn(Int) -> Bool?) -> Bool {
  if recurs(piece, at => bit(start + at), longest_step(:steady, width)) { return true }

  // No real frame has two halves that are alike and fixed.
  half = width / 2
  width % 2 == 0 and any first in 0..width {
    every at in first..first + half { bit(at) is not none and bit(at) == bit(at + half) }
  }
}

// Whether a piece that's seen in a followed frame this wide is only fill that a longer word has.
pub fn is_in_word(piece: [Bool], narrow: Narrow, width: Int, word: [Bool]) -> Bool {
  // A step of over half of the word would go around it, and meet the same bits again.
  longest = min(longest_step(narrow, width), word.size / 2)
  any start in 0..word.size {
    (every at, value in piece { bit_of(word, start + at) == value })
      and recurs(piece, at => bit_of(word, start + at), longest)
  }
}

// Reads a word as a frame of its own, which one bit of data ends.
fn bit_of(word: [Bool], at: Int) -> Bool? { word.get(at.floor_mod(word.size + 1)) }

// Whether the word is nothing but two or more turns of one pattern.
pub fn is_all_of(word: [Bool]) -> Bool {
  any step in 1..=word.size / 2 { word[step..] == word[..word.size - step] }
}
