import ./samples { sync7 }

// Whether a piece that comes twice more at this step is fill, to a frame of 40 bits.
fn is_fill_at(step: Int, narrow: Narrow) -> Bool {
  piece = samples.from_digits(sync7)
  turn = piece + List.filled(step - piece.size, false)
  word = turn + turn + turn
  if narrow is not :steady { return is_in_word(piece, narrow, 40, word) }

  // Only the pieces are fixed.
  is_in_frame(piece, 0, 40, at => if 0 <= at < word.size { piece.get(at % step) } else { none })
}

test is_fill_at {
  19, :steady                 => true
  20, :steady                 => false
  20, :followed               => true
  21, :followed               => false
  40, :followed_and_all_fixed => true
  41, :followed_and_all_fixed => false
}

test "a step of half of a steady frame is fill if both halves are all fixed" {
  half = samples.from_digits("11100100000000000000")
  expect is_in_frame(half[..7], 0, 40, at => half[at.floor_mod(20)])
}

expect is_all_of(samples.from_digits("011011011"))
expect not is_all_of(samples.from_digits("011011010"))
