// Why the bit that a signature picks is the one to blame.
part of mend

spec fn are_signatures_of(signatures: [Signature], word: Codeword) -> Bool {
  signatures.size == word.bits.size and every at, signature in signatures {
    signature.size == word.equations.size and every index, equation in word.equations {
      signature[index] == equation.bits.has(word.bits[at])
    }
  }
}

proof fn culprit_is_blamed(
  word: Codeword,
  signatures: [Signature],
  seen: Signature,
  found: Int,
  recording: Bits,
  start: Int,
) {
  require are_signatures_of(signatures, word) and 0 <= found < signatures.size
  require every at in 0..signatures.size { (signatures[at] == seen) == (at == found) }
  require seen.size == word.equations.size
    and every at, equation in word.equations { seen[at] != equation.holds_at(recording, start) }
  claim word.blames(word.bits[found], recording, start)
}

proof fn one_error_shows(
  equation: Equation,
  width: Width,
  size: Int,
  sent: Bits,
  heard: Bits,
  start: Int,
  wrong: Int,
) {
  require equation.fits_in(width) and 0 <= size <= equation.bits.size
  require every bit in equation.bits { is_right(sent, heard, start + bit) == (bit != wrong) }

  spec bits = equation.bits[..size]
  claim every bit in bits { bit <= equation.bits[size - 1] }
  claim (bits.count(bit => heard.bit(start + bit)) % 2
      != bits.count(bit => sent.bit(start + bit)) % 2)
    == bits.has(wrong)

  if size > 0 {
    one_error_shows(equation, width, size - 1, sent, heard, start, wrong)
  }
}
