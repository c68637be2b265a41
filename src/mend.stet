// Locates isolated errors, by which of a codeword's equations fail.
import parallel
import ./bits { Bits }
import ./code { Codeword }
import ./evidence
import ./frames { Framing, Run, Stretch }
import ./matrix { Matrix }
import ./silence { Silence }

// Errors aren't isolated where an equation fails in more than this many of 64 frames in a row. The
// signal has faded or slipped there, and chance would blame innocent bits.
const most_failures_in_64 = 21

pub data Repairs {
  flips: List<Int> = [],  // The wrong bits' positions in the recording, in rising order.
  unresolved: Int = 0,    // How many codewords fail an equation, but aren't mended.
}

// Looks at every whole frame of the recording, on both sides of the split, but the silent ones.
pub fn locate_errors(
  recording: Bits,
  framing: Framing,
  words: [Codeword],
  silent: Silence = Silence(),
) -> Repairs {
  signatures = words.map(word => signatures_of(word))
  batches = Stretch { start: 0, end: recording.size }.frames(framing, framing.width).batches()
  parts = parallel.map(batches, batch => {
    locate_in_batch(silent.fold(recording, batch), batch, words, signatures)
  })

  var all = Repairs {}
  for part in parts {
    all.flips.extend(part.flips)
    all.unresolved += part.unresolved
  }

  all
}

// Says, for each equation of a codeword, whether it fails.
type Signature = List<Bool>

// For each of the codeword's bits, the signature that an error in just that bit leaves.
fn signatures_of(word: Codeword) -> List<Signature> {
  word.bits.map(bit => word.equations.map(equation => equation.bits.has(bit)))
}

fn locate_in_batch(
  rows: Matrix,
  batch: Run,
  words: [Codeword],
  signatures: [List<Signature>],
) -> Repairs {
  var repairs = Repairs {}
  for index, word in words {
    failures = word.equations.map(equation => evidence.failures(rows, equation))
    for w in 0..rows.height() {
      var damaged = u64(0)
      for failed in failures { damaged |= failed[w] }
      if failures.any(failed => failed[w].count_ones() > most_failures_in_64) {
        repairs.unresolved += damaged.count_ones()
        continue
      }

      while damaged != 0 {
        place = damaged.trailing_zeros()
        damaged &= damaged - 1
        seen = failures.map(failed => (failed[w] >> place) & 1 == 1)
        match culprit(signatures[index], seen) {
          some(bit) =>
            repairs.flips.push(batch.first + (64 * w + place) * batch.width + word.bits[bit])
          none => repairs.unresolved += 1
        }
      }
    }
  }

  repairs.flips.sort()
  repairs
}

// Returns the one bit whose signature was seen, or none if there are several or none.
fn culprit(signatures: [Signature], seen: Signature) -> Int? {
  claim if result is some(bit) { 0 <= bit < signatures.size and signatures[bit] == seen }

  // If the failures could come from an error in some bit, no other bit is ever blamed.
  claim every wrong in 0..signatures.size {
    if signatures[wrong] == seen { result is none or result == wrong }
  }

  // It only gives up on such a bit if another would explain the failures as well.
  claim every wrong in 0..signatures.size {
    if signatures[wrong] == seen and result is none {
      any other in 0..signatures.size { other != wrong and signatures[other] == seen }
    }
  }

  first = try signatures.find_where(signature => signature == seen)
  last = try signatures.find_last_where(signature => signature == seen)
  if first == last { first } else { none }
}
