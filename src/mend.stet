// Locates isolated errors, by which of a codeword's equations fail.
part proofs/mend

import parallel
import ./bits { Bits }
import ./code { Codeword }
import ./equation { Equation }
import ./evidence
import ./frames { Framing, Run, Stretch, Width }
import ./matrix
import ./silence { Silence }

// Errors aren't isolated where an equation fails in more than this many of 64 frames in a row. The
// signal has faded or slipped there, and chance would blame innocent bits.
const most_failures_in_64 = 21

pub data Repairs {
  flips: List<Int> = [],  // The wrong bits' positions in the recording, in rising order.
  unresolved: Int = 0,    // How many codewords fail an equation, but aren't mended.
}

// Whether the bit is in a whole frame of a span that isn't left out, and alone explains which
// equations of its codeword fail there.
pub spec fn is_to_blame(
  at: Int,
  recording: Bits,
  framing: Framing,
  spans: [Stretch],
  words: [Codeword],
  silent: Silence,
) -> Bool {
  any word in words {
    any bit in word.bits {
      has_frame_at(at - bit, framing, spans)
        and not silent.leaves_out(at - bit, at - bit + framing.width)
        and word.blames(bit, recording, at - bit)
    }
  }
}

spec fn has_frame_at(start: Int, framing: Framing, spans: [Stretch]) -> Bool {
  any span in spans { framing.has_frame_in(span, start) }
}

// Looks at every whole frame of the spans, on both sides of the split, but the silent ones.
pub fn locate_errors(
  recording: Bits,
  framing: Framing,
  spans: [Stretch],
  words: [Codeword],
  silent: Silence = Silence(),
) -> Repairs {
  claim every at in result.flips { is_to_blame(at, recording, framing, spans, words, silent) }

  signatures = words.map(word => signatures_of(word))
  batches = batches_of(spans, framing)
  parts = parallel.map(batches, batch => {
    locate_in_batch(recording, framing, spans, batch, words, signatures, silent)
  })

  var all = Repairs {}
  for part in parts {
    all.flips.extend(part.flips)
    all.unresolved += part.unresolved
  }

  all
}

// Each span begins a batch, and so a group of 64 frames.
fn batches_of(spans: [Stretch], framing: Framing) -> List<Run> {
  claim every batch in result { are_frames_of(batch, framing, spans) }

  var all = List<Run>()
  for span in spans {
    all.append(span.frames(framing.in_span(span), framing.width).batches())
  }

  all
}

spec fn are_frames_of(batch: Run, framing: Framing, spans: [Stretch]) -> Bool {
  batch.width == framing.width
    and every row in 0..batch.count { has_frame_at(batch.start_of(row), framing, spans) }
}

// Says, for each equation of a codeword, whether it fails.
type Signature = List<Bool>

// For each of the codeword's bits, the signature that an error in just that bit leaves.
fn signatures_of(word: Codeword) -> List<Signature> {
  claim are_signatures_of(result, word)

  word.bits.map(bit => word.equations.map(equation => equation.bits.has(bit)))
}

fn locate_in_batch(
  recording: Bits,
  framing: Framing,
  spans: [Stretch],
  batch: Run,
  words: [Codeword],
  signatures: [List<Signature>],
  silent: Silence,
) -> Repairs {
  proved require signatures.size == words.size
    and every index, word in words { are_signatures_of(signatures[index], word) }
  proved require are_frames_of(batch, framing, spans)
  claim every at in result.flips { is_to_blame(at, recording, framing, spans, words, silent) }

  rows = silent.fold(recording, batch)
  var repairs = Repairs {}
  for index, word in words {
    failures = word.equations.map(equation => evidence.failures(rows, equation))
    for w in 0..rows.height() {
      invariant every at in repairs.flips {
        is_to_blame(at, recording, framing, spans, words, silent)
      }

      var damaged = u64(0)
      for failed in failures {
        invariant every k in 0..64 {
          if has_bit(damaged, k) { matrix.is_set(rows.kept, 64 * w + k) }
        }

        damaged |= failed[w]
      }

      if failures.any(failed => failed[w].count_ones() > most_failures_in_64) {
        repairs.unresolved += damaged.count_ones()
        continue
      }

      while damaged != 0 {
        invariant every k in 0..64 {
          if has_bit(damaged, k) { matrix.is_set(rows.kept, 64 * w + k) }
        }

        place = take_lowest(edit damaged)
        row = 64 * w + place
        seen = failures.map(failed => (failed[w] >> place) & 1 == 1)
        prove silent.keeps(batch, row) and has_frame_at(batch.start_of(row), framing, spans)

        prove every at, equation in word.equations {
          seen[at] != equation.holds_at(recording, batch.start_of(row))
        } by {
          evidence.failures_are_the_frames(silent, recording, batch, rows, equation)
        }

        match culprit(signatures[index], seen) {
          some(bit) => {
            proof culprit_is_blamed(
              word,
              signatures[index],
              seen,
              bit,
              recording,
              batch.start_of(row),
            )
            repairs.flips.push(batch.first + row * batch.width + word.bits[bit])
          }
          none => repairs.unresolved += 1
        }
      }
    }
  }

  repairs.flips.sort()
  repairs
}

// Clears the word's lowest 1, and returns its place.
inline fn take_lowest(edit word: u64) -> Int {
  require word != 0
  claim has_bit(old word, result)
    and every k in 0..64 { has_bit(word, k) == (has_bit(old word, k) and k != result) }

  place = word.trailing_zeros()
  word &= word - 1
  place
}

// Returns the one bit whose signature was seen, or none if there are several or none.
fn culprit(signatures: [Signature], seen: Signature) -> Int? {
  claim if result is some(bit) { 0 <= bit < signatures.size and signatures[bit] == seen }

  // If the failures could come from an error in some bit, no other bit is ever blamed.
  claim every wrong in 0..signatures.size {
    if signatures[wrong] == seen { result is none or result == wrong }
  }

  // It only gives up on such a bit if another would explain the failures as well.
  claim every wrong in 0..signatures.size {
    if signatures[wrong] == seen and result is none {
      any other in 0..signatures.size { other != wrong and signatures[other] == seen }
    }
  }

  first = try signatures.find_where(signature => signature == seen)
  last = try signatures.find_last_where(signature => signature == seen)
  if first == last { first } else { none }
}

// If a real codeword was heard with one error or none, a bit that's blamed is that error.
pub proof fn never_blames_a_good_bit(
  word: Codeword,
  width: Width,
  sent: Bits,
  heard: Bits,
  start: Int,
  blamed: Int,
) {
  require word.is_whole()
  require every equation in word.equations {
    equation.fits_in(width) and equation.holds_at(sent, start)
  }

  require every one in word.bits {
    every other in word.bits {
      one == other or is_right(sent, heard, start + one) or is_right(sent, heard, start + other)
    }
  }

  require word.blames(blamed, heard, start)
  claim not is_right(sent, heard, start + blamed)

  spec wrong = word.bits.first_where(bit => not is_right(sent, heard, start + bit)) else -1
  prove every equation in word.equations {
    equation.holds_at(heard, start) != equation.bits.has(wrong)
  } by {
    one_error_shows(equation, width, equation.bits.size, sent, heard, start, wrong)
  }
}

spec fn is_right(sent: Bits, heard: Bits, at: Int) -> Bool { heard.bit(at) == sent.bit(at) }
