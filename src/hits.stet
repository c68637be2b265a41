// The places where a sync word hits. A word with padding or a preamble in it still fits a few bits
// out of step, so fitting isn't enough: it has to fit no better nearby.
import ./bits { Bits }
import ./sync_word { SyncWord }

// Hits are looked for in parts of this many times 64 places, side by side.
const part_size = 1024

pub data Hit { at: Int, is_inverted: Bool, errors: Int }

pub type Hits { recording: read Bits, word: read SyncWord, places: Bits }

pub fn find(recording: Bits, word: SyncWord) -> Hits {
  var marks = List.filled(recording.size.ceil_div(64), u64(0))
  marks.parallel_chunks(part_size, (first, edit part) => {
    for at in places_between(recording, word, 64 * first, 64 * (first + part.size)) {
      part[at / 64 - first] |= u64(1) << (at % 64)
    }
  })

  Hits { recording, word, places: Bits.of_words(marks, recording.size) }
}

// Returns the hit at this place, which may be outside the recording.
pub inline fn Hits.get(self, at: Int) -> Hit? {
  if not (0 <= at < @places.size and @places.get(at)) { return none }
  upright = @word.differences(@recording, at)
  inverted = @word.size() - upright
  Hit { at, is_inverted: inverted < upright, errors: min(upright, inverted) }
}

// Returns the first hit from `start` up to `end`.
pub inline fn Hits.first_between(self, start: Int, end: Int) -> Hit? {
  if start >= end { return none }
  at = if @places.get(start) { start } else { @places.run_end(start, end) }
  if at < end { @get(at) } else { none }
}

// The first rule for locks.
spec fn is_hit(recording: Bits, word: SyncWord, at: Int) -> Bool {
  0 <= at <= recording.size - word.size()
    and word.errors_at(recording, at) <= word.size() / 8
    and every other in 0..=recording.size - word.size() {
      if (other - at).abs() <= word.size() / 2 {
        word.errors_at(recording, other) >= word.errors_at(recording, at)
      }
    }
}

simd fn places_between(recording: Bits, word: SyncWord, start: Int, end: Int) -> List<Int> {
  require 0 <= start <= end
  claim every at in start..end { result.has(at) == is_hit(recording, word, at) }

  reach = word.size() / 2
  first = max(start - reach, 0)
  count = min(end + reach, recording.size - word.size() + 1) - first
  errors = List.filled_by(max(count, 0), at => word.errors_at(recording, first + at))
  lowest_within(errors, reach, word.tolerance())
    .map(at => first + at)
    .filter(at => start <= at < end)
}

// Returns where the counts are at most `most`, with no lower one within reach.
inline fn lowest_within(counts: [Int], reach: Size, most: Int) -> List<Int> {
  claim every at in 0..counts.size { result.has(at) == is_lowest(counts, reach, most, at) }
  claim every at in result { 0 <= at < counts.size }

  // In a silence the word may fit everywhere. So `best`, the latest of the lowest counts before
  // `next`, is kept for as long as it's within reach.
  var places = List<Int>(), best = 0, next = 0
  for at, count in counts {
    invariant every one in places { 0 <= one < at }
    invariant 0 <= best < counts.size or counts.size == 0
    invariant best <= next <= min(at + reach, counts.size)

    if count > most { continue }
    if best < at - reach { (best, next) = (at, at - reach) }
    while next < min(at + reach + 1, counts.size) {
      invariant max(at - reach, 0) <= best < min(at + reach + 1, counts.size)
      invariant every other in max(at - reach, 0)..next { counts[best] <= counts[other] }

      if counts[next] <= counts[best] { best = next }
      next += 1
    }

    if count == counts[best] { places.push(at) }
  }

  places
}

spec fn is_lowest(counts: [Int], reach: Int, most: Int, at: Int) -> Bool {
  0 <= at < counts.size
    and counts[at] <= most
    and every other in max(at - reach, 0)..min(at + reach + 1, counts.size) {
      counts[at] <= counts[other]
    }
}
