// A sequence of bits, packed 64 to a word with the earliest in the lowest place.

pub type Bits {
  pub readonly size: Size,
  // There's always a word after the last bit's, so that `word_at` needs no special case.
  words: List<u64>,
} where words.size == size / 64 + 2

pub fn Bits.zeros(size: Size) -> Bits { Bits { size, words: List.filled(size / 64 + 2, u64(0)) } }

// Takes the first `size` bits of the words. Any others have to be 0.
pub fn Bits.of_words(take words: List<u64>, size: Size) -> Bits {
  require words.size == size.ceil_div(64)

  words.grow_to(size / 64 + 2, 0)
  Bits { size, words }
}

// The bit at any position, for claims. It's 0 outside the sequence.
pub spec fn Bits.bit(self, at: Int) -> Bool {
  0 <= at < @size and has_bit(@words[at / 64], at % 64)
}

pub fn Bits.get(self, at: Int) -> Bool {
  require 0 <= at < @size
  claim result == @bit(at)

  (@words[at / 64] >> (at % 64)) & 1 == 1
}

pub fn Bits.flip(edit self, at: Int) {
  require 0 <= at < @size

  @words[at / 64] ^= u64(1) << (at % 64)
}

// Returns the 64 bits that begin at `at`, with zeros for those past the end.
pub inline fn Bits.word_at(self, at: Int) -> u64 {
  require 0 <= at < @size

  // Two shifts, since a single one would be by 64 when `at` begins a word.
  (@words[at / 64] >> (at % 64)) | ((@words[at / 64 + 1] <<% 1) <<% (63 - at % 64))
}

// Sets the bits from `start` up to `end` to 0.
pub fn Bits.clear(edit self, start: Int, end: Int) {
  require 0 <= start <= end <= @size
  claim @size == old @size
  claim every at in 0..@size { @bit(at) == ((old self).bit(at) and not start <= at < end) }

  for index in start / 64..end.ceil_div(64) {
    invariant @size == old @size and @words.size == (old @words).size
    invariant every w in 0..@words.size {
      every k in 0..64 {
        has_bit(@words[w], k)
          == (has_bit((old @words)[w], k) and not (w < index and start <= 64 * w + k < end))
      }
    }

    @words[index] =
      cleared(@words[index], max(start - index * 64, 0), max(index * 64 + 64 - end, 0))
  }
}

// Keeps just the lowest `low` bits and the highest `high`.
inline fn cleared(word: u64, low: Int, high: Int) -> u64 {
  require 0 <= low < 64, 0 <= high < 64
  claim every k in 0..64 {
    has_bit(result, k) == (has_bit(word, k) and not low <= k < 64 - high)
  }

  word & ~((u64.max_value() <<% low) & (u64.max_value() >> high))
}

// Returns where the run of equal bits that holds `at` begins, but no earlier than `limit`.
pub fn Bits.run_start(self, at: Int, limit: Int) -> Int {
  require 0 <= limit <= at < @size

  fill = u64(0) -% u64(@get(at))
  var start = at
  while start > limit {
    size = min(start - limit, 64)
    differences = (@word_at(start - size) ^ fill) <<% (64 - size)
    if differences != 0 { return start - differences.leading_zeros() }
    start -= size
  }

  limit
}

// Returns where the run of equal bits that holds `at` ends, but no later than `limit`.
pub fn Bits.run_end(self, at: Int, limit: Int) -> Int {
  require 0 <= at < limit <= @size

  fill = u64(0) -% u64(@get(at))
  for start in at..limit by 64 {
    differences = @word_at(start) ^ fill
    if differences != 0 { return min(start + differences.trailing_zeros(), limit) }
  }

  limit
}
