// A sequence of bits, packed 64 to a word with the earliest in the lowest place.

pub type Bits {
  pub readonly size: Size,
  // There's always a word after the last bit's, so that `word_at` needs no special case.
  words: List<u64>,
} where words.size == size / 64 + 2

pub fn Bits.zeros(size: Size) -> Bits { Bits { size, words: List.filled(size / 64 + 2, u64(0)) } }

// Takes the first `size` bits of the words. Any others have to be 0.
pub fn Bits.of_words(take words: List<u64>, size: Size) -> Bits {
  require words.size == size.ceil_div(64)
  claim result.size == size
  claim every at in 0..size { result.bit(at) == has_bit((old words)[at / 64], at % 64) }

  words.grow_to(size / 64 + 2, 0)
  Bits { size, words }
}

// The bit at any position, for claims. It's 0 outside the sequence.
pub spec fn Bits.bit(self, at: Int) -> Bool {
  0 <= at < @size and has_bit(@words[at / 64], at % 64)
}

// Whether the sequence has all of these bits, and they're equal.
pub spec fn Bits.is_run(self, start: Int, end: Int) -> Bool {
  0 <= start < end <= @size and every at in start..end { @bit(at) == @bit(start) }
}

pub fn Bits.get(self, at: Int) -> Bool {
  require 0 <= at < @size
  claim result == @bit(at)

  (@words[at / 64] >> (at % 64)) & 1 == 1
}

pub fn Bits.flip(edit self, at: Int) {
  require 0 <= at < @size

  @words[at / 64] ^= u64(1) << (at % 64)
}

// Returns the 64 bits that begin at `at`, with zeros for those past the end.
pub inline fn Bits.word_at(self, at: Int) -> u64 {
  require 0 <= at < @size
  claim every k in 0..min(64, @size - at) { has_bit(result, k) == @bit(at + k) }

  straddling(@words[at / 64], @words[at / 64 + 1], at % 64)
}

// Returns the 64 bits that begin `shift` bits into two words.
inline fn straddling(low: u64, high: u64, shift: Int) -> u64 {
  require 0 <= shift < 64
  claim every k in 0..64 {
    has_bit(result, k)
      == if k + shift < 64 { has_bit(low, k + shift) } else { has_bit(high, k + shift - 64) }
  }

  // Two shifts, since a single one would be by 64 when `shift` is 0.
  (low >> shift) | ((high <<% 1) <<% (63 - shift))
}

// Sets the bits from `start` up to `end` to 0.
pub fn Bits.clear(edit self, start: Int, end: Int) {
  require 0 <= start <= end <= @size
  claim @size == old @size
  claim every at in 0..@size { @bit(at) == ((old self).bit(at) and not start <= at < end) }

  for index in start / 64..end.ceil_div(64) {
    @words[index] =
      cleared(@words[index], max(start - index * 64, 0), max(index * 64 + 64 - end, 0))
  }
}

// Flips the bits from `start` up to `end`.
pub fn Bits.invert(edit self, start: Int, end: Int) {
  require 0 <= start <= end <= @size
  claim @size == old @size
  claim every at in 0..@size { @bit(at) == ((old self).bit(at) != (start <= at < end)) }

  for index in start / 64..end.ceil_div(64) {
    @words[index] ^= ~cleared(
      u64.max_value(),
      max(start - index * 64, 0),
      max(index * 64 + 64 - end, 0),
    )
  }
}

// Keeps just the lowest `low` bits and the highest `high`.
inline fn cleared(word: u64, low: Int, high: Int) -> u64 {
  require 0 <= low < 64, 0 <= high < 64
  claim every k in 0..64 {
    has_bit(result, k) == (has_bit(word, k) and not low <= k < 64 - high)
  }

  word & ~((u64.max_value() <<% low) & (u64.max_value() >> high))
}

// Whether the `size` bits that begin at `at` are equal.
pub inline fn Bits.is_steady(self, at: Int, size: Int) -> Bool {
  require 0 <= at, 1 <= size <= min(64, @size - at)
  claim result == @is_run(at, at + size)

  word = @word_at(at)
  equal_at_bottom(word, word & 1 == 1) >= size
}

// Returns where the run of equal bits that holds `at` begins, but no earlier than `limit`.
pub fn Bits.run_start(self, at: Int, limit: Int) -> Int {
  require 0 <= limit <= at < @size
  claim limit <= result <= at and every other in result..at { @bit(other) == @bit(at) }
  claim result == limit or @bit(result - 1) != @bit(at)

  value = @get(at)
  var start = at
  while start > limit {
    invariant limit <= start <= at and every other in start..at { @bit(other) == value }

    size = min(start - limit, 64)
    equal = equal_at_top(@word_at(start - size), size, value)
    if equal < size { return start - equal }
    start -= size
  }

  limit
}

// Returns where the run of equal bits that holds `at` ends, but no later than `limit`.
pub fn Bits.run_end(self, at: Int, limit: Int) -> Int {
  require 0 <= at < limit <= @size
  claim at < result <= limit and every other in at..result { @bit(other) == @bit(at) }
  claim result == limit or @bit(result) != @bit(at)

  value = @get(at)
  var end = at
  while end < limit {
    equal = equal_at_bottom(@word_at(end), value)
    if equal < 64 { return min(end + equal, limit) }
    end += 64
  }

  limit
}

// Counts the bits that have this value, from the lowest up.
inline fn equal_at_bottom(word: u64, value: Bool) -> Int {
  claim 0 <= result <= 64 and every k in 0..64 { k >= result or has_bit(word, k) == value }
  claim result == 64 or has_bit(word, result) != value

  (word ^ (u64(0) -% u64(value))).trailing_zeros()
}

// Counts the bits that have this value, from the highest of the lowest `size` down.
inline fn equal_at_top(word: u64, size: Int, value: Bool) -> Int {
  require 1 <= size <= 64
  claim 0 <= result <= size
  claim every k in 0..64 { not size - result <= k < size or has_bit(word, k) == value }
  claim result == size or has_bit(word, size - 1 - result) != value

  min(((word ^ (u64(0) -% u64(value))) <<% (64 - size)).leading_zeros(), size)
}
