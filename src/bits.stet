// A sequence of bits, packed 64 to a word with the earliest in the lowest place.

pub type Bits {
  pub readonly size: Size,
  // There's always a word after the last bit's, so that `word_at` needs no special case.
  words: List<u64>,
} where words.size == size / 64 + 2

pub fn Bits.zeros(size: Size) -> Bits { Bits { size, words: List.filled(size / 64 + 2, u64(0)) } }

// Takes the first `size` bits of the words. Any others have to be 0.
pub fn Bits.of_words(take words: List<u64>, size: Size) -> Bits {
  require words.size == size.ceil_div(64)

  words.grow_to(size / 64 + 2, 0)
  Bits { size, words }
}

pub fn Bits.get(self, at: Int) -> Bool {
  require 0 <= at < @size

  (@words[at / 64] >> (at % 64)) & 1 == 1
}

pub fn Bits.flip(edit self, at: Int) {
  require 0 <= at < @size

  @words[at / 64] ^= u64(1) << (at % 64)
}

// Returns the 64 bits that begin at `at`, with zeros for those past the end.
pub inline fn Bits.word_at(self, at: Int) -> u64 {
  require 0 <= at < @size

  // Two shifts, since a single one would be by 64 when `at` begins a word.
  (@words[at / 64] >> (at % 64)) | ((@words[at / 64 + 1] <<% 1) <<% (63 - at % 64))
}

// Sets the bits from `start` up to `end` to 0.
pub fn Bits.clear(edit self, start: Int, end: Int) {
  require 0 <= start <= end <= @size

  for index in start / 64..end.ceil_div(64) {
    from_start = u64.max_value() <<% max(start - index * 64, 0)
    before_end = u64.max_value() >> max(index * 64 + 64 - end, 0)
    @words[index] &= ~(from_start & before_end)
  }
}

// Returns where the run of equal bits that holds `at` begins, but no earlier than `limit`.
pub fn Bits.run_start(self, at: Int, limit: Int) -> Int {
  require 0 <= limit <= at < @size

  fill = u64(0) -% u64(@get(at))
  var start = at
  while start > limit {
    size = min(start - limit, 64)
    differences = (@word_at(start - size) ^ fill) <<% (64 - size)
    if differences != 0 { return start - differences.leading_zeros() }
    start -= size
  }

  limit
}

// Returns where the run of equal bits that holds `at` ends, but no later than `limit`.
pub fn Bits.run_end(self, at: Int, limit: Int) -> Int {
  require 0 <= at < limit <= @size

  fill = u64(0) -% u64(@get(at))
  for start in at..limit by 64 {
    differences = @word_at(start) ^ fill
    if differences != 0 { return min(start + differences.trailing_zeros(), limit) }
  }

  limit
}
