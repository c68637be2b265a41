// A sync word, and the places where it stands in a recording.
import ./bits { Bits }

// A hit may have one wrong bit for each this many.
const bits_per_error = 8

pub type SyncWord { bits: Bits } where bits.size > 0

pub fn SyncWord.new(values: [Bool]) -> SyncWord {
  require values.size > 0

  var bits = Bits.zeros(values.size)
  for at, value in values {
    if value { bits.flip(at) }
  }

  SyncWord { bits }
}

pub fn SyncWord.size(self) -> Size { @bits.size }

pub fn SyncWord.values(self) -> List<Bool> { List.filled_by(@bits.size, at => @bits.get(at)) }

pub fn SyncWord.inverted(self) -> SyncWord { SyncWord(@values().map(value => not value)) }

// The most wrong bits that a hit may have.
pub fn SyncWord.tolerance(self) -> Int { @bits.size / bits_per_error }

// Counts the bits from `at` on that differ from the word's.
pub inline fn SyncWord.differences(self, recording: Bits, at: Int) -> Int {
  require 0 <= at <= recording.size - @size()

  var count = 0
  for first in 0..@bits.size by 64 {
    differing = recording.word_at(at + first) ^ @bits.word_at(first)
    count += (differing <<% max(first + 64 - @bits.size, 0)).count_ones()
  }

  count
}

// Counts the wrong bits, upright or inverted, whichever has fewer.
pub inline fn SyncWord.errors_at(self, recording: Bits, at: Int) -> Int {
  require 0 <= at <= recording.size - @size()

  count = @differences(recording, at)
  min(count, @size() - count)
}
