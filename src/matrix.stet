// A stream that's been folded into rows. It's stored by columns, so that one operation on a word
// covers 64 rows.
import ./bits { Bits }

pub type Matrix {
  pub readonly row_count: Size,
  pub readonly column_count: Size,
  pub readonly kept: List<u64>,  // A column with a 1 for each row that isn't left out.
  words: List<u64>,              // Each column in turn, padded with zeros to a whole word.
}

// Row r of the result is the `column_count` bits that begin at `starts[r]`.
pub fn fold(bits: Bits, starts: [Int], column_count: Size) -> Matrix {
  require every start in starts { 0 <= start <= bits.size - column_count }

  height = starts.size.ceil_div(64)
  var words = List.filled(column_count * height, u64(0))
  for band in 0..height {
    band_starts = starts[band * 64..min(band * 64 + 64, starts.size)]
    for first in 0..column_count by 64 {
      var tile = [u64(0); 64]
      for row, start in band_starts { tile[row] = bits.word_at(start + first) }
      transpose(edit tile)
      for k in 0..min(64, column_count - first) { words[(first + k) * height + band] = tile[k] }
    }
  }

  kept = List.filled_by(height, w => row_mask(starts.size, w))
  Matrix { row_count: starts.size, column_count, kept, words }
}

// The other rows keep their places, and so their distances from one another.
pub fn Matrix.leave_out(edit self, row: Int) {
  require 0 <= row < @row_count

  @kept[row / 64] &= ~(u64(1) << (row % 64))
}

pub fn Matrix.kept_count(self) -> Int { count_ones(@kept) }

// The number of words in a column.
pub fn Matrix.height(self) -> Size { @row_count.ceil_div(64) }

pub fn Matrix.column(self, index: Int) -> [u64] {
  require 0 <= index < @column_count

  @words[index * @height()..(index + 1) * @height()]
}

// The bits of a column's word `w` that stand for rows, and aren't padding.
pub inline fn row_mask(row_count: Size, w: Int) -> u64 {
  u64.max_value() >> max(64 * (w + 1) - row_count, 0)
}

pub simd fn count_ones(words: [u64]) -> Int { words.sum(word => word.count_ones()) }

simd fn transpose(edit tile: [u64; 64]) {
  swap_corners(edit tile, 32, 0x0000_0000_ffff_ffff)
  swap_corners(edit tile, 16, 0x0000_ffff_0000_ffff)
  swap_corners(edit tile, 8, 0x00ff_00ff_00ff_00ff)
  swap_corners(edit tile, 4, 0x0f0f_0f0f_0f0f_0f0f)
  swap_corners(edit tile, 2, 0x3333_3333_3333_3333)
  swap_corners(edit tile, 1, 0x5555_5555_5555_5555)
}

// In each square of 2 * `half` bits a side, swaps the two quarters that are off the diagonal.
inline fn swap_corners(edit tile: [u64; 64], half: Int, low_halves: u64) {
  for square in 0..32 / half {
    for k in 0..half {
      row = 2 * half * square + k
      difference = ((tile[row] >> half) ^ tile[row + half]) & low_halves
      tile[row] ^= difference << half
      tile[row + half] ^= difference
    }
  }
}
