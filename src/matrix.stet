// A stream that's been folded into rows. It's stored by columns, so that one operation on a word
// covers 64 rows.
import ./bits { Bits }

pub type Matrix {
  pub readonly row_count: Size,
  pub readonly column_count: Size,
  pub readonly kept: List<u64>,  // A column with a 1 for each row that isn't left out.
  words: List<u64>,              // Each column in turn, padded with zeros to a whole word.
}
  claim @kept.size == (@row_count + 63) / 64 and @words.size == @column_count * @kept.size
  claim every row in @row_count..64 * @kept.size { not is_set(@kept, row) }

// Whether a column has a 1 in this row.
pub spec fn is_set(column: [u64], row: Int) -> Bool {
  0 <= row < 64 * column.size and has_bit(column[row / 64], row % 64)
}

pub spec fn Matrix.bit(self, row: Int, column: Int) -> Bool {
  index = column * @kept.size + row / 64
  0 <= index < @words.size and has_bit(@words[index], row % 64)
}

// Whether the two differ only in the rows that they leave out.
pub spec fn Matrix.has_bits_of(self, other: Matrix) -> Bool {
  @row_count == other.row_count and @column_count == other.column_count and @words == other.words
}

// Row r of the result is the `column_count` bits that begin at `starts[r]`.
pub fn fold(bits: Bits, starts: [Int], column_count: Size) -> Matrix {
  require every start in starts { 0 <= start <= bits.size - column_count }
  claim result.row_count == starts.size and result.column_count == column_count
  claim every row in 0..starts.size { is_set(result.kept, row) }
  claim every row in 0..starts.size {
    every column in 0..column_count { result.bit(row, column) == bits.bit(starts[row] + column) }
  }

  height = starts.size.ceil_div(64)
  var words = List.filled(column_count * height, u64(0))
  for band in 0..height {
    band_starts = starts[band * 64..min(band * 64 + 64, starts.size)]
    for first in 0..column_count by 64 {
      var tile = [u64(0); 64]
      for row, start in band_starts { tile[row] = bits.word_at(start + first) }

      transpose(edit tile)

      for k in 0..min(64, column_count - first) {
        invariant every column in 0..column_count {
          every done in 0..band + Int(column < first + k) {
            is_folded(words[column * height + done], bits, starts, done, column)
          }
        }

        words[(first + k) * height + band] = tile[k]
      }
    }
  }

  kept = List.filled_by(height, w => row_mask(starts.size, w))
  Matrix { row_count: starts.size, column_count, kept, words }
}

// Whether the word holds a column's bits for one band of 64 rows.
spec fn is_folded(word: u64, bits: Bits, starts: [Int], band: Int, column: Int) -> Bool {
  every row in max(64 * band, 0)..min(64 * band + 64, starts.size) {
    has_bit(word, row - 64 * band) == bits.bit(starts[row] + column)
  }
}

// The other rows keep their places, and so their distances from one another.
pub fn Matrix.leave_out(edit self, row: Int) {
  require 0 <= row < @row_count
  claim @has_bits_of(old self)
  claim every other in 0..@row_count {
    is_set(@kept, other) == (other != row and is_set(old @kept, other))
  }

  @kept[row / 64] &= ~(u64(1) << (row % 64))
}

pub fn Matrix.kept_count(self) -> Int { count_ones(@kept) }

// The number of words in a column.
pub fn Matrix.height(self) -> Size { @row_count.ceil_div(64) }

pub fn Matrix.column(self, index: Int) -> [u64] {
  require 0 <= index < @column_count
  claim result.size == @kept.size
  claim every row in 0..@row_count { is_set(result, row) == @bit(row, index) }

  @words[index * @height()..(index + 1) * @height()]
}

// The bits of a column's word `w` that stand for rows, and aren't padding.
pub inline fn row_mask(row_count: Size, w: Int) -> u64 {
  claim if 0 <= 64 * w < row_count {
    every k in 0..64 { has_bit(result, k) == (64 * w + k < row_count) }
  }

  u64.max_value() >> max(64 * (w + 1) - row_count, 0)
}

pub simd fn count_ones(words: [u64]) -> Int {
  claim result == range_list(0, 64 * words.size).count(row => is_set(words, row))

  proof ones_add_up(words, words.size)
  words.sum(word => word.count_ones())
}

proof fn ones_add_up(words: [u64], height: Int) {
  require 0 <= height <= words.size
  claim words[..height].sum(word => word.count_ones())
    == range_list(0, 64 * height).count(row => is_set(words, row))

  if height > 0 {
    ones_add_up(words, height - 1)
    ones_of_word(words[height - 1], 64 * (height - 1), row => is_set(words, row))
  }
}

// A word's ones count the 64 rows that it stands for.
pub proof fn ones_of_word(word: u64, first: Int, is_counted: fn(Int) -> Bool) {
  require first >= 0
  require every row in first..first + 64 { is_counted(row) == has_bit(word, row - first) }
  claim range_list(0, first + 64).count(is_counted)
    == range_list(0, first).count(is_counted) + word.count_ones()

  prove every size in 0..65 {
    range_list(0, first + size).count(is_counted)
      == range_list(0, first).count(is_counted) + ones_below(word, size)
  }
}

spec fn ones_below(word: u64, size: Int) -> Int {
  if size <= 0 { 0 } else { ones_below(word, size - 1) + Int(has_bit(word, size - 1)) }
}

simd fn transpose(edit tile: [u64; 64]) {
  claim every row in 0..64 {
    every column in 0..64 {
      has_bit(tile[row], column) == has_bit((old tile)[column], row)
    }
  }

  swap_corners(edit tile, 32, 0x0000_0000_ffff_ffff)
  swap_corners(edit tile, 16, 0x0000_ffff_0000_ffff)
  swap_corners(edit tile, 8, 0x00ff_00ff_00ff_00ff)
  swap_corners(edit tile, 4, 0x0f0f_0f0f_0f0f_0f0f)
  swap_corners(edit tile, 2, 0x3333_3333_3333_3333)
  swap_corners(edit tile, 1, 0x5555_5555_5555_5555)
}

// In each square of 2 * `half` bits a side, swaps the two quarters that are off the diagonal.
inline fn swap_corners(edit tile: [u64; 64], half: Int, low_halves: u64) {
  for square in 0..32 / half {
    for k in 0..half {
      row = 2 * half * square + k
      difference = ((tile[row] >> half) ^ tile[row + half]) & low_halves
      tile[row] ^= difference << half
      tile[row + half] ^= difference
    }
  }
}
