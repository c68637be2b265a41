// Gaussian elimination over GF(2), 64 rows at a time.
import ./matrix { Matrix }

// Rows beyond those that pivots can use up. They tell a real dependency from a lucky one.
pub const spare_rows = 64

// Finds sets of the chosen columns whose sum is the same in nearly every row. It goes from left to
// right, and offers one set for each column that depends on earlier ones, with that column last. If
// `accept` refuses the set, the column becomes a pivot after all, so that later sets can use it.
//
// An error in a spare row is tolerated, but one in a pivot's row hides the dependency, so a caller
// with noisy data has to try several samples.
pub fn offer_dependencies(sample: Matrix, chosen: [Int], accept: fn([Int]) -> Bool) {
  require chosen.size + spare_rows <= sample.row_count

  var work = Reduction.new(sample, chosen)
  for index, column in chosen {
    mistakes = work.load(index)
    is_dependent = work.is_explained(index, mistakes)
      and accept(work.pivots_used().map(pivot => chosen[pivot]) + [column])
    if not is_dependent and mistakes > 0 { work.pivot_on(index) }
  }
}

data Pivot { column: Int, row: Int }

// The reduction is done in place. A column's bit in a pivot's row says whether that pivot's column
// has been added to it, and its bits in the free rows are what's left after those additions.
type Reduction {
  column_count: Size,
  row_count: Size,
  // Word w of column c is at w * column_count + c, so one vector updates several columns.
  planes: List<u64>,
  minorities: List<Int>,  // How often each column had its rarer value, before any reduction.
  free_rows: List<u64>,
  pivots: List<Pivot> = [],
  current: List<u64>,    // The column that was loaded last.
  selectors: List<u64>,  // Scratch space, with a word for each column.
}

fn Reduction.new(sample: Matrix, chosen: [Int]) -> Reduction {
  height = (chosen.size + spare_rows).ceil_div(64)
  row_count = min(height * 64, sample.row_count)
  var rows = List.filled_by(height, w => matrix.row_mask(row_count, w))
  var planes = List.filled(height * chosen.size, u64(0)), minorities = List<Int>()
  for index, column in chosen {
    words = sample.column(column)[..height]

    // Each bit is taken relative to the first row's, so a sum that's always 1 is found too.
    inversion = u64(0) -% (words[0] & 1)
    for w, word in words {
      planes[w * chosen.size + index] = (word ^ inversion) & rows[w]
    }

    ones = matrix.count_ones(words)
    minorities.push(min(ones, row_count - ones))
  }

  rows[0] &= ~u64(1)
  Reduction {
    column_count: chosen.size,
    row_count,
    planes,
    minorities,
    free_rows: rows,
    current: List.filled(height, u64(0)),
    selectors: List.filled(chosen.size, u64(0)),
  }
}

// Makes a column the current one, and counts the free rows in which the pivots mispredict it.
simd fn Reduction.load(edit self, index: Int) -> Int {
  var mistakes = 0
  for w in 0..@current.size {
    @current[w] = @planes[w * @column_count + index]
    mistakes += (@current[w] & @free_rows[w]).count_ones()
  }

  mistakes
}

// Whether the pivots make at most a third of the mistakes that guessing the column's commoner value
// would. So a lopsided column isn't mistaken for a dependent one.
fn Reduction.is_explained(self, index: Int, mistakes: Int) -> Bool {
  free_count = @row_count - 1 - @pivots.size
  3 * mistakes * @row_count <= @minorities[index] * free_count
}

fn Reduction.pivots_used(self) -> List<Int> {
  @pivots.filter_map(pivot => {
    if (@current[pivot.row / 64] >> (pivot.row % 64)) & 1 == 1 { pivot.column } else { none }
  })
}

// Adds the current column to each later one that has a 1 in its first free row.
simd fn Reduction.pivot_on(edit self, index: Int) {
  var home = 0
  while @current[home] & @free_rows[home] == 0 { home += 1 }
  place = (@current[home] & @free_rows[home]).trailing_zeros() % 64
  @pivots.push(Pivot { column: index, row: home * 64 + place })
  @free_rows[home] ^= u64(1) << place

  // The later columns keep this bit, as a record of the addition.
  @current[home] ^= u64(1) << place

  edit selectors = @selectors[index + 1..]
  home_plane = @planes[home * @column_count + index + 1..][..selectors.size]
  for c in 0..selectors.size { selectors[c] = u64(0) -% ((home_plane[c] >> place) & 1) }

  for w, word in @current {
    edit plane = @planes[w * @column_count + index + 1..][..selectors.size]
    for c in 0..selectors.size { plane[c] ^= selectors[c] & word }
  }
}
