// Why counting 64 rows to a word, a batch at a time, gives the counts of by_hand.stet.
part of evidence

spec fn are_counts_of(
  tallies: [Tally],
  equations: [Equation],
  share: Share,
  batches: [Run],
  lag_count: Int,
) -> Bool {
  tallies.size == equations.size and every at, counted in tallies {
    counted.lags.size == lag_count and counted.is_count_of(equations[at], share, batches)
  }
}

proof fn counts_add_up(
  before: [Tally],
  more: [Tally],
  after: [Tally],
  equations: [Equation],
  share: Share,
  first: [Run],
  second: [Run],
  lag_count: Int,
) {
  require are_counts_of(before, equations, share, first, lag_count)
  require are_counts_of(more, equations, share, second, lag_count)
  require after.size == before.size
    and every at, counted in after { counted.is_sum_of(before[at], more[at]) }
  claim are_counts_of(after, equations, share, first + second, lag_count)
}

proof fn rows_count_as_frames(
  counted: Tally,
  equation: Equation,
  share: Share,
  batch: Run,
  rows: Matrix,
) {
  require share.silence.folds_to(share.bits, batch, rows) and counted.is_count_in(rows, equation)
  claim counted.is_count_of(equation, share, [batch])

  failures_are_the_frames(share.silence, share.bits, batch, rows, equation)
  prove every index, watches in counted.lags {
    every at, watch in watches {
      watch.is_count_of(index + 1, equation.bits[at], equation, share, [batch])
    }
  } by {
    rows_pair_as_frames(watch, index + 1, equation.bits[at], equation, share, batch, rows)
  }
}

proof fn rows_pair_as_frames(
  watch: Watch,
  lag: Int,
  bit: Int,
  equation: Equation,
  share: Share,
  batch: Run,
  rows: Matrix,
) {
  require share.silence.folds_to(share.bits, batch, rows)
    and watch.is_count_in(rows, lag, bit, equation)
  require lag >= 1 and 0 <= bit < rows.column_count
  require every other in equation.bits { 0 <= other < rows.column_count }
  claim watch.is_count_of(lag, bit, equation, share, [batch])

  failures_are_the_frames(share.silence, share.bits, batch, rows, equation)
  prove every row in 0..batch.count {
    is_paired(rows.kept, row, lag) == by_hand.is_paired(share, batch, row, lag)
  }

  prove watch.pairs == by_hand.pairs(share, batch, lag)
  prove watch.changes == by_hand.changes(share, batch, lag, bit)
  prove watch.made_up == by_hand.made_up(share, batch, lag, bit, equation)
}

// A count over whole words is one over the rows, if none of the padding counts.
proof fn padding_adds_nothing(rows: Matrix, in_words: fn(Int) -> Bool, in_rows: fn(Int) -> Bool) {
  require every row in 0..64 * rows.kept.size {
    in_words(row) == (row < rows.row_count and in_rows(row))
  }

  claim range_list(0, 64 * rows.kept.size).count(in_words)
    == range_list(0, rows.row_count).count(in_rows)

  prove every size in 0..64 * rows.kept.size + 1 {
    range_list(0, size).count(in_words) == range_list(0, min(size, rows.row_count)).count(in_rows)
  }
}

spec fn Tally.is_sum_of(self, one: Tally, other: Tally) -> Bool {
  @frames == one.frames + other.frames
    and @passes == one.passes + other.passes
    and @lags.size == one.lags.size <= other.lags.size
    and every index, watches in @lags {
      watches.size == one.lags[index].size <= other.lags[index].size
        and every at, watch in watches {
          watch.pairs == one.lags[index][at].pairs + other.lags[index][at].pairs
            and watch.changes == one.lags[index][at].changes + other.lags[index][at].changes
            and watch.made_up == one.lags[index][at].made_up + other.lags[index][at].made_up
        }
    }
}

// The same as `is_count_of`, for the rows of a matrix.
spec fn Tally.is_count_in(self, rows: Matrix, equation: Equation) -> Bool {
  all = range_list(0, rows.row_count)
  (every bit in equation.bits { 0 <= bit < rows.column_count })
    and @frames == all.count(row => is_set(rows.kept, row))
    and @passes == all.count(row => is_set(rows.kept, row) and not fails_in(rows, equation, row))
    and every index, watches in @lags {
      watches.size == equation.bits.size and every at, watch in watches {
        watch.is_count_in(rows, index + 1, equation.bits[at], equation)
      }
    }
}

spec fn Watch.is_count_in(self, rows: Matrix, lag: Int, bit: Int, equation: Equation) -> Bool {
  all = range_list(0, rows.row_count)
  @pairs == all.count(row => is_paired(rows.kept, row, lag))
    and @changes == all.count(
      row => is_paired(rows.kept, row, lag) and rows.bit(row, bit) != rows.bit(row + lag, bit)
    )
    and @made_up == all.count(row => {
      is_paired(rows.kept, row, lag)
        and rows.bit(row, bit) != rows.bit(row + lag, bit)
        and fails_in(rows, equation, row) == fails_in(rows, equation, row + lag)
    })
}

// A row fails just when its frame does.
pub proof fn failures_are_the_frames(
  silent: Silence,
  bits: Bits,
  batch: Run,
  rows: Matrix,
  equation: Equation,
) {
  require silent.folds_to(bits, batch, rows)
  require every bit in equation.bits { 0 <= bit < rows.column_count }
  claim every row in 0..64 * rows.kept.size {
    fails_in(rows, equation, row)
      == (silent.keeps(batch, row) and not equation.holds_at(bits, batch.start_of(row)))
  }
}

spec fn is_paired(kept: [u64], row: Int, lag: Int) -> Bool {
  row % 64 + lag < 64 and is_set(kept, row) and is_set(kept, row + lag)
}

spec fn is_change(column: [u64], kept: [u64], row: Int, lag: Int) -> Bool {
  is_paired(kept, row, lag) and is_set(column, row) != is_set(column, row + lag)
}

spec fn is_made_up(column: [u64], failed: [u64], kept: [u64], row: Int, lag: Int) -> Bool {
  is_change(column, kept, row, lag) and is_set(failed, row) == is_set(failed, row + lag)
}
