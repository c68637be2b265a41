// Counts how often an equation holds, and decides whether that's enough to believe it.
part proofs/evidence

import parallel
import ./bits { Bits }
import ./by_hand
import ./equation { Equation }
import ./frames { Framing, Run }
import ./matrix { Matrix, is_set }
import ./noise { Level }
import ./silence { Silence }
import ./split { Share }

const parity_percent = 80
const padding_percent = 95

// By Hoeffding's inequality, chance gives a lead this large less than once in 10^10 tries.
const standard_deviations = 7

// Frames are compared at each distance up to this, if the recording is long enough.
const longest_lag = 16

// The batches are counted in this many parts, side by side.
const part_count = 16

// Fewer pairs of frames than this could agree by chance.
const fewest_pairs = 32

// This many are enough for a real equation to clear the threshold under noise.
const ample_pairs = 256

// A high pass count alone means little, since lopsided or silent bits pass almost any equation. So
// each of an equation's bits is also watched. When it differs between two frames, a real parity
// rule makes up for the change, while unrelated bits do so at most half of the time.
pub data Watch { pairs: Size = 0, changes: Size = 0, made_up: Size = 0 } where made_up <= changes

// Each lag has a watch on each bit, and the first is for frames that are 1 apart. Padding that
// takes turns between a few patterns can pass for parity at one lag, but not at the one where it
// repeats.
pub data Tally {
  frames: Size = 0,
  passes: Size = 0,
  lags: List<List<Watch>>,
  has_gaps: Bool = false,  // Whether a silence or the end of a lock breaks up the frames.
} where lags.size > 0

pub fn Tally.shows_parity(self) -> Bool {
  claim result
    == (5 * @passes >= 4 * @frames and every index, watches in @lags {
      (@has_gaps and index > 0 and is_too_thin(watches, @frames))
        or any watch in watches { is_seven_sigma(watch.made_up, watch.changes) }
    })

  // Bits that hardly change are never evidence, however often they pass.
  claim if result {
    any watch in @lags[0] { watch.made_up >= 49 and 2 * watch.made_up > watch.changes }
  }

  // Nor are bits that are seen to repeat, whatever gaps there are.
  claim if result {
    every watches in @lags {
      any watch in watches { watch.pairs < 32 or watch.changes > 0 }
    }
  }

  100 * @passes >= parity_percent * @frames
    and is_made_up_for(@lags[0])
    and @lags[1..].all(
      watches => is_made_up_for(watches) or (@has_gaps and not is_telling(watches, @frames))
    )
}

spec fn is_too_thin(watches: [Watch], frames: Int) -> Bool {
  (every watch in watches { watch.pairs < 256 and watch.pairs < 3 * frames / 4 })
    and any watch in watches { watch.pairs < 32 or 8 * watch.changes >= watch.pairs }
}

fn is_made_up_for(watches: [Watch]) -> Bool {
  watches.any(watch => beats_chance(watch.made_up, watch.changes))
}

// Gaps can leave so few pairs of frames at some lag that no real equation would clear the threshold
// there. Such a lag only counts if it shows that the bits repeat.
fn is_telling(watches: [Watch], frames: Size) -> Bool {
  watches.any(watch => watch.pairs >= min(ample_pairs, 3 * frames / 4))
    or watches.all(watch => watch.pairs >= fewest_pairs and 8 * watch.changes < watch.pairs)
}

pub fn Tally.shows_padding(self) -> Bool {
  claim result == (20 * @passes >= 19 * @frames and is_seven_sigma(@passes, @frames))

  shows_padding(@passes, @frames)
}

// The threshold for a constant, which needs no watches.
pub fn shows_padding(passes: Size, frame_count: Size) -> Bool {
  claim result == (20 * passes >= 19 * frame_count and is_seven_sigma(passes, frame_count))

  100 * passes >= padding_percent * frame_count and beats_chance(passes, frame_count)
}

spec fn is_seven_sigma(wins: Int, trials: Int) -> Bool {
  losses = trials - wins
  trials > 0 and wins > losses and (wins - losses) * (wins - losses) >= 49 * trials
}

fn beats_chance(wins: Size, trials: Size) -> Bool {
  lead = i128(2 * wins - trials)
  trials > 0
    and lead > 0
    and lead * lead >= standard_deviations * standard_deviations * i128(trials)
}

// Whether the tally is what you get by trying the equation on each frame of the batches.
pub spec fn Tally.is_count_of(self, equation: Equation, share: Share, batches: [Run]) -> Bool {
  @frames == batches.sum(batch => by_hand.frames(share, batch))
    and @passes == batches.sum(batch => by_hand.passes(share, batch, equation))
    and every index, watches in @lags {
      watches.size == equation.bits.size and every at, watch in watches {
        watch.is_count_of(index + 1, equation.bits[at], equation, share, batches)
      }
    }
}

spec fn Watch.is_count_of(
  self,
  lag: Int,
  bit: Int,
  equation: Equation,
  share: Share,
  batches: [Run],
) -> Bool {
  @pairs == batches.sum(batch => by_hand.pairs(share, batch, lag))
    and @changes == batches.sum(batch => by_hand.changes(share, batch, lag, bit))
    and @made_up == batches.sum(batch => by_hand.made_up(share, batch, lag, bit, equation))
}

// Tries each equation on every frame that lies wholly in the share, and isn't left out as silent.
pub fn tally_all(share: Share, framing: Framing, equations: [Equation]) -> List<Tally> {
  require equations.all(equation => equation.fits_in(framing.width))
  claim result.size == equations.size
  claim every at, counted in result {
    counted.is_count_of(equations[at], share, share.all_batches(framing))
  }

  claim every counted in result { counted.has_gaps == share.has_gaps() }

  // Every lag up to 16 is watched, if some batch is four times as long.
  claim every counted in result {
    every batch in share.all_batches(framing) { counted.lags.size >= min(batch.count / 4, 16) }
  }

  batches = share.batches(framing)

  // A longer lag would leave too few pairs of frames in a stretch to show anything. Short locks
  // don't lower the limit, or slips would make a code of bits that repeat.
  longest = batches.map(batch => batch.count).max() else 0
  room = if share.is_steady() { 0 } else { split.stretch_size(share.bits.size) / framing.width }
  lag_count = (max(longest, room) / 4).clamp(1, longest_lag)
  parts = parallel.filled_by(part_count, part => {
    tally_batches(
      share,
      batches[part * batches.size / part_count..(part + 1) * batches.size / part_count],
      equations,
      lag_count,
    )
  })

  var totals = tally_batches(share, [], equations, lag_count)
  for index, part in parts {
    invariant are_counts_of(
      totals,
      equations,
      share,
      batches[..index * batches.size / part_count],
      lag_count,
    )

    spec (start, end) = (index * batches.size / part_count, (index + 1) * batches.size / part_count)
    spec before = totals
    add_all(edit totals, part)
    proof counts_add_up(
      before,
      part,
      totals,
      equations,
      share,
      batches[..start],
      batches[start..end],
      lag_count,
    )
  }

  totals.map(all => Tally { ..all, has_gaps: share.has_gaps() })
}

fn tally_batches(
  share: Share,
  batches: [Run],
  equations: [Equation],
  lag_count: Int,
) -> List<Tally> {
  claim are_counts_of(result, equations, share, batches, lag_count)

  var totals = equations.map(equation => Tally {
    lags: List.filled(lag_count, equation.bits.map(_ => Watch {})),
  })

  for index, batch in batches {
    more = tally_batch(share, batch, equations, lag_count)
    spec before = totals
    add_all(edit totals, more)
    proof counts_add_up(
      before,
      more,
      totals,
      equations,
      share,
      batches[..index],
      [batch],
      lag_count,
    )
  }

  totals
}

fn tally_batch(share: Share, batch: Run, equations: [Equation], lag_count: Int) -> List<Tally> {
  claim are_counts_of(result, equations, share, [batch], lag_count)

  rows = share.silence.fold(share.bits, batch)
  tallies = equations.map(equation => tally(rows, equation, lag_count))
  prove every at, counted in tallies { counted.is_count_of(equations[at], share, [batch]) } by {
    rows_count_as_frames(counted, equations[at], share, batch, rows)
  }

  tallies
}

// Counts just the failures, in the same frames as `tally_all` but much sooner.
pub fn levels(share: Share, framing: Framing, equations: [Equation]) -> List<Level> {
  counts = parallel.map(share.batches(framing), batch => {
    rows = share.silence.fold(share.bits, batch)
    (rows.kept_count(), equations.map(equation => failure_count(rows, equation)))
  })

  frame_count = counts.sum(((kept, _)) => kept)
  List.filled_by(equations.size, at => Level {
    failures: counts.sum(((_, failed)) => failed[at]),
    frames: frame_count,
    weight: equations[at].bits.size,
  })
}

fn add_all(edit totals: [Tally], more: [Tally]) {
  require more.size == totals.size
  claim every at, counted in totals { counted.is_sum_of((old totals)[at], more[at]) }

  for at, other in more { totals[at] = totals[at].plus(other) }
}

fn Tally.plus(self, other: Tally) -> Tally {
  require other.lags.size == @lags.size
  claim result.is_sum_of(self, other)

  Tally {
    frames: @frames + other.frames,
    passes: @passes + other.passes,
    lags: List.filled_by(@lags.size, index => {
      List.filled_by(@lags[index].size, at => @lags[index][at].plus(other.lags[index][at]))
    }),
  }
}

fn Watch.plus(self, other: Watch) -> Watch {
  Watch {
    pairs: @pairs + other.pairs,
    changes: @changes + other.changes,
    made_up: @made_up + other.made_up,
  }
}

pub fn tally(rows: Matrix, equation: Equation, lag_count: Int = 1) -> Tally {
  claim result.lags.size == lag_count and result.is_count_in(rows, equation)

  failed = failures(rows, equation)
  proof padding_adds_nothing(rows, row => is_set(rows.kept, row), row => is_set(rows.kept, row))
  proof padding_adds_nothing(rows, row => is_set(failed, row), row => fails_in(rows, equation, row))
  Tally {
    frames: rows.kept_count(),
    passes: rows.kept_count() - matrix.count_ones(failed),
    lags: List.filled_by(lag_count, index => {
      equation.bits.map(bit => watch_bit(rows, failed, index + 1, bit, equation))
    }),
  }
}

fn watch_bit(rows: Matrix, failed: [u64], lag: Int, bit: Int, equation: Equation) -> Watch {
  require lag >= 1
  proved require every row in 0..rows.row_count {
    is_set(failed, row) == fails_in(rows, equation, row)
  }

  claim result.is_count_in(rows, lag, bit, equation)

  column = rows.column(bit)
  proof padding_adds_nothing(
    rows,
    row => is_paired(rows.kept, row, lag),
    row => is_paired(rows.kept, row, lag),
  )
  proof padding_adds_nothing(
    rows,
    row => is_change(column, rows.kept, row, lag),
    row => is_paired(rows.kept, row, lag) and rows.bit(row, bit) != rows.bit(row + lag, bit),
  )
  proof padding_adds_nothing(
    rows,
    row => is_made_up(column, failed, rows.kept, row, lag),
    row => {
      is_paired(rows.kept, row, lag)
        and rows.bit(row, bit) != rows.bit(row + lag, bit)
        and fails_in(rows, equation, row) == fails_in(rows, equation, row + lag)
    },
  )
  watch(column, failed, rows.kept, lag)
}

pub fn failure_count(rows: Matrix, equation: Equation) -> Int {
  matrix.count_ones(failures(rows, equation))
}

// Returns a bit for each row, which is 1 where the equation fails. No row that's left out does.
pub simd fn failures(rows: Matrix, equation: Equation) -> List<u64> {
  claim result.size == rows.kept.size
  claim every bit in equation.bits { 0 <= bit < rows.column_count }
  claim every row in 0..64 * result.size { is_set(result, row) == fails_in(rows, equation, row) }

  var failed = List.filled(rows.height(), u64(0) -% u64(equation.is_odd))
  for index, bit in equation.bits {
    invariant failed.size == rows.kept.size
    invariant every done in equation.bits[..index] { 0 <= done < rows.column_count }
    invariant every row in 0..rows.row_count {
      is_set(failed, row)
        == (equation.bits[..index].count(done => rows.bit(row, done)) % 2 != Int(equation.is_odd))
    }

    add_column(edit failed, rows.column(bit))
  }

  kept = rows.kept[..failed.size]
  spec sums = failed
  for w in 0..failed.size {
    invariant failed.size == sums.size
    invariant every at in 0..failed.size {
      failed[at] == if at < w { sums[at] & kept[at] } else { sums[at] }
    }

    failed[w] &= kept[w]
  }

  failed
}

pub spec fn fails_in(rows: Matrix, equation: Equation, row: Int) -> Bool {
  is_set(rows.kept, row)
    and equation.bits.count(bit => rows.bit(row, bit)) % 2 != Int(equation.is_odd)
}

inline fn add_column(edit sums: [u64], column: [u64]) {
  require column.size == sums.size
  claim every row in 0..64 * sums.size {
    is_set(sums, row) == (is_set(old sums, row) != is_set(column, row))
  }

  for w in 0..sums.size { sums[w] ^= column[w] }
}

// Compares each row with the one `lag` later if both are kept, except across the end of a word.
simd fn watch(column: [u64], failed: [u64], kept: [u64], lag: Int) -> Watch {
  require 1 <= lag <= longest_lag
  claim result.pairs == range_list(0, 64 * column.size).count(row => is_paired(kept, row, lag))
  claim result.changes
    == range_list(0, 64 * column.size).count(row => is_change(column, kept, row, lag))
  claim result.made_up
    == range_list(0, 64 * column.size).count(row => is_made_up(column, failed, kept, row, lag))

  var pairs = 0, changes = 0, made_up = 0
  for w, word in column {
    paired = kept[w] & later(kept[w], lag)
    changed = (word ^ later(word, lag)) & paired
    steady = changed & ~(failed[w] ^ later(failed[w], lag))
    proof matrix.ones_of_word(paired, 64 * w, row => is_paired(kept, row, lag))
    proof matrix.ones_of_word(changed, 64 * w, row => is_change(column, kept, row, lag))
    proof matrix.ones_of_word(steady, 64 * w, row => is_made_up(column, failed, kept, row, lag))
    pairs += paired.count_ones()
    changes += changed.count_ones()
    made_up += steady.count_ones()
  }

  Watch { pairs, changes, made_up }
}

// Moves each row's bit to the row `lag` before it.
inline fn later(word: u64, lag: Int) -> u64 {
  require 1 <= lag <= longest_lag
  claim every k in 0..64 { has_bit(result, k) == has_bit(word, k + lag) }

  word >> lag
}
