// Static counts as noise, but it's no place to hunt. One frame of it can spoil a whole sample, and
// it makes a sync word's bits look like rare flags. This finds it by what it does to that word.
import ./constants { Constants, shortest_sync }
import ./dropout
import ./frames { Stretch, Width }
import ./hunt { Hunt }
import ./matrix { Matrix }
import ./noise
import ./pool { Pool, most_turns }
import ./split { Share }

// The word's bits lapse in at most one of this many frames, which allows for two fifths static.
const frames_per_lapse = 5

// This many of the word's bits are enough to tell by.
const most_watched = 16

// A row is garbled if more than one in this many of them change. Static changes half.
const bits_per_change = 5

// A spell has this many garbled rows in a window. A burst or a dropout only makes two or three.
const window_size = 8
const fewest_garbled = 6

// More spells than this may be a wider frame's data, as it passes through the sync word's place.
const most_spells = 16

// A lively bit changes in at least one of this many rows.
const rows_per_change = 8

// This many samples show a code in frames that were taken for static.
const samples_of_static = 16

// This many frames of static show no sync word by chance.
const frames_per_turn = 16

// Returns a pool of the share's frames that has no static. It also has the rows that begin at
// `wanted`.
pub fn clear_pool(share: Share, width: Width, wanted: [Int]) -> Pool {
  starts = pool.sample_starts(share, width)
  sample_size = starts.size
  whole = Pool(share, width, joined(starts, wanted))
  sampled = whole.starts[..sample_size]
  clear = without_spells(share, width, sampled, whole.rows) else return whole
  if has_signal_outside(clear, width, sampled) { return whole }

  Pool { ..Pool(clear, width, joined(pool.sample_starts(clear, width), wanted)), clear }
}

fn joined(take starts: List<Int>, more: [Int]) -> List<Int> {
  for start in more { starts.push_unique(start) }
  starts
}

// Returns the share without what looks like static in these rows, which may be in any order. Unlike
// `clear_pool`, this doesn't hunt in the spells, so it may leave out a busy spell of data as well.
pub fn left_out_at_a_glance(share: Share, width: Width, starts: [Int], rows: Matrix) -> Share? {
  if not may_hide_sync_word(rows, width) { return none }
  var in_order = starts.sorted()
  in_order.dedup()
  without_spells(share, width, in_order, matrix.fold(share.bits, in_order, width))
}

// Data that's fixed but for a busy spell looks like a sync word in static. But static has no sync
// word at a multiple of the width, and obeys no equation.
fn has_signal_outside(clear: Share, width: Width, all: [Int]) -> Bool {
  starts = all.filter(start => not clear.has(Stretch { start, end: start + width }))
  for turns in 2..=min(most_turns, starts.size / frames_per_turn) {
    for turn in 0..turns {
      in_turn = starts.filter(start => start / width % turns == turn)
      if in_turn.size < frames_per_turn { continue }
      rows = matrix.fold(clear.bits, in_turn, width)
      if not dropout.suspects(rows, width).is_empty() { return true }
    }
  }

  outside = Pool(clear, width, starts)
  Hunt.blind(outside).run(samples_of_static).crossings().any(count => count > 0)
}

// Whether frames of this width may have a sync word, once their static is left out.
fn may_hide_sync_word(rows: Matrix, width: Width) -> Bool {
  Constants.usual_in(rows, width).steady(frames_per_lapse).has_sync_word()
}

// Returns the share without the spells in which its sync word is garbled, or none if these frames
// show none. `starts` says where the first of the rows begin, in order. A share that isn't steady
// has had its static left out already.
fn without_spells(share: Share, width: Width, starts: [Int], rows: Matrix) -> Share? {
  if not (share.is_steady() and starts.size > window_size and may_hide_sync_word(rows, width)) {
    return none
  }

  count = starts.size - 1
  changes = List.filled_by(width, bit => changes_in(rows.column(bit), count))
  garbled = garbled_rows(changes)
  spells = spells_of(garbled, count)
  if not (stand_out(spells, garbled, count) and are_static(spells, changes, count)) { return none }

  var spans = List<Stretch>(), start = 0
  for spell in spells {
    spans.push(Stretch { start, end: starts[spell.start] })
    start = if spell.end == count { share.bits.size } else { starts[spell.end] }
  }

  share.within(spans + [Stretch { start, end: share.bits.size }])
}

// Marks those of the first `count` rows whose bit differs from the next row's.
fn changes_in(column: [u64], count: Size) -> List<u64> {
  List.filled_by(count.ceil_div(64), w => {
    carried = if w + 1 < column.size { column[w + 1] <<% 63 } else { u64(0) }
    (column[w] ^ ((column[w] >> 1) | carried)) & matrix.row_mask(count, w)
  })
}

// Goes by the frame's quietest bits, since the others may be idle data or flags.
fn garbled_rows(changes: [List<u64>]) -> List<Int> {
  quiet = changes.map(marks => matrix.count_ones(marks)).sorted()[shortest_sync - 1]
  steady = changes.filter(marks => F64(matrix.count_ones(marks)) <= noise.with_luck(F64(quiet)))
  watched = steady.first_items(most_watched)
  var garbled = List<Int>()
  for w in 0..changes[0].size {
    var changed = u64(0)
    for marks in watched { changed |= marks[w] }
    while changed != 0 {
      place = changed.trailing_zeros()
      changed &= changed - 1
      if bits_per_change * watched.count(marks => (marks[w] >> place) & 1 == 1) > watched.size {
        garbled.push(64 * w + place)
      }
    }
  }

  garbled
}

// Returns the rows of each spell, out of `count`.
fn spells_of(garbled: [Int], count: Size) -> List<Stretch> {
  var spells = List<Stretch>()
  for next in fewest_garbled..=garbled.size {
    (first, after) = (garbled[next - fewest_garbled], garbled[next - 1] + 1)
    if after - first > window_size { continue }
    (start, end) = (max(after - window_size, 0), min(first + window_size, count))
    if edit spells.last() is some(last) and last.end >= start {
      last.end = end
    } else {
      spells.push(Stretch { start, end })
    }
  }

  spells
}

// Lopsided data can pass for a sync word, but it's garbled here and there all through.
fn stand_out(spells: [Stretch], garbled: [Int], count: Size) -> Bool {
  if not 1 <= spells.size <= most_spells { return false }
  rest = count - spells.sum(spell => spell.size())
  strays = garbled.count(row => not spells.any(spell => spell.start <= row < spell.end))
  2 * rest >= count and rows_per_change * strays <= rest
}

// Idle data has busy spells too. But static spares no bit, and a signal has some lively ones.
fn are_static(spells: [Stretch], changes: [List<u64>], count: Size) -> Bool {
  var inside = List.filled(count.ceil_div(64), u64(0))
  for spell in spells {
    for row in spell.start..spell.end { inside[row / 64] |= u64(1) << (row % 64) }
  }

  size = matrix.count_ones(inside)
  var has_signal = false
  for marks in changes {
    within = matrix.count_ones(List.filled_by(marks.size, w => marks[w] & inside[w]))
    if noise.with_luck(F64(within)) < F64(size / rows_per_change) { return false }
    if rows_per_change * (matrix.count_ones(marks) - within) > count - size { has_signal = true }
  }

  has_signal
}
