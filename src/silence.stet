// A receiver with no signal writes all zeros or all ones. A sync word has both, so where the frame
// has one, a run of equal bits that's two frames long can only be such a silence.
import ./bits { Bits }
import ./frames { Framing, Run, Stretch, Width }
import ./matrix { Matrix }

// Whether any bit from `start` up to `end` is in a run of equal bits that's two frames long.
pub spec fn has_silent_bit(recording: Bits, width: Int, start: Int, end: Int) -> Bool {
  any first in start - 2 * width + 1..end { recording.is_run(first, first + 2 * width) }
}

// The frames that are left out, because they have a bit in a silence.
pub type Silence { pub readonly gaps: List<Stretch> }
  claim are_in_order(@gaps)

spec fn are_in_order(stretches: [Stretch]) -> Bool {
  (every stretch in stretches { stretch.start < stretch.end }) and frames.are_in_order(stretches)
}

// It leaves nothing out.
pub fn Silence.new() -> Silence { Silence { gaps: [] } }

pub spec fn Silence.leaves_out(self, start: Int, end: Int) -> Bool {
  any gap in @gaps { gap.overlaps(start, end) }
}

// Whether just the frames with a bit in a silence are left out.
pub spec fn Silence.is_exact(self, recording: Bits, framing: Framing) -> Bool {
  every start in 0..recording.size {
    if framing.has_frame_at(start, recording.size) {
      @leaves_out(start, start + framing.width)
        == has_silent_bit(recording, framing.width, start, start + framing.width)
    }
  }
}

// Takes it that the frame has a sync word. A silence may cross from one side of the split to the
// other, so this needs the whole recording.
pub fn find(recording: Bits, framing: Framing) -> Silence {
  claim result.is_exact(recording, framing)

  runs = long_runs(recording, Stretch { start: 0, end: recording.size }, framing.width)
  var gaps = List<Stretch>()
  for index, run in runs {
    invariant if gaps.last() is some(last) {
      last.start <= runs[index - 1].widened(framing, recording.size).start
        and last.end == runs[index - 1].widened(framing, recording.size).end
    }

    invariant every start in 0..recording.size {
      if framing.has_frame_at(start, recording.size) {
        (any gap in gaps { gap.overlaps(start, start + framing.width) })
          == any done in runs[..index] { done.overlaps(start, start + framing.width) }
      }
    }

    gap = run.widened(framing, recording.size)
    if edit gaps.last() is some(previous) and gap.start <= previous.end {
      previous.end = gap.end
    } else {
      gaps.push(gap)
    }
  }

  Silence { gaps }
}

// The same for the frames of these locks. Each gap is one frame.
pub fn find_in(recording: Bits, locks: [Stretch], width: Width) -> Silence {
  proved require frames.are_in_order(locks)
  claim every lock in locks { result.is_exact_in(recording, lock, width) }

  var gaps = List<Stretch>()
  for index, lock in locks {
    invariant every gap in gaps { index > 0 and gap.end <= locks[index - 1].end }

    gaps.append(silent_frames(recording, lock, width))
  }

  Silence { gaps }
}

fn silent_frames(recording: Bits, lock: Stretch, width: Width) -> List<Stretch> {
  claim are_in_order(result) and every gap in result { lock.holds(gap) }
  claim are_exact_in(result, recording, lock, width)

  var gaps = List<Stretch>(), start = lock.start
  while start + width <= lock.end {
    invariant lock.start <= start <= lock.end and start % width == lock.start % width
    invariant are_in_order(gaps)
      and every gap in gaps { lock.start <= gap.start and gap.end <= start }
    invariant are_exact_in(gaps, recording, Stretch { start: lock.start, end: start }, width)

    frame = Stretch { start, end: start + width }
    if touches(recording, frame, width) { gaps.push(frame) }
    start = frame.end
  }

  gaps
}

// Whether just those of the lock's frames that have a bit in a silence are left out.
pub spec fn Silence.is_exact_in(self, recording: Bits, lock: Stretch, width: Width) -> Bool {
  are_exact_in(@gaps, recording, lock, width)
}

spec fn are_exact_in(gaps: [Stretch], recording: Bits, lock: Stretch, width: Width) -> Bool {
  every start in lock.start..lock.end - width + 1 {
    if start % width == lock.start % width {
      (any gap in gaps { gap.overlaps(start, start + width) })
        == has_silent_bit(recording, width, start, start + width)
    }
  }
}

// Whether any bit of the stretch is in a silence. It looks no further than two frames outside it.
pub fn touches(recording: Bits, stretch: Stretch, width: Width) -> Bool {
  claim result == has_silent_bit(recording, width, stretch.start, stretch.end)

  // A run that lies wholly in a margin is too short.
  margin = 2 * width - 1
  window = Stretch {
    start: max(stretch.start - margin, 0),
    end: min(stretch.end + margin, recording.size),
  }

  not long_runs(recording, window, width).is_empty()
}

// Returns the runs of equal bits that have at least two frames' worth in the window.
fn long_runs(recording: Bits, window: Stretch, width: Width) -> List<Stretch> {
  require window.end <= recording.size
  claim are_in_order(result)
  claim every run in result {
    window.start <= run.start
      and run.start + 2 * width <= run.end <= window.end
      and recording.is_run(run.start, run.end)
  }

  claim every first in window.start..window.end - 2 * width + 1 {
    if recording.is_run(first, first + 2 * width) {
      any run in result { run.start <= first and first + 2 * width <= run.end }
    }
  }

  shortest = 2 * width
  probe_size = min(width, 64)
  stride = shortest - probe_size + 1

  // The next such run either covers the probe that begins at this bit, or begins after it.
  var runs = List<Stretch>(), at = window.start + stride - 1
  while at + probe_size <= window.end {
    spec from = at - stride + 1

    invariant every run in runs {
      window.start <= run.start
        and run.start + shortest <= run.end <= min(from, window.end)
        and recording.is_run(run.start, run.end)
        and (run.end == window.end or recording.bit(run.end) != recording.bit(run.end - 1))
    }

    invariant every first in window.start..min(from, window.end - shortest + 1) {
      if recording.is_run(first, first + shortest) {
        any run in runs { run.start <= first and first + shortest <= run.end }
      }
    }

    if not recording.is_steady(at, probe_size) {
      at += stride
      continue
    }

    start = recording.run_start(at, window.start)
    end = recording.run_end(at, window.end)
    if end - start >= shortest { runs.push(Stretch { start, end }) }
    at = end + stride - 1
  }

  runs
}

pub fn Silence.is_empty(self) -> Bool { @gaps.is_empty() }

pub fn Silence.frame_count(self, framing: Framing) -> Int {
  @gaps.sum(gap => gap.frames(framing, framing.width).count)
}

// Whether `rows` has each frame's bits, and keeps just the frames with none in a gap.
pub spec fn Silence.folds_to(self, bits: Bits, batch: Run, rows: Matrix) -> Bool {
  rows.row_count == batch.count
    and rows.column_count == batch.width
    and (every row in 0..batch.count { matrix.is_set(rows.kept, row) == @keeps(batch, row) })
    and every row in 0..batch.count {
      every column in 0..batch.width {
        rows.bit(row, column) == bits.bit(batch.start_of(row) + column)
      }
    }
}

pub spec fn Silence.keeps(self, batch: Run, row: Int) -> Bool {
  0 <= row < batch.count and not @leaves_out(batch.start_of(row), batch.start_of(row) + batch.width)
}

// Folds the frames into a row each, and leaves out those with a bit in a gap.
pub fn Silence.fold(self, bits: Bits, batch: Run) -> Matrix {
  claim @folds_to(bits, batch, result)

  var rows = matrix.fold(bits, batch.starts(), batch.width)
  gaps = frames.overlapping(@gaps, batch.first, batch.first + batch.count * batch.width)
  for index, gap in gaps {
    invariant every row in 0..batch.count {
      matrix.is_set(rows.kept, row) == not any done in gaps[..index] {
        done.overlaps(batch.start_of(row), batch.start_of(row) + batch.width)
      }
    }

    first = max(gap.start - batch.first, 0) / batch.width
    end = min((gap.end - batch.first).ceil_div(batch.width), batch.count)
    prove every row in 0..batch.count {
      (first <= row < end) == gap.overlaps(batch.start_of(row), batch.start_of(row) + batch.width)
    }

    spec before = rows
    for row in first..end {
      invariant every other in 0..batch.count {
        matrix.is_set(rows.kept, other)
          == (matrix.is_set(before.kept, other) and not first <= other < row)
      }

      rows.leave_out(row)
    }
  }

  rows
}

// Returns the parts of the stretch that are in no gap.
pub fn Silence.cut(self, stretch: Stretch) -> List<Stretch> {
  var parts = List<Stretch>(), start = stretch.start
  for gap in frames.overlapping(@gaps, stretch.start, stretch.end) {
    if start < gap.start { parts.push(Stretch { start, end: gap.start }) }
    start = gap.end
  }

  if start < stretch.end { parts.push(Stretch { start, end: stretch.end }) }
  parts
}
