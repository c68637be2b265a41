// A receiver with no signal writes all zeros or all ones. A sync word has both, so where the frame
// has one, a run of equal bits that's two frames long can only be such a silence.
import ./bits { Bits }
import ./frames { Framing, Run, Stretch, Width }
import ./matrix { Matrix }

// The frames that are left out, because they have a bit in a silence.
pub data Silence {
  gaps: List<Stretch> = [],  // In rising order, and apart.
}

// Takes it that the frame has a sync word. A silence may cross from one side of the split to the
// other, so this needs the whole recording.
pub fn find(recording: Bits, framing: Framing) -> Silence {
  var gaps = List<Stretch>()
  for run in long_runs(recording, Stretch { start: 0, end: recording.size }, framing.width) {
    gap = run.widened(framing, recording.size)
    if edit gaps.last() is some(previous) and gap.start <= previous.end {
      previous.end = gap.end
    } else {
      gaps.push(gap)
    }
  }

  Silence { gaps }
}

// Whether any bit of the stretch is in a silence. It looks no further than two frames outside it.
pub fn touches(recording: Bits, stretch: Stretch, width: Width) -> Bool {
  // A run that lies wholly in a margin is too short.
  margin = 2 * width - 1
  window = Stretch {
    start: max(stretch.start - margin, 0),
    end: min(stretch.end + margin, recording.size),
  }

  not long_runs(recording, window, width).is_empty()
}

// Returns the runs of equal bits that have at least two frames' worth in the window.
fn long_runs(recording: Bits, window: Stretch, width: Width) -> List<Stretch> {
  shortest = 2 * width
  probe_size = min(width, 64)
  probe_mask = u64.max_value() >> (64 - probe_size)
  stride = shortest - probe_size + 1

  // The next such run either covers the probe that begins at this bit, or begins after it.
  var runs = List<Stretch>(), at = window.start + stride - 1
  while at + probe_size <= window.end {
    probe = recording.word_at(at) & probe_mask
    if probe != 0 and probe != probe_mask {
      at += stride
      continue
    }

    start = recording.run_start(at, window.start)
    end = recording.run_end(at, window.end)
    if end - start >= shortest { runs.push(Stretch { start, end }) }
    at = end + stride - 1
  }

  runs
}

pub fn Silence.is_empty(self) -> Bool { @gaps.is_empty() }

pub fn Silence.frame_count(self, framing: Framing) -> Int {
  @gaps.sum(gap => gap.frames(framing, framing.width).count)
}

// Folds the frames into a row each, and leaves out those with a bit in a gap.
pub fn Silence.fold(self, bits: Bits, batch: Run) -> Matrix {
  var rows = matrix.fold(bits, batch.starts(), batch.width)
  for gap in @overlapping(batch.first, batch.first + batch.count * batch.width) {
    first = max(gap.start - batch.first, 0) / batch.width
    end = min((gap.end - batch.first).ceil_div(batch.width), batch.count)
    for row in first..end { rows.leave_out(row) }
  }

  rows
}

// Returns the parts of the stretch that are in no gap.
pub fn Silence.cut(self, stretch: Stretch) -> List<Stretch> {
  var parts = List<Stretch>(), start = stretch.start
  for gap in @overlapping(stretch.start, stretch.end) {
    if start < gap.start { parts.push(Stretch { start, end: gap.start }) }
    start = gap.end
  }

  if start < stretch.end { parts.push(Stretch { start, end: stretch.end }) }
  parts
}

fn Silence.overlapping(self, start: Int, end: Int) -> [Stretch] {
  later = @gaps[@gaps.partition_point(gap => gap.end <= start)..]
  later[..later.partition_point(gap => gap.start < end)]
}
