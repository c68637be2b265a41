// What the counts mean, a frame at a time. Only claims use these.
import ./bits { Bits }
import ./equation { Equation }
import ./frames { Framing, Run, Stretch, Width }
import ./silence
import ./split { Share }

// Whether a whole frame begins at this bit, and isn't silent. It takes a sync word to be silent.
pub spec fn is_heard(recording: Bits, framing: Framing, has_sync_word: Bool, start: Int) -> Bool {
  framing.has_frame_at(start, recording.size)
    and not (has_sync_word
      and silence.has_silent_bit(recording, framing.width, start, start + framing.width))
}

// Whether it's one of the frames that a pass count is over.
pub spec fn is_counted(recording: Bits, framing: Framing, has_sync_word: Bool, start: Int) -> Bool {
  is_heard(recording, framing, has_sync_word, start)
    and split.is_on(:held_out, recording.size, start, start + framing.width)
}

pub spec fn counted_frames(recording: Bits, framing: Framing, has_sync_word: Bool) -> Int {
  range_list(0, recording.size).count(start => is_counted(recording, framing, has_sync_word, start))
}

pub spec fn pass_count(
  recording: Bits,
  framing: Framing,
  has_sync_word: Bool,
  equation: Equation,
) -> Int {
  range_list(0, recording.size).count(start => {
    is_counted(recording, framing, has_sync_word, start) and equation.holds_at(recording, start)
  })
}

// Whether one of the lock's frames begins at this bit, and isn't silent.
pub spec fn is_heard_in(recording: Bits, lock: Stretch, width: Width, start: Int) -> Bool {
  lock.start <= start <= lock.end - width
    and start % width == lock.start % width
    and not silence.has_silent_bit(recording, width, start, start + width)
}

pub spec fn is_counted_in(recording: Bits, lock: Stretch, width: Width, start: Int) -> Bool {
  is_heard_in(recording, lock, width, start)
    and split.is_on(:held_out, recording.size, start, start + width)
}

pub spec fn counted_frames_in(recording: Bits, lock: Stretch, width: Width) -> Int {
  range_list(0, recording.size).count(start => is_counted_in(recording, lock, width, start))
}

// Silence is looked for in the recording as it's given, and equations are tried on it upright.
pub spec fn pass_count_in(
  recording: Bits,
  upright: Bits,
  lock: Stretch,
  width: Width,
  equation: Equation,
) -> Int {
  range_list(0, recording.size).count(start => {
    is_counted_in(recording, lock, width, start) and equation.holds_at(upright, start)
  })
}

// The rest are about one batch of a share's frames.
pub spec fn frames(share: Share, batch: Run) -> Int {
  range_list(0, batch.count).count(row => share.silence.keeps(batch, row))
}

pub spec fn passes(share: Share, batch: Run, equation: Equation) -> Int {
  range_list(0, batch.count).count(row => {
    share.silence.keeps(batch, row) and equation.holds_at(share.bits, batch.start_of(row))
  })
}

// A frame is paired with the one `lag` later if both are kept, and are in the same group of 64.
pub spec fn is_paired(share: Share, batch: Run, row: Int, lag: Int) -> Bool {
  row % 64 + lag < 64 and share.silence.keeps(batch, row) and share.silence.keeps(batch, row + lag)
}

pub spec fn is_change(share: Share, batch: Run, row: Int, lag: Int, bit: Int) -> Bool {
  is_paired(share, batch, row, lag)
    and share.bits.bit(batch.start_of(row) + bit) != share.bits.bit(batch.start_of(row + lag) + bit)
}

// The bit changes, and the equation's sum doesn't.
pub spec fn is_made_up(
  share: Share,
  batch: Run,
  row: Int,
  lag: Int,
  bit: Int,
  equation: Equation,
) -> Bool {
  is_change(share, batch, row, lag, bit)
    and equation.holds_at(share.bits, batch.start_of(row))
      == equation.holds_at(share.bits, batch.start_of(row + lag))
}

pub spec fn pairs(share: Share, batch: Run, lag: Int) -> Int {
  range_list(0, batch.count).count(row => is_paired(share, batch, row, lag))
}

pub spec fn changes(share: Share, batch: Run, lag: Int, bit: Int) -> Int {
  range_list(0, batch.count).count(row => is_change(share, batch, row, lag, bit))
}

pub spec fn made_up(share: Share, batch: Run, lag: Int, bit: Int, equation: Equation) -> Int {
  range_list(0, batch.count).count(row => is_made_up(share, batch, row, lag, bit, equation))
}
