// Why the counts on the held-out share are those of the recording.
part of analysis

proof fn counts_are_exact(
  one: Checked,
  recording: Bits,
  held_out: Share,
  framing: Framing,
  has_sync_word: Bool,
) {
  require is_held_out_of(held_out, recording)
  require is_silence_of(held_out.silence, recording, framing, has_sync_word)
  require one.is_counted_on(held_out, framing)
  claim is_exact(one, recording, framing, has_sync_word)

  spec batches = held_out.batches(framing)
  spec size = recording.size
  prove every batch in batches {
    every row in 0..batch.count {
      batch.start_of(row) % framing.width == framing.offset
        and split.is_on(:held_out, size, batch.start_of(row), batch.start_of(row) + framing.width)
    }
  }

  prove every batch in batches {
    every row in 0..batch.count {
      held_out.silence.keeps(batch, row)
          == by_hand.is_counted(recording, framing, has_sync_word, batch.start_of(row))
        and one.equation.holds_at(held_out.bits, batch.start_of(row))
          == one.equation.holds_at(recording, batch.start_of(row))
    }
  }

  prove every batch in batches {
    by_hand.frames(held_out, batch) == range_list(0, batch.count)
      .count(row => by_hand.is_counted(recording, framing, has_sync_word, batch.start_of(row)))
  }

  prove every batch in batches {
    by_hand.passes(held_out, batch, one.equation) == range_list(0, batch.count).count(row => {
      by_hand.is_counted(recording, framing, has_sync_word, batch.start_of(row))
        and one.equation.holds_at(recording, batch.start_of(row))
    })
  }

  frames.count_by_runs(
    batches,
    framing,
    size,
    start => split.is_on(:held_out, size, start, start + framing.width),
    start => by_hand.is_counted(recording, framing, has_sync_word, start),
  )
  frames.count_by_runs(
    batches,
    framing,
    size,
    start => split.is_on(:held_out, size, start, start + framing.width),
    start => by_hand.is_counted(recording, framing, has_sync_word, start)
      and one.equation.holds_at(recording, start),
  )
  prove by_hand.counted_frames(recording, framing, has_sync_word) == batches.sum(
    run => range_list(0, run.count)
      .count(row => by_hand.is_counted(recording, framing, has_sync_word, run.start_of(row)))
  )
  prove by_hand.counted_frames(recording, framing, has_sync_word)
    == batches.sum(batch => by_hand.frames(held_out, batch))
  prove by_hand.pass_count(recording, framing, has_sync_word, one.equation)
    == batches.sum(batch => by_hand.passes(held_out, batch, one.equation))
  prove one.tally.frames == batches.sum(batch => by_hand.frames(held_out, batch))
}

proof fn all_are_exact(outcome: Verdict, recording: Bits, held_out: Share, has_sync_word: Bool) {
  require is_held_out_of(held_out, recording)
  require if outcome is :framed(frame) {
    is_silence_of(held_out.silence, recording, frame.framing, has_sync_word)
      and every one in frame.parity + frame.padding { one.is_counted_on(held_out, frame.framing) }
  }

  claim if outcome is :framed(frame) {
    every one in frame.parity + frame.padding {
      is_exact(one, recording, frame.framing, has_sync_word)
    }
  }

  if outcome is :framed(frame) {
    prove every one in frame.parity + frame.padding {
      is_exact(one, recording, frame.framing, has_sync_word)
    } by {
      counts_are_exact(one, recording, held_out, frame.framing, has_sync_word)
    }
  }
}
