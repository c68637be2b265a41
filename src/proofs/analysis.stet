// Why the counts on the held-out share are those of the recording.
part of analysis

proof fn counts_are_exact(
  one: Checked,
  recording: Bits,
  held_out: Share,
  framing: Framing,
  has_sync_word: Bool,
) {
  require is_held_out_of(held_out, recording) and held_out.is_steady()
  require is_silence_of(held_out.silence, recording, framing, has_sync_word)
  require one.is_counted_on(held_out, framing)
  claim is_exact(one, recording, framing, has_sync_word)

  spec size = recording.size
  spec batches = held_out.batches_in(held_out.spans[0], framing)
  prove framing.in_span(held_out.spans[0]) == framing
  prove held_out.all_batches(framing) == batches
  prove every batch in batches {
    every row in 0..batch.count {
      batch.start_of(row) % framing.width == framing.offset
        and split.is_on(:held_out, size, batch.start_of(row), batch.start_of(row) + framing.width)
    }
  }

  prove every batch in batches {
    every row in 0..batch.count {
      held_out.silence.keeps(batch, row)
          == by_hand.is_counted(recording, framing, has_sync_word, batch.start_of(row))
        and one.equation.holds_at(held_out.bits, batch.start_of(row))
          == one.equation.holds_at(recording, batch.start_of(row))
    }
  }

  prove every batch in batches {
    by_hand.frames(held_out, batch) == range_list(0, batch.count)
      .count(row => by_hand.is_counted(recording, framing, has_sync_word, batch.start_of(row)))
  }

  prove every batch in batches {
    by_hand.passes(held_out, batch, one.equation) == range_list(0, batch.count).count(row => {
      by_hand.is_counted(recording, framing, has_sync_word, batch.start_of(row))
        and one.equation.holds_at(recording, batch.start_of(row))
    })
  }

  frames.count_by_runs(
    batches,
    framing,
    size,
    start => split.is_on(:held_out, size, start, start + framing.width),
    start => by_hand.is_counted(recording, framing, has_sync_word, start),
  )
  frames.count_by_runs(
    batches,
    framing,
    size,
    start => split.is_on(:held_out, size, start, start + framing.width),
    start => by_hand.is_counted(recording, framing, has_sync_word, start)
      and one.equation.holds_at(recording, start),
  )
  prove by_hand.counted_frames(recording, framing, has_sync_word) == batches.sum(
    run => range_list(0, run.count)
      .count(row => by_hand.is_counted(recording, framing, has_sync_word, run.start_of(row)))
  )
  prove by_hand.counted_frames(recording, framing, has_sync_word)
    == batches.sum(batch => by_hand.frames(held_out, batch))
  prove by_hand.pass_count(recording, framing, has_sync_word, one.equation)
    == batches.sum(batch => by_hand.passes(held_out, batch, one.equation))
  prove one.tally.frames == batches.sum(batch => by_hand.frames(held_out, batch))
}

proof fn all_are_exact(outcome: Verdict, recording: Bits, held_out: Share, has_sync_word: Bool) {
  require is_held_out_of(held_out, recording) and held_out.is_steady()
  require if outcome is :framed(frame) {
    is_silence_of(held_out.silence, recording, frame.framing, has_sync_word)
      and every one in frame.parity + frame.padding { one.is_counted_on(held_out, frame.framing) }
  }

  claim if outcome is :framed(frame) {
    every one in frame.parity + frame.padding {
      is_exact(one, recording, frame.framing, has_sync_word)
    }
  }

  if outcome is :framed(frame) {
    prove every one in frame.parity + frame.padding {
      is_exact(one, recording, frame.framing, has_sync_word)
    } by {
      counts_are_exact(one, recording, held_out, frame.framing, has_sync_word)
    }
  }
}

proof fn lock_is_counted(
  equation: Equation,
  recording: Bits,
  upright: Bits,
  held_out: Share,
  span: Stretch,
  framing: Framing,
) {
  require upright.size == recording.size and is_held_out_of(held_out, upright)
  require held_out.silence.is_exact_in(recording, span, framing.width)
  require equation.fits_in(framing.width) and framing.offset == span.start % framing.width

  spec batches = held_out.batches_in(span, framing)
  spec width = framing.width
  claim batches.sum(batch => by_hand.frames(held_out, batch))
    == by_hand.counted_frames_in(recording, span, width)
  claim batches.sum(batch => by_hand.passes(held_out, batch, equation))
    == by_hand.pass_count_in(recording, upright, span, width, equation)

  prove every batch in batches {
    every row in 0..batch.count {
      batch.start_of(row) % width == framing.offset
        and held_out.has_in(span, batch.start_of(row), batch.start_of(row) + width)
    }
  }

  prove every batch in batches {
    every row in 0..batch.count {
      held_out.silence.keeps(batch, row)
          == by_hand.is_counted_in(recording, span, width, batch.start_of(row))
        and equation.holds_at(held_out.bits, batch.start_of(row))
          == equation.holds_at(upright, batch.start_of(row))
    }
  }

  prove every batch in batches {
    by_hand.frames(held_out, batch) == range_list(0, batch.count)
      .count(row => by_hand.is_counted_in(recording, span, width, batch.start_of(row)))
  }

  prove every batch in batches {
    by_hand.passes(held_out, batch, equation) == range_list(0, batch.count).count(row => {
      by_hand.is_counted_in(recording, span, width, batch.start_of(row))
        and equation.holds_at(upright, batch.start_of(row))
    })
  }

  frames.count_by_runs(
    batches,
    framing,
    recording.size,
    start => held_out.has_in(span, start, start + width),
    start => by_hand.is_counted_in(recording, span, width, start),
  )
  frames.count_by_runs(
    batches,
    framing,
    recording.size,
    start => held_out.has_in(span, start, start + width),
    start => by_hand.is_counted_in(recording, span, width, start)
      and equation.holds_at(upright, start),
  )
}

proof fn counts_are_exact_in(
  one: Checked,
  recording: Bits,
  upright: Bits,
  held_out: Share,
  framing: Framing,
) {
  require upright.size == recording.size and is_held_out_of(held_out, upright)
  require every span in held_out.spans {
    held_out.silence.is_exact_in(recording, span, framing.width)
  }

  require framing.offset == 0 and one.is_counted_on(held_out, framing)
  claim is_exact_in(one, recording, upright, held_out.spans, framing.width)

  prove every span in held_out.spans {
    batches = held_out.batches_in(span, framing.in_span(span))
    batches.sum(batch => by_hand.frames(held_out, batch))
        == by_hand.counted_frames_in(recording, span, framing.width)
      and batches.sum(batch => by_hand.passes(held_out, batch, one.equation))
        == by_hand.pass_count_in(recording, upright, span, framing.width, one.equation)
  } by {
    lock_is_counted(one.equation, recording, upright, held_out, span, framing.in_span(span))
  }

  sum_by_spans(
    held_out,
    framing,
    held_out.spans,
    batch => by_hand.frames(held_out, batch),
    span => by_hand.counted_frames_in(recording, span, framing.width),
  )
  sum_by_spans(
    held_out,
    framing,
    held_out.spans,
    batch => by_hand.passes(held_out, batch, one.equation),
    span => by_hand.pass_count_in(recording, upright, span, framing.width, one.equation),
  )
}

proof fn sum_by_spans(
  share: Share,
  framing: Framing,
  spans: [Stretch],
  in_batch: fn(Run) -> Int,
  in_span: fn(Stretch) -> Int,
) {
  require every span in spans {
    share.batches_in(span, framing.in_span(span)).sum(in_batch) == in_span(span)
  }

  claim spans.flat_map(span => share.batches_in(span, framing.in_span(span))).sum(in_batch)
    == spans.sum(in_span)

  if not spans.is_empty() {
    sum_by_spans(share, framing, spans[..spans.size - 1], in_batch, in_span)
  }
}

proof fn all_are_exact_in(
  outcome: Verdict,
  recording: Bits,
  upright: Bits,
  held_out: Share,
  framing: Framing,
) {
  require upright.size == recording.size and is_held_out_of(held_out, upright)
  require every span in held_out.spans {
    held_out.silence.is_exact_in(recording, span, framing.width)
  }

  require framing.offset == 0
  require if outcome is :framed(frame) {
    every one in frame.parity + frame.padding { one.is_counted_on(held_out, framing) }
  }

  claim if outcome is :framed(frame) {
    every one in frame.parity + frame.padding {
      is_exact_in(one, recording, upright, held_out.spans, framing.width)
    }
  }

  if outcome is :framed(frame) {
    prove every one in frame.parity + frame.padding {
      is_exact_in(one, recording, upright, held_out.spans, framing.width)
    } by {
      counts_are_exact_in(one, recording, upright, held_out, framing)
    }
  }
}
