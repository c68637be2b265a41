// Divides a recording into the bits that are searched and those that are held out to test what's
// found. It's cut into stretches that take turns, and not into halves, so that both sides see the
// whole range of anything that changes slowly, such as the high bits of a counter.
import ./bits { Bits }
import ./frames { Framing, Run, Stretch }
import ./silence { Silence }

// It's odd so that the stretches don't keep step with a counter in a recording of 2^n frames.
pub const stretch_count = 15

pub type Side = searched | held_out

// One side of a recording. The other side's bits are erased, so its user can't learn from them.
pub type Share {
  pub readonly bits: Frozen<Bits>,
  pub readonly side: Side,
  pub readonly silence: Silence,
  pub readonly spans: List<Stretch>,  // Its frames lie in these, and keep their step within each.
  stretches: List<Stretch>,
}
  claim frames.are_in_order(@spans)
  claim @stretches == stretches(@bits.size, @side)
  claim every at in 0..@bits.size { side_of(@bits.size, at) == @side or not @bits.bit(at) }

// The 2nd, 4th and so on of 15 stretches are held out.
pub spec fn side_of(size: Int, at: Int) -> Side {
  if at / max((size + 14) / 15, 1) % 2 == 0 { :searched } else { :held_out }
}

// Whether a recording of `size` bits has all of these, on this side.
pub spec fn is_on(side: Side, size: Int, start: Int, end: Int) -> Bool {
  0 <= start and end <= size and every at in start..end { side_of(size, at) == side }
}

pub fn share(recording: Bits, side: Side) -> Share {
  claim result.side == side and result.bits.size == recording.size and result.silence.is_empty()
  claim result.is_steady()
  claim every at in 0..recording.size {
    result.bits.bit(at) == (recording.bit(at) and side_of(recording.size, at) == side)
  }

  var bits = copy recording
  step = stretch_size(recording.size)
  for index in 0..stretch_count {
    invariant every at in 0..recording.size {
      bits.bit(at)
        == (recording.bit(at) and (at >= index * step or side_of(recording.size, at) == side))
    }

    stretch = nth_stretch(recording.size, index)
    if (index % 2 == 0) != (side is :searched) { bits.clear(stretch.start, stretch.end) }
  }

  Share {
    bits: Frozen.of(bits),
    side,
    silence: Silence(),
    spans: [Stretch { start: 0, end: recording.size }],
    stretches: stretches(recording.size, side),
  }
}

pub fn Share.without(self, silence: Silence) -> Share { Share { ..self, silence } }

// Keeps just the frames in these spans, which may be locks, the sure parts of locks, or what lies
// between spells of static. A framing's offset then counts from the start of each.
pub fn Share.within(self, spans: [Stretch]) -> Share {
  require every at in 1..spans.size { spans[at - 1].end <= spans[at].start }

  Share { ..self, spans }
}

// Whether the whole recording is one span, with nothing cut out for locks or static.
pub fn Share.is_steady(self) -> Bool { @spans == [Stretch { start: 0, end: @bits.size }] }

pub fn Share.has_gaps(self) -> Bool { not (@is_steady() and @silence.is_empty()) }

// Whether all of these bits are on this side, in one span, and in no gap.
pub fn Share.has(self, part: Stretch) -> Bool {
  @stretches.any(stretch => stretch.holds(part))
    and frames.overlapping(@spans, part.start, part.end).any(span => span.holds(part))
    and @silence.cut(part) == [part]
}

// Returns the frames whose first `reach` bits are all on this side, in one span, and in no gap.
pub fn Share.frames(self, framing: Framing, reach: Size) -> List<Run> {
  @stretches.flat_map(stretch => @frames_of(stretch, framing, reach))
}

fn Share.frames_of(self, stretch: Stretch, framing: Framing, reach: Size) -> List<Run> {
  frames.overlapping(@spans, stretch.start, stretch.end).flat_map(span => {
    @silence.cut(stretch.clipped_to(span)).map(part => part.frames(framing.in_span(span), reach))
  })
}

pub fn Share.frame_count(self, framing: Framing, reach: Size) -> Int {
  @frames(framing, reach).sum(run => run.count)
}

// Returns where some of those frames begin. `pick` gets the number of them in each stretch, and
// returns the indexes to take, in order. Gaps don't count, or many would make for a huge sample.
pub fn Share.sample(self, framing: Framing, reach: Size, pick: fn(Int) -> List<Int>) -> List<Int> {
  var starts = List<Int>()
  for stretch in @stretches {
    runs = @frames_of(stretch, framing, reach)
    var at = 0, passed = 0
    for index in pick(runs.sum(run => run.count)) {
      while index >= passed + runs[at].count {
        passed += runs[at].count
        at += 1
      }

      starts.push(runs[at].first + (index - passed) * framing.width)
    }
  }

  starts
}

// Returns all of this side's whole frames, silent or not, for `Silence.fold` to fold.
pub fn Share.batches(self, framing: Framing) -> List<Run> {
  claim result == @all_batches(framing)

  @spans.flat_map(span => @batches_in(span, framing.in_span(span)))
}

// The same for claims, whose lists can't fill up.
pub spec fn Share.all_batches(self, framing: Framing) -> [Run] {
  @spans.flat_map(span => @batches_in(span, framing.in_span(span)))
}

// Whether the span has all of these bits, on this side.
pub spec fn Share.has_in(self, span: Stretch, start: Int, end: Int) -> Bool {
  span.start <= start and end <= span.end and is_on(@side, @bits.size, start, end)
}

pub fn Share.batches_in(self, span: Stretch, framing: Framing) -> List<Run> {
  claim frames.are_just(
    result,
    framing,
    @bits.size,
    start => @has_in(span, start, start + framing.width),
  )

  var all = List<Run>()
  for index, stretch in @stretches {
    spec done = if index == 0 { 0 } else { @stretches[index - 1].end }

    invariant all.size <= index << 44  // So the list never fills up, and claims can call this.
    invariant frames.are_just(
      all,
      framing,
      done,
      start => @has_in(span, start, start + framing.width),
    )

    part = stretch.clipped_to(span)
    run = part.frames(framing, framing.width)
    proof sides_take_turns(@bits.size, @side, index)
    prove every start in done..stretch.end {
      is_on(@side, @bits.size, start, start + framing.width)
        == (stretch.start <= start <= stretch.end - framing.width)
    }

    prove every start in done..stretch.end {
      if start % framing.width == framing.offset {
        (part.start <= start <= part.end - framing.width) == (run.first <= start < run.end())
      }
    }

    all.append(run.batches())
  }

  all
}

// The number of bits in each stretch, except that the end of the recording may cut some short.
pub fn stretch_size(size: Size) -> Size { size.ceil_div(stretch_count) }

fn stretches(size: Size, side: Side) -> List<Stretch> {
  first = if side is :searched { 0 } else { 1 }
  List.filled_by((stretch_count - first).ceil_div(2), turn => nth_stretch(size, first + 2 * turn))
}

fn nth_stretch(size: Size, index: Int) -> Stretch {
  require 0 <= index < stretch_count
  claim every at in result.start..result.end {
    (side_of(size, at) is :searched) == (index % 2 == 0)
  }

  step = stretch_size(size)
  Stretch { start: min(index * step, size), end: min((index + 1) * step, size) }
}

// No bit lies in both a searched stretch and a held-out one.
pub proof fn sides_never_overlap(size: Size) {
  claim every a in stretches(size, :searched) {
    every b in stretches(size, :held_out) { a.end <= b.start or b.end <= a.start }
  }
}

// Each of a side's stretches has the other side's bits before and after it.
proof fn sides_take_turns(size: Size, side: Side, index: Int) {
  require 0 <= index < stretches(size, side).size

  spec stretch = stretches(size, side)[index]
  spec previous_end = if index == 0 { 0 } else { stretches(size, side)[index - 1].end }
  claim previous_end <= stretch.start and is_on(side, size, stretch.start, stretch.end)
  claim every at in previous_end..stretch.start { side_of(size, at) != side }
  claim stretch.end == size or side_of(size, stretch.end) != side
}
