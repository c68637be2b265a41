// Where the frames of a recording lie.
part proofs/frames

// The limit is only there to rule out overflow. A search of such a width would never finish.
pub type Width = Int where 1 <= it <= 1 << 24

// Frames begin at bit `offset` of the recording, and every `width` bits after that.
pub data Framing { width: Width, offset: Size } where offset < width

// Whether a frame begins at this bit, and a recording of `size` bits has all of it.
pub spec fn Framing.has_frame_at(self, start: Int, size: Int) -> Bool {
  0 <= start <= size - @width and start % @width == @offset
}

// The bits from `start` up to `end`.
pub data Stretch { start: Size, end: Size } where start <= end

pub fn Stretch.size(self) -> Size { @end - @start }

pub fn Stretch.holds(self, part: Stretch) -> Bool { @start <= part.start and part.end <= @end }

pub spec fn Stretch.overlaps(self, start: Int, end: Int) -> Bool { @start < end and start < @end }

pub spec fn are_in_order(stretches: [Stretch]) -> Bool {
  every j in 0..stretches.size {
    every i in 0..j { stretches[i].end <= stretches[j].start }
  }
}

// Returns those of the stretches that have a bit from `start` up to `end`.
pub fn overlapping(stretches: [Stretch], start: Int, end: Int) -> [Stretch] {
  proved require are_in_order(stretches)
  claim every one in result { stretches.has(one) }
  claim every one in stretches {
    if one.overlaps(start, end) { result.has(one) }
  }

  later = stretches[stretches.partition_point(one => one.end <= start)..]
  later[..later.partition_point(one => one.start < end)]
}

// Returns the bits that are in both, which may be none.
pub fn Stretch.clipped_to(self, other: Stretch) -> Stretch {
  start = max(@start, other.start)
  Stretch { start, end: max(min(@end, other.end), start) }
}

// A span is a stretch in which frames keep their step: a lock, what lies between spells of static,
// or a whole recording. The offset counts from the span's first bit, and this makes it count from
// the recording's.
pub fn Framing.in_span(self, span: Stretch) -> Framing {
  Framing { width: @width, offset: (span.start + @offset) % @width }
}

// Whether a frame begins at this bit, and the span has all of it.
pub spec fn Framing.has_frame_in(self, span: Stretch, start: Int) -> Bool {
  span.start <= start and @in_span(span).has_frame_at(start, span.end)
}

// Consecutive frames, of which the first begins at bit `first`.
pub data Run { first: Int, count: Int, width: Width }

// Returns the frames whose first `reach` bits are all in the stretch.
pub fn Stretch.frames(self, framing: Framing, reach: Size) -> Run {
  claim result.width == framing.width and result.count >= 0
  claim result.first % framing.width == framing.offset

  // No frame reaches outside the stretch.
  claim result.first >= @start
  claim if result.count > 0 {
    result.first + (result.count - 1) * framing.width + reach <= @end
  }

  // The frames before and after would, so none is left out.
  claim result.first - framing.width < @start
  claim result.first + result.count * framing.width + reach > @end

  first = framing.offset + (@start - framing.offset).ceil_div(framing.width) * framing.width
  room = @end - reach - first
  Run { first, count: if room < 0 { 0 } else { room / framing.width + 1 }, width: framing.width }
}

// Widens a stretch to the frames that have a bit in it, as far as a recording of `size` bits goes.
pub fn Stretch.widened(self, framing: Framing, size: Size) -> Stretch {
  require @start < @end <= size
  claim result.start <= @start and @end <= result.end <= size

  // It ends where a frame or the recording does, so it holds all of each such frame.
  claim result.start == 0 or (result.start - framing.offset) % framing.width == 0
  claim result.end == size or (result.end - framing.offset) % framing.width == 0

  // It holds no other frame.
  claim @start - result.start < framing.width and result.end - @end < framing.width
  claim every start in 0..size {
    if framing.has_frame_at(start, size) {
      result.overlaps(start, start + framing.width) == @overlaps(start, start + framing.width)
    }
  }

  Stretch {
    start: max(@start - (@start - framing.offset).floor_mod(framing.width), 0),
    end: min(@end + (framing.offset - @end).floor_mod(framing.width), size),
  }
}

// Where one of the frames begins.
pub spec fn Run.start_of(self, row: Int) -> Int { @first + row * @width }

pub spec fn Run.end(self) -> Int { @start_of(@count) }

// Whether the runs have each frame that `is_wanted` exactly once, in order, and no other.
pub spec fn are_just(runs: [Run], framing: Framing, size: Int, is_wanted: fn(Int) -> Bool) -> Bool {
  (every run in runs {
    run.width == framing.width
      and run.count > 0
      and run.first >= 0
      and run.end() <= size
      and run.first % framing.width == framing.offset
  })
    and (every j in 0..runs.size {
      every i in 0..j { runs[i].end() <= runs[j].first }
    })
    and every start in 0..size {
      if start % framing.width == framing.offset {
        is_wanted(start) == any run in runs { run.first <= start < run.end() }
      }
    }
}

pub fn Run.starts(self) -> List<Int> { List.filled_by(@count, index => @first + index * @width) }

// Returns up to `count` of the frames, after the first `skipped`.
pub fn Run.part(self, skipped: Int, count: Int) -> Run {
  Run { first: @first + skipped * @width, count: min(count, @count - skipped), width: @width }
}

// Cuts the run into pieces that each fold into a matrix that's small enough to stay in the cache.
pub fn Run.batches(self) -> List<Run> {
  require @first >= 0
  claim every batch in result {
    batch.width == @width
      and batch.count > 0
      and @first <= batch.first
      and batch.end() <= @end()
      and batch.first % @width == @first % @width
  }

  claim every j in 0..result.size {
    every i in 0..j { result[i].end() <= result[j].first }
  }

  claim every at in @first..@end() {
    any batch in result { batch.first <= at < batch.end() }
  }

  size = 4096
  all = List.filled_by(@count.ceil_div(size), index => @part(index * size, size))
  prove every at in @first..@end() {
    index = (at - @first) / @width / size
    0 <= index < all.size and all[index].first <= at < all[index].end()
  }

  all
}
