// Words an analysis for the terminal.
import ./analysis { Analysis }
import ./code { Codeword }
import ./lock { Locks }
import ./mend { Repairs }
import ./split
import ./verdict { Checked, Frame }

const errors_shown = 3

pub fn describe(found: Analysis) -> Text {
  var out = field("Recording", found.size.with_noun("bit", "bits"))
  if found.widths.is_empty() {
    return out + "\nNo code found. The recording is too short to search.\n"
  }

  stretch = split.stretch_size(found.size)
  out += field("Widths", "{ranges(found.widths)}")
  out += field(
    "Held out",
    "bits {stretch}-{2 * stretch - 1}, and every second stretch of {stretch} after them",
  )
  if found.following is :no_lock { out += field("Lock", "none") }
  if found.following is :locked(locks) {
    describe_locked_frame(locks, found.size, edit out)
  } else if found.verdict is :framed(frame) {
    describe_frame(frame, edit out)
  }

  if found.verdict is :framed(frame) { describe_code(frame, edit out) }
  if found.silent_frames > 0 {
    out += field("Silence", "{found.silent_frames.with_noun("frame", "frames")} left out")
  }

  if found.following is :locked(locks) { list_locks(locks, edit out) }
  match found.verdict {
    :nothing => out += "\nNo code found. No equation cleared the evidence threshold.\n"
    :unframed => out += """

      No code found. Bits do depend on their neighbors, but at every alignment, and not in blocks.
      That suggests a convolutional code, a test pattern, or a signal that's sampled too often.

      """
    :framed(frame) => describe_equations(frame, edit out)
  }

  if found.verdict.has_code() { describe_repairs(found.repairs, edit out) }
  out
}

fn field(name: Str, value: Str) -> Text { "{name.pad_end(11)}{value}\n" }

fn describe_frame(frame: Frame, edit out: Text) {
  width = frame.framing.width.with_noun("bit", "bits")
  out += field("Frame", "{width}, and the first whole one begins at bit {frame.framing.offset}")
  if frame.offsets.size > 1 {
    out += field("", "(beginning at any of {ranges(frame.offsets)} would fit as well)")
  }
}

fn describe_locked_frame(locks: Locks, size: Size, edit out: Text) {
  inside = locks.all.sum(lock => lock.span.size())
  frames = (inside / locks.width).with_noun("frame", "frames")
  word = locks.word.values().map(value => if value { "1" } else { "0" }).join("")
  outside = (size - inside).with_noun("bit", "bits")
  out += field("Lock", "{frames} on {word}, and {outside} outside them")

  width = locks.width.with_noun("bit", "bits")
  first = locks.all[0].span.start
  out += field("Frame", "{width}, and the first locked one begins at bit {first}")
}

fn list_locks(locks: Locks, edit out: Text) {
  out += "\nLocks\n"
  var previous = locks.all[0].span.start
  for lock in locks.all {
    frames = (lock.span.size() / locks.width).with_noun("frame", "frames")
    out += "    bits {lock.span.start}-{lock.span.end - 1}, {frames}"
    if lock.is_inverted { out += ", inverted" }
    bits = slip(lock.span.start - previous, locks.width)
    if bits != 0 {
      out += if bits > 0 { ", slip +{bits}" } else { ", slip {bits}" }
    }

    out += "\n"
    previous = lock.span.start
  }
}

// The distance, less the nearest whole number of frames. Exactly half a frame is positive.
fn slip(distance: Int, width: Int) -> Int {
  ahead = distance % width
  if 2 * ahead > width { ahead - width } else { ahead }
}

fn describe_code(frame: Frame, edit out: Text) {
  words = frame.codewords()
  if not words.is_empty() {
    out += field("Code", summarize(words))
    depth = code.interleaving_depth(words)
    out += field("Interleave", if depth == 1 { "none" } else { "depth {depth}" })
  }

  unchecked = unchecked_bits(frame)
  if not unchecked.is_empty() { out += field("Unchecked", "frame {bit_list(unchecked)}") }
  if frame.dropped > 0 {
    equations = frame.dropped.with_noun("equation", "equations")
    out += field("Dropped", "{equations} that fell short on the held-out bits")
  }
}

fn describe_equations(frame: Frame, edit out: Text) {
  words = frame.codewords()
  if not words.is_empty() { describe_parity(frame, words, edit out) }
  if not frame.padding.is_empty() { describe_padding(frame.padding, edit out) }
  if words.is_empty() {
    out += "\nNo code found. No parity equation cleared the evidence threshold.\n"
  }
}

// Says how many codewords there are of each size.
fn summarize(words: [Codeword]) -> Text {
  var counts = Map<(Int, Int), Int>()
  for word in words { counts.increment((word.bits.size, word.data_size())) }
  sizes = counts.map(((size, data_size), count) => {
    "{count.with_noun("codeword", "codewords")} of {size} bits ({data_size} data, {size - data_size} parity)"
  })

  sizes.join(", ")
}

fn unchecked_bits(frame: Frame) -> List<Int> {
  checked = Set.of((frame.parity + frame.padding).flat_map(one => one.equation.bits))
  List.filled_by(frame.framing.width, bit => bit).filter(bit => not checked.has(bit))
}

fn describe_parity(frame: Frame, words: [Codeword], edit out: Text) {
  out += "\nParity, with the held-out frames that pass (b0 is a frame's first bit, + is XOR)\n"
  for index, word in words {
    out += "  Codeword {index + 1}: {bit_list(word.bits)}\n"
    for one in frame.parity.filter(one => word.bits.has(one.equation.last())) {
      bits = one.equation.bits
      terms = bits[..bits.size - 1].map(bit => "b{bit}").join(" + ")
      constant = if one.equation.is_odd { " + 1" } else { "" }
      out += "    {pass_count(one)}  b{one.equation.last()} = {terms}{constant}\n"
    }
  }
}

fn describe_padding(padding: [Checked], edit out: Text) {
  out += "\nConstant padding, with the held-out frames that pass for each run's worst bit\n"
  positions = padding.map(one => one.equation.first())
  for (start, end) in consecutive_runs(positions) {
    run = padding[start..end]
    worst = run.min_by(one => one.tally.passes) else panic("a run is never empty")
    values = run.map(one => if one.equation.is_odd { "1" } else { "0" }).join("")
    out += "    {pass_count(worst)}  {bit_list(positions[start..end])} = {values}\n"
  }
}

fn describe_repairs(repairs: Repairs, edit out: Text) {
  out += "\nErrors, in the whole recording\n"
  out += "    {repairs.flips.size.with_noun("isolated error", "isolated errors")} can be mended"
  if not repairs.flips.is_empty() {
    more = if repairs.flips.size > errors_shown { ", ..." } else { "" }
    out += ", at {bit_list(repairs.flips.first_items(errors_shown))}{more}"
  }

  codewords = repairs.unresolved.with_noun("other codeword is", "other codewords are")
  out += "\n    {codewords} damaged, with no one bit to blame\n"
}

fn pass_count(one: Checked) -> Text {
  frames = "{one.tally.frames}"
  "{"{one.tally.passes}".pad_start(frames.size)}/{frames}"
}

// Words a rising list of positions, as briefly as it can.
fn bit_list(bits: [Int]) -> Text {
  if bits is [only] { return "bit {only}" }
  step = bits[1] - bits[0]
  is_even = List.filled_by(bits.size, index => bits[0] + index * step) == bits
  if is_even and step > 1 and bits.size > 3 {
    "bits {bits[0]}-{bits[bits.size - 1]} in steps of {step}"
  } else {
    "bits {ranges(bits)}"
  }
}

fn ranges(numbers: [Int]) -> Text {
  parts = consecutive_runs(numbers).map(((start, end)) => {
    if end - start == 1 { "{numbers[start]}" } else { "{numbers[start]}-{numbers[end - 1]}" }
  })

  parts.join(", ")
}

// Returns the start and end indexes of each run of numbers that go up by one.
fn consecutive_runs(numbers: [Int]) -> List<(Int, Int)> {
  var runs = List<(Int, Int)>(), start = 0
  for end in 1..=numbers.size {
    if end == numbers.size or numbers[end] != numbers[end - 1] + 1 {
      runs.push((start, end))
      start = end
    }
  }

  runs
}

expect bit_list([4]) == "bit 4"
expect bit_list([4, 5, 6, 9]) == "bits 4-6, 9"
expect bit_list([1, 4, 7, 10]) == "bits 1-10 in steps of 3"
expect bit_list([1, 4, 7, 11]) == "bits 1, 4, 7, 11"
expect [300, 315, 316].map(distance => slip(distance, 30)) == [0, 15, -14]
expect [73, 74].map(distance => slip(distance, 7)) == [3, -3]
