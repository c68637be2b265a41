// Made-up recordings for the other modules' tests. Nothing here uses the code that they test.
import random
import ./bits { Bits }

// The usual sync words, by their sizes.
pub const sync7 = "1110010"
pub const sync11 = "11100010010"
pub const sync16 = "1110101110010000"

pub fn to_bits(values: [Bool]) -> Bits {
  var bits = Bits.zeros(values.size)
  for at, value in values {
    if value { bits.flip(at) }
  }

  bits
}

pub fn noise(seed: Int, size: Size, share_of_ones: F64 = 0.5) -> List<Bool> {
  var rng = random.new(seed), values = List<Bool>()
  for _ in 0..size { values.push(rng.chance(share_of_ones)) }
  values
}

// Returns where each whole frame begins that has a bit in a run of two frames or more.
pub fn silent_frames(values: [Bool], width: Int, offset: Int) -> Set<Int> {
  var starts = Set<Int>(), run_start = 0
  for end in 1..=values.size {
    if end < values.size and values[end] == values[run_start] { continue }
    if end - run_start >= 2 * width {
      for at in run_start..end {
        start = at - (at - offset).floor_mod(width)
        if 0 <= start <= values.size - width { starts.add(start) }
      }
    }

    run_start = end
  }

  starts
}

// Counts the held-out frames or the searched ones, and those that pass, in the way that README.md
// describes.
pub fn count_by_hand(
  values: [Bool],
  width: Int,
  offset: Int,
  bits: [Int],
  is_odd: Bool,
  left_out: Set<Int> = Set(),
  is_searched: Bool = false,
) -> (Int, Int) {
  stretch = (values.size + 14) / 15
  var passes = 0, frames = 0, start = offset
  while start + width <= values.size {
    is_on_side =
      (start / stretch % 2 == 0) == is_searched and start / stretch == (start + width - 1) / stretch
    if is_on_side and not left_out.has(start) {
      frames += 1
      if bits.count(bit => values[start + bit]) % 2 == Int(is_odd) { passes += 1 }
    }

    start += width
  }

  (passes, frames)
}

// A transmitter. Each frame is `sync`, then the codewords, then `tail`. A codeword is its data
// bits, and then for each rule, the sum of the data bits that it lists.
pub data Beacon {
  data_size: Int = 4,
  rules: List<List<Int>> = [[0, 1, 2], [0, 1, 3], [0, 2, 3]],  // The (7,4) Hamming code.
  codewords: Int = 1,
  is_interleaved: Bool = false,
  sync: Text = "",
  tail: Text = "",
  offset: Int = 0,  // The recording begins with this many bits from the end of a frame.
}

// A CRC, or any other cyclic code, over this many data bits.
pub fn crc(data_size: Int, generator: u64) -> Beacon {
  degree = generator.bit_width() - 1
  var rules = List.filled<List<Int>>(degree, []), rest = generator ^ (u64(1) << degree)
  for bit in reverse 0..data_size {
    for place, edit rule in rules {
      if (rest >> (degree - 1 - place)) & 1 == 1 { rule.insert(0, bit) }
    }

    rest = (rest << 1) ^ (generator * (rest >> (degree - 1)))
  }

  Beacon { data_size, rules }
}

pub fn Beacon.block_size(self) -> Int { @data_size + @rules.size }

pub fn Beacon.width(self) -> Int { @sync.size + @codewords * @block_size() + @tail.size }

// Where a codeword's bit is in the frame.
pub fn Beacon.position(self, codeword: Int, bit: Int) -> Int {
  @sync.size
    + if @is_interleaved { bit * @codewords + codeword } else { codeword * @block_size() + bit }
}

// The bits of each parity equation, as positions in the frame.
pub fn Beacon.equations(self) -> Set<List<Int>> {
  var equations = Set<List<Int>>()
  for codeword in 0..@codewords {
    for index, rule in @rules {
      equations.add((rule + [@data_size + index]).map(bit => @position(codeword, bit)))
    }
  }

  equations
}

pub fn Beacon.send(self, payload: [Bool]) -> List<Bool> {
  var values = noise(0, @offset)
  for message in payload.chunks(@data_size * @codewords) {
    var frame =
      from_digits(@sync) + List.filled(@codewords * @block_size(), false) + from_digits(@tail)
    for codeword in 0..@codewords {
      part = message[codeword * @data_size..][..@data_size]
      parity = @rules.map(rule => rule.count(bit => part[bit]) % 2 == 1)
      for bit, value in part + parity { frame[@position(codeword, bit)] = value }
    }

    values.append(frame)
  }

  values
}

pub fn Beacon.record(self, seed: Int, frame_count: Int) -> List<Bool> {
  @send(noise(seed, frame_count * @data_size * @codewords))
}

pub fn from_digits(digits: Str) -> List<Bool> { digits.bytes.map(digit => digit == '1') }

pub fn to_digits(values: [Bool]) -> Text { values.map(value => "{Int(value)}").join("") }

// Flips each bit with the given probability.
pub fn damage(values: [Bool], seed: Int, error_rate: F64) -> List<Bool> {
  errors = noise(-1 - seed, values.size, error_rate)
  List.filled_by(values.size, at => values[at] != errors[at])
}

// Flips ones with one probability, and zeros with another.
pub fn damage_unevenly(values: [Bool], seed: Int, of_ones: F64, of_zeros: F64) -> List<Bool> {
  (weak, strong) = (damage(values, seed, of_ones), damage(values, seed, of_zeros))
  List.filled_by(values.size, at => if values[at] { weak[at] } else { strong[at] })
}

// Inverts about this share of the bits, in bursts of `size` that are more than `gap` bits apart.
pub fn with_bursts(
  take values: List<Bool>,
  seed: Int,
  size: Int,
  share: F64,
  gap: Int,
) -> List<Bool> {
  var rng = random.new(-12 - seed)
  spacing = (F64(size) / share).to_int() else panic("the share isn't 0")
  var start = rng.below(spacing)
  while start + size <= values.size {
    for at in start..start + size { values[at] = not values[at] }
    start += size + gap + rng.below(2 * spacing)
  }

  values
}

// Overwrites `size` bits with random ones: at the start, at the end, at both or in one fade.
pub fn with_static(values: [Bool], seed: Int, size: Int) -> List<Bool> {
  var rng = random.new(-13 - seed)
  static = noise(-14 - seed, size)
  if rng.chance(0.3) {
    start = rng.below(values.size - size)
    return values[..start] + static + values[start + size..]
  }

  rise = [0, size, size / 2, rng.between(0, size)][rng.below(4)]
  static[..rise] + values[rise..values.size - size + rise] + static[rise..]
}

// Overwrites `size` bits with one value, as far as the recording goes.
pub fn mute(edit values: [Bool], start: Int, size: Int, value: Bool) {
  for at in start..min(start + size, values.size) { values[at] = value }
}

// Silences up to about half of a recording, in anything from a few long gaps to hundreds of short
// ones. They're evenly or unevenly spaced, and hold zeros, ones or some of each.
pub fn with_gaps(take values: List<Bool>, seed: Int, width: Int) -> List<Bool> {
  var rng = random.new(-2 - seed)
  spacing = width * [20, 50, 150, 400][rng.below(4)] + [0, rng.below(width)][rng.below(2)]
  longest = max(spacing / [2, 2, 10, 100][rng.below(4)], 2 * width)
  is_even = rng.chance(0.3)
  share_of_ones = [0.0, 0.5, 1.0][rng.below(3)]
  var at = [0, rng.below(spacing)][rng.below(2)]
  while at + 2 * width <= values.size {
    size = if is_even { longest } else { rng.between(2 * width, longest) }
    mute(edit values, at, size, rng.chance(share_of_ones))
    at += if is_even { spacing } else { rng.between(size, 2 * spacing - size) }
  }

  values
}

// Leaves snatches of signal between gaps of one value. Each range is a number of frames, but a
// snatch or a gap can begin at any bit.
pub fn in_snatches(
  take values: List<Bool>,
  seed: Int,
  width: Int,
  snatches: (Int, Int),
  gaps: (Int, Int),
  share_of_ones: F64 = 0.0,
) -> List<Bool> {
  var rng = random.new(-3 - seed), at = 0
  loop {
    at += rng.between(snatches.0 * width, snatches.1 * width)
    if at + 2 * width > values.size { return values }
    size = rng.between(gaps.0 * width, gaps.1 * width)
    mute(edit values, at, size, rng.chance(share_of_ones))
    at += size
  }
}

// An 8-bit reading that goes up or down by one in this share of the frames.
pub fn walk(seed: Int, frame_count: Int, pace: F64) -> List<Int> {
  var rng = random.new(seed), readings = List<Int>()
  var reading = rng.below(256)
  for _ in 0..frame_count {
    if rng.chance(pace) { reading = (reading + [1, 255][rng.below(2)]) % 256 }
    readings.push(reading)
  }

  readings
}

// A byte for each frame, of a kind that foretells the next: a reading that drifts, a count of every
// few frames, or a reading that's kept for several.
pub fn slow_bytes(seed: Int, frame_count: Int) -> List<Int> {
  var rng = random.new(-4 - seed)
  step = rng.between(1, 10)
  match rng.below(3) {
    0 => walk(seed, frame_count, [0.03, 0.1, 0.5, 1.0][rng.below(4)])
    1 => List.filled_by(frame_count, frame => frame / step % 256)
    else => List.filled_by(frame_count, frame => random.new(seed + frame / (6 * step)).below(256))
  }
}

// Overwrites runs of less than two frames, until one more would spoil some sync bit in more than
// `most` frames. `place` says where each begins, and how long it is.
pub fn Beacon.with_dropouts(
  self,
  sent: [Bool],
  seed: Int,
  most: Int,
  place: fn(edit random.Rng) -> (Int, Int),
) -> List<Bool> {
  var rng = random.new(-5 - seed), heard = copy sent, spoiled = List.filled(@sync.size, 0)
  share_of_ones = [0.0, 0.5, 1.0][rng.below(3)]
  for _ in 0..20 * most {
    (start, size) = place(edit rng)
    value = rng.chance(share_of_ones)
    for at in start..min(start + size, sent.size) {
      bit = (at - @offset).floor_mod(@width())
      if bit < @sync.size and sent[at] != value { spoiled[bit] += 1 }
    }

    if spoiled.max() is some(worst) and worst > most { break }
    mute(edit heard, start, size, value)
  }

  heard
}

pub fn inverted(values: [Bool]) -> List<Bool> { values.map(value => not value) }

// Drops or repeats up to three bits, about once in every `spacing`.
pub fn with_slips(values: [Bool], seed: Int, spacing: Int) -> List<Bool> {
  var rng = random.new(-6 - seed), heard = List<Bool>(), at = 0
  loop {
    end = at + rng.between(spacing / 2, 3 * spacing / 2)
    if end + 3 >= values.size { return heard + values[at..] }
    heard.extend(values[at..end])
    at = end + [-3, -2, -1, 1, 2, 3][rng.below(6)]
  }
}

// Leaves bits upright and inverts them by turns. Each range is a number of bits.
pub fn with_inversions(
  take values: List<Bool>,
  seed: Int,
  upright: (Int, Int),
  turned: (Int, Int),
) -> List<Bool> {
  var rng = random.new(-7 - seed), end = 0
  while end < values.size {
    start = end + rng.between(upright.0, upright.1)
    end = start + rng.between(turned.0, turned.1)
    for at in start..min(end, values.size) { values[at] = not values[at] }
  }

  values
}

pub data HandLock { first: Int, frames: Int, is_inverted: Bool }

// Places the locks by the four rules in README.md, taking the word as it's given to be upright.
pub fn locks_by_hand(values: [Bool], word: [Bool], width: Int) -> List<HandLock> {
  differences = List.filled_by(max(values.size - word.size + 1, 0), at => {
    var count = 0
    for bit, value in word { count += Int(values[at + bit] != value) }
    count
  })

  var chains = List<(Int, HandLock)>()
  for is_inverted in [false, true] {
    var hits = Map<Int, Int>(), used = Set<Int>()
    for at, count in differences {
      wrong = if is_inverted { word.size - count } else { count }
      if wrong > word.size / 8 { continue }
      nearby =
        differences[max(at - word.size / 2, 0)..min(at + word.size / 2 + 1, differences.size)]
      if not nearby.any(other => other < wrong or word.size - other < wrong) { hits[at] = wrong }
    }

    for first, _ in hits {
      if used.has(first) { continue }
      var chain: List<Int> = [first], last = first
      while [1, 2, 3].find_where(step => hits.has(last + step * width)) is some(missed) {
        last += (missed + 1) * width
        chain.push(last)
      }

      used.extend(chain)
      if chain.any(at => every step in 0..9 { hits.has(at + step * width) }) {
        exact = chain.count(at => hits.get(at) == 0)
        chains.push((exact, HandLock { first, frames: (last - first) / width, is_inverted }))
      }
    }
  }

  var is_kept = List.filled(values.size, false), locks = List<HandLock>()
  for (_, chain) in chains.sorted_by(((exact, one)) => (-exact, one.first)) {
    starts = List.filled_by(chain.frames, frame => chain.first + frame * width)
    before = copy is_kept
    for run in starts.split_where(start => before[start..start + width].has(true)) {
      if run.size < 8 { continue }
      locks.push(HandLock { ..chain, first: run[0], frames: run.size })
      mute(edit is_kept, run[0], run.size * width, true)
    }
  }

  locks.sorted_by(lock => lock.first)
}

// Makes a whole pass of these frames: a slip every 50 of them, long inversions, light noise, and
// twice as much static as signal.
pub fn as_pass(sent: [Bool], seed: Int, width: Int, error_rate: F64 = 0.005) -> List<Bool> {
  long = (20 * width, 300 * width)
  heard = with_inversions(with_slips(sent, seed, 50 * width), seed, long, long)
  static = noise(-8 - seed, 2 * sent.size)
  rise = random.new(-9 - seed).below(static.size)
  static[..rise] + damage(heard, seed, error_rate) + static[rise..]
}

const sync_words: List<Text> = [
  sync16,
  "0010110111010100",
  "1111111100000000",
  "111110101111001100100000",
  "00011010110011111111110000011101",
]

const preambles: List<Text> = ["10", "01", "1100", "01111110"]

// A sync word with up to 128 bits of plain padding or of a preamble, before it or after it.
pub fn padded_sync(seed: Int) -> Text {
  var rng = random.new(-10 - seed)
  size = [128, rng.between(1, 128)][rng.below(2)]
  sync_beside(preambles + ["0", "1"], size, edit rng)
}

// A sync word with the longest preamble that has to be borne.
pub fn long_preamble(seed: Int) -> Text {
  var rng = random.new(-11 - seed)
  sync_beside(preambles, 128, edit rng)
}

fn sync_beside(patterns: [Text], size: Int, edit rng: random.Rng) -> Text {
  sync = sync_words[rng.below(sync_words.size)]
  padding = patterns[rng.below(patterns.size)].repeat(size)[..size]
  if rng.chance(0.5) { "{padding}{sync}" } else { "{sync}{padding}" }
}
