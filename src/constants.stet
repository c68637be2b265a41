// The bits of a frame that keep one value, and the sync words that they make.
import ./equation { Equation }
import ./evidence
import ./frames { Framing, Width }
import ./matrix { Matrix }
import ./noise { Constant, Level, Noise }
import ./split { Share }

// A shorter pattern than this is likelier to be start and stop bits than a sync word.
pub const shortest_sync = 7

// Fewer bits than this can match by chance, somewhere in two halves of a header.
pub const shortest_sure_sync = 16

// A place for each bit of the frame, which is none if the bit varies. Positions go around the
// frame, so -1 is its last bit.
pub type Constants { bits: List<Constant?> }

// A whole run of constants that's a sync word.
pub data Word { start: Int, values: List<Bool> }

// Takes every bit to vary.
pub fn Constants.unknown(width: Width) -> Constants {
  Constants { bits: List.filled<Constant?>(width, none) }
}

// Takes every bit to be constant, at the value that's commoner in these rows. Callers then keep
// those that lapse seldom enough for their purpose.
pub fn Constants.usual_in(rows: Matrix, width: Width) -> Constants {
  Constants {
    bits: List.filled_by<Constant?>(width, bit => {
      usual_value(matrix.count_ones(rows.column(bit)), rows.row_count)
    }),
  }
}

// The same for all of a share's frames.
pub fn Constants.usual_on(share: Share, framing: Framing) -> Constants {
  all_zero = List.filled_by(framing.width, bit => Equation { bits: [bit] })
  levels = evidence.levels(share, framing, all_zero)
  Constants { bits: levels.map<Constant?>(level => usual_value(level.failures, level.frames)) }
}

fn usual_value(ones: Int, frame_count: Int) -> Constant {
  zeros = frame_count - ones
  level = Level { failures: min(ones, zeros), frames: frame_count, weight: 1 }
  Constant { value: ones > zeros, level }
}

pub fn Constants.width(self) -> Size { @bits.size }

pub fn Constants.value(self, bit: Int) -> Bool? { @bits[bit.floor_mod(@bits.size)]?.value }

pub fn Constants.has(self, bit: Int) -> Bool { @bits[bit.floor_mod(@bits.size)] is not none }

pub fn Constants.count(self) -> Size { @bits.count(bit => bit is not none) }

pub fn Constants.is_empty(self) -> Bool { @count() == 0 }

pub fn Constants.are_whole_frame(self) -> Bool { @count() == @width() }

// Returns the constants in the frame's order.
pub fn Constants.list(self) -> List<Constant> { @bits.filter_map(bit => bit) }

// Returns an equation for each, in the same order, so that they can be counted as parity is.
pub fn Constants.equations(self) -> List<Equation> {
  var equations = List<Equation>()
  for bit, constant in @bits {
    if constant is some(one) { equations.push(Equation { bits: [bit], is_odd: one.value }) }
  }

  equations
}

// Takes a new count of the failures of each of those equations.
pub fn Constants.recounted(take self, levels: [Level]) -> Constants {
  require levels.size == @count()

  var next = 0
  for edit bit in @bits {
    if edit bit is some(constant) {
      constant.level = levels[next]
      next += 1
    }
  }

  self
}

// Returns the same constants, for a frame that begins at this one's bit `first`.
pub fn Constants.begun_at(self, first: Int) -> Constants {
  cut = first.floor_mod(@bits.size)
  Constants { bits: @bits[cut..] + @bits[..cut] }
}

pub fn Constants.only(take self, is_kept: fn(Constant) -> Bool) -> Constants {
  for edit bit in @bits {
    if bit is some(constant) and not is_kept(constant) { bit = none }
  }

  self
}

// Takes the bits at these positions to vary after all.
pub fn Constants.without(take self, positions: [Int]) -> Constants {
  for bit in positions { @bits[bit.floor_mod(@bits.size)] = none }
  self
}

// Keeps those that lapse in at most one of this many frames.
pub fn Constants.steady(take self, frames_per_lapse: Int) -> Constants {
  @only(one => frames_per_lapse * one.level.failures <= one.level.frames)
}

// Keeps those that clear the evidence threshold.
pub fn Constants.above_threshold(take self) -> Constants {
  @only(one => evidence.shows_padding(one.level.frames - one.level.failures, one.level.frames))
}

// Keeps those whose lapses this much noise can account for.
pub fn Constants.explained_by(take self, channel: Noise) -> Constants {
  @only(one => channel.explains_constant(one))
}

// Keeps those that are in a sync word.
pub fn Constants.in_sync_words(self) -> Constants {
  var bits = List.filled<Constant?>(@bits.size, none)
  for start in if @are_whole_frame() { [0] } else { @sync_starts() } {
    for at in start..start + @sync_size(start) { bits[at % bits.size] = @bits[at % bits.size] }
  }

  Constants { bits }
}

pub fn Constants.has_sync_word(self) -> Bool {
  any offset in 0..@bits.size { @sync_size(offset) > 0 }
}

// Counts the constants from `offset` on if they look like a sync word, and otherwise returns 0.
pub fn Constants.sync_size(self, offset: Int) -> Int {
  run = @run_from(offset)
  if run.size >= shortest_sync and run.has(true) and run.has(false) { run.size } else { 0 }
}

// Returns where each sync word begins. In a frame that's all constant, none does.
pub fn Constants.sync_starts(self) -> List<Int> {
  all = List.filled_by(@bits.size, offset => offset)
  all.filter(offset => not @has(offset - 1) and @sync_size(offset) > 0)
}

pub fn Constants.sync_words(self) -> List<Word> {
  @sync_starts().map(start => Word { start, values: @run_from(start) })
}

// Returns the values from `first` on, as far as the next bit that varies.
pub fn Constants.run_from(self, first: Int) -> List<Bool> {
  var run = List<Bool>()
  for taken in 0..@bits.size { run.push(@value(first + taken) else break) }
  run
}

// Counts the constants in a row that end just before `offset`.
pub fn Constants.count_before(self, offset: Int) -> Int {
  var count = 0
  while count < @bits.size and @has(offset - 1 - count) { count += 1 }
  count
}

// The most equal constants in a row, going twice around the frame.
pub fn Constants.longest_equal_run(self) -> Int {
  var longest = 0, size = 0
  for at in 0..2 * @bits.size {
    size = if not @has(at) { 0 } else if @value(at) == @value(at - 1) { size + 1 } else { 1 }
    longest = max(longest, size)
  }

  longest
}
