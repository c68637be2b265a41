// A first look for the sync word of a recording that slips. Frames only keep their step for a
// while, so it's folded a few frames at a time, and those blocks vote on the bits that stand still.
import random
import ./bits { Bits }
import ./constants { shortest_sure_sync, shortest_sync }
import ./fill { Narrow, longest_pattern }
import ./frames { Framing, Width }
import ./lock
import ./split { Share }
import ./sync_word { SyncWord }

const block_frames = lock.hits_in_a_row

// Fewer blocks than this could agree by chance, and more would only take longer.
const fewest_blocks = 4
const ample_blocks = 512

// The word may be inverted, or be only part of the sync word, or take in some lopsided data.
pub data Sighting {
  width: Width,
  word: SyncWord,
  bits_covered: Int,  // About how many searched bits are in blocks that show the word.
  still_edges: Int,   // About how often a searched 0 and 1 stand still side by side.
}

// A word that repeats itself, or is all of its frame, may be just a wider frame's fill.
pub fn Sighting.is_sure(self) -> Bool {
  shortest_sure_sync <= @word.size() < @width and not fill.is_all_of(@word.values())
}

// Long fill stands still at other widths too. A few bits off, it can outscore the real width, and
// in half of the frame it can pass for a sync word with a code.
pub fn Sighting.is_fill_of(self, whole: Sighting) -> Bool {
  (seen, word) = (@word.values(), whole.word.values())
  is_all_fixed = seen.size == @width
  if not (is_all_fixed or whole.width - word.size < @width) { return false }

  // Half of the frame may be a real one, with just a preamble for a sync word and idle data by
  // turns. So there the fill has to be longer than all that's seen, as it does if that could be a
  // real word.
  is_whole_needed = whole.width % @width == 0 or @is_sure()
  piece = seen.first_items(if is_whole_needed { seen.size } else { shortest_sure_sync })
  narrow: Narrow = if is_all_fixed { :followed_and_all_fixed } else { :followed }
  [piece, piece.map(bit => not bit)].any(bits => fill.is_in_word(bits, narrow, @width, word))
}

pub fn at_width(searched: Share, width: Width) -> Sighting? {
  var starts = promising_starts(searched, width), rng = random.new(width)
  count = min(starts.size, ample_blocks)
  for at in 0..count { starts.swap(at, at + rng.below(starts.size - at)) }
  blocks = starts[..count]
    .map(start => Block(searched.bits, start, width))
    .filter(block => not block.is_tone())

  // A block with a slip may show just part of a long word. But slow data stands still too, so a
  // short piece has to be in nearly all of them.
  piece = try (commonest(blocks, shortest_sure_sync, 66) else commonest(blocks, shortest_sync, 90))
  Sighting {
    width,
    word: SyncWord(piece.grown(blocks, width)),
    bits_covered: starts.size * block_count(piece.places) / count * block_frames * width,
    still_edges: starts.size * blocks.sum(block => block.still_edges()) / count * block_frames,
  }
}

// Returns where each block begins that seems to have a sync word.
simd fn promising_starts(searched: Share, width: Width) -> List<Int> {
  overlap = shortest_sync - 1
  var starts = List<Int>()
  for run in searched.frames(Framing { width, offset: 0 }, block_frames * width + overlap) {
    for start in run.first..run.first + run.count * width by block_frames * width {
      for first in 0..width by 64 - overlap {
        if still_runs(searched.bits, start + first, width) <<% max(first + 64 - width, 0) != 0 {
          starts.push(start)
          break
        }
      }
    }
  }

  starts
}

// Of 64 columns of a block, marks each that begins a shortest sync word. A column may lapse once.
inline fn still_runs(bits: Bits, start: Int, width: Width) -> u64 {
  var a_one = u64(0), two_ones = u64(0), a_zero = u64(0), two_zeros = u64(0)
  for frame in 0..block_frames {
    row = bits.word_at(start + frame * width)
    two_ones |= a_one & row
    two_zeros |= a_zero & ~row
    a_one |= row
    a_zero |= ~row
  }

  var are_still = u64.max_value(), have_one = u64(0), have_zero = u64(0)
  for column in 0..shortest_sync {
    are_still &= (two_ones ^ two_zeros) >> column
    have_one |= two_ones >> column
    have_zero |= two_zeros >> column
  }

  are_still & have_one & have_zero
}

// A few frames in a row, with the number of ones in each column.
data Block { ones: List<Int> }

fn Block.new(bits: Bits, start: Int, width: Width) -> Block {
  var ones = List.filled(width, 0)
  for frame in 0..block_frames {
    for column in 0..width {
      ones[column] += Int(bits.get(start + frame * width + column))
    }
  }

  Block { ones }
}

// A column's commoner value, going around the frame.
fn Block.value(self, column: Int) -> Bool { 2 * @ones[column.floor_mod(@ones.size)] > block_frames }

fn Block.lapses(self, column: Int) -> Int {
  ones = @ones[column.floor_mod(@ones.size)]
  min(ones, block_frames - ones)
}

// This allows one more lapse than `still_runs`, so that a block with part of the word shows it all.
fn Block.is_still(self, column: Int) -> Bool { @lapses(column) <= 2 }

fn Block.still_edges(self) -> Int {
  List.filled_by(@ones.size, column => column).count(column => {
    @value(column) != @value(column + 1) and max(@lapses(column), @lapses(column + 1)) <= 1
  })
}

// A whistle in the static stands still at many widths, and would outvote the sync word.
fn Block.is_tone(self) -> Bool {
  any step in 1..=min(longest_pattern, @ones.size) {
    every column in 0..@ones.size {
      if step == @ones.size { @is_still(column) } else { @value(column) == @value(column + step) }
    }
  }
}

data Place { block: Int, column: Int, is_inverted: Bool }

// The upright value of the column this far on, or none if it doesn't stand still.
fn Place.bit(self, blocks: [Block], distance: Int) -> Bool? {
  block = blocks[@block]
  column = @column + distance
  if block.is_still(column) { block.value(column) != @is_inverted } else { none }
}

// Bits that stand still at these places, which are in the order of their blocks.
data Piece { values: List<Bool>, places: List<Place> }

fn block_count(places: [Place]) -> Int { places.chunks_by(place => place.block).size }

// Returns the piece of this size, with both values, that gets the most votes, if enough blocks
// have it.
fn commonest(blocks: [Block], size: Int, percent: Int) -> Piece? {
  var found = Map<List<Bool>, List<Place>>()
  for index, block in blocks {
    if block.ones.size < size { return none }
    for column in 0..block.ones.size {
      if any at in column..column + size { not block.is_still(at) } { continue }
      is_inverted = block.value(column)
      values = List.filled_by(size, at => block.value(column + at) != is_inverted)
      if values.has(true) {
        found.get_or_insert(values, []).push(Place { block: index, column, is_inverted })
      }
    }
  }

  pieces = found.map((values, places) => Piece { values, places })
  best = try pieces.max_by(piece => piece.votes(blocks))
  count = block_count(best.places)
  if count >= fewest_blocks and 100 * count >= percent * blocks.size { best } else { none }
}

// Each block gives three votes for a bit, less its lapses. So lopsided data loses to a sync word.
fn Piece.votes(self, blocks: [Block]) -> Int {
  var votes = 0
  for places in @places.chunks_by(place => place.block) {
    for at in 0..@values.size {
      votes += 3 - blocks[places[0].block].lapses(places[0].column + at)
    }
  }

  votes
}

// Adds bits to each end for as long as most of the piece's blocks show them with no lapse, and 99%
// may have them. A slow field mustn't be taken in, or the word would only lock where that has one
// value.
fn Piece.grown(self, blocks: [Block], width: Width) -> List<Bool> {
  total = block_count(@places)

  // A slip blurs some columns of its block. That place may still have the word, but can't show it.
  var values = copy @values, shown = copy @places, possible = @with_blurred_copies(blocks)
  for (first, step) in [(@values.size, 1), (-1, -1)] {
    for taken in 0..width - values.size {
      distance = first + taken * step
      flawless = shown.filter(place => blocks[place.block].lapses(place.column + distance) == 0)
      value = [false, true].first_where(one => {
        2 * block_count(flawless.filter(place => place.bit(blocks, distance) == one)) > total
      }) else break

      left = possible.filter(place => place.bit(blocks, distance) != (not value))
      if 100 * block_count(left) < 99 * total { break }

      possible = left
      shown.retain(place => place.bit(blocks, distance) == value)
      values.insert(if step > 0 { values.size } else { 0 }, value)
    }
  }

  values
}

// A piece may come twice in a frame, and a block in which just one copy stands still has both.
fn Piece.with_blurred_copies(self, blocks: [Block]) -> List<Place> {
  var all = List<Place>()
  for places in @places.chunks_by(place => place.block) {
    block = blocks[places[0].block]
    for column in 0..block.ones.size {
      is_inverted = block.value(column) != @values[0]
      if every at, value in @values { (block.value(column + at) != is_inverted) == value } {
        all.push(Place { ..places[0], column, is_inverted })
      }
    }
  }

  all
}
