// Places locks over a recording, by its sync word alone. Within a lock, frames keep their step and
// their polarity.
import parallel
import ./bits { Bits }
import ./frames { Framing, Stretch, Width }
import ./hits { Hit, Hits }
import ./sync_word { SyncWord }

// A chain only counts if it somewhere has this many hits, each a frame after the last.
pub const hits_in_a_row = 9

// The hits of a chain are at most this many frames apart.
const longest_step = 3

const fewest_frames = 8

// Chains are looked for in parts of this many bits, side by side.
const part_size = 1 << 16

pub data Lock { span: Stretch, is_inverted: Bool }

pub type Locks {
  pub readonly word: SyncWord,  // As it stands in the upright locks.
  pub readonly width: Width,
  pub readonly all: List<Lock>,
} where all.size > 0 and every at in 1..all.size { all[at - 1].span.end <= all[at].span.start }

// Returns none if there's no lock. The word may be given in either polarity.
pub fn place(recording: Bits, word: SyncWord, width: Width) -> Locks? {
  found = hits.find(recording, word)
  parts = parallel.filled_by(recording.size.ceil_div(part_size), part => {
    chains_from(found, width, part * part_size, min((part + 1) * part_size, recording.size))
  })

  chains = parts.flat_map(part => part).sorted_by(chain => (-chain.exact_hits, chain.span.start))
  var taken = Bits.zeros(recording.size), all = List<Lock>()
  for chain in chains {
    for span in free_runs(chain.span, width, taken) {
      taken.invert(span.start, span.end)
      all.push(Lock { span, is_inverted: chain.is_inverted })
    }
  }

  all.sort_by_int(lock => lock.span.start)
  first = try all.first()
  lead = all.sum(lock => if lock.is_inverted { -lock.span.size() } else { lock.span.size() })
  if lead > 0 or (lead == 0 and not first.is_inverted) { return Locks { word, width, all } }

  turned = all.map(lock => Lock { ..lock, is_inverted: not lock.is_inverted })
  Locks { word: word.inverted(), width, all: turned }
}

// The span ends at the last hit, since that hit's own frame may hold a slip.
data Chain { span: Stretch, is_inverted: Bool, exact_hits: Int }

// Returns the chains that count, of those whose first hit is from `start` up to `end`.
simd fn chains_from(found: Hits, width: Width, start: Int, end: Int) -> List<Chain> {
  var chains = List<Chain>(), next = start
  while found.first_between(next, end) is some(hit) {
    is_first = every step in 1..=longest_step {
      found.get(hit.at - step * width)?.is_inverted != hit.is_inverted
    }

    if is_first and chain_at(found, width, hit) is some(chain) { chains.push(chain) }
    next = hit.at + 1
  }

  chains
}

// Follows a chain from its first hit. Returns none if it doesn't count.
fn chain_at(found: Hits, width: Width, first: Hit) -> Chain? {
  var last = first.at, at = first.at, exact_hits = 0, in_a_row = 0, most_in_a_row = 0
  while at <= last + longest_step * width {
    if found.get(at) is some(hit) and hit.is_inverted == first.is_inverted {
      last = at
      exact_hits += Int(hit.errors == 0)
      in_a_row += 1
      most_in_a_row = max(most_in_a_row, in_a_row)
    } else {
      in_a_row = 0
    }

    at += width
  }

  if most_in_a_row < hits_in_a_row { return none }
  Chain { span: Stretch { start: first.at, end: last }, is_inverted: first.is_inverted, exact_hits }
}

// Returns the span's runs of frames that have no bit taken, if they're long enough for a lock.
fn free_runs(span: Stretch, width: Width, taken: Bits) -> List<Stretch> {
  var runs = List<Stretch>(), start: Int = span.start
  for at in span.start..=span.end by width {
    // A lock is longer than a frame, so it can't overlap one without holding an end of it.
    if at < span.end and not taken.get(at) and not taken.get(at + width - 1) { continue }
    if at - start >= fewest_frames * width { runs.push(Stretch { start, end: at }) }
    start = at + width
  }

  runs
}

// Each lock begins with a frame.
pub fn Locks.framing(self) -> Framing { Framing { width: @width, offset: 0 } }

pub fn Locks.spans(self) -> List<Stretch> {
  claim frames.are_in_order(result)

  @all.map(lock => lock.span)
}

// Returns the recording with each inverted lock turned upright.
pub fn Locks.upright(self, recording: Bits) -> Bits {
  claim result.size == recording.size
  claim every at in 0..recording.size {
    result.bit(at) == (recording.bit(at) != is_inverted_at(@all, at))
  }

  var bits = copy recording
  for index, lock in @all {
    invariant every at in 0..recording.size {
      bits.bit(at) == (recording.bit(at) != is_inverted_at(@all[..index], at))
    }

    if lock.is_inverted { bits.invert(lock.span.start, lock.span.end) }
  }

  bits
}

pub spec fn is_inverted_at(locks: [Lock], at: Int) -> Bool {
  any lock in locks { lock.is_inverted and lock.span.start <= at < lock.span.end }
}
