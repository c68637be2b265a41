// Chooses where a frame begins: first by which of the hunt's equations each start would cut in two,
// and then by how often they fail there.
import ./basis { Basis }
import ./candidate { Candidate, Cut }
import ./constants { Constants }
import ./equation { Equation }
import ./evidence
import ./frames { Framing }
import ./hunt { Hunt }
import ./split { Share }
import ./static

// Ranks the places where a frame could begin, best first.
pub fn ranked(hunt: Hunt, known: Basis) -> List<Cut> {
  cuts = ranked_cuts(hunt, known, doubted: [])
  marks = hunt.constants.sync_starts()
  if marks.is_empty() or marks.has(cuts[0].offset) { return cuts }

  // A lively equation can take in a slow bit's copy too, and so pull the frame off its sync word.
  ranked_cuts(hunt, known, doubted: marks + [cuts[0].offset])
}

// An equation doesn't count as lively if it's only a tie between frames at a doubted offset.
fn ranked_cuts(hunt: Hunt, known: Basis, doubted: [Int]) -> List<Cut> {
  crossings = known.crossings()
  lively = known.crossings_where(equation => {
    hunt.pool.is_lively(equation)
      and not doubted.any(offset => hunt.pool.is_tie_across(equation, offset))
  })

  cuts = List.filled_by(hunt.pool.width, offset => Cut {
    offset,
    crossings: crossings[offset],
    lively_crossings: lively[offset],
  })

  best_first(cuts, hunt.constants, offset => known.has_end_before(offset))
}

// A slow bit matches its copies in the next frame as well as those in its own, so equations on such
// bits count for less than a sync word does. The constants' positions count from offset 0.
fn best_first(cuts: [Cut], constants: Constants, follows_parity: fn(Int) -> Bool) -> List<Cut> {
  merits = cuts.map(
    cut => (
      -cut.lively_crossings,
      constants.sync_size(cut.offset),
      -cut.crossings,
      constants.count_before(cut.offset),
      follows_parity(cut.offset),
      -cut.offset,
    )
  )

  List.filled_by(cuts.size, at => at).sorted_by(at => merits[at]).reversed().map(at => cuts[at])
}

// Ranks the starts that fit equally well again, by just the padding that can be shown. A constant
// that static keeps below the threshold has no say in that.
pub fn by_padding_shown(take found: Candidate, share: Share) -> Candidate {
  Framing { width, offset: own } = found.framing
  equations = found.equations()
  cuts = found.offsets.map(offset => {
    at = (offset - own).floor_mod(width)
    crossings = Int(equations.any(equation => equation.first() < at <= equation.last()))
    Cut { offset, crossings, lively_crossings: crossings }
  })

  best = best_first(cuts, found.padding().begun_at(-own), offset => {
    equations.any(equation => (own + equation.last() + 1) % width == offset)
  })[0]

  if best.offset == own { found } else { found.begun_at(best.offset, share) }
}

// A slow bit nearly always matches its copy in the next frame. So an equation can seem to hold at
// several starts, by taking such bits from a neighbor, and only its failures show the true one.
// This moves the frame to where its equations fail least, and lists the offsets that are as good.
pub fn settled(take placed: Candidate, share: Share) -> Candidate {
  var found = placed, tried = Set<Int>()

  // The standard form depends on the start, so each move has to be looked at again.
  loop {
    (own, rivals) = (own_fit(found), rivals_of(found))
    cuts = found.cuts.filter(cut => rivals.has(cut.offset) or cut.is_as_clean_as(own.cut))
    all = fits(share, found.framing, found.equations(), own.failures, cuts)
    best = least_failing(all.filter(fit => rivals.has(fit.cut.offset)))
      else panic("a frame fits where it is")

    tried.add(own.cut.offset)
    if tried.has(best.cut.offset) { return Candidate { ..found, offsets: as_good_as(own, all) } }
    found = found.begun_at(best.cut.offset, share)
  }
}

// How often a frame's equations fail in all, if it begins at this cut.
data Fit { cut: Cut, failures: Int }

fn own_fit(found: Candidate) -> Fit {
  cut = found.cuts.first_where(one => one.offset == found.framing.offset)
    else panic("each offset has a cut")
  Fit { cut, failures: found.parity.sum(finding => finding.level.failures) }
}

// The offsets that the frame may move to. If it begins at a sync word, that rules out the rest.
fn rivals_of(found: Candidate) -> Set<Int> {
  own = found.constants.sync_size(0)
  all = List.filled_by(found.framing.width, offset => offset)
  Set.of(all.filter(offset => found.constants.sync_size(offset - found.framing.offset) >= own))
}

// Returns the cuts at which the equations fit, in the order given. Cuts that give each equation the
// same bits share the first one's count, so the frames at a stretch's edges can't set them apart.
// `failures` is the count for the framing's own offset.
fn fits(
  share: Share,
  framing: Framing,
  equations: [Equation],
  failures: Int,
  cuts: [Cut],
) -> List<Fit> {
  sample = static.clear_pool(share, framing.width, wanted: [])
  shapes = equations.map(equation => shape(equation))
  var counts = Map.of_pairs([(shapes, failures)]), found = List<Fit>()
  for cut in cuts {
    other = Framing { width: framing.width, offset: cut.offset }

    // A sample is enough to pass over a cut that breaks an equation outright.
    is_broken = any at, equation in equations {
      moved = equation.reframed(framing, other)
      shape(moved) != shapes[at] and sample.level(moved.shifted(cut.offset)).rate() > 1.0 / 3.0
    }

    if is_broken { continue }
    moved = equations.map(equation => equation.reframed(framing, other))
    count = counts.get_or_insert_by(moved.map(equation => shape(equation)), () => {
      evidence.levels(share, other, moved).sum(level => level.failures)
    })

    found.push(Fit { cut, failures: count })
  }

  found
}

// The distances from an equation's first bit to each of its bits.
fn shape(equation: Equation) -> List<Int> { equation.shifted(-equation.first()).bits }

// Returns the first of the fits that fail least.
fn least_failing(all: [Fit]) -> Fit? {
  claim (result is none) == all.is_empty()
  claim if result is some(best) {
    all.has(best) and every fit in all { best.failures <= fit.failures }
  }

  all.min_by(fit => fit.failures)
}

// Returns the offsets that fit as well as the chosen one.
fn as_good_as(chosen: Fit, all: [Fit]) -> List<Int> {
  claim every offset in result {
    any fit in all { fit.cut.offset == offset and fit.failures <= chosen.failures }
  }

  all
    .filter(fit => fit.failures <= chosen.failures and fit.cut.is_as_clean_as(chosen.cut))
    .map(fit => fit.cut.offset)
    .sorted()
}
