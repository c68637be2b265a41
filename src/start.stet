// A slow bit nearly always matches its copy in the next frame. So an equation can seem to hold at
// several starts, by taking such bits from a neighbor, and only its failures show the true one.
import ./equation { Equation }
import ./evidence
import ./frames { Framing }
import ./pool { Pool }
import ./split { Share }

// An offset at which frames could begin, and how many of the hunt's equations that cuts in two.
pub data Cut { offset: Int, crossings: Int, lively_crossings: Int }

pub fn Cut.is_as_clean_as(self, other: Cut) -> Bool {
  @lively_crossings == other.lively_crossings and @crossings <= other.crossings
}

// How often a frame's equations fail in all, if it begins at this cut.
pub data Fit { cut: Cut, failures: Int }

// Returns the cuts at which the equations fit, in the order given. Cuts that give each equation the
// same bits share the first one's count, so the frames at a stretch's edges can't set them apart.
// `failures` is the count for the framing's own offset.
pub fn fits(
  share: Share,
  framing: Framing,
  equations: [Equation],
  failures: Int,
  cuts: [Cut],
) -> List<Fit> {
  sample = Pool.new(share, framing.width)
  shapes = equations.map(equation => shape(equation))
  var counts = Map.of_pairs([(shapes, failures)]), found = List<Fit>()
  for cut in cuts {
    other = Framing { width: framing.width, offset: cut.offset }

    // A sample is enough to pass over a cut that breaks an equation outright.
    is_broken = any at, equation in equations {
      moved = reframed(equation, framing, other)
      shape(moved) != shapes[at] and sample.level(moved.shifted(cut.offset)).rate() > 1.0 / 3.0
    }

    if is_broken { continue }
    moved = equations.map(equation => reframed(equation, framing, other))
    count = counts.get_or_insert_by(moved.map(equation => shape(equation)), () => {
      evidence.levels(share, other, moved).sum(level => level.failures)
    })

    found.push(Fit { cut, failures: count })
  }

  found
}

// The distances from an equation's first bit to each of its bits.
fn shape(equation: Equation) -> List<Int> { equation.shifted(-equation.first()).bits }

// Returns the equation for frames that begin elsewhere, with all of its bits from one of those.
pub fn reframed(equation: Equation, from: Framing, to: Framing) -> Equation {
  bits = equation.bits.map(bit => (from.offset + bit - to.offset).floor_mod(to.width))
  Equation { ..equation, bits: bits.sorted() }
}

// Returns the first of the fits that fail least.
pub fn least_failing(all: [Fit]) -> Fit? {
  claim (result is none) == all.is_empty()
  claim if result is some(best) {
    all.has(best) and every fit in all { best.failures <= fit.failures }
  }

  all.min_by(fit => fit.failures)
}

// Returns the offsets that fit as well as the chosen one.
pub fn as_good_as(chosen: Fit, all: [Fit]) -> List<Int> {
  claim every offset in result {
    any fit in all { fit.cut.offset == offset and fit.failures <= chosen.failures }
  }

  all
    .filter(fit => fit.failures <= chosen.failures and fit.cut.is_as_clean_as(chosen.cut))
    .map(fit => fit.cut.offset)
    .sorted()
}
