// Turns a frame's parity equations into codewords.
import ./bits { Bits }
import ./equation { Equation }

// Bits that equations tie to one another, and to no other bits of the frame. Both lists hold
// positions in the frame.
pub data Codeword { bits: List<Int>, equations: List<Equation> }

// Returns equations with the same solutions, in a form that doesn't depend on how they were found.
// Each ends on a parity bit of its own, and they're in the order of those bits.
pub fn simplify(equations: [Equation]) -> List<Equation> {
  var rows = systematic(equations)
  for index in 0..rows.size { rows[index] = lighten(rows[index], rows[..index]) }
  rows
}

// Counts the equations that don't follow from the others.
pub fn rank(equations: [Equation]) -> Int { systematic(equations).size }

// Returns the reduced echelon form, in which no equation has the last bit of another.
pub fn systematic(equations: [Equation]) -> List<Equation> {
  var rows = List<Equation>()
  for equation in equations {
    var reduced = copy equation
    for row in rows {
      if reduced.bits.has(row.last()) { reduced = reduced.plus(row) }
    }

    parity_bit = reduced.bits.last() else continue
    for edit row in rows {
      if row.bits.has(parity_bit) { row = row.plus(reduced) }
    }

    rows.push(reduced)
  }

  rows.sorted_by(row => row.last())
}

// Adds other equations for as long as that leaves fewer bits, which noise then strikes less often.
fn lighten(equation: Equation, others: [Equation]) -> Equation {
  var lightest = copy equation
  loop {
    weight = lightest.bits.size
    for other in others {
      sum = lightest.plus(other)
      if sum.bits.size < lightest.bits.size { lightest = sum }
    }

    if lightest.bits.size == weight { return lightest }
  }
}

// Whether each equation is in a codeword, the codewords have no others, and no two share a bit.
pub spec fn are_grouped(equations: [Equation], words: [Codeword]) -> Bool {
  (every equation in equations {
    any word in words { word.equations.has(equation) }
  })
    and (every word in words {
      word.is_whole() and every equation in word.equations { equations.has(equation) }
    })
    and are_apart(words)
}

// Whether its bits are just those of its equations.
pub spec fn Codeword.is_whole(self) -> Bool {
  (every equation in @equations {
    every bit in equation.bits { @bits.has(bit) }
  })
    and every bit in @bits {
      any equation in @equations { equation.bits.has(bit) }
    }
}

spec fn are_apart(words: [Codeword]) -> Bool {
  every i in 0..words.size {
    every j in 0..words.size { i == j or words[i].is_apart_from(words[j]) }
  }
}

spec fn Codeword.is_apart_from(self, other: Codeword) -> Bool {
  every bit in @bits { not other.bits.has(bit) }
}

// Groups equations that share bits. The codewords are in the order of their first bits.
pub fn codewords(equations: [Equation]) -> List<Codeword> {
  claim are_grouped(equations, result)

  var groups = List<Codeword>()
  for index, equation in equations {
    invariant are_grouped(equations[..index], groups)

    spec before = groups
    touched = Set.of(equation.bits)
    var joined = Codeword { bits: equation.bits, equations: [equation] }, apart = List<Codeword>()
    for at, group in take groups {
      invariant joined.is_whole() and joined.equations.has(equation)
      invariant every row in joined.equations { equations[..index + 1].has(row) }
      invariant every bit in joined.bits {
        equation.bits.has(bit) or any done in before[..at] { done.bits.has(bit) }
      }

      invariant every other in apart { before[..at].has(other) and other.is_apart_from(joined) }
      invariant are_apart(apart)
      invariant every done in before[..at] {
        apart.has(done) or every row in done.equations { joined.equations.has(row) }
      }

      if group.bits.any(bit => touched.has(bit)) {
        joined.bits.extend(group.bits)
        joined.equations.extend(group.equations)
      } else {
        apart.push(group)
      }
    }

    spec unsorted = joined
    joined.bits.sort()
    joined.bits.dedup()
    joined.equations.sort_by(row => row.last())
    prove every bit in joined.bits { unsorted.bits.has(bit) }
    prove every other in apart { other.is_apart_from(joined) and joined.is_apart_from(other) }
    groups = apart + [joined]
    prove are_apart(groups)
  }

  groups.sorted_by(group => group.bits[0])
}

// Whether, in the frame at `start`, the equations that fail are just those that have this bit.
pub spec fn Codeword.is_explained_by(self, bit: Int, recording: Bits, start: Int) -> Bool {
  every equation in @equations {
    equation.holds_at(recording, start) != equation.bits.has(bit)
  }
}

// Whether that's so of this bit of the codeword, and of no other.
pub spec fn Codeword.blames(self, bit: Int, recording: Bits, start: Int) -> Bool {
  @bits.has(bit)
    and every other in @bits { @is_explained_by(other, recording, start) == (other == bit) }
}

pub fn Codeword.data_size(self) -> Int { @bits.size - @equations.size }

// It's 1 if the codewords aren't interleaved. Some of an interleaver's codewords may go unseen, as
// when their data never changes, but the step between the bits of the others still counts them.
pub fn interleaving_depth(words: [Codeword]) -> Int {
  if words.size < 2 { return words.size }
  max(common_step(words), most_under_way(words))
}

// The largest step that divides every distance between two bits of the same codeword.
pub fn common_step(words: [Codeword]) -> Int {
  var step = 0
  for word in words {
    for bit in word.bits { step = step.gcd(bit - word.bits[0]) }
  }

  step
}

// The most codewords that are under way at once.
fn most_under_way(words: [Codeword]) -> Int {
  depths = words.map(word => {
    words.count(other => other.bits[0] <= word.bits[0] <= other.bits[other.bits.size - 1])
  })

  depths.max() else 0
}
