// The equations that are known to repeat at one width, before it's known where a frame begins.
//
// They're kept in minimal-span form: no two begin at the same place in the cycle, and no two end at
// the same place. Then no sum of them fits between two cuts unless its terms do, so the best cut is
// simply the one that the fewest of them cross.
import ./equation { Equation }
import ./frames { Width }

pub type Basis {
  width: Width,
  by_first: List<Equation?>,  // Each begins in the first cycle, and may end in the second.
  first_by_last: List<Int?>,
}

pub fn Basis.new(width: Width) -> Basis {
  Basis {
    width,
    by_first: List.filled_by(width, _ => none),
    first_by_last: List.filled_by(width, _ => none),
  }
}

pub fn Basis.add(edit self, equation: Equation) {
  require equation.span() <= @width

  // Each clash replaces the longer equation by a sum that's shorter still, so this ends.
  var pending: List<Equation> = [equation]
  while pending.pop() is some(next) {
    if next.bits.is_empty() { continue }
    newcomer = next.shifted(next.first().floor_mod(@width) - next.first())
    rival = @rival_of(newcomer) else {
      @insert(newcomer)
      continue
    }

    pending.push(newcomer.plus(rival))
    if newcomer.span() < rival.span() {
      @remove(rival)
      pending.push(newcomer)
    }
  }
}

// Returns a known equation that begins or ends on the same bit, once it's moved by whole cycles.
fn Basis.rival_of(self, equation: Equation) -> Equation? {
  if @by_first[equation.first()] is some(rival) { return rival }
  rival = try @ending_at(equation.last())
  rival.shifted(equation.last() - rival.last())
}

fn Basis.ending_at(self, position: Int) -> read Equation? {
  @by_first[try @first_by_last[position.floor_mod(@width)]]
}

fn Basis.insert(edit self, take equation: Equation) {
  first = equation.first()
  @first_by_last[equation.last() % @width] = first
  @by_first[first] = equation
}

fn Basis.remove(edit self, equation: Equation) {
  @first_by_last[equation.last() % @width] = none
  @by_first[equation.first().floor_mod(@width)] = none
}

// Whether the bit at `position` is known to follow from those between `start` and it.
pub fn Basis.determines(self, start: Int, position: Int) -> Bool {
  @ending_at(position) is some(equation) and position - equation.span() + 1 >= start
}

pub fn Basis.has_end_before(self, offset: Int) -> Bool { @ending_at(offset - 1) is not none }

// For each offset at which a frame could begin, counts the equations that would be cut in two.
pub fn Basis.crossings(self) -> List<Int> { @crossings_where(_ => true) }

pub fn Basis.crossings_where(self, is_counted: fn(Equation) -> Bool) -> List<Int> {
  var counts = List.filled(@width, 0)
  for slot in @by_first {
    equation = slot else continue
    if not is_counted(equation) { continue }
    for cut in equation.first() + 1..=equation.last() { counts[cut % @width] += 1 }
  }

  counts
}

// Returns the equations that fit in a frame that begins at `offset`, with positions in that frame.
pub fn Basis.within_frame(self, offset: Int) -> List<Equation> {
  var equations = List<Equation>()
  for position in 0..@width {
    equation = @by_first[(offset + position) % @width] else continue
    if position + equation.span() <= @width {
      equations.push(equation.shifted(position - equation.first()))
    }
  }

  equations
}
