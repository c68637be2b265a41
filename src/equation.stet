import ./bits { Bits }
import ./frames { Framing }

// A rule about a frame: the sum of these bits, modulo 2, is 1 if `is_odd` and otherwise 0. The
// positions are in rising order. A rule with just one of them describes a constant bit.
pub data Equation { bits: List<Int>, is_odd: Bool = false }

// Whether it holds in the frame that begins at bit `start`.
pub spec fn Equation.holds_at(self, recording: Bits, start: Int) -> Bool {
  @bits.count(bit => recording.bit(start + bit)) % 2 == Int(@is_odd)
}

// Whether it names bits of a frame this wide, in order, and none of them twice.
pub fn Equation.fits_in(self, width: Int) -> Bool {
  every at, bit in @bits { 0 <= bit < width and (at == 0 or @bits[at - 1] < bit) }
}

pub fn Equation.first(self) -> Int { @bits[0] }

pub fn Equation.last(self) -> Int { @bits[@bits.size - 1] }

pub fn Equation.span(self) -> Int { @last() - @first() + 1 }

pub fn Equation.shifted(self, distance: Int) -> Equation {
  Equation { bits: @bits.map(bit => bit + distance), is_odd: @is_odd }
}

// Returns the equation for frames that begin elsewhere, with all of its bits from one of those.
pub fn Equation.reframed(self, from: Framing, to: Framing) -> Equation {
  bits = @bits.map(bit => (from.offset + bit - to.offset).floor_mod(to.width))
  Equation { bits: bits.sorted(), is_odd: @is_odd }
}

// Returns the sum of two equations, in which the bits that they share cancel out.
pub fn Equation.plus(self, other: Equation) -> Equation {
  var bits = List<Int>(), mine = 0, theirs = 0
  while mine < @bits.size and theirs < other.bits.size {
    (a, b) = (@bits[mine], other.bits[theirs])
    if a != b { bits.push(min(a, b)) }
    mine += Int(a <= b)
    theirs += Int(b <= a)
  }

  bits.extend(@bits[mine..])
  bits.extend(other.bits[theirs..])
  Equation { bits, is_odd: @is_odd != other.is_odd }
}
