fn from_mask(mask: u16, is_odd: Bool) -> Equation {
  Equation { bits: List.filled_by(16, bit => bit).filter(bit => (mask >> bit) & 1 == 1), is_odd }
}

test "adding equations is an exclusive or" (a: u16, b: u16, a_is_odd: Bool, b_is_odd: Bool) {
  expect from_mask(a, a_is_odd).plus(from_mask(b, b_is_odd))
    == from_mask(a ^ b, a_is_odd != b_is_odd)
}

expect from_mask(0b1010, true).shifted(2) == from_mask(0b101000, true)
expect from_mask(0b1010, true).span() == 3
