fn basis_of(width: Width, equations: [List<Int>]) -> Basis {
  var basis = Basis.new(width)
  for bits in equations { basis.add(Equation { bits }) }
  basis
}

test "an equation is the same one in any cycle" {
  basis = basis_of(8, [[6, 9, 10], [14, 17, 18]])
  expect basis.crossings() == [1, 1, 1, 0, 0, 0, 0, 1]
  expect basis.within_frame(5) == [Equation { bits: [1, 4, 5] }]
  expect basis.within_frame(0).is_empty()
  expect basis.determines(6, 10)
  expect not basis.determines(7, 10)
  expect not basis.determines(0, 9)
}

test "a sum of equations from two frames is taken apart once one of them is known" {
  basis = basis_of(8, [[5, 6, 8, 9], [0, 1]])
  expect basis.within_frame(0) == [Equation { bits: [0, 1] }, Equation { bits: [5, 6] }]
}

// Every sum of the masks.
fn sums(masks: [u8]) -> Set<u8> {
  var all = Set.of([u8(0)])
  for mask in masks { all.extend(all.keys().map(sum => sum ^ mask)) }
  all
}

test "a frame's equations are all kept, with none to spare" (masks: List<u8>, shift: u8) {
  offset = Int(shift) % 8
  var basis = Basis.new(8)
  for cycle, mask in masks.filter(mask => mask != 0) {
    bits = List.filled_by(8, bit => bit).filter(bit => (mask >> bit) & 1 == 1)
    basis.add(Equation { bits }.shifted(offset + 8 * cycle))
  }

  kept = basis.within_frame(offset).map(equation => u8(equation.bits.sum(bit => 1 << bit)))
  expect sums(kept) == sums(masks)
  expect sums(masks).size == 1 << kept.size
  expect basis.crossings()[offset] == 0
}
