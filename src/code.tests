import random
import ./samples { Beacon }

fn equations_of(beacon: Beacon) -> List<Equation> {
  beacon.equations().keys().map(bits => Equation { bits, is_odd: bits[0] % 2 == 1 })
}

test "however the equations were mixed, the same ones come out" (seed: u16, is_interleaved: Bool) {
  original = equations_of(Beacon { codewords: 3, is_interleaved })
  var rng = random.new(seed), mixed = copy original
  for _ in 0..20 {
    (a, b) = (rng.below(mixed.size), rng.below(mixed.size))
    if a != b { mixed[a] = mixed[a].plus(mixed[b]) }
  }

  mixed.push(mixed[0].plus(mixed[1]))
  rng.shuffle(edit mixed)
  expect simplify(mixed) == original.sorted_by(equation => equation.last())
}

test "the corner of a parity grid is checked by one line, and not by all of the data" {
  rows = List.filled_by(4, row => Equation { bits: List.filled_by(4, at => 4 * row + at) })
  columns = List.filled_by(4, column => Equation { bits: List.filled_by(4, at => 4 * at + column) })
  expect simplify(rows + columns).map(equation => equation.bits.size) == [4; 7]
}

test "interleaved codewords are told apart" {
  words = codewords(equations_of(Beacon { codewords: 2, is_interleaved: true }))
  expect words.map(word => word.bits) == [[0, 2, 4, 6, 8, 10, 12], [1, 3, 5, 7, 9, 11, 13]]
  expect words.map(word => word.data_size()) == [4, 4]
  expect interleaving_depth(words) == 2
}

expect interleaving_depth(codewords(equations_of(Beacon { codewords: 3 }))) == 1

test "a later equation can join two groups" {
  words =
    codewords([Equation { bits: [0, 1] }, Equation { bits: [2, 3] }, Equation { bits: [1, 2, 4] }])
  expect words.map(word => word.bits) == [[0, 1, 2, 3, 4]]
}

test "the depth is the transmitter's, whichever codewords and equations are seen" (seed: u16) {
  var rng = random.new(seed)
  beacon = Beacon { codewords: rng.between(2, 12), is_interleaved: rng.chance(0.5), sync: "10" }
  all = equations_of(beacon)
  words = codewords(rng.sample(all, rng.between(1, all.size)))
  expected = if beacon.is_interleaved and words.size > 1 { beacon.codewords } else { 1 }
  expect interleaving_depth(words) == expected
}

fn depth_of(words: [List<Int>]) -> Int {
  interleaving_depth(codewords(words.map(bits => Equation { bits })))
}

expect depth_of([[0, 1, 4, 5], [2, 3, 6, 7]]) == 2  // These take turns two bits at a time.
expect depth_of([[0, 6, 12], [1, 10, 19]]) == 3
expect depth_of([[0, 4, 8]]) == 1
