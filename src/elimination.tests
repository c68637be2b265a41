import random
import ./samples

fn from_columns(columns: [List<Bool>]) -> Matrix {
  row_count = columns[0].size
  values = List.filled_by(row_count, row => columns.map(column => column[row])).join([])
  starts = List.filled_by(row_count, row => row * columns.size)
  matrix.fold(samples.to_bits(values), starts, columns.size)
}

fn sum(a: [Bool], b: [Bool]) -> List<Bool> { List.filled_by(a.size, row => a[row] != b[row]) }

fn dependencies(sample: Matrix, chosen: [Int], accepted: Bool = true) -> List<List<Int>> {
  var offered = List<List<Int>>()
  offer_dependencies(sample, chosen, columns => {
    offered.push(columns)
    accepted
  })

  offered
}

test "it finds exactly the dependencies that were planted" (seed: u8) {
  var rng = random.new(seed)
  var columns = List<List<Bool>>(), free = List<Int>(), planted = List<List<Int>>()
  column_count = rng.between(1, 90)
  row_count = column_count + spare_rows + rng.below(70)
  for index in 0..column_count {
    if rng.chance(0.7) {
      columns.push(samples.noise(rng.below(1 << 40), row_count))
      free.push(index)
      continue
    }

    terms = rng.sample(free, min(free.size, rng.below(6))).sorted()
    var column = List.filled(row_count, rng.chance(0.5))
    for term in terms { column = sum(column, columns[term]) }
    columns.push(column)
    planted.push(terms + [index])
  }

  expect dependencies(from_columns(columns), List.filled_by(column_count, c => c)) == planted
}

test "only the chosen columns are used" {
  a = samples.noise(1, 100)
  b = samples.noise(2, 100)
  sample = from_columns([a, b, sum(a, b), a])
  expect dependencies(sample, [1, 2, 3]) == [[1, 2, 3]]
  expect dependencies(sample, [0, 1]).is_empty()
}

test "a few errors in the spare rows don't hide a dependency" {
  a = samples.noise(1, 128)
  b = samples.noise(2, 128)
  errors = List.filled_by(128, row => row is 50 | 90 | 127)
  expect dependencies(from_columns([a, b, sum(sum(a, b), errors)]), [0, 1, 2]) == [[0, 1, 2]]
}

test "a lopsided column is a pivot like any other" {
  a = samples.noise(1, 128, share_of_ones: 0.1)
  b = samples.noise(2, 128)
  expect dependencies(from_columns([a, b, sum(a, b)]), [0, 1, 2]) == [[0, 1, 2]]
}

test "a column whose dependency is refused becomes a pivot" {
  a = samples.noise(1, 128)
  b = samples.noise(2, 128)
  nearly_a = sum(a, List.filled_by(128, row => row is 50 | 90))
  sample = from_columns([a, nearly_a, b, sum(nearly_a, b)])
  expect dependencies(sample, [0, 1, 2, 3], accepted: true) == [[0, 1], [0, 2, 3]]
  expect dependencies(sample, [0, 1, 2, 3], accepted: false) == [[0, 1], [1, 2, 3]]
}
