// Made-up recordings for the other modules' tests. Nothing here uses the code that they test.
import random
import ./bits { Bits }

pub fn to_bits(values: [Bool]) -> Bits {
  var bits = Bits.zeros(values.size)
  for at, value in values {
    if value { bits.flip(at) }
  }

  bits
}

pub fn noise(seed: Int, size: Size, share_of_ones: F64 = 0.5) -> List<Bool> {
  var rng = random.new(seed), values = List<Bool>()
  for _ in 0..size { values.push(rng.chance(share_of_ones)) }
  values
}
