// Made-up recordings for the other modules' tests. Nothing here uses the code that they test.
import random
import ./bits { Bits }

pub fn to_bits(values: [Bool]) -> Bits {
  var bits = Bits.zeros(values.size)
  for at, value in values {
    if value { bits.flip(at) }
  }

  bits
}

pub fn noise(seed: Int, size: Size, share_of_ones: F64 = 0.5) -> List<Bool> {
  var rng = random.new(seed), values = List<Bool>()
  for _ in 0..size { values.push(rng.chance(share_of_ones)) }
  values
}

// Counts the held-out frames, and those that pass, in the way that README.md describes.
pub fn count_by_hand(
  values: [Bool],
  width: Int,
  offset: Int,
  bits: [Int],
  is_odd: Bool,
) -> (Int, Int) {
  stretch = (values.size + 14) / 15
  var passes = 0, frames = 0, start = offset
  while start + width <= values.size {
    if start / stretch % 2 == 1 and start / stretch == (start + width - 1) / stretch {
      frames += 1
      if bits.count(bit => values[start + bit]) % 2 == Int(is_odd) { passes += 1 }
    }

    start += width
  }

  (passes, frames)
}
