// The file formats of a recording.
import ./bits { Bits }

pub type Format =
  | text    // the characters 0 and 1, with any white space between them
  | packed  // eight bits to a byte, with the earliest in the highest place

// A byte of a text recording that's neither a bit nor white space.
pub data NotABit { offset: Int }

// Whether these are the bits that the file holds.
pub spec fn holds(bytes: [u8], format: Format, bits: Bits) -> Bool {
  match format {
    :text => bits.size == digits_before(bytes, bytes.size) and every offset, byte in bytes {
      if is_digit(byte) { bits.bit(digits_before(bytes, offset)) == (byte == '1') }
    }
    :packed => bits.size == 8 * bytes.size
      and every at in 0..bits.size { bits.bit(at) == packed_bit(bytes, at) }
  }
}

// Whether two files differ in just the bits at these positions, and in no white space.
pub spec fn differ_at(bytes: [u8], other: [u8], format: Format, positions: [Int]) -> Bool {
  bytes.size == other.size and match format {
    :text => every offset, byte in bytes {
      if is_digit(byte) and positions.has(digits_before(bytes, offset)) {
        is_digit(other[offset]) and other[offset] != byte
      } else {
        other[offset] == byte
      }
    }
    :packed => every at in 0..8 * bytes.size {
      (packed_bit(bytes, at) != packed_bit(other, at)) == positions.has(at)
    }
  }
}

spec fn is_digit(byte: u8) -> Bool { byte == '0' or byte == '1' }

spec fn digits_before(bytes: [u8], offset: Int) -> Int {
  bytes[..offset.clamp(0, bytes.size)].count(byte => is_digit(byte))
}

spec fn packed_bit(bytes: [u8], at: Int) -> Bool {
  0 <= at < 8 * bytes.size and has_bit(bytes[at / 8], 7 - at % 8)
}

pub fn decode(bytes: [u8], format: Format) -> Bits {
  claim if succeeds { holds(bytes, format, result) }

  match format {
    :text => decode_text(bytes)
    :packed => decode_packed(bytes)
  }
}

fn decode_text(bytes: [u8]) -> Bits {
  claim if succeeds { holds(bytes, :text, result) }
  claim succeeds == every byte in bytes { is_digit(byte) or byte.is_space() }

  var words = List<u64>(), word = u64(0), size = 0
  for offset, byte in bytes {
    invariant size == digits_before(bytes, offset) and words.size == size / 64
    invariant every k in 0..64 { k < size % 64 or not has_bit(word, k) }
    invariant every earlier in 0..offset {
      if is_digit(bytes[earlier]) {
        at = digits_before(bytes, earlier)
        0 <= at < size and has_bit(words.get(at / 64) else word, at % 64) == (bytes[earlier] == '1')
      }
    }

    if is_bit(byte) {
      word = with_digit(word, size % 64, byte)
      size += 1
      if size % 64 == 0 { words.push(replace(edit word, 0)) }
    } else if not byte.is_space() {
      fail NotABit { offset }
    }
  }

  if size % 64 != 0 { words.push(word) }
  Bits.of_words(words, size)
}

inline fn with_digit(word: u64, place: Int, digit: u8) -> u64 {
  require 0 <= place < 64
  claim if is_digit(digit) {
    every k in 0..64 {
      has_bit(result, k) == (has_bit(word, k) or (k == place and digit == '1'))
    }
  }

  word | (u64(digit & 1) << place)
}

fn decode_packed(bytes: [u8]) -> Bits {
  claim holds(bytes, :packed, result)

  words =
    List.filled_by(bytes.size.ceil_div(8), w => word_of(bytes[8 * w..min(8 * w + 8, bytes.size)]))
  Bits.of_words(words, bytes.size * 8)
}

inline fn word_of(chunk: [u8]) -> u64 {
  require chunk.size <= 8
  claim every k in 0..64 { has_bit(result, k) == packed_bit(chunk, k) }

  var word = u64(0)
  for place, byte in chunk {
    invariant every k in 0..64 {
      has_bit(word, 63 - k) == (k < 8 * place and packed_bit(chunk, k))
    }

    word |= u64(byte) << (56 - 8 * place)
  }

  word.reverse_bits()
}

// Flips bits of a file that `decode` accepts, and keeps its layout.
pub fn flip_bits(edit bytes: [u8], format: Format, positions: [Int]) {
  require every index, at in positions { at > (positions.get(index - 1) else -1) }
  claim differ_at(old bytes, bytes, format, positions)

  match format {
    :text => flip_in_text(edit bytes, positions)
    :packed => flip_in_packed(edit bytes, positions)
  }
}

spec fn are_rising(positions: [Int]) -> Bool {
  every j in 0..positions.size {
    positions[j] >= 0 and every i in 0..j { positions[i] < positions[j] }
  }
}

fn flip_in_packed(edit bytes: [u8], positions: [Int]) {
  proved require are_rising(positions)
  claim differ_at(old bytes, bytes, :packed, positions)

  for at in positions { bytes[at / 8] ^= u8(0x80) >> (at % 8) }
}

fn flip_in_text(edit bytes: [u8], positions: [Int]) {
  proved require are_rising(positions)
  claim differ_at(old bytes, bytes, :text, positions)

  var offset = 0, bits_passed = 0
  for index, at in positions {
    invariant bits_passed == if index == 0 { 0 } else { positions[index - 1] + 1 }
    invariant differ_at(old bytes, bytes, :text, positions[..index])

    spec from = offset
    while bits_passed <= at {
      invariant from <= offset <= bytes.size and bits_passed == digits_before(old bytes, offset)
      invariant bits_passed <= at
        or (bits_passed == at + 1 and offset > from and is_digit((old bytes)[offset - 1]))

      bits_passed += Int(is_bit(bytes[offset]))
      offset += 1
    }

    bytes[offset - 1] ^= 1
  }
}

fn is_bit(byte: u8) -> Bool {
  claim result == is_digit(byte)

  byte | 1 == '1'
}
