// The file formats of a recording.
import ./bits { Bits }

pub type Format =
  | text    // the characters 0 and 1, with any white space between them
  | packed  // eight bits to a byte, with the earliest in the highest place

// A byte of a text recording that's neither a bit nor white space.
pub data NotABit { offset: Int }

pub fn decode(bytes: [u8], format: Format) -> Bits {
  match format {
    :text => decode_text(bytes)
    :packed => decode_packed(bytes)
  }
}

fn decode_text(bytes: [u8]) -> Bits {
  var words = List<u64>(), word = u64(0), size = 0
  for offset, byte in bytes {
    if is_bit(byte) {
      word |= u64(byte & 1) << (size % 64)
      size += 1
      if size % 64 == 0 { words.push(replace(edit word, 0)) }
    } else if not byte.is_space() {
      fail NotABit { offset }
    }
  }

  if size % 64 != 0 { words.push(word) }
  Bits.of_words(words, size)
}

fn decode_packed(bytes: [u8]) -> Bits {
  var words = List<u64>()
  for chunk in bytes.chunks(8) {
    var word = u64(0)
    for place, byte in chunk { word |= u64(byte) << (56 - 8 * place) }
    words.push(word.reverse_bits())
  }

  Bits.of_words(words, bytes.size * 8)
}

// Flips bits of a file that `decode` accepts, and keeps its layout. The positions are rising.
pub fn flip_bits(edit bytes: [u8], format: Format, positions: [Int]) {
  match format {
    :text => flip_in_text(edit bytes, positions)
    :packed => for at in positions { bytes[at / 8] ^= u8(0x80) >> (at % 8) }
  }
}

fn flip_in_text(edit bytes: [u8], positions: [Int]) {
  var offset = 0, bits_passed = 0
  for at in positions {
    while bits_passed <= at {
      bits_passed += Int(is_bit(bytes[offset]))
      offset += 1
    }

    bytes[offset - 1] ^= 1
  }
}

fn is_bit(byte: u8) -> Bool { byte | 1 == '1' }
