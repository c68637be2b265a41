// Recordings as text, for the tests that run the command.
import server/scenarios { read_file }

pub fn digits_of(bytes: [u8]) -> Text { bytes.map(byte => Int(byte).to_radix(2, 8)).join("") }

// Writes out the first `size` bits of a packed recording as text, in lines of `width`.
pub fn as_text(packed: [u8], size: Int, width: Int = 100) -> Text {
  digits = digits_of(packed)[..size]
  List
    .filled_by(size.ceil_div(width), line => "{digits[width * line..].first_bytes(width)}\n")
    .join("")
}

// The positions of the bits in which two texts differ. Their white space has to be the same.
pub fn differences(text: Str, other: Str) -> List<Int> {
  expect text.size == other.size
  var positions = List<Int>(), bit = 0
  for at, byte in text.bytes {
    expect other[at] == byte or (byte.is_digit() and other[at] == byte ^ 1)
    if other[at] != byte { positions.push(bit) }
    bit += Int(byte.is_digit())
  }

  positions
}

// Expects mended.txt to differ from the recording in just this many bits, of which these are first.
pub fn expect_mended(text: Str, total: Int, first: [Int]) {
  changed = differences(text, read_file("mended.txt") else panic("there's no mended copy"))
  expect changed.size == total and changed.first_items(first.size) == first
}

expect differences("01\n1 10\n", "00\n1 11\n") == [1, 4]
