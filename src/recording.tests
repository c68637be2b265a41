fn digits(bits: Bits) -> Text {
  List.filled_by(bits.size, at => if bits.get(at) { "1" } else { "0" }).join("")
}

expect digits(decode("", :text)) == ""
expect digits(decode(" 10\r\n\t011\n", :text)) == "10011"
expect decode("01 2", :text) fails NotABit { offset: 3 }
expect digits(decode([0x80, 0x03], :packed)) == "1000000000000011"

test "both formats give the bits in order" (bytes: List<u8>) {
  lines = bytes.map(byte => Int(byte).to_radix(2, 8))
  expect digits(decode(bytes, :packed)) == lines.join("")
  expect decode(lines.join("\n"), :text) == decode(bytes, :packed)
}

test "text is refused exactly when it has something besides bits and white space" (
  bytes: List<u8>,
) {
  if bytes.find_where(byte => not "01 \t\n\r\u{c}".bytes.has(byte)) is some(offset) {
    expect decode(bytes, :text) fails NotABit { offset }
  } else {
    expect decode(bytes, :text).size == bytes.count(byte => byte is '0' | '1')
  }
}

test "flipping changes just the named bits, in either format" (pairs: List<(u8, u8)>) {
  masks = pairs.map(pair => Int(pair.1).to_radix(2, 8)).join("")
  positions = List.filled_by(masks.size, at => at).filter(at => masks[at] == '1')
  before = pairs.map(pair => pair.0)
  after = pairs.map(pair => pair.0 ^ pair.1)

  var packed = copy before
  flip_bits(edit packed, :packed, positions)
  expect packed == after

  var text = as_lines(before)
  flip_bits(edit text, :text, positions)
  expect text == as_lines(after)
}

fn as_lines(bytes: [u8]) -> List<u8> {
  bytes.map(byte => " {Int(byte).to_radix(2, 8)}\r\n").join("").into_bytes()
}
