test "bits read back singly and by the word, from any position" (values: List<Bool>, lead: u8) {
  plain = List.filled(Int(lead), true) + values
  var bits = Bits.zeros(plain.size)
  for at, value in plain {
    if value { bits.flip(at) }
  }

  for at, value in plain {
    expect bits.get(at) == value
    word = bits.word_at(at)
    for place in 0..64 {
      expect ((word >> place) & 1 == 1) == (plain.get(at + place) == true)
    }
  }
}
