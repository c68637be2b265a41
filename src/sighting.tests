import ./samples { Beacon }

const beacon = Beacon { sync: "0001010001101111", codewords: 2 }

fn word_seen(values: [Bool], width: Width) -> Text? {
  seen = try at_width(split.share(samples.to_bits(values), :searched), width)
  word = if seen.word.values()[0] { seen.word.inverted() } else { seen.word }
  samples.to_digits(word.values())
}

test "a pass shows its sync word at its width, and not at those beside it" (seed: u16) {
  values = samples.as_pass(beacon.record(seed, 700), seed, 30)
  expect word_seen(values, 30) == beacon.sync
  expect [15, 29, 31].all(width => word_seen(values, width) is none)
}

test "the shortest sync word is seen wherever it falls in a wide frame" {
  source = Beacon { sync: "0001101", codewords: 17, offset: each(0, 57, 58, 63, 116, 120, 125) }
  expect word_seen(source.record(1, 600), 126) == source.sync
}

test "static shows none, however lopsided it is" (seed: u16, percent: u8) {
  values = samples.noise(seed, 30_000, F64(Int(percent) % 101) / 100.0)
  expect word_seen(values, 1 + seed % 70) is none
}

test "a tone is no sync word, and doesn't hide one" {
  tone = samples.from_digits("001".repeat(14_000))
  expect word_seen(tone, 30) is none
  expect word_seen(tone + beacon.record(1, 700), 30) == beacon.sync
}

test "a word grows from a piece that comes twice, though some blocks blur one of its copies" {
  word = "{beacon.sync}0110001{beacon.sync}1001101"
  var values = Beacon { sync: word }.record(1, 15 * 90)

  // Static blurs all but the first copy in some blocks, and all but the second in others.
  for block in 0..150 by 5 {
    spared = if block % 10 == 0 { 0 } else { 23 }
    for at in 9 * 53 * block..9 * 53 * block + 3 * 53 {
      if not spared <= at % 53 < spared + 16 { values[at] = not values[at] }
    }
  }

  expect word_seen(values, 53) == word
}
