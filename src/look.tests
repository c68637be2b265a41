import ./constants
import ./samples { Beacon, sync7 }

fn examine_values(values: [Bool], width: Width) -> Candidate {
  first(split.share(samples.to_bits(values), :searched), width, 32)
}

fn examine_beacon(beacon: Beacon) -> Candidate {
  examine_values(beacon.record(1, 600), beacon.width())
}

test "interleaved codewords allow just one alignment" {
  offset = each(0, 1, 13, 20)
  found = examine_beacon(Beacon { codewords: 3, is_interleaved: true, offset })
  expect found.framing.offset == offset and found.offsets == [offset]
  expect found.parity.size == 9 and found.padding().is_empty() and not found.is_seamless
  expect found.score() == 9.0 / 21.0
}

test "a frame begins with its sync word, though other cuts fit the equations too" {
  found = examine_beacon(Beacon { sync: sync7, codewords: 2, offset: 10 })
  expect found.framing.offset == 10
  expect found.offsets == [3, 10, 11, 12, 13, 14, 15, 16, 17]
  expect constants.pattern_of(found.padding()) == sync7 + "?".repeat(14)
}

test "a slow bit that's tied to the next frame doesn't move the frame off its sync word" {
  slow = samples.noise(2, 301)
  fast = Beacon {}.record(1, 6000)
  values = List.filled_by(6000, frame => {
    sync = samples.from_digits(sync7)
    sync + [slow[frame / 20]] + fast[7 * frame..][..7] + [slow[(frame + 1) / 20]]
  })

  expect examine_values(values.flat_map(frame => frame), 16).framing.offset == 0
}

test "plain padding ends a frame" {
  expect examine_beacon(Beacon { tail: each("0", "10", "00000000"), offset: 5 }).framing.offset == 5
}

test "with no padding, a frame ends with a parity bit" {
  expect examine_beacon(Beacon { data_size: 6, rules: [[3, 4, 5]], offset: 4 }).framing.offset == 4
}

test "a width that's a multiple of the right one scores no more, and noise lowers a score" {
  values = Beacon {}.record(1, 2000)
  expect examine_values(values, 14).score() == examine_values(values, 7).score()
  expect 0.3 < examine_values(samples.damage(values, 1, 0.01), 7).score() < 0.36
}

// Each digit of the pattern is a constant, and each ? is a bit that varies.
fn has_sync_word(pattern: Str) -> Bool {
  values = List.filled_by(600 * pattern.size, at => pattern[at % pattern.size])
  filler = samples.noise(1, values.size)
  bits = List.filled_by(values.size, at => if values[at] == '?' {
    filler[at]
  } else {
    values[at] == '1'
  })

  examine_values(bits, pattern.size).has_sync_word()
}

test has_sync_word {
  "1110010??"  => true
  "0000001??"  => true
  "010??1110"  => true
  "111001??"   => false
  "1110?010??" => false
  "11111111??" => false
  "00000000??" => false
}
