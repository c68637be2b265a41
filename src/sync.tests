import random
import ./samples { Beacon, sync16 }

// The width, and the word in the polarity that begins with a 1.
fn sync_of(values: [Bool]) -> (Int, Text)? {
  searched = split.share(samples.to_bits(values), :searched)
  plan = Plan { max_width: 100, samples: 2 }
  found = try find(searched, search.widths(searched, plan), plan)
  word = if found.word.values()[0] { found.word } else { found.word.inverted() }
  (found.width, samples.to_digits(word.values()))
}

// A pass of 1,000 frames, in which each ? is a random bit.
fn pass_of(seed: Int, frame: fn(Int) -> Text) -> List<Bool> {
  digits = List.filled_by(1000, frame).join("")
  filler = samples.noise(seed, digits.size)
  sent = List.filled_by(digits.size, at => digits[at] == '1' or (digits[at] == '?' and filler[at]))
  samples.as_pass(sent, seed, frame(0).size, 0.002)
}

test "a word of 16 bits or more is found exactly, with its width" (seed: u16) {
  expect_exact_word(seed)
}

test "a word that's first seen inverted is found" { expect_exact_word(14) }

test "a width at which every second row has the word isn't taken for a multiple of the frame" {
  expect_exact_word(50)
}

test "a piece that recurs in each half or third marks the frame that a steady recording has" {
  expect_exact_word(each(389, 21_881))
}

test "a bit that noise strikes five times as often as the rest, by luck, stays in the word" {
  expect_exact_word(762)
}

test "slips in a long word don't make it look like data, and so narrow the frame" {
  expect_exact_word(21_912)
}

fn expect_exact_word(seed: Int) {
  var rng = random.new(seed)
  word = "1" + samples.to_digits(samples.noise(seed, rng.between(14, 68))) + "0"
  beacon = Beacon { sync: word, codewords: rng.between(1, 4) }
  width = beacon.width()
  sent = beacon.record(seed, 4 * width + 500)
  found = sync_of(samples.as_pass(sent, seed, width))
  (narrow, _) = found else panic("no sync word")
  if narrow >= width {
    expect found == (width, word)
    return
  }

  // A word that's over half of the frame may have 7 bits that come again at an even step. Rule 9
  // of NOTES.md can make that the sync word, but only if it does so in a steady recording too.
  searched = split.share(samples.to_bits(sent), :searched)
  plan = Plan { max_width: width, samples: 2 }
  steady = search.best_candidate(searched, search.widths(searched, plan), plan)
  expect 2 * word.size > width and steady?.framing.width == narrow
}

test "data beside the word is no part of it, whether it's slow, lopsided or takes turns" {
  kind = each(0..5)
  values = pass_of(1, frame => {
    field = match kind {
      0 => frame / 4
      1 => if frame < 850 { 0x5a } else { 0xa5 }
      2 => if random.new(frame).chance(0.1) { 255 } else { 0 }
      3 => if frame % 8 == 0 { 0x5a } else { 0xa5 }
      else => [0x1d, 0xb2][frame % 2]
    }

    "{sync16}{field.to_radix(2, 8)}????????"
  })

  expect sync_of(values) == (32, sync16)
}

test "neither a preamble nor a piece of the word that recurs makes a narrower frame" {
  preamble = "10".repeat(26)
  expect sync_of(pass_of(1, _ => preamble + "1100100001??????????"))
    == (72, preamble + "1100100001")
  expect sync_of(pass_of(1, _ => sync16 + "????????11101011????????????????")) == (48, sync16)
}

test "a short word is found, and a counter beside it doesn't widen a coded frame" {
  coded = samples.to_digits(Beacon {}.record(1, 1000))
  values = pass_of(
    1,
    frame => "1111100110101{(frame % 4 * 2 + frame % 2).to_radix(2, 3)}{coded[7 * frame..][..7]}",
  )
  expect sync_of(values) == (23, "1111100110101")
}

test "idle data that makes a short word longer in every second frame needn't widen the frame" {
  word = "0010110100000"
  expect sync_of(pass_of(each(0..3), frame => word + ["1111", "????"][frame % 2]))
    == (17, "1101001011111")
}

test "a longer fixed field in the middle of a codeword doesn't begin the frame" {
  coded = samples.to_digits(Beacon {}.record(1, 1000))
  values = pass_of(1, frame => {
    "{sync16}{coded[7 * frame..][..4]}10010110011100001101{coded[7 * frame + 4..][..3]}"
  })

  expect sync_of(values) == (43, sync16)
}

test "slow data is no sync word" {
  readings = samples.walk(each(0..5), 1000, 0.1)
  expect sync_of(pass_of(1, frame => "{readings[frame].to_radix(2, 8)}????")) is none
}

test "a rare flag that's in a code makes no sync word of plain padding" {
  var payload = samples.noise(1, 4 * 3000)
  for frame, flag in samples.noise(2, 3000, 0.03) { payload[4 * frame] = flag }
  expect sync_of(Beacon { sync: "00000000" }.send(payload)) is none
}

test "slips in the word's first bits don't make habits of them" {
  word = "111110101111001100100000"
  values = samples.with_slips(Beacon { sync: word }.record(1, 6000), each(0..3), 12 * 31)
  expect sync_of(values) == (31, word)
}

test "a word that begins with a preamble is found whole, though slips blur the rest of it" {
  word = "101010101010101011010011"
  expect sync_of(pass_of(each(0..12), _ => word + "????????????")) == (36, word)
}

test "brief inversions don't move the frame to a shorter fixed field" {
  sent = Beacon { sync: sync16, data_size: 9, rules: [], tail: "0000011101?" }.record(1, 2000)
  filler = samples.noise(2, sent.size)
  values = List.filled_by(sent.size, at => if at % 36 == 35 { filler[at] } else { sent[at] })
  expect sync_of(samples.with_inversions(values, 1, (36, 800), (36, 72))) == (36, sync16)
}

test "spells of idle data are no sync word, but a beacon that only repeats itself is locked onto" {
  beacon = Beacon { codewords: 3 }
  idle = samples.from_digits("101100101110")
  busy = samples.noise(1, 12 * 2000)
  payload =
    List.filled_by(busy.size, at => if at / 480 % 2 == 0 { busy[at] } else { idle[at % 12] })
  expect sync_of(beacon.send(payload)) is none
  expect sync_of(pass_of(1, _ => sync16 + "10011")) is some((21, word)) and word.size == 21
}

test "a long word with 16 bits that come twice is found whole" {
  word = "{sync16}0110001{sync16}1001101"
  sent = Beacon { sync: word }.record(1, 6000)
  seed = each(0..3)
  expect sync_of(samples.damage(samples.with_slips(sent, seed, 30 * 53), seed, 0.01)) == (53, word)
}
