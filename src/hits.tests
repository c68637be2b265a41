import ./samples

const edge = "1111111100000000"

fn hits_in(digits: Str) -> List<Hit> {
  (recording, sync) =
    (samples.to_bits(samples.from_digits(digits)), SyncWord(samples.from_digits(edge)))
  found = find(recording, sync)
  List.filled_by(digits.size, at => found.get(at)).filter_map(hit => hit)
}

fn places_in(digits: Str) -> List<Int> { hits_in(digits).map(hit => hit.at) }

test "a fit beside a better one is no hit, and a tie rules out neither" {
  expect places_in("0101{edge}0101") == [4]
  expect places_in("0100111111100000000010") == [3, 4]
}

test "a better fit counts in either polarity, up to half a word away and no further" {
  // The word has one wrong bit at 0 and at 1, and none at 9, where it's inverted.
  expect hits_in("0111111100000000011111111")
    == [Hit { at: 0, is_inverted: false, errors: 1 }, Hit { at: 9, is_inverted: true, errors: 0 }]
}

test "a better fit is seen across the parts that are scanned" {
  place = 64 * part_size + each(-2..=2)
  expect places_in("{"01".repeat(place)[..place]}{edge}0101") == [place]
}

test "a hit needs room for the whole word, and so does a better fit" {
  expect places_in(edge[..each(0, 15)]) == []
  expect places_in("1{edge}"[..16]) == [0]
  expect places_in("{edge}0"[1..]) == [0]
}
