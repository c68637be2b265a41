import ./frames { Framing }
import ./samples { Beacon }

fn searched(values: [Bool]) -> Share { split.share(samples.to_bits(values), :searched) }

fn framing_of(values: [Bool]) -> Framing? {
  best_candidate(searched(values), Plan { max_width: 64, samples: 8 })?.framing
}

test "the frame is found, and not a multiple or a part of it" {
  beacon = each(
    Beacon { offset: 3 },
    Beacon { codewords: 4, is_interleaved: true, offset: 9 },
    Beacon { sync: "1110010", codewords: 3, offset: 20 },
    Beacon { tail: "0000000", codewords: 8 },  // The padding passes for a codeword.
    Beacon { data_size: 1, rules: List.filled<List<Int>>(7, [0]), offset: 2 },
    Beacon { data_size: 12, rules: [], sync: "11100010010", offset: 1 },
  )
  values = samples.damage(beacon.record(1, 30_000 / beacon.width()), 1, each(0.0, 0.005))
  expect framing_of(values) == Framing { width: beacon.width(), offset: beacon.offset }
}

expect framing_of(samples.noise(1, 20_000)) is none
expect framing_of([]) is none
expect framing_of(List.filled(5000, true)) == Framing { width: 1, offset: 0 }

test "the widths stop where the plan or the recording does" {
  share = searched(samples.noise(1, 1500))
  expect widths(share, Plan { min_width: 2, max_width: 4, samples: 1 }) == [2, 3, 4]
  expect widths(share, Plan { min_width: 6, max_width: 99, samples: 1 }) == [6, 7, 8]
}
