import ./frames { Framing }
import ./samples { Beacon, sync11, sync7 }
import ./silence

fn searched(values: [Bool]) -> Share { split.share(samples.to_bits(values), :searched) }

fn framing_of(values: [Bool]) -> Framing? {
  (share, plan) = (searched(values), Plan { max_width: 64, samples: 8 })
  best_candidate(share, widths(share, plan), plan)?.framing
}

test "the frame is found, and not a multiple or a part of it" {
  beacon = each(
    Beacon { offset: 3 },
    Beacon { codewords: 4, is_interleaved: true, offset: 9 },
    Beacon { sync: sync7, codewords: 3, offset: 20 },
    Beacon { tail: "0000000", codewords: 8 },  // The padding passes for a codeword.
    Beacon { data_size: 1, rules: List.filled<List<Int>>(7, [0]), offset: 2 },
    Beacon { data_size: 12, rules: [], sync: sync11, offset: 1 },
  )
  values = samples.damage(beacon.record(1, 30_000 / beacon.width()), 1, each(0.0, 0.005))
  expect framing_of(values) == Framing { width: beacon.width(), offset: beacon.offset }
}

expect framing_of(samples.noise(1, 20_000)) is none
expect framing_of([]) is none
expect framing_of(List.filled(5000, true)) == Framing { width: 1, offset: 0 }

test "the widths stop where the plan or the recording does" {
  share = searched(samples.noise(1, 1500))
  expect widths(share, Plan { min_width: 2, max_width: 4, samples: 1 }) == [2, 3, 4]
  expect widths(share, Plan { min_width: 6, max_width: 99, samples: 1 }) == [6, 7, 8]
}

fn searched_around_silence(values: [Bool], framing: Framing) -> Share {
  recording = samples.to_bits(values)
  split.share(recording, :searched).without(silence.find(recording, framing))
}

test "a multiple of the frame is cut down, though little of it fits between the gaps" {
  beacon = Beacon { sync: sync11, rules: each(Beacon {}.rules, []) }
  width = beacon.width()
  snatch = each(8, 12, 30)
  var values = samples.damage(beacon.record(1, 3000), 1, 0.002)
  for start in 0..values.size by (snatch + 5) * width { samples.mute(edit values, start, 70, true) }

  share = searched_around_silence(values, Framing { width, offset: 0 })
  wide = look.first(share, 2 * width, 8)
  expect [1, 3, width].filter(size => period.repeats_every(share, wide, size)) == [width]
}

test "the hunt makes do with the frames that silence leaves" {
  beacon = Beacon { sync: sync11, codewords: 16, is_interleaved: true }
  framing = Framing { width: beacon.width(), offset: 0 }
  (frames_left, equations) = each((400, 48), (120, 0), (0, 0))
  var values = beacon.record(1, 800)
  samples.mute(edit values, frames_left * framing.width, values.size, false)

  share = searched_around_silence(values, framing)
  expect not pool.can_search(share, framing.width)
  found = best_candidate(share, [framing.width], Plan { max_width: framing.width, samples: 2 })
  expect (found?.parity.size else 0) == equations
}
