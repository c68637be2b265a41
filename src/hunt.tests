import ./frames { Width }
import ./samples { Beacon }
import ./split { Share }
import ./static

fn searched(values: [Bool]) -> Share { split.share(samples.to_bits(values), :searched) }

fn pool_of(values: [Bool], width: Width) -> Pool {
  static.clear_pool(searched(values), width, wanted: [])
}

fn hunt_in(values: [Bool], width: Width, sample_count: Int = 32) -> Basis {
  frames = pool_of(values, width)
  Hunt.at_first_look(frames).run(sample_count)
}

test "a noisy Hamming code has three equations at its own width, and none at its neighbors'" {
  offset = each(0..7)
  values = samples.damage(Beacon { offset }.record(1, 1000), 1, 0.01)
  expect hunt_in(values, 7).within_frame(offset).size == 3
  expect hunt_in(values, 7).crossings()[offset] == 0
  expect hunt_in(values, 6).crossings().sum() == 0
  expect hunt_in(values, 8).crossings().sum() == 0
}

test "an equation that's as long as the frame is found" {
  beacon = Beacon { data_size: 69, rules: [List.filled_by(69, bit => bit)], offset: 33 }
  expect hunt_in(beacon.record(1, 500), 70).within_frame(33)
    == [Equation { bits: List.filled_by(70, bit => bit) }]
}

test "a deep interleaver is found in noise that would spoil any sample of whole frames" {
  beacon = Beacon { codewords: 32, is_interleaved: true, offset: 100 }
  values = samples.damage(beacon.record(1, 1200), 1, 0.02)
  expect hunt_in(values, 224).within_frame(100).size == 96
}

test "constant bits are told apart, and appear in no equation" {
  values = samples.damage(Beacon { sync: "10" }.record(1, 1000), 1, 0.005)
  expect constants.pattern_of(pool_of(values, 9).constants()) == "10???????"
  equations = hunt_in(values, 9).within_frame(0)
  expect equations.size == 3 and equations.all(equation => equation.first() >= 2)
}

test "an equation isn't slid onto the padding, even where it would hold" {
  // This is the cyclic (7,4) code, with its first data bit fixed at 0 and sent as the sync bit.
  beacon = Beacon { sync: "0", data_size: 3, rules: [[0, 1], [0, 1, 2], [1, 2]] }
  values = beacon.record(1, 1000)
  expect samples.count_by_hand(values, 7, 0, [0, 1, 2, 4], false).0
    == samples.count_by_hand(values, 7, 0, [1, 2, 3, 5], false).0
  equations = hunt_in(values, 7).within_frame(0)
  expect equations.size == 3 and equations.all(equation => equation.first() >= 1)
}

test "the widest search that a recording allows has enough rows" (size: u16) {
  values = samples.noise(1, size / 4)
  share = searched(values)
  var width = 0
  while pool.can_search(share, width + 1) { width += 1 }
  if width > 0 {
    expect hunt_in(values, width, sample_count: 1).crossings().sum() == 0
  }
}
