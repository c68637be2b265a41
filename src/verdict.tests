import ./candidate { Finding }
import ./constants { Constants }
import ./samples { Beacon, sync7 }

const beacon = Beacon { sync: sync7 }

fn findings(equations: [Equation]) -> List<Finding> {
  equations.map(equation => Finding {
    equation,
    level: Level { failures: 0, frames: 1, weight: 1 },
  })
}

// Judges these equations and the sync word, as if the search had proposed them.
fn judge_proposal(values: [Bool], parity: [List<Int>]) -> Frame {
  found = Candidate {
    framing: Framing { width: beacon.width(), offset: 0 },
    offsets: [0],
    is_seamless: false,
    parity: findings(parity.map(bits => Equation { bits })),
    constants: constants.of_pattern(beacon.sync.pad_end(beacon.width(), '?')),
    suspects: Constants.unknown(beacon.width()),
    spread: :scattered,
  }

  :framed(frame) =
    judge(found, split.share(samples.to_bits(values), :held_out)) else panic("no frame was found")
  frame
}

test "an equation with a constant bit in it isn't reported, though it holds" {
  frame = judge_proposal(beacon.record(1, 1500), [[3, 7, 8, 9, 11], [7, 8, 10, 12]])
  expect frame.parity.map(one => one.equation.bits) == [[7, 8, 10, 12]]
  expect frame.padding.size == 7
}

// Flips a bit in each of the first `count` held-out frames, of 700.
fn with_errors(take values: List<Bool>, bit: Int, count: Int) -> List<Bool> {
  for frame in 100..100 + count {
    at = frame * beacon.width() + bit
    values[at] = not values[at]
  }

  values
}

// How many equations are dropped when the last one fails this often, the other two that often, and
// each bit of the sync word so often.
fn dropped(failures: Int, other_failures: Int, sync_failures: Int) -> Int {
  var values = with_errors(beacon.record(1, 1500), 13, failures)
  for bit in 11..13 { values = with_errors(values, bit, other_failures) }
  for bit in 0..7 { values = with_errors(values, bit, sync_failures) }
  judge_proposal(values, beacon.equations().keys()).dropped
}

test dropped {
  12, 0, 10  => 0  // The other equations set the margin.
  13, 0, 10  => 1
  55, 10, 10 => 0
  65, 10, 10 => 1
  16, 16, 0  => 0  // The sync word sets it.
  17, 16, 0  => 1
  17, 17, 0  => 3
}
