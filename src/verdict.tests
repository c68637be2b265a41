import ./candidate { Finding }
import ./samples { Beacon }

const beacon = Beacon { sync: "1110010" }

fn findings(equations: [Equation]) -> List<Finding> {
  equations.map(equation => Finding {
    equation,
    level: Level { failures: 0, frames: 1, weight: 1 },
  })
}

// Judges these equations and the sync word, as if the search had proposed them.
fn judge_proposal(values: [Bool], parity: [List<Int>]) -> Frame {
  sync = samples.from_digits(beacon.sync)
  found = Candidate {
    framing: Framing { width: beacon.width(), offset: 0 },
    offsets: [0],
    is_seamless: false,
    parity: findings(parity.map(bits => Equation { bits })),
    padding: findings(List.filled_by(sync.size, bit => Equation {
      bits: [bit],
      is_odd: sync[bit],
    })),
  }

  :framed(frame) =
    judge(found, split.share(samples.to_bits(values), :held_out)) else panic("no frame was found")
  frame
}

test "an equation with a constant bit in it isn't reported, though it holds" {
  frame = judge_proposal(beacon.record(1, 1500), [[3, 7, 8, 9, 11], [7, 8, 10, 12]])
  expect frame.parity.map(one => one.equation.bits) == [[7, 8, 10, 12]]
  expect frame.padding.size == 7
}
