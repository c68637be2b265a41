// A bit of a counter can change just where the stretches do, so that the search never sees it
// change. Its neighbors give it away, and a CRC's other bits show which equations it's in.
import ./code { Codeword }
import ./constants { Constants }
import ./equation { Equation }
import ./frames { Framing }
import ./split { Share }

const frames_per_stretch = 64

// Returns the position of a constant that's really such a bit, and the equations with that put in.
pub fn unseen_bit(
  share: Share,
  framing: Framing,
  parity: [Equation],
  constants: Constants,
) -> (Int, List<Equation>)? {
  words = code.codewords(parity)
  for word in words {
    step = code.common_step([word])
    for constant in constants.equations() {
      neighbors = [constant.first() - step, constant.first() + step]
      if not neighbors.all(bit => word.bits.has(bit)) { continue }
      if not flank_a_count(neighbors, share, framing) { continue }
      completed = with_bit(constant, word, step) else continue
      others = parity.filter(equation => not word.equations.has(equation))
      return (constant.first(), others + completed)
    }
  }

  none
}

// Whether one of the bits changes twice as often as the stretches, and the other half as often.
fn flank_a_count(bits: [Int], share: Share, framing: Framing) -> Bool {
  stretch = split.stretch_size(share.bits.size)
  starts = share.sample(framing, framing.width, count => {
    size = min(count, frames_per_stretch)
    List.filled_by(size, at => at * count / size)
  })

  [1, 4].all(halves => bits.any(bit => {
    matches = starts.count(start => {
      share.bits.get(start + bit) == (2 * (start + bit) / stretch / halves % 2 == 1)
    })

    10 * max(matches, starts.size - matches) > 9 * starts.size
  }))
}

// In a CRC, whether a bit is in an equation follows by one rule from the bits after it. The last
// data bit shows that rule. Returns none unless all of the other bits obey it.
fn with_bit(constant: Equation, word: Codeword, step: Int) -> List<Equation>? {
  rows = code.systematic(word.equations)
  last_data = rows[0].last() - step
  taps = rows.filter(row => row.bits.has(last_data)).map(row => row.last() - last_data)

  var completed = List<Equation>()
  for row in rows {
    var bits = Set.of(row.bits), at = last_data
    while at >= word.bits[0] {
      is_in = taps.count(tap => bits.has(at + tap)) % 2 == 1
      if word.bits.has(at) and is_in != bits.has(at) { return none }
      if is_in { bits.add(at) }
      at -= step
    }

    completed.push(if bits.has(constant.first()) { row.plus(constant) } else { row })
  }

  completed
}
