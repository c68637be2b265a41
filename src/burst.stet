// A burst of inverted bits breaks the equations of neighboring codewords together, so their sum
// hardly ever fails. The most reliable equations then say nothing of the noise. This tells from the
// sync word whether there are such bursts.
import ./constants { Constants }
import ./equation { Equation }
import ./evidence
import ./matrix { Matrix }
import ./noise { Spread }

// Bursts have to cause one in this many of the sync word's errors. Short ones show far less than
// their share, since they often strike bits of just one value.
const errors_per_burst_error = 8

// Each row is two frames.
pub fn spread_in(rows: Matrix, constants: Constants) -> Spread {
  has_bursts = constants.sync_words().any(word => {
    errors = List.filled_by(word.values.size, at => {
      evidence.failures(rows, Equation { bits: [word.start + at], is_odd: word.values[at] })
    })

    var total = 0, in_bursts = 0
    for w in 0..rows.height() {
      marks = errors.map(column => column[w])
      inverted = inverted_runs(word.values, marks)
      total += marks.sum(mark => mark.count_ones())
      in_bursts += marks.sum(mark => (mark & inverted).count_ones())
    }

    in_bursts > 0 and errors_per_burst_error * in_bursts >= total
  })

  if has_bursts { :in_bursts } else { :scattered }
}

// Of 64 rows, marks those in which the word's errors are one run that has both values. A dropout
// only strikes one value, and static leaves some bits right.
fn inverted_runs(word: [Bool], errors: [u64]) -> u64 {
  var a_run = errors[0], two_runs = u64(0), both_values = u64(0)
  for at in 1..word.size {
    two_runs |= a_run & errors[at] & ~errors[at - 1]
    a_run |= errors[at]
    if word[at] != word[at - 1] { both_values |= errors[at] & errors[at - 1] }
  }

  both_values & ~two_runs
}
