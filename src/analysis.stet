// The whole analysis of a recording: search one side, test the result on the other, and use
// what's left to locate errors.
import ./bits { Bits }
import ./mend { Repairs }
import ./search { Plan }
import ./split
import ./verdict { Verdict }

pub data Analysis { size: Size, widths: List<Int>, verdict: Verdict, repairs: Repairs }

pub fn analyze(recording: Bits, plan: Plan) -> Analysis {
  searched = split.share(recording, :searched)
  widths = search.widths(searched, plan).map(width => Int(width))
  outcome = match search.best_candidate(searched, plan) {
    some(found) => verdict.judge(found, split.share(recording, :held_out))
    none => Verdict.nothing
  }

  repairs = if outcome is :framed(frame) and outcome.has_code() {
    mend.locate_errors(recording, frame.framing, frame.codewords())
  } else {
    Repairs {}
  }

  Analysis { size: recording.size, widths, verdict: outcome, repairs }
}
