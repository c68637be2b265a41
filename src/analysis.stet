// The whole analysis of a recording: search one side, and test the result on the other.
import ./bits { Bits }
import ./search { Plan }
import ./split
import ./verdict { Verdict }

pub data Analysis { size: Size, widths: List<Int>, verdict: Verdict }

pub fn analyze(recording: Bits, plan: Plan) -> Analysis {
  searched = split.share(recording, :searched)
  widths = search.widths(searched, plan).map(width => Int(width))
  outcome = match search.best_candidate(searched, plan) {
    some(found) => verdict.judge(found, split.share(recording, :held_out))
    none => Verdict.nothing
  }

  Analysis { size: recording.size, widths, verdict: outcome }
}
