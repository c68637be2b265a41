// The whole analysis of a recording: search one side, test the result on the other, and use
// what's left to locate errors.
import ./bits { Bits }
import ./mend { Repairs }
import ./search { Plan }
import ./signal
import ./split
import ./verdict { Verdict }

pub data Analysis {
  size: Size,
  widths: List<Int>,
  verdict: Verdict = :nothing,
  silent_frames: Int = 0,  // How many were left out, in the whole recording.
  repairs: Repairs = Repairs {},
}

pub fn analyze(recording: Bits, plan: Plan) -> Analysis {
  widths = search.widths(split.share(recording, :searched), plan)
  tried = Analysis { size: recording.size, widths: widths.map(width => Int(width)) }
  found = signal.best_candidate(recording, widths, plan) else return tried
  silent = signal.silence_of(recording, found)
  outcome = verdict.judge(found, split.share(recording, :held_out, silent))
  repairs = if outcome is :framed(frame) and outcome.has_code() {
    mend.locate_errors(recording, frame.framing, frame.codewords(), silent)
  } else {
    Repairs {}
  }

  Analysis { ..tried, verdict: outcome, silent_frames: silent.frame_count(found.framing), repairs }
}
