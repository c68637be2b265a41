// The whole analysis of a recording: search one side, test the result on the other, and use
// what's left to locate errors.
import ./bits { Bits }
import ./mend { Repairs }
import ./runs { Runs }
import ./search { Plan }
import ./signal
import ./split
import ./verdict { Verdict }

pub data Analysis {
  size: Size,
  widths: List<Int>,
  verdict: Verdict = :nothing,
  silent_frames: Int = 0,  // How many were left out, in the whole recording.
  repairs: Repairs = Repairs {},
}

pub fn analyze(recording: Bits, plan: Plan) -> Analysis {
  // What's found on the searched side is judged on the other.
  claim before signal.find(_, share, _, _) { share.side is :searched }

  searched = split.share(recording, :searched)
  widths = search.widths(searched, plan)
  tried = Analysis { size: recording.size, widths: widths.map(width => Int(width)) }
  heard = signal.find(Runs.of(recording), searched, widths, plan) else return tried
  outcome = verdict.judge(heard.found, split.share(recording, :held_out).without(heard.silent))
  repairs = if outcome is :framed(frame) and outcome.has_code() {
    mend.locate_errors(recording, frame.framing, frame.codewords(), heard.silent)
  } else {
    Repairs {}
  }

  silent_frames = heard.silent.frame_count(heard.found.framing)
  Analysis { ..tried, verdict: outcome, silent_frames, repairs }
}
