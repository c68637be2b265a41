// The whole analysis of a recording: search one side, test the result on the other, and use
// what's left to locate errors.
part proofs/analysis

import ./bits { Bits }
import ./by_hand
import ./equation { Equation }
import ./frames { Framing, Run, Stretch, Width }
import ./lock { Locks }
import ./mend { Repairs }
import ./runs { Runs }
import ./search { Plan }
import ./signal
import ./silence { Silence }
import ./split { Share }
import ./sync
import ./verdict { Checked, Verdict }

pub type Following = off | no_lock | locked(Locks)

pub data Analysis {
  size: Size,
  widths: List<Int>,
  following: Following = :off,
  verdict: Verdict = :nothing,
  has_sync_word: Bool = false,  // Whether the search found one.
  silent_frames: Int = 0,       // How many were left out, in the whole recording.
  repairs: Repairs = Repairs {},
}

pub fn analyze(recording: Bits, plan: Plan) -> Analysis {
  // The frame, and whether it has a sync word, are found on the searched side.
  claim before signal.find(_, share, _, _) { share.side is :searched }
  claim if result.verdict is :framed(frame) {
    any signal.find(_, _, _, _) returned answer {
      answer is some(heard)
        and frame.framing == heard.found.framing
        and result.has_sync_word == heard.found.has_sync_word()
    }
  }

  // The threshold sees the held-out side, less just the silent frames.
  claim if result.verdict is :framed(frame) {
    any verdict.judge(_, share) returned judged {
      identical(judged, result.verdict)
        and is_held_out_of(share, recording)
        and is_silence_of(share.silence, recording, frame.framing, result.has_sync_word)
    }
  }

  // Each pass count is the one that you get by hand, over the held-out frames that aren't silent.
  claim if result.verdict is :framed(frame) {
    every one in frame.parity + frame.padding {
      is_exact(one, recording, frame.framing, result.has_sync_word)
    }
  }

  // A bit is only mended in a frame that isn't silent, if it alone explains its codeword's
  // failures.
  claim every at in result.repairs.flips {
    result.verdict is :framed(frame) and any word in frame.codewords() {
      any bit in word.bits {
        by_hand.is_heard(recording, frame.framing, result.has_sync_word, at - bit)
          and word.blames(bit, recording, at - bit)
      }
    }
  }

  searched = split.share(recording, :searched)
  widths = search.widths(searched, plan)
  tried = Analysis { size: recording.size, widths: widths.map(width => Int(width)) }
  heard = signal.find(Runs.of(recording), searched, widths, plan) else return tried
  has_sync_word = heard.found.has_sync_word()
  held_out = split.share(recording, :held_out).without(heard.silent)
  outcome = verdict.judge(heard.found, held_out)
  proof all_are_exact(outcome, recording, held_out, has_sync_word)

  repairs = if outcome is :framed(frame) and outcome.has_code() {
    mend.locate_errors(recording, frame.framing, held_out.spans, frame.codewords(), heard.silent)
  } else {
    Repairs {}
  }

  silent_frames = heard.silent.frame_count(heard.found.framing)
  Analysis { ..tried, verdict: outcome, has_sync_word, silent_frames, repairs }
}

// Locks onto the sync word, and analyzes just the locked frames.
pub fn follow(recording: Bits, plan: Plan) -> Analysis {
  // The sync word and the width are found on the searched side.
  claim before sync.find(share, _, _) { share.side is :searched }

  searched = split.share(recording, :searched)
  widths = search.widths(searched, plan)
  if sync.find(searched, widths, plan) is some(found)
      and lock.place(recording, found.word, found.width) is some(locks) {
    analyze_locked(recording, locks, widths, plan)
  } else {
    Analysis { ..analyze(recording, plan), following: :no_lock }
  }
}

fn analyze_locked(recording: Bits, locks: Locks, widths: [Width], plan: Plan) -> Analysis {
  claim before search.examine_locked(share, _, _) { share.side is :searched }

  // Each pass count is the one that you get by hand, a lock at a time.
  claim if result.verdict is :framed(frame) {
    any Locks.upright(_, _) returned bits {
      every one in frame.parity + frame.padding {
        is_exact_in(one, recording, bits, locks.spans(), locks.width)
      }
    }
  }

  // A bit is only mended in a locked frame that isn't silent, if it alone explains its codeword's
  // failures.
  claim any Locks.upright(_, _) returned bits {
    every at in result.repairs.flips {
      result.verdict is :framed(frame) and any word in frame.codewords() {
        any bit in word.bits {
          word.blames(bit, bits, at - bit) and any span in locks.spans() {
            by_hand.is_heard_in(recording, span, locks.width, at - bit)
          }
        }
      }
    }
  }

  // No bit outside the locks is ever changed.
  claim every at in result.repairs.flips {
    any span in locks.spans() { span.start <= at < span.end }
  }

  upright = locks.upright(recording)
  spans = locks.spans()
  silent = silence.find_in(recording, spans, locks.width)
  searched = split.share(upright, :searched).within(spans).without(silent)
  found = search.examine_locked(searched, locks, plan)
  held_out = split.share(upright, :held_out).within(spans).without(silent)
  outcome = verdict.judge(found, held_out)
  proof all_are_exact_in(outcome, recording, upright, held_out, locks.framing())
  prove if outcome is :framed(frame) {
    every one in frame.parity {
      every bit in one.equation.bits { 0 <= bit < locks.width }
    }
  }

  repairs = if outcome is :framed(frame) and outcome.has_code() {
    mend.locate_errors(upright, frame.framing, spans, frame.codewords(), silent)
  } else {
    Repairs {}
  }

  Analysis {
    size: recording.size,
    widths: widths.map(width => Int(width)),
    following: :locked(locks),
    verdict: outcome,
    has_sync_word: true,
    silent_frames: silent.gaps.size,
    repairs,
  }
}

spec fn is_exact(one: Checked, recording: Bits, framing: Framing, has_sync_word: Bool) -> Bool {
  one.tally.frames == by_hand.counted_frames(recording, framing, has_sync_word)
    and one.tally.passes == by_hand.pass_count(recording, framing, has_sync_word, one.equation)
}

spec fn is_exact_in(
  one: Checked,
  recording: Bits,
  upright: Bits,
  locks: [Stretch],
  width: Width,
) -> Bool {
  one.tally.frames == locks.sum(span => by_hand.counted_frames_in(recording, span, width))
    and one.tally.passes
      == locks.sum(span => by_hand.pass_count_in(recording, upright, span, width, one.equation))
}

spec fn is_held_out_of(share: Share, recording: Bits) -> Bool {
  share.side is :held_out and share.bits.size == recording.size and every at in 0..recording.size {
    if split.side_of(recording.size, at) is :held_out { share.bits.bit(at) == recording.bit(at) }
  }
}

spec fn is_silence_of(
  silent: Silence,
  recording: Bits,
  framing: Framing,
  has_sync_word: Bool,
) -> Bool {
  if has_sync_word { silent.is_exact(recording, framing) } else { silent.is_empty() }
}
