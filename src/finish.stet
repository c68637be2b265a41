// The hunt sees only some frames of a long recording. This goes over what it found on all of the
// searched ones.
import ./candidate { Candidate }
import ./code
import ./counter
import ./noise { Noise }
import ./padding_noise
import ./split { Share }
import ./start

// Puts the parity in its standard form, settles where the frame begins, and leaves out whatever
// fails more often than noise can account for.
pub fn on_whole_share(hunted: Candidate, share: Share) -> Candidate {
  // At the wrong start a real equation can look like a habit, and a habit can pick the wrong start.
  placed = start.settled(hunted.begun_at(hunted.framing.offset, share), share)
  kept = without_habits(with_unseen_count(placed, share))
  found = if kept == placed { kept } else { start.settled(kept, share) }
  if found.has_static() { start.by_padding_shown(found, share) } else { found }
}

// Moves a counter's bit from the padding to the code, if the share only has one of its values.
fn with_unseen_count(found: Candidate, share: Share) -> Candidate {
  (bit, parity) =
    counter.unseen_bit(share, found.framing, found.equations(), found.constants) else return found
  Candidate {
    ..found,
    parity: candidate.counted(code.simplify(parity), share, found.framing),
    constants: found.constants.without([bit]),
  }
}

fn without_habits(found: Candidate) -> Candidate {
  channel = Noise {
    by_parity: noise.of_parity(found.parity.map(finding => finding.level), found.spread),
    by_padding: padding_noise.error_rate(found.constants, found.spread),
  }

  Candidate {
    ..found,
    parity: found.parity.filter(finding => channel.explains(finding.level)),
    constants: found.constants.explained_by(channel),
  }
}
