// All that the search may learn of the whole recording: where it has long runs of equal bits. The
// bits themselves are private to this module, so nothing else about the held-out ones gets through.
import ./bits { Bits }
import ./frames { Framing, Stretch, Width }
import ./silence { Silence }

pub type Runs { recording: read Bits }

pub fn Runs.of(recording: Bits) -> Runs { Runs { recording } }

pub fn Runs.size(self) -> Size { @recording.size }

// Whether any bit of the stretch is in a run that's two frames long.
pub fn Runs.touch(self, stretch: Stretch, width: Width) -> Bool {
  claim result == silence.has_silent_bit(@recording, width, stretch.start, stretch.end)

  silence.touches(@recording, stretch, width)
}

// Returns the frames that have a bit in such a run.
pub fn Runs.silence(self, framing: Framing) -> Silence {
  claim @are_left_out_by(result, framing)

  silence.find(@recording, framing)
}

pub spec fn Runs.are_left_out_by(self, silent: Silence, framing: Framing) -> Bool {
  silent.is_exact(@recording, framing)
}
