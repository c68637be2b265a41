// Frames that are nearly all fixed fill.
import random
import ../analysis { analyze, follow }
import ../mend { Repairs }
import ../samples { Beacon, sync16 }
import ../search { Plan }
import ./helpers { weather }

test "fixed fill never makes a false frame or code, or changes a clean recording" (seed: u16) {
  expect_fill_seen_through(seed)
}

test "two turns of a fill's pattern aren't followed as a sync word" { expect_fill_seen_through(3) }

fn expect_fill_seen_through(seed: Int) {
  var rng = random.new(seed)
  pattern = match rng.below(3) {
    0 => ["01", "0011", "01111110"][rng.below(3)]
    1 => ["0", "1", "001"][rng.below(3)]
    else => samples.to_digits(samples.noise(seed, rng.between(5, 12)))
  }

  // The fill is about nine tenths of the frame, and usually keeps its step from one to the next.
  kind = Beacon { sync: sync16, rules: if rng.chance(0.7) { weather.rules } else { [] } }
  size = rng.between(180, 250).round_up([1, 2, 4][rng.below(3)] * pattern.size) - kind.width()
  fill = pattern.repeat(size)[..size]
  beacon = if rng.chance(0.5) {
    Beacon { ..kind, sync: fill + sync16 }
  } else {
    Beacon { ..kind, tail: fill }
  }

  width = beacon.width()
  error_rate = [0.0, 0.0, 0.002][rng.below(3)]
  heard = samples.to_bits(samples.damage(beacon.record(seed, 4 * width + 500), seed, error_rate))
  plan = Plan { max_width: width, samples: 1 }
  found = if rng.chance(0.7) { analyze(heard, plan) } else { follow(heard, plan) }
  :framed(frame) = found.verdict else panic("no frame was found")
  expect frame.framing.width == width
  expect frame.codewords().map(word => (word.bits.size, word.data_size()))
    == if beacon.rules.is_empty() { [] } else { [(7, 4)] }
  expect error_rate > 0.0 or found.repairs == Repairs {}
}
