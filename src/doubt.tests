import ./samples { Beacon, sync16 }

// Returns the frames that are in doubt, of a lock on the first 20.
fn doubted(beacon: Beacon, values: [Bool]) -> List<Int> {
  framing = Framing { width: beacon.width(), offset: 0 }
  lock = Stretch { start: 0, end: 20 * framing.width }
  locked = split.share(samples.to_bits(values), :searched).within([lock])
  sure = sure_frames(locked, framing, SyncWord(samples.from_digits(beacon.sync)))
  starts = sure.batches(framing).flat_map(run => run.starts())
  List.filled_by(20, frame => frame).filter(frame => not starts.has(frame * framing.width))
}

test "a missed hit puts the frames on both sides of it in doubt, and one wrong bit doesn't" {
  beacon = Beacon { sync: sync16, codewords: 2 }
  var values = beacon.record(1, 400)
  samples.mute(edit values, 5 * 30, 16, false)
  samples.mute(edit values, 10 * 30, 1, false)
  samples.mute(edit values, 15 * 30, 31, false)
  expect doubted(beacon, values) == [4, 5, 14, 15, 16]
}

test "a frame is in doubt if the word fits better beside it" {
  beacon = Beacon { sync: "1111111100000000", codewords: 2 }
  var values = beacon.record(1, 400)
  _ = values.remove(16 * 30 + 20)
  expect doubted(beacon, values) == [16, 17, 18, 19]
}
