test "a stretch has just the frames that fit in it" (start: u8, size: u8, a: u8, b: u8, reach: u8) {
  stretch = Stretch { start, end: Int(start) + size }
  framing = Framing { width: Int(a) + 1, offset: Int(b) % (Int(a) + 1) }
  expected = List.filled_by(600, at => at).filter(at => {
    at % framing.width == framing.offset and stretch.start <= at and at + reach <= stretch.end
  })

  expect stretch.frames(framing, reach).starts() == expected
}

test "batches have every frame once, in order" {
  run = Run { first: 5, count: each(0, 1, 4095, 4096, 4097, 9000), width: 3 }
  expect run.batches().flat_map(batch => batch.starts()) == run.starts()
}
