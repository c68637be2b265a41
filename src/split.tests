import ./samples

test "each bit is on one side, and erased from the other" (hundreds: u8, ones: u8) {
  size = Int(hundreds) % 30 * 100 + ones
  recording = samples.to_bits(List.filled(size, true))
  searched = share(recording, :searched)
  held_out = share(recording, :held_out)
  var held = List<Int>()
  for at in 0..size {
    is_held = at / ((size + 14) / 15) % 2 == 1
    expect held_out.bits.get(at) == is_held
    expect searched.bits.get(at) == not is_held
    if is_held { held.push(at) }
  }

  expect held_out.frames(Framing { width: 1, offset: 0 }, 1).flat_map(run => run.starts()) == held
}
