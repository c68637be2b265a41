// Silence, and snatches of signal between silences.
import server/scenarios { CommandResult, read_file, run_command, write_file }
import ../main { with_tool }
import ../texts { as_text, expect_mended }

const squelch: [u8] = embed "../../test/recordings/squelch.bits"

test "silence at each end costs neither the sync word nor the alignment" with scenarios {
  text = as_text(squelch, 37_207)
  with_tool(() => {
    write_file("squelch.txt", text)
    expect run_command("squelch.txt --max-width 64") == CommandResult {
      stdout: """
        Recording  37,207 bits
        Widths     1-64
        Held out   bits 2481-4961, and every second stretch of 2481 after them
        Frame      30 bits, and the first whole one begins at bit 7
                   (beginning at any of 7-23 would fit as well)
        Code       2 codewords of 7 bits (4 data, 3 parity)
        Interleave depth 2
        Silence    40 frames left out

        Parity, with the held-out frames that pass (b0 is a frame's first bit, + is XOR)
          Codeword 1: bits 16-28 in steps of 2
            572/572  b24 = b16 + b18 + b20
            572/572  b26 = b18 + b20 + b22
            572/572  b28 = b16 + b18 + b22
          Codeword 2: bits 17-29 in steps of 2
            572/572  b25 = b17 + b19 + b21
            572/572  b27 = b19 + b21 + b23
            572/572  b29 = b17 + b19 + b23

        Constant padding, with the held-out frames that pass for each run's worst bit
            572/572  bits 0-15 = 1110101110010000

        Errors, in the whole recording
            0 isolated errors can be mended
            0 other codewords are damaged, with no one bit to blame

        """,
    }
  })
}

const inverted: [u8] = embed "../../test/recordings/inverted.bits"

test "silence doesn't tie a sync bit into the equations" with scenarios {
  text = as_text(inverted, 37_207)
  with_tool(() => {
    write_file("inverted.txt", text)
    expect run_command("inverted.txt --max-width 64 --mended mended.txt") == CommandResult {
      stdout: """
        Recording  37,207 bits
        Widths     1-64
        Held out   bits 2481-4961, and every second stretch of 2481 after them
        Frame      30 bits, and the first whole one begins at bit 7
                   (beginning at any of 7-23 would fit as well)
        Code       2 codewords of 7 bits (4 data, 3 parity)
        Interleave depth 2
        Silence    41 frames left out

        Parity, with the held-out frames that pass (b0 is a frame's first bit, + is XOR)
          Codeword 1: bits 16-28 in steps of 2
            572/572  b24 = b16 + b18 + b20 + 1
            572/572  b26 = b18 + b20 + b22 + 1
            572/572  b28 = b16 + b18 + b22 + 1
          Codeword 2: bits 17-29 in steps of 2
            572/572  b25 = b17 + b19 + b21 + 1
            572/572  b27 = b19 + b21 + b23 + 1
            572/572  b29 = b17 + b19 + b23 + 1

        Constant padding, with the held-out frames that pass for each run's worst bit
            572/572  bits 0-15 = 1110101110010000

        Errors, in the whole recording
            0 isolated errors can be mended
            0 other codewords are damaged, with no one bit to blame

        """,
    }

    expect read_file("mended.txt") == text
  })
}

const fades: [u8] = embed "../../test/recordings/fades.bits"

test "fades are left out, and only the real errors are mended" with scenarios {
  text = as_text(fades, 39_000)
  with_tool(() => {
    write_file("fades.txt", text)
    expect run_command("fades.txt --max-width 64 --mended mended.txt") == CommandResult {
      stdout: """
        Recording  39,000 bits
        Widths     1-64
        Held out   bits 2600-5199, and every second stretch of 2600 after them
        Frame      30 bits, and the first whole one begins at bit 0
                   (beginning at any of 0-16 would fit as well)
        Code       2 codewords of 7 bits (4 data, 3 parity)
        Interleave depth 2
        Silence    119 frames left out

        Parity, with the held-out frames that pass (b0 is a frame's first bit, + is XOR)
          Codeword 1: bits 16-28 in steps of 2
            519/521  b24 = b16 + b18 + b20 + 1
            521/521  b26 = b18 + b20 + b22 + 1
            520/521  b28 = b16 + b18 + b22 + 1
          Codeword 2: bits 17-29 in steps of 2
            513/521  b25 = b17 + b19 + b21 + 1
            514/521  b27 = b19 + b21 + b23 + 1
            512/521  b29 = b17 + b19 + b23 + 1

        Constant padding, with the held-out frames that pass for each run's worst bit
            518/521  bits 0-15 = 1110101110010000

        Errors, in the whole recording
            42 isolated errors can be mended, at bits 239, 1529, 5629, ...
            0 other codewords are damaged, with no one bit to blame

        """,
    }

    expect_mended(text, 42, [239, 1529, 5629])
  })
}

const half: [u8] = embed "../../test/recordings/half.bits"

test "a recording may be half silent" with scenarios {
  text = as_text(half, 60_012)
  with_tool(() => {
    write_file("half.txt", text)
    expect run_command("half.txt --max-width 64") == CommandResult {
      stdout: """
        Recording  60,012 bits
        Widths     1-64
        Held out   bits 4001-8001, and every second stretch of 4001 after them
        Frame      30 bits, and the first whole one begins at bit 2
                   (beginning at any of 2-18 would fit as well)
        Code       2 codewords of 7 bits (4 data, 3 parity)
        Interleave depth 2
        Silence    1,002 frames left out

        Parity, with the held-out frames that pass (b0 is a frame's first bit, + is XOR)
          Codeword 1: bits 16-28 in steps of 2
            526/529  b24 = b16 + b18 + b20
            526/529  b26 = b18 + b20 + b22
            523/529  b28 = b16 + b18 + b22
          Codeword 2: bits 17-29 in steps of 2
            525/529  b25 = b17 + b19 + b21
            527/529  b27 = b19 + b21 + b23
            525/529  b29 = b17 + b19 + b23

        Constant padding, with the held-out frames that pass for each run's worst bit
            524/529  bits 0-15 = 1110101110010000

        Errors, in the whole recording
            34 isolated errors can be mended, at bits 20485, 23577, 24120, ...
            0 other codewords are damaged, with no one bit to blame

        """,
    }
  })
}

const nocode: [u8] = embed "../../test/recordings/nocode.bits"

test "silence is left out and counted, though there's no code" with scenarios {
  text = as_text(nocode, 31_800)
  with_tool(() => {
    write_file("nocode.txt", text)
    expect run_command("nocode.txt --max-width 64 --mended mended.txt") == CommandResult {
      exit_code: 1,
      stdout: """
        Recording  31,800 bits
        Widths     1-64
        Held out   bits 2120-4239, and every second stretch of 2120 after them
        Frame      30 bits, and the first whole one begins at bit 0
                   (beginning at any of 0-29 would fit as well)
        Unchecked  frame bits 16-29
        Silence    61 frames left out

        Constant padding, with the held-out frames that pass for each run's worst bit
            490/490  bits 0-15 = 1110101110010000

        No code found. No parity equation cleared the evidence threshold.

        """,
    }

    expect read_file("mended.txt") is none
  })
}

const edge: [u8] = embed "../../test/recordings/edge.bits"

test "a run of two frames is a silence, and one bit less is noise" with scenarios {
  text = as_text(edge, 36_000)
  with_tool(() => {
    write_file("edge.txt", text)
    expect run_command("edge.txt --max-width 64") == CommandResult {
      stdout: """
        Recording  36,000 bits
        Widths     1-64
        Held out   bits 2400-4799, and every second stretch of 2400 after them
        Frame      30 bits, and the first whole one begins at bit 0
                   (beginning at any of 0-16 would fit as well)
        Code       2 codewords of 7 bits (4 data, 3 parity)
        Interleave depth 2
        Silence    2 frames left out

        Parity, with the held-out frames that pass (b0 is a frame's first bit, + is XOR)
          Codeword 1: bits 16-28 in steps of 2
            558/558  b24 = b16 + b18 + b20
            558/558  b26 = b18 + b20 + b22
            558/558  b28 = b16 + b18 + b22
          Codeword 2: bits 17-29 in steps of 2
            558/558  b25 = b17 + b19 + b21
            558/558  b27 = b19 + b21 + b23
            557/558  b29 = b17 + b19 + b23

        Constant padding, with the held-out frames that pass for each run's worst bit
            556/558  bits 0-15 = 1110101110010000

        Errors, in the whole recording
            1 isolated error can be mended, at bit 7589
            0 other codewords are damaged, with no one bit to blame

        """,
    }
  })
}

const idle: [u8] = embed "../../test/recordings/idle.bits"

test "without a sync word, idle data isn't silence" with scenarios {
  text = as_text(idle, 21_000)
  with_tool(() => {
    write_file("idle.txt", text)
    expect run_command("idle.txt --max-width 64 --mended mended.txt") == CommandResult {
      stdout: """
        Recording  21,000 bits
        Widths     1-56
        Held out   bits 1400-2799, and every second stretch of 1400 after them
        Frame      7 bits, and the first whole one begins at bit 0
        Code       1 codeword of 7 bits (4 data, 3 parity)
        Interleave none

        Parity, with the held-out frames that pass (b0 is a frame's first bit, + is XOR)
          Codeword 1: bits 0-6
            1388/1400  b4 = b0 + b1 + b2
            1387/1400  b5 = b1 + b2 + b3
            1390/1400  b6 = b0 + b1 + b3

        Errors, in the whole recording
            49 isolated errors can be mended, at bits 156, 749, 1037, ...
            0 other codewords are damaged, with no one bit to blame

        """,
    }

    expect_mended(text, 49, [156, 749, 1037])
  })
}
