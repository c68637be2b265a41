// Frames that are nearly all fixed fill.
import server/scenarios { CommandResult, read_file, run_command, write_file }
import ../main { with_tool }
import ../texts { as_text, expect_mended }

const fill: [u8] = embed "../../test/recordings/fill.bits"

test "long idle fill makes no false frame, and no bit is flipped" with scenarios {
  text = as_text(fill, 645_344)
  with_tool(() => {
    write_file("fill.txt", text)
    expect run_command("fill.txt --max-width 384 --mended mended.txt") == CommandResult {
      stdout: """
        Recording  645,344 bits
        Widths     1-384
        Held out   bits 43023-86045, and every second stretch of 43023 after them
        Frame      344 bits, and the first whole one begins at bit 0
                   (beginning at any of 0-330 would fit as well)
        Code       2 codewords of 7 bits (4 data, 3 parity)
        Interleave depth 2

        Parity, with the held-out frames that pass (b0 is a frame's first bit, + is XOR)
          Codeword 1: bits 330-342 in steps of 2
            868/868  b338 = b330 + b332 + b334
            868/868  b340 = b332 + b334 + b336
            868/868  b342 = b330 + b332 + b336
          Codeword 2: bits 331-343 in steps of 2
            868/868  b339 = b331 + b333 + b335
            868/868  b341 = b333 + b335 + b337
            868/868  b343 = b331 + b333 + b337

        Constant padding, with the held-out frames that pass for each run's worst bit
            868/868  bits 0-329 = 001100110011001100110011001100110011001100110011001100110011001100110011001100110011001100110011001100110011001100110011001100110011001100110011001100110011001100110011001100110011001100110011001100110011001100110011001100110011001100110011001100110011001100110011001100110011001100110011001100110011001100110011001110101110010000

        Errors, in the whole recording
            0 isolated errors can be mended
            0 other codewords are damaged, with no one bit to blame

        """,
    }

    expect_mended(text, 0, [])
  })
}

const fill_only: [u8] = embed "../../test/recordings/fill-only.bits"

test "long idle fill makes no code of an uncoded beacon" with scenarios {
  text = as_text(fill_only, 545_376)
  with_tool(() => {
    write_file("fill-only.txt", text)
    expect run_command("fill-only.txt --max-width 384 --mended mended.txt") == CommandResult {
      exit_code: 1,
      stdout: """
        Recording  545,376 bits
        Widths     1-360
        Held out   bits 36359-72717, and every second stretch of 36359 after them
        Frame      312 bits, and the first whole one begins at bit 0
                   (beginning at any of 0-311 would fit as well)
        Unchecked  frame bits 304-311

        Constant padding, with the held-out frames that pass for each run's worst bit
            812/812  bits 0-303 = 0101010101010101010101010101010101010101010101010101010101010101010101010101010101010101010101010101010101010101010101010101010101010101010101010101010101010101010101010101010101010101010101010101010101010101010101010101010101010101010101010101010101010101010101010101010101010101010101011110101110010000

        No code found. No parity equation cleared the evidence threshold.

        """,
    }

    expect read_file("mended.txt") is none
  })
}
