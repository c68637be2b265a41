// Habits of the data, which mustn't pass for a code.
import server/scenarios { CommandResult, read_file, run_command, write_file }
import ../main { with_tool }
import ../texts { as_text }

const uncoded: [u8] = embed "../../test/recordings/uncoded.bits"

test "a small signed reading isn't a code, and gets no mended copy" with scenarios {
  with_tool(() => {
    write_file("uncoded.txt", as_text(uncoded, 19_000, 19))
    expect run_command("uncoded.txt --mended mended.txt") == CommandResult {
      exit_code: 1,
      stdout: """
        Recording  19,000 bits
        Widths     1-52
        Held out   bits 1267-2533, and every second stretch of 1267 after them
        Frame      19 bits, and the first whole one begins at bit 0
                   (beginning at any of 0-18 would fit as well)
        Unchecked  frame bits 11-18

        Constant padding, with the held-out frames that pass for each run's worst bit
            460/460  bits 0-10 = 11100010010

        No code found. No parity equation cleared the evidence threshold.

        """,
    }

    expect read_file("mended.txt") is none
  })
}

const uncoded_noisy: [u8] = embed "../../test/recordings/uncoded-noisy.bits"

test "a small signed reading isn't a code under light noise" with scenarios {
  with_tool(() => {
    write_file("uncoded-noisy.txt", as_text(uncoded_noisy, 19_000, 19))
    expect run_command("uncoded-noisy.txt") == CommandResult {
      exit_code: 1,
      stdout: """
        Recording  19,000 bits
        Widths     1-52
        Held out   bits 1267-2533, and every second stretch of 1267 after them
        Frame      19 bits, and the first whole one begins at bit 0
                   (beginning at any of 0-18 would fit as well)
        Unchecked  frame bits 11-18

        Constant padding, with the held-out frames that pass for each run's worst bit
            459/460  bits 0-10 = 11100010010

        No code found. No parity equation cleared the evidence threshold.

        """,
    }
  })
}

const noisy: [u8] = embed "../../test/recordings/noisy.bits"

test "a real code is found though its equations fail far more often than its padding"
    with scenarios {
  with_tool(() => {
    write_file("noisy.txt", as_text(noisy, 20_000, 25))
    expect run_command("noisy.txt") == CommandResult {
      stdout: """
        Recording  20,000 bits
        Widths     1-54
        Held out   bits 1334-2667, and every second stretch of 1334 after them
        Frame      25 bits, and the first whole one begins at bit 0
                   (beginning at any of 0-11 would fit as well)
        Code       2 codewords of 7 bits (4 data, 3 parity)
        Interleave depth 2

        Parity, with the held-out frames that pass (b0 is a frame's first bit, + is XOR)
          Codeword 1: bits 11-23 in steps of 2
            340/367  b19 = b11 + b13 + b15
            335/367  b21 = b11 + b13 + b17
            335/367  b23 = b11 + b15 + b17
          Codeword 2: bits 12-24 in steps of 2
            336/367  b20 = b12 + b14 + b16
            337/367  b22 = b12 + b14 + b18
            339/367  b24 = b12 + b16 + b18

        Constant padding, with the held-out frames that pass for each run's worst bit
            357/367  bits 0-10 = 11100010010

        Errors, in the whole recording
            226 isolated errors can be mended, at bits 213, 291, 336, ...
            0 other codewords are damaged, with no one bit to blame

        """,
    }
  })
}

const gusts: [u8] = embed "../../test/recordings/gusts.bits"

test "gusts in the held-out frames aren't mended" with scenarios {
  with_tool(() => {
    write_file("gusts.txt", as_text(gusts, 34_500, 23))
    expect run_command("gusts.txt --mended mended.txt") == CommandResult {
      stdout: """
        Recording  34,500 bits
        Widths     1-76
        Held out   bits 2300-4599, and every second stretch of 2300 after them
        Frame      23 bits, and the first whole one begins at bit 0
                   (beginning at any of 0-13 would fit as well)
        Code       1 codeword of 9 bits (6 data, 3 parity)
        Interleave none
        Unchecked  frame bits 11-12, 20
        Dropped    1 equation that fell short on the held-out bits

        Parity, with the held-out frames that pass (b0 is a frame's first bit, + is XOR)
          Codeword 1: bits 13-19, 21-22
            700/700  b19 = b13 + b15 + b18 + 1
            700/700  b21 = b13 + b14 + b16 + b18
            700/700  b22 = b14 + b17 + b18 + 1

        Constant padding, with the held-out frames that pass for each run's worst bit
            700/700  bits 0-10 = 11100010010

        Errors, in the whole recording
            0 isolated errors can be mended
            0 other codewords are damaged, with no one bit to blame

        """,
    }

    expect read_file("mended.txt") == as_text(gusts, 34_500, 23)
  })
}
