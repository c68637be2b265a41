// Frame counters.
import server/scenarios { CommandResult, run_command, write_file }
import ../main { with_tool }
import ../texts { as_text, expect_mended }

const counter: [u8] = embed "../../test/recordings/counter.bits"

test "a frame counter doesn't hide a CRC" with scenarios {
  text = as_text(counter, 552_960)
  with_tool(() => {
    write_file("counter.txt", text)
    expect run_command("counter.txt --max-width 64 --mended mended.txt") == CommandResult {
      stdout: """
        Recording  552,960 bits
        Widths     1-64
        Held out   bits 36864-73727, and every second stretch of 36864 after them
        Frame      32 bits, and the first whole one begins at bit 0
                   (beginning at any of 0-8 would fit as well)
        Code       1 codeword of 24 bits (16 data, 8 parity)
        Interleave none

        Parity, with the held-out frames that pass (b0 is a frame's first bit, + is XOR)
          Codeword 1: bits 8-31
            8064/8064  b24 = b8 + b10 + b12 + b16 + b17 + b18
            8064/8064  b25 = b9 + b11 + b13 + b17 + b18 + b19
            8064/8064  b26 = b14 + b16 + b17 + b19 + b20 + b24
            8064/8064  b27 = b8 + b15 + b17 + b18 + b20 + b21 + b25
            8064/8064  b28 = b9 + b10 + b12 + b14 + b16 + b20 + b21 + b22
            8064/8064  b29 = b8 + b10 + b11 + b13 + b15 + b17 + b21 + b22 + b23
            8064/8064  b30 = b9 + b13 + b14 + b15 + b21 + b29
            8064/8064  b31 = b9 + b11 + b15 + b16 + b17 + b23

        Constant padding, with the held-out frames that pass for each run's worst bit
            8064/8064  bits 0-7 = 11101011

        Errors, in the whole recording
            0 isolated errors can be mended
            0 other codewords are damaged, with no one bit to blame

        """,
    }

    expect_mended(text, 0, [])
  })
}

const round_bits: [u8] = embed "../../test/recordings/round.bits"

test "a counter doesn't hide a CRC in a round number of frames" with scenarios {
  text = as_text(round_bits, 184_320)
  with_tool(() => {
    write_file("round.txt", text)
    expect run_command("round.txt --max-width 64 --mended mended.txt") == CommandResult {
      stdout: """
        Recording  184,320 bits
        Widths     1-64
        Held out   bits 12288-24575, and every second stretch of 12288 after them
        Frame      48 bits, and the first whole one begins at bit 0
                   (beginning at any of 0-16 would fit as well)
        Code       1 codeword of 32 bits (24 data, 8 parity)
        Interleave none

        Parity, with the held-out frames that pass (b0 is a frame's first bit, + is XOR)
          Codeword 1: bits 16-47
            1780/1792  b40 = b17 + b19 + b21 + b22 + b24 + b26 + b28 + b32 + b33 + b34
            1778/1792  b41 = b18 + b20 + b22 + b23 + b25 + b27 + b29 + b33 + b34 + b35
            1783/1792  b42 = b17 + b22 + b23 + b30 + b32 + b33 + b35 + b36 + b40
            1782/1792  b43 = b18 + b23 + b24 + b31 + b33 + b34 + b36 + b37 + b41
            1778/1792  b44 = b16 + b21 + b23 + b25 + b26 + b28 + b30 + b32 + b36 + b37 + b38
            1784/1792  b45 = b17 + b22 + b24 + b26 + b27 + b29 + b31 + b33 + b37 + b38 + b39
            1776/1792  b46 = b18 + b21 + b26 + b27 + b34 + b36 + b37 + b39 + b40 + b44
            1780/1792  b47 = b16 + b21 + b22 + b29 + b31 + b32 + b34 + b35 + b39 + b41

        Constant padding, with the held-out frames that pass for each run's worst bit
            1789/1792  bits 0-15 = 1110101110010000

        Errors, in the whole recording
            66 isolated errors can be mended, at bits 4506, 4841, 13189, ...
            2 other codewords are damaged, with no one bit to blame

        """,
    }

    expect_mended(text, 66, [4506, 4841, 13189])
  })
}
