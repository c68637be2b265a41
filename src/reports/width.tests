// The frame's width and depth, whatever patterns its data or its header have.
import server/scenarios { CommandResult, run_command, write_file }
import ../main { with_tool }
import ../texts { as_text, expect_mended }

const sensors: [u8] = embed "../../test/recordings/sensors.bits"

test "sensors that take turns don't widen the frame" with scenarios {
  with_tool(() => {
    write_file("sensors.txt", as_text(sensors, 37_500, 25))
    expect run_command("sensors.txt") == CommandResult {
      stdout: """
        Recording  37,500 bits
        Widths     1-80
        Held out   bits 2500-4999, and every second stretch of 2500 after them
        Frame      25 bits, and the first whole one begins at bit 0
                   (beginning at any of 0-11 would fit as well)
        Code       2 codewords of 7 bits (4 data, 3 parity)
        Interleave depth 2

        Parity, with the held-out frames that pass (b0 is a frame's first bit, + is XOR)
          Codeword 1: bits 11-23 in steps of 2
            700/700  b19 = b11 + b13 + b15
            700/700  b21 = b11 + b13 + b17
            700/700  b23 = b11 + b15 + b17
          Codeword 2: bits 12-24 in steps of 2
            700/700  b20 = b12 + b14 + b16
            700/700  b22 = b12 + b14 + b18
            700/700  b24 = b12 + b16 + b18

        Constant padding, with the held-out frames that pass for each run's worst bit
            700/700  bits 0-10 = 11100010010

        Errors, in the whole recording
            0 isolated errors can be mended
            0 other codewords are damaged, with no one bit to blame

        """,
    }
  })
}

const sensors_noisy: [u8] = embed "../../test/recordings/sensors-noisy.bits"

test "sensors that take turns don't widen the frame under light noise" with scenarios {
  with_tool(() => {
    write_file("sensors-noisy.txt", as_text(sensors_noisy, 37_500, 25))
    expect run_command("sensors-noisy.txt") == CommandResult {
      stdout: """
        Recording  37,500 bits
        Widths     1-80
        Held out   bits 2500-4999, and every second stretch of 2500 after them
        Frame      25 bits, and the first whole one begins at bit 0
                   (beginning at any of 0-11 would fit as well)
        Code       2 codewords of 7 bits (4 data, 3 parity)
        Interleave depth 2

        Parity, with the held-out frames that pass (b0 is a frame's first bit, + is XOR)
          Codeword 1: bits 11-23 in steps of 2
            696/700  b19 = b11 + b13 + b15
            698/700  b21 = b11 + b13 + b17
            695/700  b23 = b11 + b15 + b17
          Codeword 2: bits 12-24 in steps of 2
            697/700  b20 = b12 + b14 + b16
            696/700  b22 = b12 + b14 + b18
            696/700  b24 = b12 + b16 + b18

        Constant padding, with the held-out frames that pass for each run's worst bit
            696/700  bits 0-10 = 11100010010

        Errors, in the whole recording
            24 isolated errors can be mended, at bits 919, 949, 1314, ...
            0 other codewords are damaged, with no one bit to blame

        """,
    }
  })
}

const spare: [u8] = embed "../../test/recordings/spare.bits"

test "a codeword whose data never changes still counts toward the depth" with scenarios {
  with_tool(() => {
    write_file("spare.txt", as_text(spare, 27_300, 39))
    expect run_command("spare.txt") == CommandResult {
      stdout: """
        Recording  27,300 bits
        Widths     1-66
        Held out   bits 1820-3639, and every second stretch of 1820 after them
        Frame      39 bits, and the first whole one begins at bit 0
                   (beginning at any of 0-12 would fit as well)
        Code       3 codewords of 7 bits (4 data, 3 parity)
        Interleave depth 4

        Parity, with the held-out frames that pass (b0 is a frame's first bit, + is XOR)
          Codeword 1: bits 12-36 in steps of 4
            322/322  b28 = b12 + b16 + b20
            322/322  b32 = b12 + b16 + b24
            322/322  b36 = b12 + b20 + b24
          Codeword 2: bits 13-37 in steps of 4
            322/322  b29 = b13 + b17 + b21
            322/322  b33 = b13 + b17 + b25
            322/322  b37 = b13 + b21 + b25
          Codeword 3: bits 14-38 in steps of 4
            322/322  b30 = b14 + b18 + b22
            322/322  b34 = b14 + b18 + b26
            322/322  b38 = b14 + b22 + b26

        Constant padding, with the held-out frames that pass for each run's worst bit
            322/322  bits 0-11 = 111000100100
            322/322  bit 15 = 0
            322/322  bit 19 = 0
            322/322  bit 23 = 0
            322/322  bit 27 = 0
            322/322  bit 31 = 0
            322/322  bit 35 = 0

        Errors, in the whole recording
            0 isolated errors can be mended
            0 other codewords are damaged, with no one bit to blame

        """,
    }
  })
}

const turns: [u8] = embed "../../test/recordings/turns.bits"

test "--min-width and --samples find a code whose sync word is inverted by turns" with scenarios {
  text = as_text(turns, 132_000)
  with_tool(() => {
    write_file("turns.txt", text)
    expect run_command("turns.txt --min-width 45 --max-width 100 --samples 64 --mended mended.txt")
      == CommandResult {
        stdout: """
          Recording  132,000 bits
          Widths     45-100
          Held out   bits 8800-17599, and every second stretch of 8800 after them
          Frame      88 bits, and the first whole one begins at bit 0
                     (beginning at any of 0-16, 44-60 would fit as well)
          Code       8 codewords of 7 bits (4 data, 3 parity)
          Interleave depth 4

          Parity, with the held-out frames that pass (b0 is a frame's first bit, + is XOR)
            Codeword 1: bits 16-40 in steps of 4
              698/700  b32 = b16 + b20 + b24
              699/700  b36 = b16 + b20 + b28
              698/700  b40 = b16 + b24 + b28
            Codeword 2: bits 17-41 in steps of 4
              699/700  b33 = b17 + b21 + b25
              700/700  b37 = b17 + b21 + b29
              699/700  b41 = b17 + b25 + b29
            Codeword 3: bits 18-42 in steps of 4
              700/700  b34 = b18 + b22 + b26
              698/700  b38 = b18 + b22 + b30
              698/700  b42 = b18 + b26 + b30
            Codeword 4: bits 19-43 in steps of 4
              697/700  b35 = b19 + b23 + b27
              697/700  b39 = b19 + b23 + b31
              696/700  b43 = b19 + b27 + b31
            Codeword 5: bits 60-84 in steps of 4
              698/700  b76 = b60 + b64 + b68
              699/700  b80 = b60 + b64 + b72
              699/700  b84 = b60 + b68 + b72
            Codeword 6: bits 61-85 in steps of 4
              697/700  b77 = b61 + b65 + b69
              697/700  b81 = b61 + b65 + b73
              696/700  b85 = b61 + b69 + b73
            Codeword 7: bits 62-86 in steps of 4
              699/700  b78 = b62 + b66 + b70
              699/700  b82 = b62 + b66 + b74
              699/700  b86 = b62 + b70 + b74
            Codeword 8: bits 63-87 in steps of 4
              698/700  b79 = b63 + b67 + b71
              696/700  b83 = b63 + b67 + b75
              698/700  b87 = b63 + b71 + b75

          Constant padding, with the held-out frames that pass for each run's worst bit
              698/700  bits 0-15 = 1110101110010000
              698/700  bits 44-59 = 0001010001101111

          Errors, in the whole recording
              71 isolated errors can be mended, at bits 3417, 3859, 6802, ...
              0 other codewords are damaged, with no one bit to blame

          """,
      }

    expect_mended(text, 71, [3417, 3859, 6802])
  })
}
