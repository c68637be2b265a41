// Following a sync word that has padding or a preamble beside it.
import server/scenarios { CommandResult, read_file, run_command, write_file }
import ../main { with_tool }
import ../texts { as_text, expect_mended }

const zero_fill: [u8] = embed "../../test/recordings/zero-fill.bits"

test "zeros before the sync word don't carry a lock through a slip" with scenarios {
  text = as_text(zero_fill, 186_004)
  with_tool(() => {
    write_file("zero-fill.txt", text)
    expect run_command("zero-fill.txt --follow --max-width 128 --mended mended.txt")
      == CommandResult {
        stdout: """
          Recording  186,004 bits
          Widths     1-128
          Held out   bits 12401-24801, and every second stretch of 12401 after them
          Lock       1,495 frames on 0000000000000000000000000000000000000000000000001110101110010000, and 6,604 bits outside them
          Frame      120 bits, and the first locked one begins at bit 3000
          Code       8 codewords of 7 bits (4 data, 3 parity)
          Interleave depth 8

          Locks
              bits 3000-80999, 650 frames
              bits 81121-87000, 49 frames, slip +1
              bits 87122-153001, 549 frames, slip +1
              bits 153123-171002, 149 frames, slip +1
              bits 171124-182883, 98 frames, slip +1

          Parity, with the held-out frames that pass (b0 is a frame's first bit, + is XOR)
            Codeword 1: bits 64-112 in steps of 8
              714/714  b96 = b64 + b72 + b80
              714/714  b104 = b72 + b80 + b88
              714/714  b112 = b64 + b72 + b88
            Codeword 2: bits 65-113 in steps of 8
              714/714  b97 = b65 + b73 + b81
              714/714  b105 = b73 + b81 + b89
              714/714  b113 = b65 + b73 + b89
            Codeword 3: bits 66-114 in steps of 8
              714/714  b98 = b66 + b74 + b82
              714/714  b106 = b74 + b82 + b90
              714/714  b114 = b66 + b74 + b90
            Codeword 4: bits 67-115 in steps of 8
              714/714  b99 = b67 + b75 + b83
              714/714  b107 = b75 + b83 + b91
              714/714  b115 = b67 + b75 + b91
            Codeword 5: bits 68-116 in steps of 8
              714/714  b100 = b68 + b76 + b84
              714/714  b108 = b76 + b84 + b92
              714/714  b116 = b68 + b76 + b92
            Codeword 6: bits 69-117 in steps of 8
              714/714  b101 = b69 + b77 + b85
              714/714  b109 = b77 + b85 + b93
              714/714  b117 = b69 + b77 + b93
            Codeword 7: bits 70-118 in steps of 8
              714/714  b102 = b70 + b78 + b86
              714/714  b110 = b78 + b86 + b94
              714/714  b118 = b70 + b78 + b94
            Codeword 8: bits 71-119 in steps of 8
              714/714  b103 = b71 + b79 + b87
              714/714  b111 = b79 + b87 + b95
              714/714  b119 = b71 + b79 + b95

          Constant padding, with the held-out frames that pass for each run's worst bit
              714/714  bits 0-63 = 0000000000000000000000000000000000000000000000001110101110010000

          Errors, in the whole recording
              0 isolated errors can be mended
              0 other codewords are damaged, with no one bit to blame

          """,
      }

    expect_mended(text, 0, [])
  })
}

const long_fill: [u8] = embed "../../test/recordings/long-fill.bits"

test "96 zeros before the sync word cost neither the locks nor the code" with scenarios {
  text = as_text(long_fill, 216_004)
  with_tool(() => {
    write_file("long-fill.txt", text)
    expect run_command("long-fill.txt --follow --max-width 160 --mended mended.txt")
      == CommandResult {
        stdout: """
          Recording  216,004 bits
          Widths     1-160
          Held out   bits 14401-28801, and every second stretch of 14401 after them
          Lock       1,495 frames on 0000000000000000000000000000000000000000000000000000000000000000000000000000000000000000000000001110101110010000, and 6,704 bits outside them
          Frame      140 bits, and the first locked one begins at bit 3000
          Code       4 codewords of 7 bits (4 data, 3 parity)
          Interleave none

          Locks
              bits 3000-93859, 649 frames
              bits 94001-101000, 50 frames, slip +1
              bits 101142-178001, 549 frames, slip +1
              bits 178143-199002, 149 frames, slip +1
              bits 199144-212863, 98 frames, slip +1

          Parity, with the held-out frames that pass (b0 is a frame's first bit, + is XOR)
            Codeword 1: bits 112-118
              711/711  b116 = b112 + b113 + b114
              711/711  b117 = b113 + b114 + b115
              711/711  b118 = b112 + b113 + b115
            Codeword 2: bits 119-125
              711/711  b123 = b119 + b120 + b121
              711/711  b124 = b120 + b121 + b122
              711/711  b125 = b119 + b120 + b122
            Codeword 3: bits 126-132
              711/711  b130 = b126 + b127 + b128
              711/711  b131 = b127 + b128 + b129
              711/711  b132 = b126 + b127 + b129
            Codeword 4: bits 133-139
              711/711  b137 = b133 + b134 + b135
              711/711  b138 = b134 + b135 + b136
              711/711  b139 = b133 + b134 + b136

          Constant padding, with the held-out frames that pass for each run's worst bit
              711/711  bits 0-111 = 0000000000000000000000000000000000000000000000000000000000000000000000000000000000000000000000001110101110010000

          Errors, in the whole recording
              0 isolated errors can be mended
              0 other codewords are damaged, with no one bit to blame

          """,
      }

    expect_mended(text, 0, [])
  })
}

const preamble: [u8] = embed "../../test/recordings/preamble.bits"

test "a preamble doesn't carry a lock through a slip or an inversion" with scenarios {
  text = as_text(preamble, 169_998)
  with_tool(() => {
    write_file("preamble.txt", text)
    expect run_command("preamble.txt --follow --max-width 128 --mended mended.txt")
      == CommandResult {
        stdout: """
          Recording  169,998 bits
          Widths     1-128
          Held out   bits 11334-22667, and every second stretch of 11334 after them
          Lock       1,493 frames on 10101010101010101010101010101010101010101010101010101010101010100010110111010100, and 8,754 bits outside them
          Frame      108 bits, and the first locked one begins at bit 4000
          Code       4 codewords of 7 bits (4 data, 3 parity)
          Interleave depth 4

          Locks
              bits 4000-14799, 100 frames
              bits 14907-52598, 349 frames, slip -1
              bits 52706-74197, 199 frames, slip -1
              bits 74306-79597, 49 frames, inverted
              bits 79707-138998, 549 frames, slip +1
              bits 139105-155196, 149 frames, slip -2
              bits 155306-165889, 98 frames, slip +1

          Parity, with the held-out frames that pass (b0 is a frame's first bit, + is XOR)
            Codeword 1: bits 80-104 in steps of 4
              720/725  b96 = b80 + b84 + b88
              716/725  b100 = b84 + b88 + b92
              717/725  b104 = b80 + b84 + b92
            Codeword 2: bits 81-105 in steps of 4
              723/725  b97 = b81 + b85 + b89
              723/725  b101 = b85 + b89 + b93
              724/725  b105 = b81 + b85 + b93
            Codeword 3: bits 82-106 in steps of 4
              723/725  b98 = b82 + b86 + b90
              720/725  b102 = b86 + b90 + b94
              721/725  b106 = b82 + b86 + b94
            Codeword 4: bits 83-107 in steps of 4
              723/725  b99 = b83 + b87 + b91
              722/725  b103 = b87 + b91 + b95
              725/725  b107 = b83 + b87 + b95

          Constant padding, with the held-out frames that pass for each run's worst bit
              721/725  bits 0-79 = 10101010101010101010101010101010101010101010101010101010101010100010110111010100

          Errors, in the whole recording
              39 isolated errors can be mended, at bits 8187, 12845, 22460, ...
              0 other codewords are damaged, with no one bit to blame

          """,
      }

    expect_mended(text, 39, [8187, 12845, 22460])
  })
}

const ff00: [u8] = embed "../../test/recordings/ff00.bits"

test "a tie begins a lock, and a better fit nearby doesn't" with scenarios {
  text = as_text(ff00, 47_999)
  with_tool(() => {
    write_file("ff00.txt", text)
    expect run_command("ff00.txt --follow --max-width 64 --mended mended.txt") == CommandResult {
      stdout: """
        Recording  47,999 bits
        Widths     1-64
        Held out   bits 3200-6399, and every second stretch of 3200 after them
        Lock       1,596 frames on 1111111100000000, and 119 bits outside them
        Frame      30 bits, and the first locked one begins at bit 0
        Code       2 codewords of 7 bits (4 data, 3 parity)
        Interleave depth 2

        Locks
            bits 0-11999, 400 frames
            bits 12029-27028, 500 frames, slip -1
            bits 27060-38999, 398 frames, slip +1
            bits 39029-47968, 298 frames, slip -1

        Parity, with the held-out frames that pass (b0 is a frame's first bit, + is XOR)
          Codeword 1: bits 16-28 in steps of 2
            739/741  b24 = b16 + b18 + b20
            740/741  b26 = b18 + b20 + b22
            740/741  b28 = b16 + b18 + b22
          Codeword 2: bits 17-29 in steps of 2
            740/741  b25 = b17 + b19 + b21
            740/741  b27 = b19 + b21 + b23
            740/741  b29 = b17 + b19 + b23

        Constant padding, with the held-out frames that pass for each run's worst bit
            740/741  bits 0-15 = 1111111100000000

        Errors, in the whole recording
            10 isolated errors can be mended, at bits 297, 6379, 13822, ...
            0 other codewords are damaged, with no one bit to blame

        """,
    }

    expect_mended(text, 10, [297, 6379, 13822])
  })
}

const fill_uncoded: [u8] = embed "../../test/recordings/fill-uncoded.bits"

test "long padding makes no code of an uncoded beacon that slips" with scenarios {
  text = as_text(fill_uncoded, 183_197)
  with_tool(() => {
    write_file("fill-uncoded.txt", text)
    expect run_command("fill-uncoded.txt --follow --max-width 160 --mended mended.txt")
      == CommandResult {
        exit_code: 1,
        stdout: """
          Recording  183,197 bits
          Widths     1-160
          Held out   bits 12214-24427, and every second stretch of 12214 after them
          Lock       1,395 frames on 111111111111111111111111111111111111111111111111111111111111111100011010110011111111110000011101, and 4,637 bits outside them
          Frame      128 bits, and the first locked one begins at bit 2000
          Unchecked  frame bits 96-127

          Locks
              bits 2000-14799, 100 frames
              bits 14927-85198, 549 frames, slip -1
              bits 85328-91599, 49 frames, inverted, slip +1
              bits 91727-161998, 549 frames, slip -1
              bits 162125-181068, 148 frames, slip -2

          Constant padding, with the held-out frames that pass for each run's worst bit
              655/658  bits 0-95 = 111111111111111111111111111111111111111111111111111111111111111100011010110011111111110000011101

          No code found. No parity equation cleared the evidence threshold.

          """,
      }

    expect read_file("mended.txt") is none
  })
}

const fill_pass: [u8] = embed "../../test/recordings/fill-pass.bits"

test "long fill is followed with its sync word, and no bit is flipped" with scenarios {
  text = as_text(fill_pass, 265_952)
  with_tool(() => {
    write_file("fill.txt", text)
    expect run_command("fill.txt --follow --mended mended.txt") == CommandResult {
      stdout: """
        Recording  265,952 bits
        Widths     1-245
        Held out   bits 17731-35461, and every second stretch of 17731 after them
        Lock       1,396 frames on 00110011001100110011001100110011001100110011001100110011001100110011001100110011001100110011001100110011001100110011001100110011001100110011001100110011001100111110101110010000, and 712 bits outside them
        Frame      190 bits, and the first locked one begins at bit 140
        Code       2 codewords of 7 bits (4 data, 3 parity)
        Interleave depth 2

        Locks
            bits 140-119839, 630 frames
            bits 120222-265761, 766 frames, slip +2

        Parity, with the held-out frames that pass (b0 is a frame's first bit, + is XOR)
          Codeword 1: bits 176-188 in steps of 2
            646/646  b184 = b176 + b178 + b180
            646/646  b186 = b176 + b178 + b182
            646/646  b188 = b176 + b180 + b182
          Codeword 2: bits 177-189 in steps of 2
            646/646  b185 = b177 + b179 + b181
            646/646  b187 = b177 + b179 + b183
            646/646  b189 = b177 + b181 + b183

        Constant padding, with the held-out frames that pass for each run's worst bit
            646/646  bits 0-175 = 00110011001100110011001100110011001100110011001100110011001100110011001100110011001100110011001100110011001100110011001100110011001100110011001100110011001100111110101110010000

        Errors, in the whole recording
            0 isolated errors can be mended
            0 other codewords are damaged, with no one bit to blame

        """,
    }

    expect_mended(text, 0, [])
  })
}
